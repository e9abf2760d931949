// Which of the helpful moves the board suggests, and in what order.
import ./coverage { Move, Valley }

const max_suggestions = 3

// Each goes to a different post, so that they're real choices.
pub fn suggested_moves(valley: Valley) -> List<Move> {
  claim every move in result { valley.allows(move) and valley.benefit(move) > 0 }
  claim result.size <= max_suggestions and result.all_distinct(move => move.to)

  // If any move would help, the first one here helps more, or as much and is no farther.
  claim every move: Move {
    if valley.allows(move) and valley.benefit(move) > 0 {
      result.size > 0 and valley.is_as_good(result[0], move)
    }
  }

  claim every move in result { is_fair(valley, result[0], move) }

  helpful = valley.helpful_moves()
  moves = sparing(valley, helpful)
  chosen = first_to_different_posts(moves, at_most: max_suggestions)
  prove every move in chosen { is_fair(valley, chosen[0], move) } by {
    if moves.find_where(it => it.to == move.to) is some(at) {
      prove moves[at] == move
      prove every other: Move { other.to != move.to or not moves[..at].has(other) }
      prove every other in helpful {
        if other.to == move.to
            and valley.has_just_moved(move)
            and not valley.has_just_moved(other) {
          at == 0 and not valley.is_as_good(other, move)
        }
      }
    }
  }

  chosen
}

// A crew that has just moved is only sent where another's move would help if it's the first choice,
// and then only if its move is the better one.
pub spec fn is_fair(valley: Valley, first: Move, move: Move) -> Bool {
  not valley.has_just_moved(move) or every other: Move {
    if valley.allows(other) and valley.benefit(other) > 0 and other.to == move.to {
      valley.has_just_moved(other) or (move == first and not valley.is_as_good(other, move))
    }
  }
}

// Takes moves with the best first, and puts those of crews that have just moved last. But sparing a
// crew never costs the valley its best move, so that stays in front if no other crew's matches it.
fn sparing(valley: Valley, moves: [Move]) -> List<Move> {
  proved require valley.is_ranked(moves)
  claim is_permutation(result, moves)
  claim every move in moves { valley.is_as_good(result[0], move) }
  claim every i, move in result {
    every other in moves {
      if valley.has_just_moved(move) and not valley.has_just_moved(other) {
        result[..i].has(other) or (i == 0 and not valley.is_as_good(other, move))
      }
    }
  }

  best = moves.first() else return []
  is_matched = moves.first_where(move => not valley.has_just_moved(move)) is some(other)
    and valley.benefit(other) == valley.benefit(best)
    and valley.drive(other).minutes == valley.drive(best).minutes

  staying = if is_matched { 0 } else { 1 }
  others = moves[staying..].filter(move => not valley.has_just_moved(move))
  spared = moves[staying..].filter(move => valley.has_just_moved(move))
  moves[..staying].list() + others + spared
}

fn first_to_different_posts(moves: [Move], at_most: Int) -> List<Move> {
  proved require at_most > 0
  claim result.first() == moves.first() and every move in result { moves.has(move) }
  claim result.size <= at_most and result.all_distinct(move => move.to)
  claim every move in result { moves.first_where(it => it.to == move.to) == move }

  var chosen = List<Move>()
  for move in moves {
    if chosen.size == at_most { break }
    if not chosen.any(it => it.to == move.to) { chosen.push(move) }
  }

  chosen
}
