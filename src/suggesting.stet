// Which of the helpful moves the board suggests, and in what order.
import ./coverage { Move, Valley }

const max_suggestions = 3

// Each goes to a different post, so that they're real choices.
pub fn suggested_moves(valley: Valley) -> List<Move> {
  first_to_each_post(sparing(valley, valley.helpful_moves()))
}

// Takes moves with the best first, and puts those of crews that have just moved last. But sparing a
// crew never costs the valley its best move, so that's also put in front if no other crew's matches
// it.
fn sparing(valley: Valley, moves: [Move]) -> List<Move> {
  best = moves.first() else return []
  others = moves.filter(move => not valley.has_just_moved(move))
  spared = moves.filter(move => valley.has_just_moved(move))
  is_matched = others.first() is some(other)
    and valley.benefit(other) == valley.benefit(best)
    and valley.drive(other).minutes == valley.drive(best).minutes

  if is_matched { others + spared } else { [copy best].list() + others + spared }
}

fn first_to_each_post(moves: [Move]) -> List<Move> {
  claim result.first() == moves.first() and every move in result { moves.has(move) }
  claim result.size <= max_suggestions and result.all_distinct(move => move.to)

  var chosen = List<Move>()
  for move in moves {
    if chosen.size == max_suggestions { break }
    if not chosen.any(it => it.to == move.to) { chosen.push(move) }
  }

  chosen
}
