import ../share/drive { Minutes, Pair }
import ./helpers/sketch { valley_of }

// Posts are written as for `valley_of`, and `crews` has the post where each crew is free.
// The crews whose positions are in `moved` have just moved.
fn valley_with(
  posts: [Str],
  crews: [Str],
  moved: [Int],
  drives: Map<Pair, Minutes> = Map(),
) -> Valley {
  plain = valley_of(posts, crews.map(post => :free(post)), drives)
  var arrived = copy plain.crews
  for crew in moved { arrived[crew].report.is_arrival = true }
  Valley(plain.covers.map(cover => cover.district), plain.posts, arrived, drives, plain.now)
}

fn advice(valley: Valley) -> List<Text> {
  suggested_moves(valley).map(move => "{move.crew} to {move.to}: {valley.benefit(move)}")
}

test "a crew is spared even if the other's move would leave a district uncovered for the drive" {
  (posts, crews): ([Str], [Str]) = (["A", "B1", "C12"], ["A", "B"])
  expect advice(valley_with(posts, crews, [])) == ["0 to C: 1"]
  expect advice(valley_with(posts, crews, [0])) == ["1 to C: 1"]
}

test "the first move is a spared crew's just when no other has as short a drive" {
  var drives = Map<Pair, Minutes>()
  minutes: Minutes = each(14, 15, 16)
  drives[("B", "C")] = minutes
  expect advice(valley_with(["A", "B", "C1"], ["A", "B"], [0], drives))
    == if minutes <= 15 { ["1 to C: 1"] } else { ["0 to C: 1"] }
}

test "after the best move come other crews' moves, and then those that only a spared crew helps" {
  expect advice(valley_with(["A", "B1", "C2345", "D234", "E6"], ["A", "B"], [0]))
    == ["0 to C: 4", "1 to D: 2", "0 to E: 1"]
  expect advice(valley_with(["A", "B1", "C2345", "D234", "E16"], ["A", "B"], []))
    == ["0 to C: 4", "0 to D: 3", "0 to E: 1"]
  expect advice(valley_with(["A", "B12", "C3456", "D34", "E126"], ["A", "B"], [0]))
    == ["0 to C: 4", "1 to E: 1", "0 to D: 2"]
}

// ## Against a slow model, which picks one suggestion at a time

type Letter = a | b | c | d | e
type Short = Int where 14 <= it <= 16

data Parked { post: Letter, has_just_moved: Bool }

test "the suggestions match a plain model" (
  reach: [[Bool; 6]; 5],
  crews: [Parked; 4],
  times: [[Short; 5]; 5],
) {
  var posts = List<Text>(), drives = Map<Pair, Minutes>()
  for post in Letter.all {
    reached = [0, 1, 2, 3, 4, 5].filter(district => reach[Int(post)][district])
    posts.push("{post.name}{reached.map(district => "{district + 1}").join("")}")
    for other in Letter.all[Int(post) + 1..] {
      drives[(post.name, other.name)] = Minutes(times[Int(post)][Int(other)])
    }
  }

  (names, places) = (posts.map(post => post[..]), crews.map(crew => crew.post.name))
  moved = [0, 1, 2, 3].filter(crew => crews[crew].has_just_moved)
  unspared = valley_with(names, places, [], drives)
  var left = unspared.helpful_moves(), expected = List<Move>()
  while expected.size < 3 and left.first() is some(best) {
    // Only a move that's as good as the best can come first.
    choices = left.filter(
      move => not expected.is_empty()
        or (unspared.benefit(move), unspared.drive(move))
          == (unspared.benefit(best), unspared.drive(best))
    )
    pick = copy (choices.first_where(move => not moved.has(move.crew)) else choices[0])
    left.retain(move => move.to != pick.to)
    expected.push(pick)
  }

  expect suggested_moves(valley_with(names, places, moved, drives)) == expected
  for move in expected {
    if moved.has(move.crew) {
      expect crews.all(crew => crew.post.name != move.from or crew.has_just_moved)
    }
  }
}
