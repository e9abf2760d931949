import ./helpers/sketch { sent, valley_of }
import ./status { Status, Trip }

const late = sent + 20m

fn advice(valley: Valley) -> List<Text> {
  valley.helpful_moves().map(move => "{move.from} to {move.to}: {valley.benefit(move)}")
}

test "only free crews cover a district" {
  moving = Status.moving(Trip { from: "A", to: "C" })
  statuses = [Status.free("A"), :free("B"), :busy, :on_break, :off_duty, moving]
  valley = valley_of(["A12", "B23", "C45"], statuses)
  expect valley.covers.map(cover => cover.free_crews) == [1, 2, 1, 0, 0, 0]
  expect valley.covers.map(cover => cover.is_awaited) == [false, false, false, true, true, false]
}

test "a move's benefit subtracts the districts that it leaves uncovered" {
  expect advice(valley_of(["A12", "B345"], [:free("A")])) == ["A to B: 1"]
  expect advice(valley_of(["A12", "B34"], [:free("A")])).is_empty()
  expect advice(valley_of(["A12", "B34"], [:free("A"), :free("A")])) == ["A to B: 2", "A to B: 2"]
}

test "a district that both posts reach is neither gained nor lost" {
  valley = valley_of(["A12", "B234"], [:free("A")])
  move = Move { crew: 0, from: "A", to: "B" }
  expect valley.covers.map(cover => move.change_to(cover))
    == [:lost, :interrupted, :gained, :gained, :unchanged, :unchanged]
}

test "an expected crew takes away a gain, but doesn't excuse a loss" {
  statuses = [Status.free("A"), :moving(Trip { from: "C", to: "B", is_return: each(false, true) })]
  move = Move { crew: 0, from: "A", to: "C" }
  for (now, second, benefit) in [(sent, Change.awaited, 1), (late, Change.gained, 2)] {
    valley = valley_of(["A1", "B12", "C234"], statuses, now: now)
    expect valley.covers.map(cover => move.change_to(cover))[..4]
      == [:lost, second, :gained, :gained]
    expect valley.benefit(move) == benefit
  }
}

test "of two moves with the same benefit, the shorter drive comes first, and a guess is 15" {
  minutes: Minutes = each(14, 15, 16)
  var drives = Map<Pair, Minutes>()
  drives[("A", "B")] = minutes
  drives[("A", "D")] = 180
  expect advice(valley_of(["A1", "B23", "C12", "D1234"], [:free("A")], drives))
    == if minutes < 15 {
      ["A to D: 3", "A to B: 1", "A to C: 1"]
    } else {
      ["A to D: 3", "A to C: 1", "A to B: 1"]
    }

  drives[("A", "C")] = 16
  expect advice(valley_of(["A1", "B23", "C12"], [:free("A")], drives))[0]
    == if minutes < 16 { "A to B: 1" } else { "A to C: 1" }
}

test "then the one that doesn't double up" {
  moving = Status.moving(Trip { from: "A", to: "B" })
  expect advice(valley_of(["A", "B12", "C34"], [:free("A"), moving], now: late))
    == ["A to C: 2", "A to B: 2"]
  expect advice(valley_of(["A", "B1", "C123", "D45"], [:free("A"), moving]))
    == ["A to D: 2", "A to C: 2"]
}

test "then the one that leaves no district uncovered, even for the drive" {
  expect advice(valley_of(["A1", "B23", "C12"], [:free("A")])) == ["A to C: 1", "A to B: 1"]
  expect advice(valley_of(["A1", "B", "C12"], [:free("A"), :free("B")]))
    == ["B to C: 1", "A to C: 1"]
}

test "then the one that leaves the most districts with a second crew" {
  expect advice(valley_of(["A1", "B", "C2"], [:free("A"), :free("A"), :free("B")]))[0]
    == "B to C: 1"
}

test "a valley with no posts or no crews has no moves" {
  expect advice(valley_of([], [:busy])).is_empty()
  expect advice(valley_of(["A1", "B2"], [])).is_empty()
}

// ## Against a slow model, which makes each move and counts again

type Letter = a | b | c | d

fn count_covered(reach: [[Bool; 6]; 4], places: [Letter?]) -> Int {
  var covered = Set<Int>()
  for place in places {
    post = place else continue
    for district in 0..6 {
      if reach[Int(post)][district] { covered.add(district) }
    }
  }

  covered.size
}

// A crew's destination is all that matters, so each trip is from a post of its own.
type Doing = free(Letter) | expected(Letter) | overdue(Letter) | busy

table status_for(doing: Doing) -> Status {
  :free(post)     => :free(post.name)
  :expected(post) => :moving(Trip { from: "z", to: post.name, drive: Drive { minutes: 16 } })
  :overdue(post)  => :moving(Trip { from: "z", to: post.name })
  :busy           => :busy
}

type Short = Int where 14 <= it <= 16

test "the first move is as good as any, and each helps whoever arrives" (
  reach: [[Bool; 6]; 4],
  crews: [Doing; 5],
  times: [[Short?; 4]; 4],
) {
  var posts = List<Text>(), drives = Map<Pair, Minutes>()
  for post in Letter.all {
    posts.push(post.name)
    for district in 0..6 {
      if reach[Int(post)][district] { posts[Int(post)].add("{district + 1}") }
    }

    for other in Letter.all[Int(post) + 1..] {
      if times[Int(post)][Int(other)] is some(minutes) {
        drives[(post.name, other.name)] = Minutes(minutes)
      }
    }
  }

  places = crews.map(doing => if doing is :free(post) { some(post) } else { none })
  arriving = crews.map(doing => if doing is :expected(post) { some(post) } else { none })
  valley = valley_of(posts.map(post => post[..]), crews.map(status_for), drives, late)
  helpful = valley.helpful_moves()
  var ranks = List<(Int, Int)>(), could_cover_more = false
  for crew, place in places {
    from = place else continue
    for to in Letter.all {
      var moved = places
      moved[crew] = to
      gained = count_covered(reach, places + arriving + [some(to)])
        - count_covered(reach, places + arriving)
      lost = count_covered(reach, places + moved) - count_covered(reach, moved)
      if count_covered(reach, moved) > count_covered(reach, places) { could_cover_more = true }
      expect helpful.has(Move { crew, from: from.name, to: to.name }) == (gained > lost)
      if gained <= lost { continue }

      ranks.push((lost - gained, times[min(Int(from), Int(to))][max(Int(from), Int(to))] else 15))
      for who_arrives in 0..32 {
        arrived =
          List.filled_by(5, i => if (who_arrives >> i) & 1 == 1 { arriving[i] } else { none })
        expect count_covered(reach, moved + arrived) > count_covered(reach, places + arrived)
      }
    }
  }

  expect helpful.map(move => (-valley.benefit(move), Int(valley.drive(move).minutes)))
    == ranks.sorted()
  expect valley.could_cover_more() == could_cover_more
}
