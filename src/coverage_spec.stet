// What the brief means by cover, for the claims in coverage.stet. These definitions never run, and
// on purpose share no code with what they judge.
part of coverage

spec fn is_free_near(crew: Crew, district: District) -> Bool {
  match crew.report.status {
    :free(post_id) => district.posts.has(post_id)
    :moving(_) | :busy | :on_break | :off_duty => false
  }
}

pub spec fn free_crews_near(crews: [Crew], district: District) -> Int {
  crews.count(crew => is_free_near(crew, district))
}

pub spec fn has_expected_crew(crews: [Crew], now: Moment, district: District) -> Bool {
  any crew in crews {
    crew.report.status is :moving(trip)
      and district.posts.has(trip.to)
      and crew.report.since is some(sent)
      and now < sent + trip.drive.minutes * 1m + 5m
  }
}

// The move takes a free crew from the post where it is to another one.
pub spec fn Valley.allows(self, move: Move) -> Bool {
  move.crew < @crews.size
    and @crews[move.crew].report.status == :free(move.from)
    and move.to != move.from
    and any post in @posts { post.id == move.to }
}

spec fn Valley.is_covered(self, district: District) -> Bool {
  any crew in @crews { is_free_near(crew, district) }
}

// Once the crew has arrived, either it's near the district or some other free crew is.
spec fn Valley.is_covered_after(self, move: Move, district: District) -> Bool {
  district.posts.has(move.to)
    or any other in 0..@crews.size { other != move.crew and is_free_near(@crews[other], district) }
}

spec fn Valley.covered_now(self) -> Int { @covers.count(cover => @is_covered(cover.district)) }

spec fn Valley.covered_after(self, move: Move) -> Int {
  @covers.count(cover => @is_covered_after(move, cover.district))
}

// The move would be the first to cover this district only by beating an expected crew to it.
spec fn Valley.doubles_up(self, move: Move, district: District) -> Bool {
  not @is_covered(district)
    and district.posts.has(move.to)
    and has_expected_crew(@crews, @now, district)
}

spec fn Valley.earned_by(self, move: Move) -> Int {
  @covered_after(move) - @covered_now() - @covers.count(cover => @doubles_up(move, cover.district))
}

pub spec fn Valley.is_as_good(self, move: Move, other: Move) -> Bool {
  @benefit(move) > @benefit(other)
    or (@benefit(move) == @benefit(other) and @drive(move).minutes <= @drive(other).minutes)
}

pub spec fn Valley.is_ranked(self, moves: [Move]) -> Bool {
  every i, move in moves {
    every j, later in moves { j < i or @is_as_good(move, later) }
  }
}

// A district's count of crews is enough to tell whether a move gains it or loses it.
proof fn changes_are_right(valley: Valley, move: Move, cover: Cover) {
  require valley.allows(move), cover.free_crews == free_crews_near(valley.crews, cover.district)
  require cover.is_awaited == has_expected_crew(valley.crews, valley.now, cover.district)

  spec (now, after) =
    (valley.is_covered(cover.district), valley.is_covered_after(move, cover.district))
  claim (move.change_to(cover) is (:gained | :awaited)) == (after and not now)
  claim (move.change_to(cover) == :awaited) == valley.doubles_up(move, cover.district)
  claim (move.change_to(cover) == :lost) == (now and not after)

  (crews, district) = (valley.crews, cover.district)
  others = crews[..move.crew] + crews[move.crew + 1..]

  // The count is the crew that moves, if it's near, and the others.
  prove free_crews_near(crews, district)
    == free_crews_near(others, district) + Int(district.posts.has(move.from))

  // Only the others are still there afterward.
  prove after == (district.posts.has(move.to) or free_crews_near(others, district) > 0)
}

// Over the first `size` districts, gains less losses is the change in how many are covered,
// apart from those that are awaited.
proof fn changes_add_up(valley: Valley, move: Move, size: Int) {
  require valley.allows(move), 0 <= size <= valley.covers.size

  spec covers = valley.covers[..size]
  claim covers.count(cover => move.change_to(cover) == :gained)
      - covers.count(cover => move.change_to(cover) == :lost)
    == covers.count(cover => valley.is_covered_after(move, cover.district))
      - covers.count(cover => valley.is_covered(cover.district))
      - covers.count(cover => valley.doubles_up(move, cover.district))
  claim covers.count(cover => move.change_to(cover) == :awaited)
    == covers.count(cover => valley.doubles_up(move, cover.district))

  if size > 0 {
    changes_add_up(valley, move, size - 1)
    changes_are_right(valley, move, valley.covers[size - 1])
  }
}
