// Which districts are covered, and what a move would change. This is plain arithmetic on a snapshot
// of the valley, and knows nothing of the store or of who is asking.
part coverage_spec

import ../share/drive { Drive, Minutes, Pair, pair_of }
import ./status { Report }

// `posts` has the ids of those that reach it.
pub data District { id: Text, name: Text, posts: Set<Text> }
pub data Post { id: Text, name: Text }
pub data Crew { id: Text, name: Text, report: Report }

pub fn Crew.covers(self, district: District) -> Bool {
  @report.status is :free(post_id) and district.posts.has(post_id)
}

pub fn Crew.is_coming_to(self, district: District) -> Bool {
  @report.status is :moving(trip) and district.posts.has(trip.to)
}

pub fn Crew.is_expected_in(self, district: District, now: Moment) -> Bool {
  @is_coming_to(district) and @report.is_expected(now)
}

// `has_crew_coming` says that a crew in transit will cover the district once it arrives, and
// `is_awaited` that such a crew isn't overdue.
pub data Cover { district: District, free_crews: Int, has_crew_coming: Bool, is_awaited: Bool }

pub type Valley {
  pub readonly posts: List<Post>,
  pub readonly crews: List<Crew>,
  pub readonly covers: List<Cover>,
  pub readonly drives: Map<Pair, Minutes>,
  pub readonly now: Moment,
}
  claim every cover in @covers { cover.free_crews == free_crews_near(@crews, cover.district) }
  claim every cover in @covers {
    cover.is_awaited == has_expected_crew(@crews, @now, cover.district)
  }

pub fn Valley.new(
  districts: [District],
  take posts: List<Post>,
  take crews: List<Crew>,
  take drives: Map<Pair, Minutes>,
  now: Moment,
) -> Valley {
  claim result.posts == posts and result.crews == crews and identical(result.drives, drives)
  claim result.covers.map(cover => cover.district) == districts and result.now == now

  covers = districts.map(district => Cover {
    district,
    free_crews: crews.count(crew => crew.covers(district)),
    has_crew_coming: crews.any(crew => crew.is_coming_to(district)),
    is_awaited: crews.any(crew => crew.is_expected_in(district, now)),
  })

  Valley { posts, crews, covers, drives, now }
}

// What a move does to one district.
pub type Change =
  | gained       // It has no crew and expects none, and would have one.
  | awaited      // It has no crew, and would have one, but expects one anyway.
  | lost         // It has only this crew, and would have none.
  | interrupted  // It has only this crew, and would have none until that arrives.
  | backed_up    // It has one other crew, and would have two.
  | thinned      // It has two crews, and would have one.
  | unchanged

// An expected crew may never arrive, so it takes away a gain but never excuses a loss.
table change_for(
  free_crews: Int,
  is_awaited: Bool,
  old_post_reaches: Bool,
  new_post_reaches: Bool,
) -> Change {
  0 | false | _     | true  => :gained
  0 | true  | _     | true  => :awaited
  1 | _     | true  | false => :lost
  1 | _     | true  | true  => :interrupted
  1 | _     | false | true  => :backed_up
  2 | _     | true  | false => :thinned
  _ | _     | _     | _     => :unchanged
}

// `crew` is a position in the valley's crews, and `from` and `to` are posts' ids.
pub data Move { crew: Size, from: Text, to: Text }

pub fn Move.change_to(self, cover: Cover) -> Change {
  posts = cover.district.posts
  change_for(cover.free_crews, cover.is_awaited, posts.has(@from), posts.has(@to))
}

pub fn Valley.drive(self, move: Move) -> Drive {
  Drive.of(@drives.get(pair_of(move.from, move.to)))
}

pub fn Valley.has_just_moved(self, move: Move) -> Bool {
  @crews[move.crew].report.has_just_moved(@now)
}

fn can_happen(change: Change, cover: Cover) -> Bool {
  match change {
    :gained | :awaited => cover.free_crews == 0
    :lost | :interrupted | :backed_up => cover.free_crews == 1
    :thinned => cover.free_crews == 2
    :unchanged => true
  }
}

// An open board asks for every move every two seconds, so this looks up posts only for the
// districts that have the right number of crews.
fn Valley.count(self, move: Move, change: Change) -> Int {
  claim result == @covers.count(cover => move.change_to(cover) == change)

  @covers.count(cover => can_happen(change, cover) and move.change_to(cover) == change)
}

pub fn Valley.benefit(self, move: Move) -> Int {
  claim if @allows(move) { result == @earned_by(move) }

  proof {
    if @allows(move) { changes_add_up(self, move, @covers.size) }
  }

  @count(move, :gained) - @count(move, :lost)
}

// What the benefit would be if no crew were expected.
fn Valley.growth(self, move: Move) -> Int {
  claim if @allows(move) { result == @covered_after(move) - @covered_now() }

  proof {
    if @allows(move) { changes_add_up(self, move, @covers.size) }
  }

  @benefit(move) + @count(move, :awaited)
}

// Every move that this crew could make, which is none unless it's free.
pub fn Valley.moves_of(self, crew: Size) -> List<Move> {
  require crew < @crews.size
  claim every move: Move { result.has(move) == (move.crew == crew and @allows(move)) }

  :free(from) = @crews[crew].report.status else return []
  @posts.filter(post => post.id != from).map(post => Move { crew, from, to: post.id })
}

// The moves whose benefit is above zero, with the best first.
pub fn Valley.helpful_moves(self) -> List<Move> {
  // These are just the moves that the spec's own count says would help, and each is as good as
  // those after it.
  claim every move: Move { result.has(move) == (@allows(move) and @earned_by(move) > 0) }
  claim @is_ranked(result)

  // None leaves the valley worse off. This stays beside the first claim, which implies it, because
  // it would catch a mistake in `earned_by`.
  claim every move in result { @covered_after(move) > @covered_now() }

  var moves = List<Move>()
  for crew in 0..@crews.size {
    invariant every move: Move {
      moves.has(move) == (move.crew < crew and @allows(move) and @benefit(move) > 0)
    }

    moves.append(@moves_of(crew).filter(move => @benefit(move) > 0))
  }

  @best_first(moves)
}

// Whether any move would help if no crew were expected.
pub fn Valley.could_cover_more(self) -> Bool {
  claim result == any move: Move { @allows(move) and @covered_after(move) > @covered_now() }

  for crew in 0..@crews.size {
    invariant every move: Move {
      if move.crew < crew and @allows(move) { @covered_after(move) <= @covered_now() }
    }

    if @moves_of(crew).any(move => @growth(move) > 0) { return true }
  }

  false
}

pub fn Valley.best_first(self, moves: [Move]) -> List<Move> {
  claim is_permutation(result, moves)
  claim @is_ranked(result)

  moves.sorted_by(move => (-@benefit(move), @drive(move).minutes, @drawbacks(move)))
}

// This chooses between moves that have the same benefit and drive, and the first number matters
// most.
fn Valley.drawbacks(self, move: Move) -> (Int, Int, Int, Int) {
  doubled_up =
    @covers.count(cover => cover.has_crew_coming and move.change_to(cover) is (:gained | :awaited))
  backup_lost = @count(move, :thinned) - @count(move, :backed_up)
  (doubled_up, @count(move, :lost), @count(move, :interrupted), backup_lost)
}
