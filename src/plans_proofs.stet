// The lemmas that take a move in a snapshot of the valley back to the saved rows.
part of plans

// A crew is saved once, so leaving it out lowers a district's count by one at most.
proof fn leaves_one_out(db: State, crew_id: Text, district: Label) {
  require is_crew(db, crew_id)
  claim crews_during(db, crew_id, district)
    == crews_now(db, district) - Int(is_free_near(db, crew_id, district.id))

  crews = saved_crews(db)
  if crews.find_where(crew => crew.id == crew_id) is some(at) {
    prove every i, crew in crews { i == at or crew.id != crew_id }
  }
}

proof fn move_is_saved(valley: Valley, db: State, move: Move) {
  require snapshot.mirrors(valley, db), valley.allows(move)

  spec crew = valley.crews[move.crew]
  claim db.crews.row(crew.id) is some(row) and row.name == crew.name
  claim crew.report == saved_report(db, crew.id)
  claim can_move(db, crew.id, move.to)
}

proof fn change_is_true(valley: Valley, db: State, move: Move, cover: Cover) {
  require snapshot.are_saved_crews(valley.crews, db), snapshot.has_its_posts(cover.district, db)
  require cover.free_crews == coverage.free_crews_near(valley.crews, cover.district)
  require cover.is_awaited == coverage.has_expected_crew(valley.crews, valley.now, cover.district)
  require move.crew < valley.crews.size
  require is_crew(db, valley.crews[move.crew].id),
    saved_report(db, valley.crews[move.crew].id).status == :free(move.from)

  spec crew_id = valley.crews[move.crew].id
  spec district = snapshot.district_label(cover.district)
  claim every change: Change {
    (move.change_to(cover) == change)
      == would_be(db, valley.now, crew_id, move.to, district, change)
  }

  snapshot.picks_agree(
    valley.crews,
    snapshot.crew_label,
    saved_crews(db),
    crew => crew.covers(cover.district),
    crew => is_free_near(db, crew.id, district.id),
  )
  prove cover.free_crews == valley.crews.count(crew => crew.covers(cover.district))
  prove cover.free_crews == crews_now(db, district)
  leaves_one_out(db, crew_id, district)
  prove crews_during(db, crew_id, district) >= 0
}

proof fn list_is_true(valley: Valley, db: State, move: Move, crew_id: Text, change: Change) {
  require snapshot.mirrors(valley, db), valley.allows(move), valley.crews[move.crew].id == crew_id

  spec picked =
    saved_districts(db).filter(it => would_be(db, valley.now, crew_id, move.to, it, change))
  claim is_permutation(names(valley, move, change), picked.map(district => district.name))
  claim valley.covers.count(cover => move.change_to(cover) == change)
    == saved_districts(db).count(it => would_be(db, valley.now, crew_id, move.to, it, change))

  move_is_saved(valley, db, move)
  prove every cover in valley.covers {
    (move.change_to(cover) == change)
      == would_be(db, valley.now, crew_id, move.to, snapshot.district_label(cover.district), change)
  } by {
    change_is_true(valley, db, move, cover)
  }

  snapshot.picks_agree(
    valley.covers,
    cover => snapshot.district_label(cover.district),
    saved_districts(db),
    cover => move.change_to(cover) == change,
    it => would_be(db, valley.now, crew_id, move.to, it, change),
  )
}

proof fn gains_less_losses(db: State, now: Moment, crew_id: Text, to: Text, districts: [Label]) {
  claim districts.count(it => would_be(db, now, crew_id, to, it, :gained))
      - districts.count(it => would_be(db, now, crew_id, to, it, :lost))
    == districts.count(it => crews_after(db, crew_id, to, it) > 0)
      - districts.count(it => crews_now(db, it) > 0)
      - districts.count(it => doubles_up(db, now, to, it))

  if districts.size > 0 {
    gains_less_losses(db, now, crew_id, to, districts[..districts.size - 1])
  }
}

pub proof fn benefit_is_true(valley: Valley, db: State, move: Move) {
  require snapshot.mirrors(valley, db), valley.allows(move)
  claim valley.benefit(move) == benefit_of(db, valley.now, valley.crews[move.crew].id, move.to)

  crew_id = valley.crews[move.crew].id
  list_is_true(valley, db, move, crew_id, :gained)
  list_is_true(valley, db, move, crew_id, :lost)
  gains_less_losses(db, valley.now, crew_id, move.to, saved_districts(db))
}

// Whoever arrives, each gain is still a gain, and a loss can only be made good.
proof fn benefit_is_the_least(
  db: State,
  now: Moment,
  crew_id: Text,
  to: Text,
  arrived: Set<Text>,
  districts: [Label],
) {
  claim districts.count(it => crews_now(db, it) == 0 and not is_relieved(db, now, arrived, it))
      - districts.count(
        it => crews_after(db, crew_id, to, it) == 0 and not is_relieved(db, now, arrived, it)
      )
    >= districts.count(it => would_be(db, now, crew_id, to, it, :gained))
      - districts.count(it => would_be(db, now, crew_id, to, it, :lost))

  if districts.size > 0 {
    benefit_is_the_least(db, now, crew_id, to, arrived, districts[..districts.size - 1])
  }
}

proof fn benefit_is_safe(db: State, now: Moment, crew_id: Text, to: Text) {
  require benefit_of(db, now, crew_id, to) > 0
  claim helps_whoever_arrives(db, now, crew_id, to)

  districts = saved_districts(db)
  gains_less_losses(db, now, crew_id, to, districts)
  prove every arrived: Set<Text> {
    districts.count(
      it => crews_after(db, crew_id, to, it) == 0 and not is_relieved(db, now, arrived, it)
    ) < districts.count(it => crews_now(db, it) == 0 and not is_relieved(db, now, arrived, it))
  } by {
    benefit_is_the_least(db, now, crew_id, to, arrived, districts)
  }
}

pub proof fn moves_are_safe(valley: Valley, db: State, moves: [Move]) {
  require snapshot.mirrors(valley, db),
    every move in moves { valley.allows(move) and valley.benefit(move) > 0 }
  claim every move in moves {
    helps_whoever_arrives(db, valley.now, valley.crews[move.crew].id, move.to)
  } by {
    benefit_is_true(valley, db, move)
    benefit_is_safe(db, valley.now, valley.crews[move.crew].id, move.to)
  }
}

// Another crew at the same post could make the same move, with the same benefit and drive.
proof fn move_is_fair(valley: Valley, db: State, first: Move, move: Move) {
  require snapshot.mirrors(valley, db), valley.allows(move), valley.benefit(move) > 0
  require suggesting.is_fair(valley, first, move)
  claim passes_over_nobody(db, valley.now, valley.crews[move.crew].id)

  prove every i, crew in valley.crews {
    if valley.has_just_moved(move) and crew.report.status == :free(move.from) {
      crew.report.has_just_moved(valley.now)
    }
  } by {
    if crew.report.status == :free(move.from) {
      twin = Move { ..move, crew: i }
      prove valley.allows(twin) and valley.benefit(twin) == valley.benefit(move)
    }
  }
}

pub proof fn moves_are_fair(valley: Valley, db: State, moves: [Move]) {
  require snapshot.mirrors(valley, db)
  require every move in moves {
    valley.allows(move) and valley.benefit(move) > 0 and suggesting.is_fair(valley, moves[0], move)
  }

  claim every move in moves {
    passes_over_nobody(db, valley.now, valley.crews[move.crew].id)
  } by {
    move_is_fair(valley, db, moves[0], move)
  }
}

proof fn place_is_saved(valley: Valley, db: State, id: Text) {
  require is_permutation(valley.posts, snapshot.saved_posts(db))
  claim if place(valley, id) returns found { found.id == id and is_saved_place(db, found) }
}

proof fn plan_is_true(valley: Valley, db: State, move: Move) {
  require snapshot.mirrors(valley, db), valley.allows(move)
  claim if plan_for(valley, move) returns plan { is_true_plan(db, valley.now, plan) }

  crew_id = valley.crews[move.crew].id
  move_is_saved(valley, db, move)
  benefit_is_true(valley, db, move)
  place_is_saved(valley, db, move.from)
  place_is_saved(valley, db, move.to)
  list_is_true(valley, db, move, crew_id, :gained)
  list_is_true(valley, db, move, crew_id, :lost)
  list_is_true(valley, db, move, crew_id, :interrupted)
  list_is_true(valley, db, move, crew_id, :thinned)
  list_is_true(valley, db, move, crew_id, :awaited)
}

pub proof fn plans_are_true(valley: Valley, db: State, moves: [Move]) {
  require snapshot.mirrors(valley, db), every move in moves { valley.allows(move) }
  claim every move in moves {
    if plan_for(valley, move) returns plan { is_true_plan(db, valley.now, plan) }
  } by {
    plan_is_true(valley, db, move)
  }
}

// Every move that the saved rows allow is one that the snapshot allows.
proof fn move_is_seen(valley: Valley, db: State, crew_id: Text, to: Text) {
  require snapshot.mirrors(valley, db), can_move(db, crew_id, to)
  claim any move: Move {
    valley.allows(move) and valley.crews[move.crew].id == crew_id and move.to == to
  }

  prove any row in saved_crews(db) { row.id == crew_id }
  prove any post in snapshot.saved_posts(db) { post.id == to }

  if valley.crews.find_where(crew => crew.id == crew_id) is some(crew)
      and valley.crews[crew].report.status is :free(from) {
    prove valley.allows(Move { crew, from, to })
  }
}

// What none of the snapshot's moves beats, none that the saved rows allow does.
pub proof fn none_beats(valley: Valley, db: State, most: Int, minutes: Int) {
  require snapshot.mirrors(valley, db)
  require every move: Move {
    if valley.allows(move) {
      valley.benefit(move) < most
        or (valley.benefit(move) == most and valley.drive(move).minutes >= minutes)
    }
  }

  claim no_move_beats(db, valley.now, most, minutes)

  prove every move: Move {
    if valley.allows(move) {
      not beats(db, valley.now, valley.crews[move.crew].id, move.to, most, minutes)
    }
  } by {
    benefit_is_true(valley, db, move)
  }

  prove every crew_id: Text {
    every to: Text {
      if can_move(db, crew_id, to) { not beats(db, valley.now, crew_id, to, most, minutes) }
    }
  } by {
    move_is_seen(valley, db, crew_id, to)
  }
}

proof fn each_post_has_a_move(valley: Valley, db: State, crew: Size, moves: [Move]) {
  require snapshot.mirrors(valley, db), crew < valley.crews.size
  require every move: Move {
    if move.crew == crew and valley.allows(move) { moves.has(move) }
  }

  claim every to: Text {
    if can_move(db, valley.crews[crew].id, to) {
      any move in moves { move.to == to }
    }
  } by {
    if valley.crews[crew].report.status is :free(from) {
      prove valley.allows(Move { crew, from, to })
    }
  }
}

pub proof fn crew_plans_are_true(valley: Valley, db: State, crew_id: Text) {
  require snapshot.mirrors(valley, db)
  claim if plans_for_crew(valley, crew_id) returns found {
    every plan in found {
      plan.crew_id == crew_id and is_true_plan(db, valley.now, plan)
    }
  }

  claim if plans_for_crew(valley, crew_id) returns found {
    every to: Text {
      if can_move(db, crew_id, to) {
        any plan in found { plan.to.id == to }
      }
    }
  }

  if valley.crews.find_where(crew => crew.id == crew_id) is some(crew) {
    moves = valley.best_first(valley.moves_of(crew))
    plans_are_true(valley, db, moves)
    each_post_has_a_move(valley, db, crew, moves)
  }
}
