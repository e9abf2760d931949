// What it means for the board to be true of the saved rows.
part of board

import ./saved_spec {
  has_just_moved, is_awaited, is_coming_near, is_expected, is_free_near, is_saved_crew, saved_crews,
  saved_districts, saved_report,
}

// Each crew is there once, as it was last saved.
spec fn are_true_crews(db: State, shown: [ShownCrew]) -> Bool {
  opaque
  is_permutation(shown.map(it => Label { id: it.id, name: it.name }), saved_crews(db))
    and every crew in shown { is_saved_crew(db, crew) }
}

// Each crew in transit is there, and is due when its saved drive ends.
spec fn are_true_transits(db: State, now: Moment, in_transit: [CrewInTransit]) -> Bool {
  opaque
  every shown in in_transit { is_true_transit(db, now, shown) } and every crew in saved_crews(db) {
    if saved_report(db, crew.id).status is :moving(_) {
      any shown in in_transit { shown.crew_id == crew.id }
    }
  }
}

spec fn is_true_transit(db: State, now: Moment, shown: CrewInTransit) -> Bool {
  report = saved_report(db, shown.crew_id)
  db.crews.row(shown.crew_id)?.name == shown.crew
    and report.status is :moving(trip)
    and report.since is some(sent)
    and shown.due == sent + trip.drive.minutes * 1m
    and shown.is_guess == trip.drive.is_guess
    and shown.is_overdue == (not is_expected(db, now, shown.crew_id))
}

// It has every crew that has just moved, and no other.
spec fn lists_who_just_moved(db: State, now: Moment, ids: [Text]) -> Bool {
  opaque
  every id in ids { has_just_moved(db, now, id) } and every crew in saved_crews(db) {
    if has_just_moved(db, now, crew.id) { ids.has(crew.id) }
  }
}

// While any crew is expected, how many districts have neither a free crew nor an expected one.
spec fn left_uncovered(db: State, now: Moment) -> Int? {
  opaque
  if not any crew in saved_crews(db) { is_expected(db, now, crew.id) } { return none }
  saved_districts(db).count(district => stays_uncovered(db, now, district.id))
}

spec fn stays_uncovered(db: State, now: Moment, district_id: Str) -> Bool {
  not is_awaited(db, now, district_id)
    and every crew in saved_crews(db) { not is_free_near(db, crew.id, district_id) }
}

// Each district is there once, and none looks better or worse covered than it is.
spec fn are_true_districts(db: State, shown: [ShownDistrict]) -> Bool {
  opaque
  is_permutation(shown.map(it => Label { id: it.id, name: it.name }), saved_districts(db))
    and every district in shown { is_true_of(db, district) }
}

spec fn is_true_of(db: State, shown: ShownDistrict) -> Bool {
  opaque
  near = saved_crews(db).filter(crew => is_free_near(db, crew.id, shown.id))
  coming = saved_crews(db).filter(crew => is_coming_near(db, crew.id, shown.id))
  (shown.level is :uncovered) == (near.size == 0)
    and (shown.level is :one_crew) == (near.size == 1)
    and is_permutation(shown.crews, near.map(crew => crew.name))
    and is_permutation(shown.coming, coming.map(crew => crew.name))
}

proof fn tile_is_true(valley: Valley, db: State, cover: Cover) {
  require snapshot.are_saved_crews(valley.crews, db), snapshot.has_its_posts(cover.district, db)
  require cover.free_crews == coverage.free_crews_near(valley.crews, cover.district)
  claim is_true_of(db, shown_district(valley, cover))

  (crews, district) = (valley.crews, cover.district)
  snapshot.picks_agree(
    crews,
    snapshot.crew_label,
    saved_crews(db),
    crew => crew.covers(district),
    crew => is_free_near(db, crew.id, district.id),
  )
  snapshot.picks_agree(
    crews,
    snapshot.crew_label,
    saved_crews(db),
    crew => crew.is_coming_to(district),
    crew => is_coming_near(db, crew.id, district.id),
  )
  prove cover.free_crews == crews.count(crew => crew.covers(district))
}

proof fn tiles_are_true(valley: Valley, db: State) {
  require snapshot.mirrors(valley, db)
  claim are_true_districts(db, valley.covers.map(cover => shown_district(valley, cover)))

  prove every cover in valley.covers { is_true_of(db, shown_district(valley, cover)) } by {
    tile_is_true(valley, db, cover)
  }
}

proof fn outlook_is_true(valley: Valley, db: State) {
  require snapshot.mirrors(valley, db)
  claim uncovered_later(valley) == left_uncovered(db, valley.now)

  prove every cover in valley.covers {
    (cover.free_crews == 0 and not cover.is_awaited)
      == stays_uncovered(db, valley.now, cover.district.id)
  }

  snapshot.picks_agree(
    valley.covers,
    cover => snapshot.district_label(cover.district),
    saved_districts(db),
    cover => cover.free_crews == 0 and not cover.is_awaited,
    district => stays_uncovered(db, valley.now, district.id),
  )
  snapshot.picks_agree(
    valley.crews,
    snapshot.crew_label,
    saved_crews(db),
    crew => crew.report.is_expected(valley.now),
    crew => is_expected(db, valley.now, crew.id),
  )
}
