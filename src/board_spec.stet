// What it means for the board to be true of the saved rows.
part of board

import ./saved_spec { is_coming_near, is_free_near, is_saved_crew, saved_crews, saved_districts }

// Each crew is there once, as it was last saved.
spec fn are_true_crews(db: State, shown: [ShownCrew]) -> Bool {
  opaque
  is_permutation(shown.map(it => Label { id: it.id, name: it.name }), saved_crews(db))
    and every crew in shown { is_saved_crew(db, crew) }
}

// Each district is there once, and none looks better or worse covered than it is.
spec fn are_true_districts(db: State, shown: [ShownDistrict]) -> Bool {
  opaque
  is_permutation(shown.map(it => Label { id: it.id, name: it.name }), saved_districts(db))
    and every district in shown { is_true_of(db, district) }
}

spec fn is_true_of(db: State, shown: ShownDistrict) -> Bool {
  opaque
  near = saved_crews(db).filter(crew => is_free_near(db, crew.id, shown.id))
  coming = saved_crews(db).filter(crew => is_coming_near(db, crew.id, shown.id))
  (shown.level is :uncovered) == (near.size == 0)
    and (shown.level is :one_crew) == (near.size == 1)
    and is_permutation(shown.crews, near.map(crew => crew.name))
    and is_permutation(shown.coming, coming.map(crew => crew.name))
}

proof fn tile_is_true(valley: Valley, db: State, cover: Cover) {
  require snapshot.are_saved_crews(valley.crews, db), snapshot.has_its_posts(cover.district, db)
  require cover.free_crews == coverage.free_crews_near(valley.crews, cover.district)
  claim is_true_of(db, shown_district(valley, cover))

  (crews, district) = (valley.crews, cover.district)
  snapshot.picks_agree(
    crews,
    snapshot.crew_label,
    saved_crews(db),
    crew => crew.covers(district),
    crew => is_free_near(db, crew.id, district.id),
  )
  snapshot.picks_agree(
    crews,
    snapshot.crew_label,
    saved_crews(db),
    crew => crew.is_coming_to(district),
    crew => is_coming_near(db, crew.id, district.id),
  )
  prove cover.free_crews == crews.count(crew => crew.covers(district))
}

proof fn tiles_are_true(valley: Valley, db: State) {
  require snapshot.mirrors(valley, db)
  claim are_true_districts(db, valley.covers.map(cover => shown_district(valley, cover)))

  prove every cover in valley.covers { is_true_of(db, shown_district(valley, cover)) } by {
    tile_is_true(valley, db, cover)
  }
}
