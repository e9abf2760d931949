// What it means for a Valley to be the saved one.
part of snapshot

import ../share/drive { Pair }

pub spec fn district_label(district: District) -> Label {
  Label { id: district.id, name: district.name }
}

pub spec fn crew_label(crew: Crew) -> Label { Label { id: crew.id, name: crew.name } }

pub spec fn saved_posts(db: State) -> [Post] {
  db.posts.entries().map(((id, post)) => Post { id, name: post.name })
}

pub spec fn has_its_posts(district: District, db: State) -> Bool {
  every post_id: Text {
    district.posts.has(post_id) == reaches(db, post_id, district.id)
  }
}

pub spec fn are_saved_crews(crews: [Crew], db: State) -> Bool {
  is_permutation(crews.map(crew_label), saved_crews(db))
    and every crew in crews { crew.report == saved_report(db, crew.id) }
}

// It has each saved district, post, crew and drive time once, and nothing else.
pub spec fn mirrors(valley: Valley, db: State) -> Bool {
  are_saved_crews(valley.crews, db)
    and is_permutation(valley.posts, saved_posts(db))
    and is_permutation(
      valley.covers.map(cover => district_label(cover.district)),
      saved_districts(db),
    )
    and every cover in valley.covers { has_its_posts(cover.district, db) }
    and every pair: Pair { valley.drives.get(pair) == db.drives.row(pair) }
}

// If two tests agree, one picks from the valley what the other picks from the saved rows.
pub proof fn picks_agree<T: Exact>(
  items: [T],
  label: fn(T) -> Label,
  saved: [Label],
  picks_item: fn(T) -> Bool,
  picks_saved: fn(Label) -> Bool,
) {
  require is_permutation(items.map(label), saved)
  require every item in items { picks_item(item) == picks_saved(label(item)) }
  claim items.count(picks_item) == saved.count(picks_saved)
  claim is_permutation(
    items.filter(picks_item).map(item => label(item).name),
    saved.filter(picks_saved).map(row => row.name),
  )

  labels_of_picks(items, label, picks_item, picks_saved)
  permutation_filter(items.map(label), saved, picks_saved)
  permutation_map(items.map(label).filter(picks_saved), saved.filter(picks_saved), row => row.name)
}

proof fn labels_of_picks<T: Exact>(
  items: [T],
  label: fn(T) -> Label,
  picks_item: fn(T) -> Bool,
  picks_saved: fn(Label) -> Bool,
) {
  require every item in items { picks_item(item) == picks_saved(label(item)) }
  claim items.filter(picks_item).map(label) == items.map(label).filter(picks_saved)

  if items.size > 0 {
    labels_of_picks(items[..items.size - 1], label, picks_item, picks_saved)
  }
}
