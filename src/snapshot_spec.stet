// What it means for a Valley to be the saved one.
part of snapshot

pub spec fn label_of(district: District) -> Label { Label { id: district.id, name: district.name } }

pub spec fn saved_posts(db: State) -> [Post] {
  db.posts.entries().map(((id, post)) => Post { id, name: post.name })
}

pub spec fn saved_crews(db: State) -> [Crew] {
  db.crews.entries().map(((id, crew)) => Crew { id, name: crew.name, report: saved_report(db, id) })
}

pub spec fn has_its_posts(district: District, db: State) -> Bool {
  every post_id: Text {
    district.posts.has(post_id) == reaches(db, post_id, district.id)
  }
}

// It has each saved district, post and crew once, and nothing else.
pub spec fn mirrors(valley: Valley, db: State) -> Bool {
  is_permutation(valley.crews, saved_crews(db))
    and is_permutation(valley.posts, saved_posts(db))
    and is_permutation(valley.covers.map(cover => label_of(cover.district)), saved_districts(db))
    and every cover in valley.covers { has_its_posts(cover.district, db) }
}
