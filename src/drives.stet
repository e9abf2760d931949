// The supervisor's drive times between posts.
import calls { Edit }
import server/backend { Staff }
import ../share/drive { Minutes, pair_of }
import ../share/standing { Place }
import ./saved_spec { is_post, saved_time }
import ./showing
import ./state { State }

pub data ListedDrive { to: Place, time: Minutes? }

// `drives` go from the post whose id is `from` to each other one. `untimed_pairs` is counted over
// the whole valley.
pub data PostDrives { from: Text, drives: List<ListedDrive>, untimed_pairs: Int }

export query list(_: Staff, db: State, from: Text) -> PostDrives {
  claim succeeds
    and every listed in result.drives { listed.time == saved_time(db, from, listed.to.id) }

  posts = showing.places(db)
  others = posts.filter(post => db.posts.has(from) and post.id != from)
  PostDrives {
    from,
    drives: others.map(to => ListedDrive { to, time: db.drives.get(pair_of(from, to.id)) }),
    untimed_pairs: posts.size * (posts.size - 1) / 2 - db.drives.size(),
  }
}

// A change to none clears the time.
export mutation set(
  _: Staff,
  edit db: State,
  from: Text,
  to: Text,
  change: Edit<Minutes?>,
) -> Minutes? {
  claim if succeeds { from != to and is_post(db, from) and is_post(db, to) }
  claim if succeeds {
    saved_time(db, from, to) == result and saved_time(db, to, from) == result
  }

  // No other drive changes, and nor does any move that's under way.
  claim db.drives.differs_only_at((old db).drives, if from < to { (from, to) } else { (to, from) })
  claim identical(db.reports, (old db).reports)

  if from == to {
    fail calls.invalid("A drive is between two different posts.")
  }

  if not (db.posts.has(from) and db.posts.has(to)) {
    fail calls.not_found("That post has been removed.")
  }

  pair = pair_of(from, to)
  time = change.over(db.drives.get(pair))
  if time is some(minutes) { db.drives.put(pair, minutes) } else { db.drives.remove(pair) }
  time
}
