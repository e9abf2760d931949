// Turns saved rows, which have ids, into what people see, which has names.
import extra/text_order
import ../share/standing { Place, ShownCrew, Standing }
import ./state { State }
import ./status { Report, Status }

pub fn place(db: State, post_id: Str) -> Place {
  post = db.posts.get(post_id) else panic("a post that's in use can't be removed")
  Place { id: post_id, name: post.name }
}

pub fn places(db: State) -> List<Place> {
  claim is_permutation(result, db.posts.entries()
    .map(((id, post)) => Place { id, name: post.name }))

  all = db.posts.all().to_list().map(((id, post)) => Place { id, name: post.name })
  all.sorted_by(post => text_order.sort_key(post.name))
}

pub fn standing_of(db: State, status: Status) -> Standing {
  match status {
    :off_duty => :off_duty
    :free(post_id) => :free(place(db, post_id))
    :busy => :busy
    :on_break => :on_break
    :moving(trip) if trip.is_return => :returning(place(db, trip.to))
    :moving(trip) => :moving(place(db, trip.from), place(db, trip.to))
  }
}

pub fn crew(db: State, id: Str, name: Str, report: Report) -> ShownCrew {
  standing = standing_of(db, report.status)
  ShownCrew { id, name, standing, since: report.since, revision: report.revision }
}
