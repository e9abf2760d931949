// What it means for a change of status to be saved, with a true line in the log.
part of recording

import server/private_rows

pub spec fn is_recorded(before: State, after: State, tx: Tx, crew_id: Text) -> Bool {
  (earlier, later) = (saved_report(before, crew_id), saved_report(after, crew_id))
  new_key: LogKey = (tx.now, crew_id, later.revision)
  after.reports.row(crew_id)?.owner == crew_id
    and later.revision > earlier.revision
    and later.since == tx.now
    and later.is_arrival == arrives(earlier.status, later.status)
    and after.log.row(new_key) is some(row)
    and row.read(private_rows.read_as(row.owner)) is some(entry)
    and entry.author_id == tx.user_id
    and entry.author == (before.names.row(tx.user_id) else "")
    and before.crews.row(crew_id)?.name == entry.crew
    and tells(before, entry.event, earlier.status, later.status)
    and tells_of_cut(before, entry.never_reached, earlier.status, later.status)
    and before.log.row(new_key) is none
    and every key: LogKey {
      key == new_key
        or identical(after.log.row(key), before.log.row(key))
        or (after.log.row(key) is none and key.0 < tx.now - log_lifetime)
    }
}

spec fn tells(db: State, event: Event, earlier: Status, later: Status) -> Bool {
  opaque
  match event {
    :went_off_duty => later is :off_duty
    :became_busy => later is :busy
    :took_break => later is :on_break
    :became_free(post) =>
      later is :free(id) and is_named(db, id, post) and not arrives(earlier, later)
    :arrived(post) => later is :free(id) and is_named(db, id, post) and arrives(earlier, later)
    :was_sent(from, to) => later is :moving(trip)
      and not trip.is_return
      and is_named(db, trip.from, from)
      and is_named(db, trip.to, to)
    :was_called_back(to) => later is :moving(trip) and trip.is_return and is_named(db, trip.to, to)
  }
}

// A move that ends in any way but its arrival names the post that the crew never reached.
spec fn tells_of_cut(db: State, never_reached: Text?, earlier: Status, later: Status) -> Bool {
  opaque
  if earlier is :moving(trip) and not arrives(earlier, later) {
    never_reached is some(post) and is_named(db, trip.to, post)
  } else {
    never_reached is none
  }
}

spec fn arrives(earlier: Status, later: Status) -> Bool {
  earlier is :moving(trip) and later is :free(post_id) and post_id == trip.to
}

spec fn is_named(db: State, post_id: Str, name: Str) -> Bool {
  db.posts.row(post_id) is some(post) and post.name == name
}
