// The one way that a crew's status is changed, which also writes the log.
import server/backend { Tx }
import server/private_rows { Private }
import ./account
import ./showing
import ./state { State, log_lifetime }
import ./status { Event, LogEntry, Report, Status }

pub fn record(
  edit db: State,
  tx: Tx,
  crew_id: Str,
  crew_name: Str,
  previous: Report,
  status: Status,
) {
  entry = LogEntry {
    crew: crew_name,
    author_id: tx.user_id,
    author: account.name_of(db, tx.user_id),
    event: event_for(db, previous.status, status),
    never_reached: abandoned_post(db, previous.status, status),
  }

  revision = previous.revision + 1
  _ = db.log.remove_range(:before(tx.now - log_lifetime))
  db.log.insert((tx.now, crew_id, revision), Private(crew_id, entry))
  db.reports.put(crew_id, Private(crew_id, Report { status, since: tx.now, revision }))
}

// The crew has said what it said before, which isn't news for the log. But it's still the crew's
// last word, so it takes a revision, and a report that was sent earlier can't undo it.
pub fn record_repeat(edit db: State, crew_id: Str, previous: Report) {
  db.reports.put(crew_id, Private(crew_id, Report { ..previous, revision: previous.revision + 1 }))
}

fn event_for(db: State, earlier: Status, later: Status) -> Event {
  match showing.standing_of(db, later) {
    :off_duty => :went_off_duty
    :free(at) if earlier is :moving(trip) and trip.to == at.id => :arrived(at.name)
    :free(at) => :became_free(at.name)
    :busy => :became_busy
    :on_break => :took_break
    :moving(from, to) => :was_sent(from.name, to.name)
    :returning(to) => :was_called_back(to.name)
  }
}

fn abandoned_post(db: State, earlier: Status, later: Status) -> Text? {
  :moving(trip) = earlier else return none
  if later == :free(trip.to) { none } else { showing.place(db, trip.to).name }
}
