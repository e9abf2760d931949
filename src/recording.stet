// The one way that a crew's status is changed, which also writes the log.
part recording_spec

import server/backend { Tx }
import server/private_rows { Private }
import ./account
import ./saved_spec { saved_report }
import ./showing
import ./state { LogKey, State, log_lifetime }
import ./status { Event, LogEntry, Report, Status }

pub fn record(
  edit db: State,
  tx: Tx,
  crew_id: Str,
  crew_name: Str,
  previous: Report,
  status: Status,
) {
  proved require previous == saved_report(db, crew_id) and db.crews.row(crew_id)?.name == crew_name
  claim saved_report(db, crew_id).status == status and is_recorded(old db, db, tx, crew_id)
  claim db.reports.differs_only_at((old db).reports, crew_id)

  entry = LogEntry {
    crew: crew_name,
    author_id: tx.user_id,
    author: account.name_of(db, tx.user_id),
    event: event_for(db, previous.status, status),
    never_reached: abandoned_post(db, previous.status, status),
  }

  revision = previous.revision + 1
  report = Report { status, since: tx.now, revision, is_arrival: entry.event is :arrived(_) }
  drop_lines_before(edit db, tx.now - log_lifetime)
  db.log.insert((tx.now, crew_id, revision), Private(crew_id, entry))
  db.reports.put(crew_id, Private(crew_id, report))
}

// The crew has said what it said before, which isn't news for the log. But it's still the crew's
// last word, so it takes a revision, and a report that was sent earlier can't undo it.
pub fn record_repeat(edit db: State, crew_id: Str, previous: Report) {
  db.reports.put(crew_id, Private(crew_id, Report { ..previous, revision: previous.revision + 1 }))
}

// With `remove_range`, a proof couldn't tell the time of each line that goes.
fn drop_lines_before(edit db: State, cutoff: Moment) {
  claim every key: LogKey {
    identical(db.log.row(key), (old db).log.row(key))
      or (db.log.row(key) is none and key.0 < cutoff)
  }

  while db.log.all().limit(1).keys().first() is some(oldest) and oldest.0 < cutoff {
    db.log.remove(oldest)
  }
}

fn event_for(db: State, earlier: Status, later: Status) -> Event {
  claim tells(db, result, earlier, later)

  match showing.standing_of(db, later) {
    :off_duty => :went_off_duty
    :free(at) if earlier is :moving(trip) and trip.to == at.id => :arrived(at.name)
    :free(at) => :became_free(at.name)
    :busy => :became_busy
    :on_break => :took_break
    :moving(from, to) => :was_sent(from.name, to.name)
    :returning(to) => :was_called_back(to.name)
  }
}

fn abandoned_post(db: State, earlier: Status, later: Status) -> Text? {
  claim tells_of_cut(db, result, earlier, later)

  :moving(trip) = earlier else return none
  if later == :free(trip.to) { none } else { showing.place(db, trip.to).name }
}
