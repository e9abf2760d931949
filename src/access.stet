// Who may see and do what. Queries and mutations ask these functions, and don't test the user
// themselves. Those that are only for supervisors take `Staff` instead.
import calls
import server/backend { User }
import server/private_rows { Private }
import ./roles { Role }
import ./saved_spec { saved_report }
import ./state { State }
import ./status { LogEntry, Report, Status }

pub fn may_supervise(user: User) -> Bool { user.role >= Role.supervisor.rank() }
pub fn may_dispatch(user: User) -> Bool { user.role >= Role.dispatcher.rank() }

pub fn check_may_dispatch(user: User) {
  if not may_dispatch(user) { fail calls.forbidden("Only a dispatcher can do that.") }
}

// The id of the crew that this user reports for.
pub fn own_crew(db: State, user: User) -> Text? {
  if user.role >= Role.crew.rank() { db.roster.get(user.id) } else { none }
}

// What a crew last reported, which only it and the dispatchers may know.
pub fn report(db: State, user: User, crew_id: Str) -> Report {
  claim succeeds
    == (user.role >= Role.dispatcher.rank()
      or (user.role >= Role.crew.rank() and db.roster.row(user.id) == crew_id))
  claim if succeeds { result == saved_report(db, crew_id) }

  check_may_see(db, user, crew_id)
  stored = db.reports.get(crew_id) else return Report {}
  stored.read(private_rows.read_as(stored.owner)) else panic("that's its own owner")
}

pub fn log_entry(user: User, stored: Private<LogEntry>) -> LogEntry {
  claim succeeds == (user.role >= Role.dispatcher.rank())

  check_may_dispatch(user)
  stored.read(private_rows.read_as(stored.owner)) else panic("that's its own owner")
}

fn check_may_see(db: State, user: User, crew_id: Str) {
  if not may_dispatch(user) and own_crew(db, user) != crew_id {
    fail calls.forbidden("You aren't on that crew.")
  }
}

// A dispatcher can take a crew out of cover, as when it calls in by radio, but can't put it back.
pub fn check_may_set(db: State, user: User, crew_id: Str, status: Status) {
  check_may_see(db, user, crew_id)
  if own_crew(db, user) != crew_id and status is not (:busy | :off_duty) {
    fail calls.forbidden("Only the crew itself can say that it's free or on a break.")
  }
}

pub fn crew_name(db: State, crew_id: Str) -> Text {
  db.crews.get(crew_id)?.name else fail calls.not_found("That crew has been removed.")
}
