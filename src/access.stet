// Who may see and do what. Queries and mutations ask these functions, and don't test the user
// themselves. Those that are only for supervisors take `Staff` instead.
import calls
import server/backend { User }
import server/private_rows
import ./roles { Role }
import ./state { State }
import ./status { Report }

pub fn may_supervise(user: User) -> Bool { user.role >= Role.supervisor.rank() }
pub fn may_dispatch(user: User) -> Bool { user.role >= Role.dispatcher.rank() }

// The id of the crew that this user reports for.
pub fn own_crew(db: State, user: User) -> Text? {
  if user.role >= Role.crew.rank() { db.roster.get(user.id) } else { none }
}

// What a crew last reported, which only it and the dispatchers may know.
pub fn report(db: State, user: User, crew_id: Str) -> Report {
  claim succeeds
    == (user.role >= Role.dispatcher.rank()
      or (user.role >= Role.crew.rank() and db.roster.row(user.id) == crew_id))

  if not may_dispatch(user) and own_crew(db, user) != crew_id {
    fail calls.forbidden("You aren't on that crew.")
  }

  stored = db.reports.get(crew_id) else return Report {}
  stored.read(private_rows.read_as(stored.owner)) else panic("that's its own owner")
}
