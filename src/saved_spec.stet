// What the saved rows mean, for the claims on queries and mutations. These definitions never run,
// and on purpose share no code with what they judge.
import server/backend { User }
import server/private_rows
import ./roles { Role }
import ./state { State }
import ./status { Report }

// A crew that has never reported is off duty.
pub spec fn saved_report(db: State, crew_id: Str) -> Report {
  stored = db.reports.row(crew_id) else return Report {}
  stored.read(private_rows.read_as(stored.owner)) else Report {}
}

pub spec fn is_dispatcher(user: User) -> Bool { user.role >= Role.dispatcher.rank() }

pub spec fn is_on_crew(db: State, user: User, crew_id: Str) -> Bool {
  user.role >= Role.crew.rank() and db.roster.row(user.id) == crew_id
}

pub spec fn is_crew(db: State, crew_id: Str) -> Bool { db.crews.row(crew_id) is not none }
pub spec fn is_post(db: State, post_id: Str) -> Bool { db.posts.row(post_id) is not none }

pub spec data Label { id: Text, name: Text }

pub spec fn saved_districts(db: State) -> [Label] {
  db.districts.entries().map(((id, district)) => Label { id, name: district.name })
}

pub spec fn reaches(db: State, post_id: Str, district_id: Str) -> Bool {
  db.posts.row(post_id) is some(post) and post.districts.has(district_id)
}
