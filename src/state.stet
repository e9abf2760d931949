// What the server saves. Rows are held in memory, and each change is synced to the disk before the
// reply is sent.
part rules

import unicode
import server/members
import server/private_rows { Private }
import server/saved_state
import server/store
import ../share/drive { Minutes, Pair }
import ./roles { Role }
import ./status { LogEntry, Report }

// A form shows the message that follows each `where`.
pub type UserName = Text
  where not it.is_blank() and it.char_count() <= 100, "Enter a name of up to 100 characters."

// The name of a district, a post or a crew, which has to fit on the board.
pub type Name = Text
  where not it.is_blank() and it.char_count() <= 40, "Enter a name of up to 40 characters."

pub data District { name: Name }

// `districts` has the ids of those that a crew can reach quickly from this post.
pub data Post { name: Name, districts: Set<Text> }

pub data Crew { name: Name }

// People say these names over the radio, so no two rows of a table may share one.
pub data ByName { name: store.Index<Text> }

pub ByName is store.Indexes<Text, District> {
  fn add_keys(edit self, _id: Text, row: District) { @name.add_unique(unicode.name_key(row.name)) }
}

pub ByName is store.Indexes<Text, Post> {
  fn add_keys(edit self, _id: Text, row: Post) { @name.add_unique(unicode.name_key(row.name)) }
}

pub ByName is store.Indexes<Text, Crew> {
  fn add_keys(edit self, _id: Text, row: Crew) { @name.add_unique(unicode.name_key(row.name)) }
}

// The time of a report, the crew's id and the report's revision.
pub type LogKey = (Moment, Text, Int)

pub const log_lifetime = 168h

pub type State {
  // By user id. Show these to others, and not email addresses.
  pub names: store.Table<Text, UserName> = store.Table(),
  pub districts: store.Table<Text, District, store.InMemory, ByName> = store.Table(),
  pub posts: store.Table<Text, Post, store.InMemory, ByName> = store.Table(),
  pub drives: store.Table<Pair, Minutes> = store.Table(),
  pub crews: store.Table<Text, Crew, store.InMemory, ByName> = store.Table(),
  pub roster: store.Table<Text, Text> = store.Table(),  // each person's crew, by user id

  // These two say where the ambulances are and have been, so only access.stet can look inside their
  // rows. A row's owner is its crew, whose id is also a report's key.
  pub reports: store.Table<Text, Private<Report>> = store.Table(),
  pub log: store.Table<LogKey, Private<LogEntry>> = store.Table(),
}

pub State is store.Tables

pub const database = saved_state.Database<State>.new()

// Users sign in with an email address that they've shown is theirs. Their session is in a cookie.
pub const store_options: saved_state.Options = saved_state.Options {
  members: members.Options {
    token_transport: :cookie,
    names: :confirmed_emails,
    lifetime: 24h * 365,
    idle_timeout: 24h * 30,
    top_role: Role.supervisor.rank(),  // so that a supervisor who leaves can be removed by another
  },
}
