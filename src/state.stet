// What the server saves, and the rules that every change has to follow. Rows are held in memory,
// and each change is synced to a log on disk before the reply is sent.
import unicode
import server/members
import server/saved_state
import server/store
import ./roles { Role }

// A form shows the message that follows each `where`.
pub type UserName = Text
  where not it.is_blank() and it.char_count() <= 100, "Enter a name of up to 100 characters."

// The name of a district, a post or a crew, which has to fit on the board.
pub type Name = Text
  where not it.is_blank() and it.char_count() <= 40, "Enter a name of up to 40 characters."

pub data District { name: Name }

// People say these names over the radio, so no two rows of a table may share one.
pub data ByName { name: store.Index<Text> }

pub ByName is store.Indexes<Text, District> {
  fn add_keys(edit self, _id: Text, district: District) {
    @name.add_unique(unicode.name_key(district.name))
  }
}

pub type State {
  // By user id. Show these to others, and not email addresses.
  pub names: store.Table<Text, UserName> = store.Table(),
  pub districts: store.Table<Text, District, store.InMemory, ByName> = store.Table(),
}

pub State is store.Tables

pub const database = saved_state.Database<State>.new()

// Users sign in with an email address that they've shown is theirs. Their session is in a cookie.
pub const store_options: saved_state.Options = saved_state.Options {
  members: members.Options {
    token_transport: :cookie,
    names: :confirmed_emails,
    top_role: Role.supervisor.rank(),  // so that a supervisor who leaves can be removed by another
  },
}

pub State is saved_state.Stored {
  keeps_members = true
  keeps_jobs = true
  staff_role = Role.supervisor.rank()

  // This runs after every change, and if a rule is broken, nothing is saved. Each `proved require`
  // has `stet prove` show that no mutation can break its rule.
  fn rules(before: State, after: State, edit tx: saved_state.Tx) {
    State { names, districts } = after
    is_supervisor = tx.role >= Role.supervisor.rank()

    only_own_name = names.all_changes(before.names, (member_id, _, _) => member_id == tx.user_id)
    tx.guard_rule("only a supervisor can set someone else's name", is_supervisor or only_own_name)

    same_setup = districts.all_changes(before.districts, (_, _, _) => false)
    kept_setup = tx.keeps_rule("only a supervisor sets up the valley", is_supervisor or same_setup)
    proved require kept_setup
  }
}
