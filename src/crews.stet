// The supervisor's list of crews, and of who reports for each.
import calls { Edit, Seen }
import fields
import extra/text_order
import server/backend { Staff, Tx, User }
import ./access
import ./account
import ./naming
import ./state { Crew, State }

pub type Name = state.Name

// `members` has the names of the people who report for it.
pub data ListedCrew { key id: Text, name: Name, members: List<Text> }

pub ListedCrew is fields.Fields

export query list(_: Staff, db: State) -> List<ListedCrew> {
  var listed = db.crews.all().map(row => shown(db, row.key(), row.value()))
  text_order.sort_by(edit listed, crew => crew.name)
  listed
}

fn shown(db: State, id: Text, crew: Crew) -> ListedCrew {
  var members = member_ids(db, id).map(user_id => account.name_of(db, user_id))
  text_order.sort_by(edit members, name => name)
  ListedCrew { id, name: crew.name, members }
}

fn member_ids(db: State, crew_id: Str) -> List<Text> {
  db.roster.all().keys().filter(user_id => db.roster.get(user_id) == crew_id)
}

export mutation add(_: Staff, edit db: State, edit tx: Tx, name: Name) -> Text {
  id = tx.new_id()
  naming.check_is_free(db, :crew, id, name)
  db.crews.insert(id, Crew { name })
  id
}

export mutation rename(_: Staff, edit db: State, id: Text, change: Edit<Name>) -> Name {
  saved = db.crews.get(id) else fail calls.not_found("That crew has been removed.")
  name = change.over(saved.name)
  naming.check_is_free(db, :crew, id, name)
  db.crews.put(id, Crew { name })
  name
}

// Its people keep their accounts, and its entries stay in the log.
export mutation remove(staff: Staff, edit db: State, seen: Seen<ListedCrew>) {
  id = seen.value.id
  saved = db.crews.get(id) else return
  seen.check_unchanged(shown(db, id, saved))
  if access.report(db, User.of_staff(staff), id).status is not :off_duty {
    fail calls.invalid("{saved.name} is on duty. It can be removed once it's off duty.")
  }

  for user_id in member_ids(db, id) { db.roster.remove(user_id) }
  db.reports.remove(id)
  db.crews.remove(id)
}
