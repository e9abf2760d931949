// The supervisor's list of districts.
import calls
import unicode
import extra/text_order
import server/backend { Staff, Tx }
import ./state { District, State }

pub type Name = state.Name

pub data ListedDistrict { key id: Text, name: Name }

export query list(_: Staff, db: State) -> List<ListedDistrict> {
  var listed =
    db.districts.all().map(row => ListedDistrict { id: row.key(), name: row.value().name })
  text_order.sort_by(edit listed, district => district.name)
  listed
}

export mutation add(_: Staff, edit db: State, edit tx: Tx, name: Name) -> Text {
  id = tx.new_id()
  check_name_is_free(db, id, name)
  db.districts.insert(id, District { name })
  id
}

fn check_name_is_free(db: State, id: Str, name: Str) {
  (holder, district) = db.districts.find(it => it.name, unicode.name_key(name)) else return
  if holder != id {
    fail calls.invalid("There's already a district called {district.name}.", field: "name")
  }
}
