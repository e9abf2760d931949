// The supervisor's list of districts.
import calls { Edit, Seen }
import fields
import extra/text_order
import server/backend { Staff, Tx }
import ./naming
import ./state { District, State }

pub type Name = state.Name

// `posts` has the names of those that reach it.
pub data ListedDistrict { key id: Text, name: Name, posts: List<Text> }

pub ListedDistrict is fields.Fields

export query list(_: Staff, db: State) -> List<ListedDistrict> {
  var listed = db.districts.all().map(row => shown(db, row.key(), row.value()))
  text_order.sort_by(edit listed, district => district.name)
  listed
}

fn shown(db: State, id: Text, district: District) -> ListedDistrict {
  var posts = List<Text>()
  for row in db.posts.all() {
    if row.read(post => post.districts.has(id)) { posts.push(row.value().name) }
  }

  text_order.sort_by(edit posts, name => name)
  ListedDistrict { id, name: district.name, posts }
}

export mutation add(_: Staff, edit db: State, edit tx: Tx, name: Name) -> Text {
  id = tx.new_id()
  naming.check_is_free(db, :district, id, name)
  db.districts.insert(id, District { name })
  id
}

export mutation rename(_: Staff, edit db: State, id: Text, change: Edit<Name>) -> Name {
  saved = db.districts.get(id) else fail calls.not_found("That district has been removed.")
  name = change.over(saved.name)
  naming.check_is_free(db, :district, id, name)
  db.districts.put(id, District { name })
  name
}

export mutation remove(_: Staff, edit db: State, seen: Seen<ListedDistrict>) {
  id = seen.value.id
  saved = db.districts.get(id) else return
  seen.check_unchanged(shown(db, id, saved))
  db.districts.remove(id)
  for post_id in db.posts.all().keys() {
    _ = db.posts.update(post_id, post => { post.districts.swap_remove(id) })
  }
}
