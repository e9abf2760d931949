// The supervisor's list of standby posts, and the districts that each can reach quickly.
import calls { Edit, Seen }
import extra/text_order
import server/backend { Staff, Tx, User }
import ./access
import ./naming
import ./state { Post, State }

pub type Name = state.Name

// `districts` has their ids.
pub data Details { name: Name, districts: List<Text> }
pub data ListedPost { key id: Text, details: Details }

export query list(_: Staff, db: State) -> List<ListedPost> {
  var listed = db.posts.all().map(row => ListedPost { id: row.key(), details: shown(row.value()) })
  text_order.sort_by(edit listed, post => post.details.name)
  listed
}

// The ids are sorted so that the same districts always compare as equal.
fn shown(post: Post) -> Details {
  var districts = List<Text>()
  for id in post.districts { districts.push(id) }
  Details { name: post.name, districts: districts.sorted() }
}

export mutation add(_: Staff, edit db: State, edit tx: Tx, details: Details) -> Text {
  id = tx.new_id()
  db.posts.insert(id, checked(db, id, details))
  id
}

export mutation update(_: Staff, edit db: State, id: Text, change: Edit<Details>) -> Details {
  saved = db.posts.get(id) else fail calls.not_found("That post has been removed.")
  post = checked(db, id, change.over(shown(saved)))
  db.posts.put(id, post)
  shown(post)
}

// This leaves out any district that was removed while the form was open.
fn checked(db: State, id: Str, details: Details) -> Post {
  naming.check_is_free(db, :post, id, details.name)
  districts = Set.of(details.districts.filter(district_id => db.districts.has(district_id)))
  Post { name: details.name, districts }
}

export mutation remove(staff: Staff, edit db: State, seen: Seen<ListedPost>) {
  id = seen.value.id
  saved = db.posts.get(id) else return
  seen.check_unchanged(ListedPost { id, details: shown(saved) })
  for crew_id, crew in db.crews.all().to_map() {
    if access.report(db, User.of_staff(staff), crew_id).status.involves(id) {
      fail calls.invalid("{crew.name} is at {saved.name}, or is moving to or from it.")
    }
  }

  for pair in db.drives.all().keys() {
    if pair.0 == id or pair.1 == id { db.drives.remove(pair) }
  }

  db.posts.remove(id)
}
