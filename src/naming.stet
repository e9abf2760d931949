// What the lists of districts, posts and crews share.
import calls
import unicode
import ./state { State }

pub type Kind = district | post | crew

// Refuses a name that reads the same as that of a row other than `id`. This is stricter than the
// tables' unique index, which stays as it is so that a store with two such names can still open.
pub fn check_is_free(db: State, kind: Kind, id: Str, name: Str) {
  rows = match kind {
    :district => db.districts.all().map(row => (row.key(), row.value().name))
    :post => db.posts.all().map(row => (row.key(), row.value().name))
    :crew => db.crews.all().map(row => (row.key(), row.value().name))
  }

  wanted = as_read(name)
  for (holder_id, taken) in rows {
    if holder_id != id and as_read(taken) == wanted {
      fail calls.invalid("There's already a {kind.name} called {taken}.", field: "name")
    }
  }
}

// Capitals, extra spaces and invisible characters don't tell two names apart on the board.
fn as_read(name: Str) -> Text {
  visible = unicode.split_where(name, unicode.is_default_ignorable).join("")
  unicode.name_key(unicode.words(visible).join(" "))
}
