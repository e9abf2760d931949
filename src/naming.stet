// What the lists of districts, posts and crews share.
import calls
import unicode
import ./state { State }

pub type Kind = district | post | crew

// Refuses a name that a row other than `id` has, in any mix of capitals.
pub fn check_is_free(db: State, kind: Kind, id: Str, name: Str) {
  wanted = unicode.name_key(name)
  holder = match kind {
    :district => db.districts.find(it => it.name, wanted).map(((key, row)) => (key, row.name))
    :post => db.posts.find(it => it.name, wanted).map(((key, row)) => (key, row.name))
    :crew => db.crews.find(it => it.name, wanted).map(((key, row)) => (key, row.name))
  }

  if holder is some((holder_id, taken)) and holder_id != id {
    fail calls.invalid("There's already a {kind.name} called {taken}.", field: "name")
  }
}
