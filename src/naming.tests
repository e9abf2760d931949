import calls { Edit }
import server/scenarios { TestClient }
import ./account { signed_in }
import ./crews
import ./districts
import ./main { play }
import ./posts { Details }
import ./state { Name }

// A browser draws each of these as one space.
table Gap        | typed: Str {
  one            | " "
  two            | "  "
  tab            | "\t"
  no_break       | "\u{a0}"
  with_new_line  | " \n"
  with_zero_wide | " \u{200b} "
}

// And each of these as nothing.
table Unseen     | typed: Str {
  nothing        | ""
  zero_wide      | "\u{200b}"
  soft_hyphen    | "\u{ad}"
  direction_mark | "\u{200e}"
}

data Spelling { gap: Gap, inside: Unseen, after: Unseen, is_loud: Bool }

fn spelled(spelling: Spelling, number: Int) -> Name {
  typed = "Up{spelling.inside.typed}per{spelling.gap.typed}{number}{spelling.after.typed}"
  Name(if spelling.is_loud { typed.upper_ascii() } else { typed })
}

fn add(admin: TestClient, kind: Kind, name: Name) -> Text {
  match kind {
    :district => admin.send(Server.districts.add(name))
    :post => admin.send(Server.posts.add(Details { name, districts: [] }))
    :crew => admin.send(Server.crews.add(name))
  }
}

fn rename(admin: TestClient, kind: Kind, id: Text, was: Name, name: Name) {
  match kind {
    :district => _ = admin.send(Server.districts.rename(id, Edit.of(was, name)))
    :post => {
      change = Edit.of(Details { name: was, districts: [] }, Details { name, districts: [] })
      _ = admin.send(Server.posts.update(id, change))
    }
    :crew => _ = admin.send(Server.crews.rename(id, Edit.of(was, name)))
  }
}

test "no two names in a list read the same" (first: Spelling, second: Spelling) with scenarios {
  set_time_limit(2m)
  play(() => {
    admin = signed_in("admin")
    for kind in Kind.all {
      taken = "There's already a {kind.name} called {spelled(first, 1)}."
      _ = add(admin, kind, spelled(first, 1))
      expect add(admin, kind, spelled(second, 1)) fails e and e.message == taken

      other = add(admin, kind, spelled(first, 2))
      expect rename(admin, kind, other, spelled(first, 2), spelled(second, 1)) fails e
        and e.message == taken
      rename(admin, kind, other, spelled(first, 2), spelled(second, 2))
    }
  })
}
