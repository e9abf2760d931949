// What supervisors do to other people's accounts. They can demote or disable each other, but nobody
// can do that to themselves, so a supervisor is always left.
//
// Nothing here sets a password or an address, since whoever can do that can sign in as anyone, and
// read what's private to them. People choose their own passwords, by a link that's mailed to them.
import calls { Edit }
import extra/text_order
import server/backend { After, Staff, Tx }
import server/members
import server/password_reset
import ./account
import ./account { UserName }
import ./account_mail
import ./roles
import ./roles { Role }
import ./state { database, State }

// If the role went to whoever joined first, a stranger could take over a new server. If no
// supervisor can sign in, a new ADMIN_EMAIL adds another, who can then disable the old ones.
pub fn add_first_supervisor() {
  members.add_admin_from_env_with(
    "ADMIN_EMAIL",
    "ADMIN_PASSWORD",
    database,
    Role.supervisor.rank(),
    (draft, first) => { draft.state.names.insert(first.id, "Supervisor") },
  )
}

// `crew_id` is the crew that they report for.
pub data Details { name: UserName, role: Role, crew_id: Text? }

pub data Person {
  key id: Text,
  email: Text,
  details: Details,
  is_invited: Bool,
  is_disabled: Bool,
  is_self: Bool,
}

// Those who are waiting for a role come first.
export query list(staff: Staff) -> List<Person> {
  var everyone = database.members().list().items.map(member => Person {
    id: member.id,
    email: member.name,
    details: details_of(database.state(), member),
    is_invited: member.invited,
    is_disabled: member.disabled,
    is_self: member.id == staff.id,
  })

  text_order.sort_by(edit everyone, person => person.details.name)
  everyone.sorted_by(person => person.is_disabled or person.details.role is not :waiting)
}

fn details_of(db: State, member: members.Member) -> Details {
  name = db.names.get(member.id) else "Unknown"
  Details { name, role: roles.with_rank(member.role), crew_id: db.roster.get(member.id) }
}

export mutation update(
  staff: Staff,
  edit db: State,
  edit tx: Tx,
  id: Text,
  change: Edit<Details>,
) -> Details {
  member = tx.members.get(id) else fail calls.not_found("That account has been removed.")
  saved = details_of(db, member)
  details = change.over(saved)

  // The board would take them for someone who can report.
  if member.disabled and details.crew_id is not none {
    fail calls.invalid("Enable their account before you put them on a crew.")
  }

  if details.role != saved.role {
    if id == staff.id {
      fail calls.forbidden("Only another supervisor can change your role.")
    }

    members.set_role(edit tx, id, details.role.rank(), members.as_staff(staff), database)
  }

  save_name_and_crew(edit db, id, details)
  details
}

fn save_name_and_crew(edit db: State, id: Str, details: Details) {
  db.names.put(id, details.name)
  crew_id = details.crew_id else return db.roster.remove(id)
  if details.role is :waiting {
    fail calls.invalid("Give them a role before you put them on a crew.")
  }

  if not db.crews.has(crew_id) { fail calls.invalid("That crew has been removed.") }
  db.roster.put(id, crew_id)
}

// Adds a member, and mails them a link. Until they've used it, inviting them again sends a new one.
// Checking the mail settings needs a port, which a transaction can't use. So this returns `After`,
// and Invitation's `save` is the transaction.
export mutation invite(_: Staff, email: Text, details: Details) -> After<Invitation, ()> {
  account_mail.check_can_send()
  After(Invitation { email, details })
}

data Invitation { email: Text, details: Details }

Invitation is backend.Change {
  fn save(self, staff: Staff, edit db: State, edit tx: Tx) {
    member = password_reset.invite(edit tx, @email, members.as_staff(staff), database)
    members.set_role(edit tx, member.id, @details.role.rank(), members.as_staff(staff), database)
    save_name_and_crew(edit db, member.id, @details)
  }
}

// Removes someone who hasn't accepted, which ends their link and frees their address.
export mutation withdraw(staff: Staff, edit db: State, edit tx: Tx, id: Text) {
  members.withdraw_invitation(edit tx, id, members.as_staff(staff), database)
  db.names.remove(id)
  db.roster.remove(id)
}

// For someone who has left. They're signed out and taken off their crew, and can't sign in.
export mutation set_disabled(
  staff: Staff,
  edit db: State,
  edit tx: Tx,
  id: Text,
  is_disabled: Bool,
) {
  if is_disabled {
    members.disable(edit tx, id, members.as_staff(staff), database)
    db.roster.remove(id)
  } else {
    members.enable(edit tx, id, members.as_staff(staff), database)
  }
}
