import test_tabs { css, open_tab }
import server/scenarios { TestClient, anonymous, checkpoint }
import ./account { joined, mailed_code, signed_in }
import ./board
import ./crews
import ./main { play }
import ./people
import ./reset
import ./roles { Role }

// Returns someone whom the first supervisor has invited, and their account's id.
pub fn invited(name: Str, role: Role = :crew, crew_id: Text? = none) -> (TestClient, Text) {
  (admin, since) = (signed_in("admin"), checkpoint())
  login = name.lower_ascii()
  admin.send(Server.people.invite("{login}@example.com", Details { name, role, crew_id }))
  anonymous().send(Server.reset.set_password(mailed_code(name, since), "a-password"))
  (signed_in(login), id_of(admin, login))
}

fn details(name: UserName, role: Role) -> Details { Details { name, role, crew_id: none } }

pub fn id_of(staff: TestClient, name: Str) -> Text {
  everyone = staff.send(Server.people.list())
  copy (everyone.first_where(it => it.email == "{name}@example.com") else panic("not listed")).id
}

test "a supervisor invites another, demotes them, and disables them" with scenarios, test_tabs {
  play(() => {
    (office, since) = (signed_in("admin").open_tab("/people"), checkpoint())
    office.click("Invite someone")
    office.type("Name", "ann")
    office.type("Email", "ann@example.com")
    office.type("Role", "Supervisor")
    office.click("Invite")
    anonymous().send(Server.reset.set_password(mailed_code("ann", since), "a-password"))

    ann = signed_in("ann")
    expect ann.send(Server.people.list()).size == 2
    office.click("Edit ann@example.com")
    office.type("Role", "Dispatcher")
    office.click("Save")
    expect ann.send(Server.people.list()) fails e and e.kind is :forbidden
    office.click("More for ann@example.com")
    office.click("Disable")
    expect ann.send(Server.people.list()) fails e and e.kind is :signed_out
  })
}

test "a dispatcher can't invite anyone, give a role or disable an account" with scenarios {
  play(() => {
    ((ann, ann_id), (_, bo_id)) = (invited("ann", :dispatcher), invited("bo"))
    inviting = Server.people.invite("cy@example.com", details("cy", :crew))
    expect ann.send(inviting) fails e and e.kind is :forbidden
    for (id, was) in [(ann_id, details("ann", :dispatcher)), (bo_id, details("bo", :crew))] {
      promotion = Edit.of(was, details("cy", :supervisor))
      expect ann.send(Server.people.update(id, promotion)) fails e and e.kind is :forbidden
      expect ann.send(Server.people.set_disabled(id, true)) fails e and e.kind is :forbidden
    }
  })
}

test "a supervisor can disable another, even the first, but not themselves" with scenarios {
  play(() => {
    ((ann, ann_id), first) = (invited("ann", :supervisor), signed_in("admin"))
    ann.send(Server.people.set_disabled(id_of(ann, "admin"), true))
    expect first.send(Server.people.list()) fails e and e.kind is :signed_out
    expect ann.send(Server.people.set_disabled(ann_id, true)) fails e and e.kind is :forbidden
    demotion = Edit.of(details("ann", :supervisor), details("ann", :crew))
    expect ann.send(Server.people.update(ann_id, demotion)) fails e
      and e.message == "Only another supervisor can change your role."
  })
}

test "someone who has joined is listed first, and is put on a crew" with scenarios, test_tabs {
  play(() => {
    (zoe, admin) = (joined("zoe"), signed_in("admin"))
    _ = admin.send(Server.crews.add("Medic 1"))
    office = admin.open_tab("/people")
    expect office.texts(css("td strong")) == ["zoe", "Supervisor"]
    office.click("Edit zoe@example.com")
    office.type("Crew", "Medic 1")
    office.click("Save")
    expect office.is_visible("Give them a role before you put them on a crew.")
    office.type("Role", "Crew member")
    office.click("Save")
    expect zoe.send(Server.account.me()).role is :crew
    expect office.has_text(css("tr", showing: "zoe"), "Medic 1")
    office.visit("/setup?part=crews")
    expect office.texts(css("td .badge")) == ["zoe"]
  })
}

test "nobody stays on a crew once they're disabled, or it's removed" with scenarios {
  play(() => {
    admin = signed_in("admin")
    one = admin.send(Server.crews.add("Medic 1"))
    ((_, ann_id), _) = (invited("ann", :crew, one), invited("bo", :crew, one))
    admin.send(Server.people.set_disabled(ann_id, true))
    crew = copy admin.send(Server.crews.list())[0]
    expect crew.members == ["bo"]

    admin.send(Server.crews.remove(calls.Seen.of(crew)))
    expect admin.send(Server.people.list()).all(person => person.details.crew_id is none)
    late = Details { name: "cy", role: :crew, crew_id: one }
    expect admin.send(Server.people.invite("cy@example.com", late)) fails e
      and e.message == "That crew has been removed."
  })
}

test "someone who is disabled can't be put back on a crew" with scenarios {
  play(() => {
    admin = signed_in("admin")
    crew_id = admin.send(Server.crews.add("Medic 1"))
    (_, ann_id) = invited("ann", :crew, crew_id)
    admin.send(Server.people.set_disabled(ann_id, true))
    was = details("ann", :crew)
    rejoining = Server.people.update(ann_id, Edit.of(was, Details { ..was, crew_id }))
    expect admin.send(rejoining) fails e
      and e.message == "Enable their account before you put them on a crew."
    expect admin.send(Server.board.unstaffed()) == [crew_id]

    admin.send(Server.people.set_disabled(ann_id, false))
    _ = admin.send(rejoining)
    expect admin.send(Server.board.unstaffed()).is_empty()
  })
}

test "an invitation doesn't put someone who is disabled on a crew" with scenarios {
  play(() => {
    admin = signed_in("admin")
    crew_id = admin.send(Server.crews.add("Medic 1"))
    inviting =
      Server.people.invite("ann@example.com", Details { name: "ann", role: :crew, crew_id })
    admin.send(inviting)
    admin.send(Server.people.set_disabled(id_of(admin, "ann"), true))
    expect admin.send(inviting) fails _
    expect admin.send(Server.board.unstaffed()) == [crew_id]
  })
}

test "withdrawing an invitation takes the person off their crew" with scenarios, test_tabs {
  play(() => {
    admin = signed_in("admin")
    crew_id = admin.send(Server.crews.add("Medic 1"))
    admin.send(Server.people.invite("ann@example.com", Details {
      name: "ann",
      role: :crew,
      crew_id,
    }))

    office = admin.open_tab("/people")
    office.click("More for ann@example.com")
    office.click("Withdraw the invitation")
    expect office.texts(css("td strong")) == ["Supervisor"]
    expect admin.send(Server.crews.list())[0].members.is_empty()
  })
}
