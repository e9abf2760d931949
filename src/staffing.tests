// When the board says that nobody is on a crew.
import calls { Edit }
import test_tabs
import server/scenarios { anonymous, becomes_true, checkpoint, wait }
import ./account { mailed_code, signed_in }
import ./helpers/desk { districts_at }
import ./helpers/fixture { say, small_valley }
import ./main { play }
import ./people { Details, id_of }
import ./reports
import ./reset

const flag = "Nobody is on this crew"

test "someone who is invited doesn't count until they accept" with scenarios, test_tabs {
  play(() => {
    valley = small_valley()
    say(valley.ann, :free(valley.depot))
    (desk, since) = (valley.dee.open_tab("/board"), checkpoint())
    cy = Details { name: "cy", role: :crew, crew_id: valley.medic_1 }
    valley.admin.send(Server.people.invite("cy@example.com", cy))
    valley.admin.send(Server.people.set_disabled(id_of(valley.admin, "ann"), true))
    expect becomes_true(3s, () => desk.is_visible(flag))
    expect districts_at(desk, :one_crew) == ["Abbey", "Bridge"]

    anonymous().send(Server.reset.set_password(mailed_code("cy", since), "a-password"))
    expect becomes_true(3s, () => not desk.is_visible(flag))
  })
}

type Step = invite | accept | disable | enable | leave_crew | join_crew

// This tries it as Cy would, so it shares nothing with how the board decides.
fn can_cy_report_for(crew_id: Str) -> Bool {
  if anonymous().send(Server.account.sign_in("cy@example.com", "a-password")) fails _ {
    return false
  }

  signed_in("cy").send(Server.reports.own_crew())?.crew.id == crew_id
}

test "a crew is flagged just when nobody can sign in and report for it" (steps: [Step; 4])
    with scenarios, test_tabs {
  set_time_limit(5m)
  play(() => {
    valley = small_valley()
    (admin, since) = (valley.admin, checkpoint())
    say(valley.ann, :free(valley.depot))
    admin.send(Server.people.set_disabled(id_of(admin, "ann"), true))
    on_crew = Details { name: "cy", role: :crew, crew_id: valley.medic_1 }
    off_crew = Details { ..on_crew, crew_id: none }
    admin.send(Server.people.invite("cy@example.com", on_crew))
    (desk, id) = (valley.dee.open_tab("/board"), id_of(admin, "cy"))
    for step in [Step.invite].list() + steps.list() {
      // A step may be refused, and the flag has to be right either way.
      _ = match step {
        :invite => admin.post_call(Server.people.invite("cy@example.com", on_crew))
        :accept =>
          anonymous().post_call(Server.reset.set_password(mailed_code("cy", since), "a-password"))
        :disable | :enable => admin.post_call(Server.people.set_disabled(id, step is :disable))
        :leave_crew => admin.post_call(Server.people.update(id, Edit.of(on_crew, off_crew)))
        :join_crew => admin.post_call(Server.people.update(id, Edit.of(off_crew, on_crew)))
      }

      wait(3s)
      expect desk.is_visible(flag) != can_cy_report_for(valley.medic_1)
    }
  })
}
