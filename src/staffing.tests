// When the board says that nobody is on a crew.
import test_tabs
import server/scenarios { anonymous, becomes_true, checkpoint }
import ./account { mailed_code }
import ./board { districts_at }
import ./fixture { say, small_valley }
import ./main { play }
import ./people { Details, id_of }
import ./reset

const flag = "Nobody is on this crew"

test "someone who is invited doesn't count until they accept" with scenarios, test_tabs {
  play(() => {
    valley = small_valley()
    say(valley.ann, :free(valley.depot))
    (desk, since) = (valley.dee.open_tab("/board"), checkpoint())
    cy = Details { name: "cy", role: :crew, crew_id: valley.medic_1 }
    valley.admin.send(Server.people.invite("cy@example.com", cy))
    valley.admin.send(Server.people.set_disabled(id_of(valley.admin, "ann"), true))
    expect becomes_true(3s, () => desk.is_visible(flag))
    expect districts_at(desk, :one_crew) == ["Abbey", "Bridge"]

    anonymous().send(Server.reset.set_password(mailed_code("cy", since), "a-password"))
    expect becomes_true(3s, () => not desk.is_visible(flag))
  })
}
