// A dispatcher's mark, when the crew has changed since they chose it.
import test_tabs { BrowserTab, css }
import server/scenarios { wait }
import ./helpers/fixture { say, small_valley, status_of }
import ./history
import ./main { play }
import ./people { invited }
import ./reports
import ./roles { Role }

fn choose_mark(desk: BrowserTab, words: Str) {
  desk.click("More for Medic 1")
  desk.click("Mark as {words}")
}

test "a mark that was left open doesn't end another dispatcher's move" with scenarios, test_tabs {
  words = each("busy", "off duty")
  play(() => {
    valley = small_valley()
    say(valley.ann, :free(valley.depot))
    desk = invited("sam", :dispatcher).0.open_tab("/board")
    choose_mark(desk, words)
    valley.send_medic_1_to_summit()
    wait(10m)
    desk.click("Mark it")
    expect status_of(valley.ann) == "moving to Summit"
    expect desk.is_visible(
      "That wasn't saved, because Medic 1 is now moving to Summit. Check, and try again."
    )
    expect valley.dee.send(Server.history.latest()).map(line => line.author) == ["dee", "ann"]

    choose_mark(desk, words)
    expect desk.has_text(css("dialog"), "It's moving to Summit.")
    desk.click("Mark it")
    expect status_of(valley.ann) == words
  })
}

test "an old mark that repeats the status is accepted" with scenarios {
  play(() => {
    valley = small_valley()
    say(valley.ann, :busy)
    valley.dee.send(Server.reports.set_status(valley.medic_1, 0, :busy))
    expect valley.dee.send(Server.history.latest()).map(line => line.author) == ["ann"]
  })
}

test "an old busy is accepted from anyone on the crew, whatever their role" with scenarios {
  play(() => {
    valley = small_valley()
    for role in [Role.crew, :dispatcher, :supervisor] {
      (member, _) = invited(role.name, role, valley.medic_1)
      say(valley.ann, :free(valley.depot))
      valley.send_medic_1_to_summit()
      member.send(Server.reports.set_status(valley.medic_1, 0, :busy))
      expect status_of(valley.ann) == "busy"
    }
  })
}
