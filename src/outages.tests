// How the board and a crew's screen look once the server is lost, as people go between screens.
import test_tabs { BrowserTab, css }
import server/scenarios { becomes_true, consistently, move_clock, wait }
import ./account { signed_in }
import ./helpers/fixture { say, small_valley }
import ./helpers/network { Outage, during }
import ./helpers/phone { warning }
import ./main { play }
import ./people { invited }
import ./reports

fn is_gray(tab: BrowserTab) -> Bool { tab.is_visible(warning) and tab.count(css(".stale h1")) == 1 }

fn is_in_color(tab: BrowserTab) -> Bool {
  not tab.is_visible(warning) and tab.count(css(".stale")) == 0
}

fn dismiss_notices(tab: BrowserTab) {
  while tab.is_visible("Dismiss") { tab.click("Dismiss") }
}

test "a screen that has lost the server says so, and then catches up" with scenarios, test_tabs {
  play(() => {
    valley = small_valley()
    tab = valley.ann.open_tab("/crew")
    expect consistently(1m, () => not tab.is_visible(warning))
    tab.set_network(:offline)
    valley.dee.send(Server.reports.set_status(valley.medic_1, 0, :busy))
    expect becomes_true(20s, () => tab.is_visible(warning))
    wait(20s)
    expect not tab.is_visible("Dismiss")
    expect consistently(1m, () => tab.is_visible(warning))
    tab.set_network(:ok)
    expect becomes_true(20s, () => not tab.is_visible(warning))
    expect tab.texts(css("h1")) == ["Busy"]
  })
}

test "in an outage, Back shows a gray board" with scenarios, test_tabs {
  outage = each(Outage.offline, Outage.server_down, Outage.requests_lost)
  play(() => {
    valley = small_valley()
    say(valley.ann, :free(valley.depot))
    say(valley.bo, :free(valley.ford))
    desk = valley.dee.open_tab("/board")
    desk.click("Log")
    for member in [valley.ann, valley.bo] { say(member, :busy) }
    wait(1s)
    during(outage, desk, () => {
      wait(2m)
      dismiss_notices(desk)
      desk.back()
      expect is_gray(desk)
      desk.forward()
      desk.back()
      expect is_gray(desk)
    })

    expect becomes_true(1m, () => is_in_color(desk))
    expect desk.is_visible("Districts covered: 0 of 7. Crews free: 0 of 2 on duty.")
  })
}

type Step = back | back_and_forward | link | hide_and_show

table Stay | length: Duration {
  glance   | 1s
  look     | 12s
  watch    | 26s
}

// The board and the crew's screen are between other screens, so Back and Forward can reach both.
const route: List<Text> = ["Log", "Board", "Log", "My crew", "Log"]

test "no way of going between screens shows an old one in color, once the server has been lost for 25 seconds" (
  outage: Outage,
  steps: [(Stay, Step); 5],
) with scenarios, test_tabs {
  set_time_limit(5m)
  if outage is (:saves_lost | :receipts_lost) { return }  // The server still answers queries.
  play(() => {
    valley = small_valley()
    say(valley.ann, :free(valley.depot))
    tab = invited("cy", :dispatcher, valley.medic_1).0.open_tab("/account")
    for link in route { tab.click(link) }
    say(valley.ann, :busy)
    var lost_for = 0s
    during(outage, tab, () => {
      for (stay, step) in steps {
        wait(stay.length)
        lost_for += stay.length
        dismiss_notices(tab)
        if lost_for > 25s and is_live(tab) { expect is_gray(tab) }
        match step {
          :back => tab.back()
          :back_and_forward => {
            tab.back()
            tab.forward()
          }
          :link => if tab.is_visible("Board") { tab.click("Board") }
          :hide_and_show => {
            tab.hide()
            tab.show()
          }
        }

        if lost_for > 25s and is_live(tab) { expect is_gray(tab) }
      }

      wait(30s)
      dismiss_notices(tab)
    })

    if is_live(tab) {
      expect becomes_true(1m, () => is_in_color(tab))
      expect tab.title() is ("Medic 1 is busy" | "7 districts have no free crew")
    }
  })
}

fn is_live(tab: BrowserTab) -> Bool { tab.count(css(".board, .cab")) > 0 }

test "an empty board or crew's screen turns gray too" with scenarios, test_tabs {
  address = each("/board", "/crew")
  play(() => {
    tab = signed_in("admin").open_tab(address)
    expect is_in_color(tab)
    during(:requests_lost, tab, () => {
      wait(25s)
      expect is_gray(tab)
    })
  })
}

// A device that's asleep runs no timers.
test "time for which a device was asleep counts too" with scenarios, test_tabs {
  play(() => {
    tab = small_valley().ann.open_tab("/crew")
    during(:requests_lost, tab, () => {
      tab.hide()
      move_clock(2m)
      tab.show()
      expect is_gray(tab)
    })
  })
}
