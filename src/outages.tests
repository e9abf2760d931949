// How the board and a crew's screen look once the server is lost, as people go between screens.
import test_tabs { BrowserTab, css }
import server/scenarios { becomes_true, wait }
import ./fixture { say, small_valley }
import ./main { play }
import ./no_signal { Outage, during }
import ./phone { warning }

fn is_gray(tab: BrowserTab) -> Bool { tab.is_visible(warning) and tab.count(css(".stale h1")) == 1 }

fn is_in_color(tab: BrowserTab) -> Bool {
  not tab.is_visible(warning) and tab.count(css(".stale")) == 0
}

fn dismiss_notices(tab: BrowserTab) {
  while tab.is_visible("Dismiss") { tab.click("Dismiss") }
}

test "in an outage, Back shows a gray board" with scenarios, test_tabs {
  outage = each(Outage.offline, Outage.server_down, Outage.requests_lost)
  play(() => {
    valley = small_valley()
    say(valley.ann, :free(valley.depot))
    say(valley.bo, :free(valley.ford))
    desk = valley.dee.open_tab("/board")
    desk.click("Log")
    for member in [valley.ann, valley.bo] { say(member, :busy) }
    wait(1s)
    during(outage, desk, () => {
      wait(2m)
      dismiss_notices(desk)
      desk.back()
      expect is_gray(desk)
      desk.forward()
      desk.back()
      expect is_gray(desk)
    })

    expect becomes_true(1m, () => is_in_color(desk))
    expect desk.is_visible("Districts covered: 0 of 7. Crews free: 0 of 2 on duty.")
  })
}
