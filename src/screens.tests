// Each screen with a realistic valley in it, in a real browser.
import test_tabs { css }
import server/scenarios
import ./helpers/night_shift { night_shift }
import ./main { play }
import ./posts

test "no screen is wider than a phone" with scenarios, test_tabs {
  set_time_limit(3m)
  play(() => {
    shift = night_shift()
    (office, cab) = (shift.supervisor.open_tab("/board"), shift.members[0].open_tab("/crew"))
    cab.resize(360, 740)
    expect not cab.overflows_horizontally(css("html"))
    office.resize(360, 740)
    drives = "/setup?part=drives&from={shift.supervisor.send(Server.posts.list())[0].id}"
    for address in ["/board", "/log", "/setup", "/setup?part=posts", drives, "/people"] {
      office.visit(address)
      expect not office.overflows_horizontally(css("html"))
    }
  })
}
