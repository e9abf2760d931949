// How long a sign-in lasts.
import test_tabs { open_tab }
import server/scenarios { wait }
import ./account { sign_in_by_form }
import ./fixture { small_valley }
import ./main { play }

const day = 24h

fn sees_board(browser: Str) -> Bool {
  tab = open_tab("/board", browser: browser)
  is_shown = tab.is_visible("7 districts have no free crew")
  expect tab.is_visible("Sign in") != is_shown
  tab.close()
  is_shown
}

test "a sign-in lasts a year if it's used, and a month if it isn't" with scenarios, test_tabs {
  set_time_limit(2m)
  play(() => {
    _ = small_valley()
    for name in ["dee", "admin"] {
      tab = open_tab("/board", browser: name)
      sign_in_by_form(tab, name, "a-password")
      tab.close()
    }

    wait(day * 16)
    expect sees_board("dee")
    wait(day * 15)
    expect sees_board("dee") and not sees_board("admin")
    for _ in 31..364 by 9 {
      wait(day * 9)
      expect sees_board("dee")
    }

    wait(day * 2)
    expect not sees_board("dee")
  })
}
