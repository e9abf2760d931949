// How long a sign-in lasts.
import test_tabs { open_tab }
import server/scenarios { kill, move_clock, start, wait }
import ./account { sign_in_by_form, signed_in }
import ./helpers/fixture { small_valley }
import ./main { play }
import ./people
import ./people { invited }
import ./roles { Role }

const day = 24h

fn sees_board(browser: Str) -> Bool {
  tab = open_tab("/board", browser: browser)
  is_shown = tab.is_visible("7 districts have no free crew")
  expect tab.is_visible("Sign in") != is_shown
  tab.close()
  is_shown
}

test "a sign-in lasts a year if it's used, and a month if it isn't" with scenarios, test_tabs {
  set_time_limit(2m)
  play(() => {
    _ = small_valley()
    for name in ["dee", "admin"] {
      tab = open_tab("/board", browser: name)
      sign_in_by_form(tab, name, "a-password")
      tab.close()
    }

    wait(day * 16)
    expect sees_board("dee")
    wait(day * 15)
    kill()
    start([])
    expect sees_board("dee") and not sees_board("admin")
    for _ in 31..364 by 9 {
      wait(day * 9)
      expect sees_board("dee")
    }

    wait(day * 2)
    expect not sees_board("dee")
  })
}

table Screen  | address: Str | role: Role {
  board       | "/board"     | :dispatcher
  empty_board | "/board"     | :dispatcher
  crew        | "/crew"      | :crew
  no_crew     | "/crew"      | :crew
}

type Ending = year_passes | is_closed | is_disabled

test "any open board or crew's screen keeps its sign-in, until one of three things ends it"
    with scenarios, test_tabs {
  set_time_limit(5m)
  screen = Screen.all[each(0..Screen.all.size)]
  ending = Ending.all[each(0..Ending.all.size)]
  is_hidden = each(false, true)
  play(() => {
    medic_1: Text? = if screen is :empty_board { none } else { small_valley().medic_1 }
    (sam, id) = invited("sam", screen.role, if screen is :crew { medic_1 } else { none })
    var tab = sam.open_tab(screen.address)
    if is_hidden { tab.hide() }
    for _ in 0..(if ending is :year_passes { 364 } else { 56 }) by 28 {
      move_clock(day * 28)
      wait(15s)
      expect not tab.is_visible("Sign in")
    }

    match ending {
      :year_passes => move_clock(day * 2)
      :is_disabled => signed_in("admin").send(Server.people.set_disabled(id, true))
      :is_closed => {
        tab.close()
        move_clock(day * 30 + 1h)
        tab = sam.open_tab(screen.address)
      }
    }

    tab.show()  // A hidden tab needn't notice until someone looks at it.
    wait(15s)
    expect tab.is_visible("Sign in")
  })
}

test "an open log doesn't keep its sign-in, though it stays in touch with the server"
    with scenarios, test_tabs {
  play(() => {
    tab = invited("sam", :dispatcher).0.open_tab("/log")
    for is_ended in [false, true] {
      move_clock(day * 16)
      wait(1m)
      expect tab.is_visible("Sign in") == is_ended
    }
  })
}
