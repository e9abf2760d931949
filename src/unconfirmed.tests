// A "free" or an arrival that gets no answer.
import test_tabs { BrowserTab, css }
import server/scenarios { becomes_true, wait }
import ./fixture { say, small_valley, status_of }
import ./history { latest_words }
import ./main { play }
import ./no_signal { Outage, during }

fn is_unconfirmed(cab: BrowserTab, words: Str) -> Bool {
  cab.is_visible("“{words}” wasn't confirmed. Check, and press again.")
}

fn is_trying(cab: BrowserTab) -> Bool { cab.screen().contains("Still trying") }

fn has_nothing_to_say(cab: BrowserTab) -> Bool { cab.texts(css(".messages")) == [""] }

test "on a dead signal, free and an arrival give up, and can be pressed again"
    with scenarios, test_tabs {
  is_arrival = each(false, true)
  play(() => {
    valley = small_valley()
    say(valley.ann, if is_arrival { :free(valley.depot) } else { :busy })
    if is_arrival { valley.send_to_summit() }
    button = if is_arrival { "We've arrived at Summit" } else { "We're free at Ford" }
    words = if is_arrival { "free at Summit" } else { "free at Ford" }
    cab = valley.ann.open_tab("/crew")
    during(:requests_lost, cab, () => {
      cab.click(button)
      wait(35s)
      expect not is_trying(cab) and is_unconfirmed(cab, words)
      wait(10m)
      expect is_unconfirmed(cab, words)
    })

    cab.click(button)
    expect status_of(valley.ann) == words
    expect not is_unconfirmed(cab, words) and becomes_true(20s, () => has_nothing_to_say(cab))
  })
}

test "a free that was saved but not confirmed clears up by itself" with scenarios, test_tabs {
  play(() => {
    valley = small_valley()
    say(valley.ann, :busy)
    cab = valley.ann.open_tab("/crew")
    during(:replies_lost, cab, () => {
      cab.click("We're free at Ford")
      wait(35s)
      expect status_of(valley.ann) == "free at Ford" and is_unconfirmed(cab, "free at Ford")
    })

    expect becomes_true(1m, () => cab.is_visible("Free at Ford") and has_nothing_to_say(cab))
    expect latest_words(valley.dee) == ["Medic 1 became free at Ford", "Medic 1 became busy"]
    cab.click("We're on a break")
    expect status_of(valley.ann) == "on a break" and has_nothing_to_say(cab)
  })
}

test "a busy that follows an unconfirmed free stands, and nothing is left to try again"
    with scenarios, test_tabs {
  set_time_limit(2m)
  outage = Outage.all[each(0..Outage.all.size)]
  play(() => {
    valley = small_valley()
    say(valley.ann, :free(valley.depot))
    cab = valley.ann.open_tab("/crew")
    during(outage, cab, () => {
      cab.click("We're free at Ford")
      wait(5s)
      cab.click("We're busy")
      wait(115s)
    })

    expect becomes_true(1m, () => status_of(valley.ann) == "busy" and has_nothing_to_say(cab))
    wait(10m)
    expect status_of(valley.ann) == "busy" and has_nothing_to_say(cab)
  })
}
