// A "free" or an arrival that gets no answer, and what the phone then says.
import test_tabs { BrowserTab, css }
import server/scenarios { becomes_true, wait }
import ../helpers/desk { latest_words }
import ../helpers/fixture { Fixture, Word, say, small_valley, status_of }
import ../helpers/network { Outage, Pause, during }
import ../helpers/phone { button_for, has_nothing_to_say, unsent }
import ../main { play }
import ../people { invited }
import ../reports

fn is_unconfirmed(cab: BrowserTab, words: Str) -> Bool {
  cab.is_visible("“{words}” wasn't confirmed. Check, and press again.")
}

fn is_trying(cab: BrowserTab) -> Bool { cab.screen().contains("Still trying") }

test "a free with no signal gives up, and says so" with scenarios, test_tabs {
  play(() => {
    valley = small_valley()
    say(valley.ann, :free(valley.depot))
    cab = valley.ann.open_tab("/crew")
    cab.set_network(:offline)
    cab.click("We're free at Ford")
    wait(45s)
    expect unsent(cab).is_empty()
    cab.set_network(:ok)
    wait(1m)
    expect is_unconfirmed(cab, "free at Ford")
    expect status_of(valley.ann) == "free at Depot"
  })
}

test "on a dead signal, free and an arrival give up, and can be pressed again"
    with scenarios, test_tabs {
  is_arrival = each(false, true)
  play(() => {
    valley = small_valley()
    say(valley.ann, if is_arrival { :free(valley.depot) } else { :busy })
    if is_arrival { valley.send_medic_1_to_summit() }
    button = if is_arrival { "We've arrived at Summit" } else { "We're free at Ford" }
    words = if is_arrival { "free at Summit" } else { "free at Ford" }
    cab = valley.ann.open_tab("/crew")
    during(:requests_lost, cab, () => {
      cab.click(button)
      wait(35s)
      expect not is_trying(cab) and is_unconfirmed(cab, words)
      wait(10m)
      expect is_unconfirmed(cab, words)
    })

    cab.click(button)
    expect status_of(valley.ann) == words
    expect not is_unconfirmed(cab, words) and becomes_true(20s, () => has_nothing_to_say(cab))
  })
}

test "a free that was saved but not confirmed clears up by itself" with scenarios, test_tabs {
  play(() => {
    valley = small_valley()
    say(valley.ann, :busy)
    cab = valley.ann.open_tab("/crew")
    during(:replies_lost, cab, () => {
      cab.click("We're free at Ford")
      wait(35s)
      expect status_of(valley.ann) == "free at Ford" and is_unconfirmed(cab, "free at Ford")
    })

    expect becomes_true(1m, () => cab.is_visible("Free at Ford") and has_nothing_to_say(cab))
    expect latest_words(valley.dee) == ["Medic 1 became free at Ford", "Medic 1 became busy"]
    cab.click("We're on a break")
    expect status_of(valley.ann) == "on a break" and has_nothing_to_say(cab)
  })
}

// Medic 1 is busy, and Ann's phone gave up on "free at Ford" before it got its signal back.
fn gave_up_on_ford(valley: Fixture) -> BrowserTab {
  say(valley.ann, :busy)
  cab = valley.ann.open_tab("/crew")
  during(:offline, cab, () => {
    cab.click("We're free at Ford")
    wait(1m)
  })

  wait(1m)
  expect is_unconfirmed(cab, "free at Ford")
  cab
}

test "an unconfirmed free clears up when a crewmate reports the same" with scenarios, test_tabs {
  play(() => {
    valley = small_valley()
    cab = gave_up_on_ford(valley)
    say(invited("cy", :crew, valley.medic_1).0, :free(valley.ford))
    expect becomes_true(3s, () => cab.is_visible("Free at Ford") and has_nothing_to_say(cab))
  })
}

test "an unconfirmed free outlasts other news, until a later press is saved"
    with scenarios, test_tabs {
  play(() => {
    valley = small_valley()
    cab = gave_up_on_ford(valley)
    say(invited("cy", :crew, valley.medic_1).0, :free(valley.depot))
    valley.send_medic_1_to_summit()
    expect becomes_true(3s, () => cab.is_visible("Move to Summit"))
    wait(5s)
    expect is_unconfirmed(cab, "free at Ford")
    cab.click("We've arrived at Summit")
    expect status_of(valley.ann) == "free at Summit" and has_nothing_to_say(cab)
  })
}

test "a busy that follows an unconfirmed free stands, and nothing is left to try again"
    with scenarios, test_tabs {
  set_time_limit(2m)
  outage = Outage.all[each(0..Outage.all.size)]
  play(() => {
    valley = small_valley()
    say(valley.ann, :free(valley.depot))
    cab = valley.ann.open_tab("/crew")
    during(outage, cab, () => {
      cab.click("We're free at Ford")
      wait(5s)
      cab.click("We're busy")
      wait(115s)
    })

    expect becomes_true(1m, () => status_of(valley.ann) == "busy" and has_nothing_to_say(cab))
    wait(10m)
    expect status_of(valley.ann) == "busy" and has_nothing_to_say(cab)
  })
}

test "a free that repeats an old screen stays unconfirmed, unless the server agrees"
    with scenarios, test_tabs {
  is_marked = each(false, true)
  play(() => {
    valley = small_valley()
    say(valley.ann, :free(valley.ford))
    cab = valley.ann.open_tab("/crew")
    during(:requests_lost, cab, () => {
      cab.click("We're free at Ford")
      wait(2m)
      if is_marked {
        valley.dee.send(Server.reports.set_status(valley.medic_1, 1, :busy))
      }

      expect is_unconfirmed(cab, "free at Ford")
    })

    wait(1m)
    expect is_unconfirmed(cab, "free at Ford") == is_marked
  })
}

test "a free that reaches the server after the phone gave up meets the rules for a held-up report"
    with scenarios, test_tabs {
  is_overtaken = each(false, true)
  play(() => {
    valley = small_valley()
    say(valley.ann, :busy)
    cab = valley.ann.open_tab("/crew")
    cab.set_network(:late_request(1m))
    cab.click("We're free at Ford")
    cab.set_network(:offline)
    wait(35s)
    expect is_unconfirmed(cab, "free at Ford")
    if is_overtaken { say(valley.ann, :on_break) }
    wait(1m)
    expect status_of(valley.ann) == if is_overtaken { "on a break" } else { "free at Ford" }
  })
}

// ## Against a plain model

// What a phone that has had no answers should be saying at `now`, given each press and its time.
// That's the presses that it's still trying, and the last one that it gave up on.
fn expected(pressed: [(Word, Duration)], now: Duration) -> (List<Text>, Word?) {
  var trying = List<Text>(), given_up: Word? = none, last_end = 0s
  for (word, at) in pressed {
    last_end = max(last_end, at) + 30s
    if word is (:depot | :ford) and trying.is_empty() and last_end <= now {
      given_up = word
    } else if trying.last() != word.status {
      trying.push(word.status)
    }
  }

  (trying, given_up)
}

fn unconfirmed(cab: BrowserTab) -> List<Word> {
  Word.all.filter(word => is_unconfirmed(cab, word.status))
}

test "through any outage the phone says just what it's trying, and what wasn't confirmed" (
  outage: Outage,
  presses: [(Word, Pause); 3],
) with scenarios, test_tabs {
  set_time_limit(5m)
  play(() => {
    valley = small_valley()
    say(valley.ann, :free(valley.summit))
    cab = valley.ann.open_tab("/crew")
    var pressed = List<(Word, Duration)>(), now = 0s
    during(outage, cab, () => {
      for (word, pause) in presses {
        if not cab.is_visible(button_for(word)) { continue }  // It's off duty already.
        cab.click(button_for(word))
        pressed.push((word, now))
        wait(pause.length)
        now += pause.length
        if outage is :receipts_lost { continue }  // The screen can still see what was saved.

        (trying, given_up) = expected(pressed, now)
        expect unsent(cab)
          == if trying.is_empty() { [] } else { ["Not sent yet: {trying.join(", then ")}"] }
        expect unconfirmed(cab) == Word.all.filter(it => it == given_up)
      }
    })

    wait(1m)
    last_word = pressed[pressed.size - 1].0
    if status_of(valley.ann) == last_word.status {
      expect has_nothing_to_say(cab)
    } else {
      expect unconfirmed(cab) == [last_word] and cab.count(css("[role=alert]")) == 1
    }

    // Whatever became of those, the next press is saved.
    cab.click("We're free at Summit")
    expect status_of(valley.ann) == "free at Summit" and has_nothing_to_say(cab)
  })
}
