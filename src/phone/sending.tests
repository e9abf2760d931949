// What becomes of a crew's presses on a poor signal, or none.
import test_tabs { BrowserTab, css }
import server/scenarios { becomes_true, wait }
import ../helpers/desk { districts_at, latest_words }
import ../helpers/fixture { Fixture, Word, crew_of, say, small_valley, status_of }
import ../helpers/network { Hiccup, Outage, Pause, during, set_hiccup }
import ../helpers/phone { button_for, has_nothing_to_say, unsent }
import ../main { play }
import ../people { invited }

// ## On a poor signal

test "a report whose reply is lost is saved once" with scenarios, test_tabs {
  play(() => {
    valley = small_valley()
    tab = valley.ann.open_tab("/crew")
    tab.set_network(:lost_reply(1), only: "/_calls/reports/set_status")
    tab.click("We're free at Ford")
    wait(10s)
    expect tab.texts(css("h1")) == ["Free at Ford"] and crew_of(valley.ann).revision == 1
  })
}

test "a busy crew that says so again stays busy when an earlier free arrives"
    with scenarios, test_tabs {
  play(() => {
    valley = small_valley()
    say(valley.ann, :busy)
    slow_phone = valley.ann.open_tab("/crew")
    other_phone = invited("cy", :crew, valley.medic_1).0.open_tab("/crew")
    slow_phone.set_network(:late_request(5s), only: "/_calls/reports/set_status")
    slow_phone.click("We're free at Depot")
    other_phone.click("We're busy")
    wait(10s)
    expect status_of(valley.ann) == "busy"
    expect slow_phone.is_visible(
      "That wasn't saved, because Medic 1 is now busy. Check, and try again."
    )
  })
}

test "a crew that presses free by mistake, and then break, ends up on a break"
    with scenarios, test_tabs {
  play(() => {
    valley = small_valley()
    cab = valley.ann.open_tab("/crew")
    cab.set_network(:late_request(1500ms))
    cab.click("We're free at Depot")
    wait(1s)
    cab.click("We're on a break")
    wait(5s)
    expect status_of(valley.ann) == "on a break"
  })
}

test "a crew's last press stands, whatever is still on its way" (hiccup: Hiccup, words: [Word; 3])
    with scenarios, test_tabs {
  set_time_limit(5m)
  play(() => {
    valley = small_valley()
    say(valley.ann, :free(valley.summit))
    cab = valley.ann.open_tab("/crew")
    set_hiccup(cab, hiccup)
    var last_word = words[0]
    for word in words {
      if not cab.is_visible(button_for(word)) { continue }  // It's off duty already.
      cab.click(button_for(word))
      last_word = word
      wait(600ms)
    }

    wait(10s)
    expect status_of(valley.ann) == last_word.status
  })
}

test "presses that are on their way don't cancel a request that overtook them" (words: [Word; 3])
    with scenarios, test_tabs {
  set_time_limit(5m)
  play(() => {
    valley = small_valley()
    say(valley.ann, :free(valley.depot))
    cab = valley.ann.open_tab("/crew")
    set_hiccup(cab, :slow_request)
    for word in words {
      cab.click(button_for(word))
      wait(550ms)
    }

    valley.send_medic_1_to_summit()
    wait(10s)
    expect status_of(valley.ann) == if words.has(:busy) { "busy" } else { "moving to Summit" }
  })
}

// ## With no signal

// Ann's phone, which has just lost its signal while Medic 1 is free at Depot.
fn cut_off_at_depot(valley: Fixture) -> BrowserTab {
  say(valley.ann, :free(valley.depot))
  cab = valley.ann.open_tab("/crew")
  cab.set_network(:offline)
  cab
}

test "busy, a break and off duty wait for the signal, and the phone says so"
    with scenarios, test_tabs {
  word = each(Word.busy, Word.on_break, Word.off_duty)
  play(() => {
    valley = small_valley()
    cab = cut_off_at_depot(valley)
    cab.click(button_for(word))
    wait(10m)
    meanwhile = unsent(cab)

    cab.set_network(:ok)
    wait(1m)
    expect status_of(valley.ann) == word.status
    expect districts_at(valley.dee.open_tab("/board"), :uncovered)[..2] == ["Abbey", "Bridge"]
    expect latest_words(valley.dee).size == 2
    expect meanwhile == ["Not sent yet: {word.status}"] and unsent(cab).is_empty()
    expect cab.count(css("[role=alert]")) == 0
  })
}

test "a free that follows a waiting busy stands" with scenarios, test_tabs {
  play(() => {
    valley = small_valley()
    cab = cut_off_at_depot(valley)
    cab.click("We're busy")
    wait(5m)
    cab.click("We're free at Ford")
    wait(5s)
    meanwhile = unsent(cab)

    cab.set_network(:ok)
    expect becomes_true(1m, () => status_of(valley.ann) == "free at Ford")
    wait(10m)
    expect latest_words(valley.dee)
      == ["Medic 1 became free at Ford", "Medic 1 became busy", "Medic 1 became free at Depot"]
    expect meanwhile == ["Not sent yet: busy, then free at Ford"]
  })
}

test "a late busy ends a move" with scenarios, test_tabs {
  play(() => {
    valley = small_valley()
    cab = cut_off_at_depot(valley)
    cab.click("We're busy")
    wait(2m)
    valley.send_medic_1_to_summit()
    cab.set_network(:ok)
    wait(1m)
    expect latest_words(valley.dee)[0] == "Medic 1 became busy, before reaching Summit"
  })
}

test "a late busy is saved even over a crewmate's newer report" with scenarios, test_tabs {
  play(() => {
    valley = small_valley()
    cab = cut_off_at_depot(valley)
    for _ in 0..3 { cab.click("We're busy") }
    expect unsent(cab) == ["Not sent yet: busy"]
    cab.hide()
    wait(20m)
    say(invited("cy", :crew, valley.medic_1).0, :free(valley.ford))
    cab.set_network(:ok)
    wait(1m)
    expect status_of(valley.ann) == "busy"
  })
}

test "a press whose replies are all lost is saved once, and the next builds on it"
    with scenarios, test_tabs {
  first = each(Word.busy, Word.ford)
  play(() => {
    valley = small_valley()
    cab = valley.ann.open_tab("/crew")
    during(:receipts_lost, cab, () => {
      for word in [first, :on_break] {
        cab.click(button_for(word))
        wait(3m)
      }
    })

    wait(1m)
    expect status_of(valley.ann) == "on a break" and crew_of(valley.ann).revision == 2
  })
}

test "after any outage the last press stands, unless it's a free that the phone gave up on" (
  outage: Outage,
  presses: [(Word, Pause); 3],
) with scenarios, test_tabs {
  set_time_limit(5m)
  play(() => {
    valley = small_valley()
    say(valley.ann, :free(valley.summit))
    cab = valley.ann.open_tab("/crew")
    var pressed = List<Word>()
    during(outage, cab, () => {
      for (word, pause) in presses {
        if word is :off_duty and cab.is_visible("Off duty") { continue }  // It has no such button.
        cab.click(button_for(word))
        pressed.push(word)
        wait(pause.length)
      }
    })

    wait(1m)
    expect unsent(cab).is_empty()
    (last_word, status) = (pressed[pressed.size - 1], status_of(valley.ann))
    if status != last_word.status {
      expect last_word is (:depot | :ford) and cab.count(css("[role=alert]")) > 0
    }

    // Each press that's kept is saved, and none is saved twice.
    kept = pressed.count(word => word is not (:depot | :ford))
    expect kept <= crew_of(valley.ann).revision - 1 <= pressed.size
  })
}

// ## Refusals that come late

test "a late break doesn't end a move, and isn't tried again" with scenarios, test_tabs {
  play(() => {
    valley = small_valley()
    cab = cut_off_at_depot(valley)
    cab.click("We're on a break")
    wait(2m)
    valley.send_medic_1_to_summit()
    cab.set_network(:ok)
    wait(1m)
    expect cab.is_visible(
      "That wasn't saved, because Medic 1 is now moving to Summit. Check, and try again."
    )
    expect unsent(cab).is_empty()
    wait(5m)
    expect status_of(valley.ann) == "moving to Summit"
  })
}

test "a refused free doesn't ask to be tried again once the busy behind it is saved"
    with scenarios, test_tabs {
  play(() => {
    valley = small_valley()
    say(valley.ann, :free(valley.depot))
    cab = valley.ann.open_tab("/crew")
    during(:offline, cab, () => {
      cab.click("We're free at Ford")
      cab.click("We're busy")
      valley.send_medic_1_to_summit()
    })

    wait(1m)
    expect status_of(valley.ann) == "busy" and has_nothing_to_say(cab)
  })
}

test "a refusal that came late doesn't ask to be tried again once a later busy is saved"
    with scenarios, test_tabs {
  outage = each(Outage.offline, Outage.requests_lost, Outage.saves_lost)
  play(() => {
    valley = small_valley()
    say(valley.ann, :free(valley.depot))
    cab = valley.ann.open_tab("/crew")
    during(outage, cab, () => {
      cab.click("We're on a break")
      wait(2m)
      valley.send_medic_1_to_summit()
    })

    wait(1m)
    expect cab.has_text(css(".messages"), "try again")
    cab.click("We're busy")
    expect status_of(valley.ann) == "busy" and has_nothing_to_say(cab)
  })
}
