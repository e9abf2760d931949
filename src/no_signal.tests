// What becomes of a crew's presses while its phone can't reach the server.
import test_tabs { BrowserTab, css }
import server/scenarios { becomes_true, wait }
import ./helpers/desk { districts_at, latest_words }
import ./helpers/fixture { Fixture, Word, crew_of, say, small_valley, status_of }
import ./helpers/network { Outage, Pause, during }
import ./helpers/phone { button_for, unsent }
import ./main { play }
import ./people { invited }

// Ann's phone, which has just lost its signal while Medic 1 is free at Depot.
fn cut_off_at_depot(valley: Fixture) -> BrowserTab {
  say(valley.ann, :free(valley.depot))
  cab = valley.ann.open_tab("/crew")
  cab.set_network(:offline)
  cab
}

test "busy, a break and off duty wait for the signal, and the phone says so"
    with scenarios, test_tabs {
  word = each(Word.busy, Word.on_break, Word.off_duty)
  play(() => {
    valley = small_valley()
    cab = cut_off_at_depot(valley)
    cab.click(button_for(word))
    wait(10m)
    meanwhile = unsent(cab)

    cab.set_network(:ok)
    wait(1m)
    expect status_of(valley.ann) == word.status
    expect districts_at(valley.dee.open_tab("/board"), :uncovered)[..2] == ["Abbey", "Bridge"]
    expect latest_words(valley.dee).size == 2
    expect meanwhile == ["Not sent yet: {word.status}"] and unsent(cab).is_empty()
    expect cab.count(css("[role=alert]")) == 0
  })
}

test "a free that follows a waiting busy stands" with scenarios, test_tabs {
  play(() => {
    valley = small_valley()
    cab = cut_off_at_depot(valley)
    cab.click("We're busy")
    wait(5m)
    cab.click("We're free at Ford")
    wait(5s)
    meanwhile = unsent(cab)

    cab.set_network(:ok)
    expect becomes_true(1m, () => status_of(valley.ann) == "free at Ford")
    wait(10m)
    expect latest_words(valley.dee)
      == ["Medic 1 became free at Ford", "Medic 1 became busy", "Medic 1 became free at Depot"]
    expect meanwhile == ["Not sent yet: busy, then free at Ford"]
  })
}

test "a late break doesn't end a move, and isn't tried again" with scenarios, test_tabs {
  play(() => {
    valley = small_valley()
    cab = cut_off_at_depot(valley)
    cab.click("We're on a break")
    wait(2m)
    valley.send_medic_1_to_summit()
    cab.set_network(:ok)
    wait(1m)
    expect cab.is_visible(
      "That wasn't saved, because Medic 1 is now moving to Summit. Check, and try again."
    )
    expect unsent(cab).is_empty()
    wait(5m)
    expect status_of(valley.ann) == "moving to Summit"
  })
}

test "a late busy ends a move" with scenarios, test_tabs {
  play(() => {
    valley = small_valley()
    cab = cut_off_at_depot(valley)
    cab.click("We're busy")
    wait(2m)
    valley.send_medic_1_to_summit()
    cab.set_network(:ok)
    wait(1m)
    expect latest_words(valley.dee)[0] == "Medic 1 became busy, before reaching Summit"
  })
}

test "a late busy is saved even over a crewmate's newer report" with scenarios, test_tabs {
  play(() => {
    valley = small_valley()
    cab = cut_off_at_depot(valley)
    for _ in 0..3 { cab.click("We're busy") }
    expect unsent(cab) == ["Not sent yet: busy"]
    cab.hide()
    wait(20m)
    say(invited("cy", :crew, valley.medic_1).0, :free(valley.ford))
    cab.set_network(:ok)
    wait(1m)
    expect status_of(valley.ann) == "busy"
  })
}

test "a free with no signal gives up, and says so" with scenarios, test_tabs {
  play(() => {
    valley = small_valley()
    cab = cut_off_at_depot(valley)
    cab.click("We're free at Ford")
    wait(45s)
    expect unsent(cab).is_empty()
    cab.set_network(:ok)
    wait(1m)
    expect cab.is_visible("“free at Ford” wasn't confirmed. Check, and press again.")
    expect status_of(valley.ann) == "free at Depot"
  })
}

test "a press whose replies are all lost is saved once, and the next builds on it"
    with scenarios, test_tabs {
  first = each(Word.busy, Word.ford)
  play(() => {
    valley = small_valley()
    cab = valley.ann.open_tab("/crew")
    during(:receipts_lost, cab, () => {
      for word in [first, :on_break] {
        cab.click(button_for(word))
        wait(3m)
      }
    })

    wait(1m)
    expect status_of(valley.ann) == "on a break" and crew_of(valley.ann).revision == 2
  })
}

test "after any outage the last press stands, unless it's a free that the phone gave up on" (
  outage: Outage,
  presses: [(Word, Pause); 3],
) with scenarios, test_tabs {
  set_time_limit(5m)
  play(() => {
    valley = small_valley()
    say(valley.ann, :free(valley.summit))
    cab = valley.ann.open_tab("/crew")
    var pressed = List<Word>()
    during(outage, cab, () => {
      for (word, pause) in presses {
        if word is :off_duty and cab.is_visible("Off duty") { continue }  // It has no such button.
        cab.click(button_for(word))
        pressed.push(word)
        wait(pause.length)
      }
    })

    wait(1m)
    expect unsent(cab).is_empty()
    (last_word, status) = (pressed[pressed.size - 1], status_of(valley.ann))
    if status != last_word.status {
      expect last_word is (:depot | :ford) and cab.count(css("[role=alert]")) > 0
    }

    // Each press that's kept is saved, and none is saved twice.
    kept = pressed.count(word => word is not (:depot | :ford))
    expect kept <= crew_of(valley.ann).revision - 1 <= pressed.size
  })
}
