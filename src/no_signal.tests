// What becomes of a crew's presses while its phone can't reach the server.
import test_tabs { BrowserTab, css }
import server/scenarios { becomes_true, wait }
import ./board { districts_at }
import ./fixture { Fixture, Word, say, small_valley, status_of }
import ./history { latest_words }
import ./main { play }
import ./presses { button_for }

// Ann's phone, which has just lost its signal while Medic 1 is free at Depot.
fn cut_off_at_depot(valley: Fixture) -> BrowserTab {
  say(valley.ann, :free(valley.depot))
  cab = valley.ann.open_tab("/crew")
  cab.set_network(:offline)
  cab
}

fn unsent(cab: BrowserTab) -> List<Text> { cab.texts(css(".unsent strong")) }

test "busy, a break and off duty wait for the signal, and the phone says so"
    with scenarios, test_tabs {
  word = each(Word.busy, Word.on_break, Word.off_duty)
  play(() => {
    valley = small_valley()
    cab = cut_off_at_depot(valley)
    cab.click(button_for(word))
    wait(10m)
    meanwhile = unsent(cab)

    cab.set_network(:ok)
    wait(1m)
    expect status_of(valley.ann) == word.status
    expect districts_at(valley.dee.open_tab("/board"), :uncovered)[..2] == ["Abbey", "Bridge"]
    expect latest_words(valley.dee).size == 2
    expect meanwhile == ["Not sent yet: {word.status}"] and unsent(cab).is_empty()
    expect cab.count(css("[role=alert]")) == 0
  })
}

test "a free that follows a waiting busy stands" with scenarios, test_tabs {
  play(() => {
    valley = small_valley()
    cab = cut_off_at_depot(valley)
    cab.click("We're busy")
    wait(5m)
    cab.click("We're free at Ford")
    wait(5s)
    meanwhile = unsent(cab)

    cab.set_network(:ok)
    expect becomes_true(1m, () => status_of(valley.ann) == "free at Ford")
    wait(10m)
    expect latest_words(valley.dee)
      == ["Medic 1 became free at Ford", "Medic 1 became busy", "Medic 1 became free at Depot"]
    expect meanwhile == ["Not sent yet: busy, then free at Ford"]
  })
}

test "a late break doesn't end a move, and isn't tried again" with scenarios, test_tabs {
  play(() => {
    valley = small_valley()
    cab = cut_off_at_depot(valley)
    cab.click("We're on a break")
    wait(2m)
    valley.send_to_summit()
    cab.set_network(:ok)
    wait(1m)
    expect cab.is_visible(
      "That wasn't saved, because Medic 1 is now moving to Summit. Check, and try again."
    )
    expect unsent(cab).is_empty()
    wait(5m)
    expect status_of(valley.ann) == "moving to Summit"
  })
}

test "a late busy ends a move" with scenarios, test_tabs {
  play(() => {
    valley = small_valley()
    cab = cut_off_at_depot(valley)
    cab.click("We're busy")
    wait(2m)
    valley.send_to_summit()
    cab.set_network(:ok)
    wait(1m)
    expect latest_words(valley.dee)[0] == "Medic 1 became busy, before reaching Summit"
  })
}
