// What the signal coming or going does to the buttons on a crew's phone.
import test_tabs
import server/scenarios { becomes_true, wait }
import ./fixture { say, small_valley, status_of }
import ./history { latest_words }
import ./main { play }
import ./phone { buttons, phone_of, tap_at, warning }

test "a tap on busy just after the warning goes is saved as busy" with scenarios, test_tabs {
  play(() => {
    valley = small_valley()
    say(valley.ann, :free(valley.ford))
    cab = phone_of(valley.ann)
    at_first = buttons(cab)
    cab.set_network(:offline)
    expect becomes_true(25s, () => cab.is_visible(warning))
    (meanwhile, busy) = (buttons(cab), cab.bounding_box("We're busy"))

    cab.set_network(:ok)
    expect becomes_true(20s, () => not cab.is_visible(warning))
    wait(250ms)
    tap_at(cab, busy, down: 15.0)
    expect latest_words(valley.dee) == ["Medic 1 became busy", "Medic 1 became free at Ford"]
    expect meanwhile == at_first
  })
}

test "a tap on busy just after the warning comes waits for the signal" with scenarios, test_tabs {
  play(() => {
    valley = small_valley()
    say(valley.ann, :free(valley.ford))
    cab = phone_of(valley.ann)
    busy = cab.bounding_box("We're busy")
    cab.set_network(:offline)
    expect becomes_true(25s, () => cab.is_visible(warning))
    wait(250ms)
    tap_at(cab, busy, down: 15.0)
    wait(1s)
    expect cab.is_visible("Not sent yet: busy")
    expect not cab.bounding_box(warning).overlaps(cab.bounding_box("Not sent yet: busy"))

    cab.set_network(:ok)
    expect becomes_true(1m, () => status_of(valley.ann) == "busy")
  })
}
