// A request or a call-back on a phone that has been scrolled away from the top.
import test_tabs { BrowserTab, css }
import server/scenarios { becomes_true, wait }
import ./helpers/desk { latest_words }
import ./helpers/fixture { crew_of, say, small_valley, status_of, wordy_name }
import ./helpers/phone { bars_bottom, is_clear, messages, phone_of, scroll, tap_at }
import ./main { play }
import ./people { invited }

// The heading, the arrival button and "We're busy" are wholly in view, with nothing over them.
fn shows(cab: BrowserTab, heading: Str, height: Int) -> Bool {
  parts = [css("h1"), css(".status-card button"), "We're busy"].map(it => cab.bounding_box(it))
  cab.texts(css("h1")) == [heading]
    and parts.all(it => it.y >= bars_bottom(cab) and it.y + it.height <= F64(height))
    and is_clear(cab, parts)
}

test "with many posts, a request and a call-back come into view" with scenarios, test_tabs {
  set_time_limit(2m)
  (posts, height) = each((20, 800), (60, 660))
  play(() => {
    valley = small_valley()
    valley.fill_posts(posts)
    cab = phone_of(valley.ann, height)
    cab.tap("We're free at Summit")
    wait(5s)
    valley.send(valley.medic_1, valley.depot)
    expect becomes_true(1s, () => shows(cab, "Move to Depot", height))

    scroll(cab, 5000.0)
    expect not shows(cab, "Move to Depot", height)
    valley.call_back_medic_1()
    expect becomes_true(1s, () => shows(cab, "Go back to Summit", height))
  })
}

test "a request that has come into view has time to be read, and then lets the crew scroll away"
    with scenarios, test_tabs {
  play(() => {
    valley = small_valley()
    valley.fill_posts(20)
    cab = phone_of(valley.ann)
    cab.tap("We're free at Summit")
    wait(5s)
    valley.send(valley.medic_1, valley.depot)
    expect becomes_true(1s, () => shows(cab, "Move to Depot", 800))
    wait(500ms)
    tap_at(cab, cab.bounding_box("We've arrived at Depot"))
    expect status_of(valley.ann) == "moving to Depot"
    expect cab.is_visible(
      "That wasn't saved, because Medic 1 is now moving to Depot. Check, and try again."
    )

    scroll(cab, 5000.0)
    summit = cab.bounding_box("We're free at Summit")
    wait(1m)
    expect cab.bounding_box("We're free at Summit") == summit
    tap_at(cab, summit)
    expect latest_words(valley.dee)[0] == "Medic 1 became free at Summit, before reaching Depot"
  })
}

test "busy is saved as soon as a request has come into view" with scenarios, test_tabs {
  set_time_limit(2m)
  distance = each(0.0, 140.0, 420.0)
  is_by_mouse = each(false, true)
  play(() => {
    valley = small_valley()
    valley.fill_posts(20)
    say(valley.ann, :free(valley.summit))
    cab = phone_of(valley.ann)
    busy = cab.bounding_box("We're busy")
    scroll(cab, distance)
    cab.point_at(css("html"), busy.x + 50.0, busy.y + 30.0 + distance)
    valley.send(valley.medic_1, valley.depot)
    expect becomes_true(1s, () => shows(cab, "Move to Depot", 800))
    wait(250ms)
    if is_by_mouse {
      cab.pointer_down()
      cab.pointer_up()
    } else {
      tap_at(cab, busy)
    }

    wait(250ms)
    expect status_of(valley.ann) == "busy" and crew_of(valley.ann).revision == 3
    expect messages(cab).is_empty()
  })
}

// What the phone is doing when the dispatcher acts.
type Meanwhile = idle | offline | hidden | awaiting_reply

// A dispatcher's phone has the least room, since it has links at its foot.
test "however a move reaches the phone it comes into view, and only then is there time to read it"
    with scenarios, test_tabs {
  set_time_limit(3m)
  meanwhile = Meanwhile.all[each(0..Meanwhile.all.size)]
  (is_return, distance) = each((false, 120.0), (false, 5000.0), (true, 700.0))
  play(() => {
    valley = small_valley()
    wordy = valley.add_wordy_post()
    valley.fill_posts(20)
    start = if is_return { wordy } else { valley.depot }
    say(valley.ann, :free(start))
    cab = phone_of(invited("cy", :dispatcher, valley.medic_1).0, 660)
    if meanwhile is :awaiting_reply {
      cab.set_network(:late_reply(1900ms))
      cab.tap(css("[aria-pressed=true]"))
    }

    scroll(cab, distance)
    if meanwhile is :offline { cab.set_network(:offline) }
    if meanwhile is :hidden { cab.hide() }
    valley.send(valley.medic_1, if is_return { valley.summit } else { wordy })
    if is_return { valley.call_back_medic_1() }
    if meanwhile is (:offline | :hidden) { wait(1m) }
    if meanwhile is :offline { cab.set_network(:ok) }
    cab.show()
    heading = if is_return { "Go back to {wordy_name}" } else { "Move to {wordy_name}" }
    expect becomes_true(5s, () => cab.is_visible(heading))
    expect shows(cab, heading, 600)

    (status, arrived) = (status_of(valley.ann), cab.bounding_box(css(".status-card button")))
    wait(1s)
    tap_at(cab, arrived)
    expect status_of(valley.ann) == status and shows(cab, heading, 600)
    wait(1s)
    tap_at(cab, arrived)
    expect status_of(valley.ann) == "free at {wordy_name}"
  })
}
