// Where things are on a crew's phone: its buttons stay put and uncovered, and a move comes into
// view.
import test_tabs { BoundingBox, BrowserTab, css }
import server/scenarios { becomes_true, wait }
import ../helpers/desk { latest_words }
import ../helpers/fixture { crew_of, say, small_valley, status_of, wordy_name }
import ../helpers/network { Outage, during }
import ../helpers/phone {
  are_still_at, bars_bottom, buttons, is_clear, messages, phone_of, scroll, tap_at, warning,
}
import ../main { play }
import ../people { invited }
import ../reports { Choice }

// ## When the status changes

test "a double tap on Arrived presses nothing else" with scenarios, test_tabs {
  play(() => {
    valley = small_valley()
    say(valley.ann, :free(valley.depot))
    valley.send_medic_1_to_summit()
    cab = valley.ann.open_tab("/crew")
    cab.resize(390, 800)
    cab.point_at("We've arrived at Summit", 40.0, 30.0)
    spot = cab.bounding_box("We've arrived at Summit")
    cab.double_click("We've arrived at Summit")
    wait(5s)
    expect not cab.bounding_box("We're busy").overlaps(spot)
    expect status_of(valley.ann) == "free at Summit"
  })
}

type SecondTap = left | middle | right | on_busy

test "a second tap in the place of Arrived does nothing, and one on busy is saved"
    with scenarios, test_tabs {
  set_time_limit(3m)
  second = SecondTap.all[each(0..SecondTap.all.size)]
  is_reply_late = each(false, true)
  play(() => {
    valley = small_valley()
    say(valley.ann, :free(valley.depot))
    valley.send_medic_1_to_summit()
    cab = phone_of(valley.ann)
    wait(5m)
    (arrived, busy) = (cab.bounding_box("We've arrived at Summit"), cab.bounding_box("We're busy"))
    if is_reply_late { cab.set_network(:late_reply(1500ms)) }
    tap_at(cab, arrived)
    expect becomes_true(2s, () => cab.is_visible("Free at Summit"))

    wait(200ms)
    match second {
      :left => tap_at(cab, arrived, right: -140.0)
      :middle => tap_at(cab, arrived)
      :right => tap_at(cab, arrived, right: 140.0)
      :on_busy => tap_at(cab, busy)
    }

    expect status_of(valley.ann) == if second is :on_busy { "busy" } else { "free at Summit" }
    wait(5s)
    if second is not :on_busy {
      expect latest_words(valley.dee).size == 3
      expect valley.dee.open_tab("/board").has_text(css(".crew.is-free"), "Just moved")
    }
  })
}

// Any change of status may come between two taps, as when the signal returns with a press waiting.
test "no change of status moves a button, or puts one where another was" with scenarios, test_tabs {
  set_time_limit(3m)
  width = each(320, 390, 1200)
  is_at_foot = each(false, true)
  play(() => {
    valley = small_valley()
    wordy = valley.add_wordy_post()
    valley.fill_posts(12)
    say(valley.ann, :free(valley.depot))
    cab = valley.ann.open_tab("/crew")
    cab.resize(width, 660)
    if is_at_foot { scroll(cab, 5000.0) }
    lasting = css(".choices button")
    at_first = cab.bounding_boxes(lasting)
    for choice in [Choice.off_duty, :busy, :on_break, :free(valley.summit), :free(wordy)] {
      say(valley.ann, choice)
      wait(1s)
      expect cab.title() == "Medic 1 is {status_of(valley.ann)}"
      expect cab.bounding_boxes(lasting) == at_first
    }

    if is_at_foot { return }  // A request scrolls the screen.
    valley.send_medic_1_to_summit()
    for is_return in [false, true] {
      if is_return { valley.call_back_medic_1() }
      wait(1s)
      arrived = cab.bounding_box(css(".status-card button"))
      expect cab.bounding_boxes(lasting) == at_first
        and not at_first.any(it => it.overlaps(arrived))
    }
  })
}

// ## When the signal comes or goes

test "a tap on busy just after the warning goes is saved as busy" with scenarios, test_tabs {
  play(() => {
    valley = small_valley()
    say(valley.ann, :free(valley.ford))
    cab = phone_of(valley.ann)
    at_first = buttons(cab)
    cab.set_network(:offline)
    expect becomes_true(25s, () => cab.is_visible(warning))
    (meanwhile, busy) = (buttons(cab), cab.bounding_box("We're busy"))

    cab.set_network(:ok)
    expect becomes_true(20s, () => not cab.is_visible(warning))
    wait(250ms)
    tap_at(cab, busy, down: 15.0)
    expect latest_words(valley.dee) == ["Medic 1 became busy", "Medic 1 became free at Ford"]
    expect meanwhile == at_first
  })
}

test "a tap on busy just after the warning comes waits for the signal" with scenarios, test_tabs {
  play(() => {
    valley = small_valley()
    say(valley.ann, :free(valley.ford))
    cab = phone_of(valley.ann)
    busy = cab.bounding_box("We're busy")
    cab.set_network(:offline)
    expect becomes_true(25s, () => cab.is_visible(warning))
    wait(250ms)
    tap_at(cab, busy, down: 15.0)
    wait(1s)
    expect cab.is_visible("Not sent yet: busy") and cab.is_visible(warning) and is_readable(cab)

    cab.set_network(:ok)
    expect becomes_true(1m, () => status_of(valley.ann) == "busy")
  })
}

test "the warning, an unconfirmed press and a waiting one can all be read at once"
    with scenarios, test_tabs {
  play(() => {
    valley = small_valley()
    _ = valley.add_wordy_post()
    cab = phone_of(valley.ann)
    during(:requests_lost, cab, () => {
      cab.tap("We're free at {wordy_name}")
      cab.tap("We're busy")
      wait(40s)
      expect messages(cab).size == 3 and is_readable(cab) and is_clear(cab, buttons(cab))
      (waiting, words) = (messages(cab)[0], cab.bounding_box(css(".unsent strong")))
      expect cab.is_visible("Not sent yet: busy")
      expect waiting.y <= words.y and words.y + words.height <= waiting.y + waiting.height
    })
  })
}

// The press is at a post, and is refused if it's still being tried when the signal is back.
test "no outage moves or covers a button, wherever the phone is scrolled, and all it says can be read"
    with scenarios, test_tabs {
  set_time_limit(5m)
  outage = Outage.all[each(0..Outage.all.size)]
  (distance, length) = each((0.0, 50s), (300.0, 20s), (5000.0, 50s))
  play(() => {
    valley = small_valley()
    valley.fill_posts(20)
    say(valley.ann, :busy)
    cab = phone_of(valley.ann, 660)
    scroll(cab, distance)
    at_first = buttons(cab)
    post = at_first[2..].first_where(it => it.y > 300.0) else panic("a post is in view")
    say(valley.ann, :busy)

    during(outage, cab, () => {
      tap_at(cab, post)
      expect stays_steady(cab, at_first, length)
      expect not messages(cab).is_empty()
    })

    expect stays_steady(cab, at_first, 30s)
  })
}

fn stays_steady(cab: BrowserTab, at_first: [BoundingBox], time: Duration) -> Bool {
  for _ in 0..time.ms() by 5000 {
    wait(5s)
    if not (are_still_at(cab, at_first) and is_clear(cab, at_first) and is_readable(cab)) {
      return false
    }
  }

  true
}

// Each message is on the screen, and none is over another.
fn is_readable(cab: BrowserTab) -> Bool {
  shown = messages(cab)
  shown.all(it => it.y >= 0.0 and shown.count(other => other.overlaps(it)) == 1)
}

// ## When a move reaches a phone that has been scrolled

// The heading, the arrival button and "We're busy" are wholly in view, with nothing over them.
fn shows(cab: BrowserTab, heading: Str, height: Int) -> Bool {
  parts = [css("h1"), css(".status-card button"), "We're busy"].map(it => cab.bounding_box(it))
  cab.texts(css("h1")) == [heading]
    and parts.all(it => it.y >= bars_bottom(cab) and it.y + it.height <= F64(height))
    and is_clear(cab, parts)
}

test "with many posts, a request and a call-back come into view" with scenarios, test_tabs {
  set_time_limit(2m)
  (posts, height) = each((20, 800), (60, 660))
  play(() => {
    valley = small_valley()
    valley.fill_posts(posts)
    cab = phone_of(valley.ann, height)
    cab.tap("We're free at Summit")
    wait(5s)
    valley.send(valley.medic_1, valley.depot)
    expect becomes_true(1s, () => shows(cab, "Move to Depot", height))

    scroll(cab, 5000.0)
    expect not shows(cab, "Move to Depot", height)
    valley.call_back_medic_1()
    expect becomes_true(1s, () => shows(cab, "Go back to Summit", height))
  })
}

test "a request that has come into view has time to be read, and then lets the crew scroll away"
    with scenarios, test_tabs {
  play(() => {
    valley = small_valley()
    valley.fill_posts(20)
    cab = phone_of(valley.ann)
    cab.tap("We're free at Summit")
    wait(5s)
    valley.send(valley.medic_1, valley.depot)
    expect becomes_true(1s, () => shows(cab, "Move to Depot", 800))
    wait(500ms)
    tap_at(cab, cab.bounding_box("We've arrived at Depot"))
    expect status_of(valley.ann) == "moving to Depot"
    expect cab.is_visible(
      "That wasn't saved, because Medic 1 is now moving to Depot. Check, and try again."
    )

    scroll(cab, 5000.0)
    summit = cab.bounding_box("We're free at Summit")
    wait(1m)
    expect cab.bounding_box("We're free at Summit") == summit
    tap_at(cab, summit)
    expect latest_words(valley.dee)[0] == "Medic 1 became free at Summit, before reaching Depot"
  })
}

test "busy is saved as soon as a request has come into view" with scenarios, test_tabs {
  set_time_limit(2m)
  distance = each(0.0, 140.0, 420.0)
  is_by_mouse = each(false, true)
  play(() => {
    valley = small_valley()
    valley.fill_posts(20)
    say(valley.ann, :free(valley.summit))
    cab = phone_of(valley.ann)
    busy = cab.bounding_box("We're busy")
    scroll(cab, distance)
    cab.point_at(css("html"), busy.x + 50.0, busy.y + 30.0 + distance)
    valley.send(valley.medic_1, valley.depot)
    expect becomes_true(1s, () => shows(cab, "Move to Depot", 800))
    wait(250ms)
    if is_by_mouse {
      cab.pointer_down()
      cab.pointer_up()
    } else {
      tap_at(cab, busy)
    }

    wait(250ms)
    expect status_of(valley.ann) == "busy" and crew_of(valley.ann).revision == 3
    expect messages(cab).is_empty()
  })
}

// What the phone is doing when the dispatcher acts.
type Meanwhile = idle | offline | hidden | awaiting_reply

// A dispatcher's phone has the least room, since it has links at its foot.
test "however a move reaches the phone it comes into view, and only then is there time to read it"
    with scenarios, test_tabs {
  set_time_limit(3m)
  meanwhile = Meanwhile.all[each(0..Meanwhile.all.size)]
  (is_return, distance) = each((false, 120.0), (false, 5000.0), (true, 700.0))
  play(() => {
    valley = small_valley()
    wordy = valley.add_wordy_post()
    valley.fill_posts(20)
    start = if is_return { wordy } else { valley.depot }
    say(valley.ann, :free(start))
    cab = phone_of(invited("cy", :dispatcher, valley.medic_1).0, 660)
    if meanwhile is :awaiting_reply {
      cab.set_network(:late_reply(1900ms))
      cab.tap(css("[aria-pressed=true]"))
    }

    scroll(cab, distance)
    if meanwhile is :offline { cab.set_network(:offline) }
    if meanwhile is :hidden { cab.hide() }
    valley.send(valley.medic_1, if is_return { valley.summit } else { wordy })
    if is_return { valley.call_back_medic_1() }
    if meanwhile is (:offline | :hidden) { wait(1m) }
    if meanwhile is :offline { cab.set_network(:ok) }
    cab.show()
    heading = if is_return { "Go back to {wordy_name}" } else { "Move to {wordy_name}" }
    expect becomes_true(5s, () => cab.is_visible(heading))
    expect shows(cab, heading, 600)

    (status, arrived) = (status_of(valley.ann), cab.bounding_box(css(".status-card button")))
    wait(1s)
    tap_at(cab, arrived)
    expect status_of(valley.ann) == status and shows(cab, heading, 600)
    wait(1s)
    tap_at(cab, arrived)
    expect status_of(valley.ann) == "free at {wordy_name}"
  })
}
