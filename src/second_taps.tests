// What a tap on a crew's phone comes to, when the crew's own press has just changed the screen.
import test_tabs { css }
import server/scenarios { becomes_true, wait }
import ./helpers/desk { latest_words }
import ./helpers/fixture { say, small_valley, status_of }
import ./helpers/phone { phone_of, scroll, tap_at }
import ./main { play }
import ./reports { Choice }

type SecondTap = left | middle | right | on_busy

test "a second tap in the place of Arrived does nothing, and one on busy is saved"
    with scenarios, test_tabs {
  set_time_limit(3m)
  second = SecondTap.all[each(0..SecondTap.all.size)]
  is_reply_late = each(false, true)
  play(() => {
    valley = small_valley()
    say(valley.ann, :free(valley.depot))
    valley.send_medic_1_to_summit()
    cab = phone_of(valley.ann)
    wait(5m)
    (arrived, busy) = (cab.bounding_box("We've arrived at Summit"), cab.bounding_box("We're busy"))
    if is_reply_late { cab.set_network(:late_reply(1500ms)) }
    tap_at(cab, arrived)
    expect becomes_true(2s, () => cab.is_visible("Free at Summit"))

    wait(200ms)
    match second {
      :left => tap_at(cab, arrived, right: -140.0)
      :middle => tap_at(cab, arrived)
      :right => tap_at(cab, arrived, right: 140.0)
      :on_busy => tap_at(cab, busy)
    }

    expect status_of(valley.ann) == if second is :on_busy { "busy" } else { "free at Summit" }
    wait(5s)
    if second is not :on_busy {
      expect latest_words(valley.dee).size == 3
      expect valley.dee.open_tab("/board").has_text(css(".crew.is-free"), "Just moved")
    }
  })
}

// Any change of status may come between two taps, as when the signal returns with a press waiting.
test "no change of status moves a button, or puts one where another was" with scenarios, test_tabs {
  set_time_limit(3m)
  width = each(320, 390, 1200)
  is_at_foot = each(false, true)
  play(() => {
    valley = small_valley()
    wordy = valley.add_wordy_post()
    valley.fill_posts(12)
    say(valley.ann, :free(valley.depot))
    cab = valley.ann.open_tab("/crew")
    cab.resize(width, 660)
    if is_at_foot { scroll(cab, 5000.0) }
    lasting = css(".choices button")
    at_first = cab.bounding_boxes(lasting)
    for choice in [Choice.off_duty, :busy, :on_break, :free(valley.summit), :free(wordy)] {
      say(valley.ann, choice)
      wait(1s)
      expect cab.title() == "Medic 1 is {status_of(valley.ann)}"
      expect cab.bounding_boxes(lasting) == at_first
    }

    if is_at_foot { return }  // A request scrolls the screen.
    valley.send_medic_1_to_summit()
    for is_return in [false, true] {
      if is_return { valley.call_back_medic_1() }
      wait(1s)
      arrived = cab.bounding_box(css(".status-card button"))
      expect cab.bounding_boxes(lasting) == at_first
        and not at_first.any(it => it.overlaps(arrived))
    }
  })
}
