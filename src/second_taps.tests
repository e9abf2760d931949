// What a tap on a crew's phone comes to, when the crew's own press has just changed the screen.
import test_tabs { css }
import server/scenarios { becomes_true, wait }
import ./fixture { say, small_valley, status_of }
import ./history { latest_words }
import ./main { play }
import ./phone { phone_of, tap_at }

type SecondTap = left | middle | right | on_busy

test "a second tap in the place of Arrived does nothing, and one on busy is saved"
    with scenarios, test_tabs {
  set_time_limit(3m)
  second = SecondTap.all[each(0..SecondTap.all.size)]
  is_reply_late = each(false, true)
  play(() => {
    valley = small_valley()
    say(valley.ann, :free(valley.depot))
    valley.send_to_summit()
    cab = phone_of(valley.ann)
    wait(5m)
    (arrived, busy) = (cab.bounding_box("We've arrived at Summit"), cab.bounding_box("We're busy"))
    if is_reply_late { cab.set_network(:late_reply(1500ms)) }
    tap_at(cab, arrived)
    expect becomes_true(2s, () => cab.is_visible("Free at Summit"))

    wait(200ms)
    match second {
      :left => tap_at(cab, arrived, right: -140.0)
      :middle => tap_at(cab, arrived)
      :right => tap_at(cab, arrived, right: 140.0)
      :on_busy => tap_at(cab, busy)
    }

    expect status_of(valley.ann) == if second is :on_busy { "busy" } else { "free at Summit" }
    wait(5s)
    if second is not :on_busy {
      expect latest_words(valley.dee).size == 3
      expect valley.dee.open_tab("/board").has_text(css(".crew.is-free"), "Just moved")
    }
  })
}
