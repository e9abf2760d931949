// What the signal coming or going does to the buttons on a crew's phone.
import test_tabs { BoundingBox, BrowserTab, css }
import server/scenarios { becomes_true, wait }
import ./helpers/desk { latest_words }
import ./helpers/fixture { say, small_valley, status_of, wordy_name }
import ./helpers/network { Outage, during }
import ./helpers/phone {
  are_still_at, buttons, is_clear, messages, phone_of, scroll, tap_at, warning,
}
import ./main { play }

test "a tap on busy just after the warning goes is saved as busy" with scenarios, test_tabs {
  play(() => {
    valley = small_valley()
    say(valley.ann, :free(valley.ford))
    cab = phone_of(valley.ann)
    at_first = buttons(cab)
    cab.set_network(:offline)
    expect becomes_true(25s, () => cab.is_visible(warning))
    (meanwhile, busy) = (buttons(cab), cab.bounding_box("We're busy"))

    cab.set_network(:ok)
    expect becomes_true(20s, () => not cab.is_visible(warning))
    wait(250ms)
    tap_at(cab, busy, down: 15.0)
    expect latest_words(valley.dee) == ["Medic 1 became busy", "Medic 1 became free at Ford"]
    expect meanwhile == at_first
  })
}

test "a tap on busy just after the warning comes waits for the signal" with scenarios, test_tabs {
  play(() => {
    valley = small_valley()
    say(valley.ann, :free(valley.ford))
    cab = phone_of(valley.ann)
    busy = cab.bounding_box("We're busy")
    cab.set_network(:offline)
    expect becomes_true(25s, () => cab.is_visible(warning))
    wait(250ms)
    tap_at(cab, busy, down: 15.0)
    wait(1s)
    expect cab.is_visible("Not sent yet: busy") and cab.is_visible(warning) and is_readable(cab)

    cab.set_network(:ok)
    expect becomes_true(1m, () => status_of(valley.ann) == "busy")
  })
}

test "the warning, an unconfirmed press and a waiting one can all be read at once"
    with scenarios, test_tabs {
  play(() => {
    valley = small_valley()
    _ = valley.add_wordy_post()
    cab = phone_of(valley.ann)
    during(:requests_lost, cab, () => {
      cab.tap("We're free at {wordy_name}")
      cab.tap("We're busy")
      wait(40s)
      expect messages(cab).size == 3 and is_readable(cab) and is_clear(cab, buttons(cab))
      (waiting, words) = (messages(cab)[0], cab.bounding_box(css(".unsent strong")))
      expect cab.is_visible("Not sent yet: busy")
      expect waiting.y <= words.y and words.y + words.height <= waiting.y + waiting.height
    })
  })
}

// The press is at a post, and is refused if it's still being tried when the signal is back.
test "no outage moves or covers a button, wherever the phone is scrolled, and all it says can be read"
    with scenarios, test_tabs {
  set_time_limit(5m)
  outage = Outage.all[each(0..Outage.all.size)]
  (distance, length) = each((0.0, 50s), (300.0, 20s), (5000.0, 50s))
  play(() => {
    valley = small_valley()
    valley.fill_posts(20)
    say(valley.ann, :busy)
    cab = phone_of(valley.ann, 660)
    scroll(cab, distance)
    at_first = buttons(cab)
    post = at_first[2..].first_where(it => it.y > 300.0) else panic("a post is in view")
    say(valley.ann, :busy)

    during(outage, cab, () => {
      tap_at(cab, post)
      expect stays_steady(cab, at_first, length)
      expect not messages(cab).is_empty()
    })

    expect stays_steady(cab, at_first, 30s)
  })
}

fn stays_steady(cab: BrowserTab, at_first: [BoundingBox], time: Duration) -> Bool {
  for _ in 0..time.ms() by 5000 {
    wait(5s)
    if not (are_still_at(cab, at_first) and is_clear(cab, at_first) and is_readable(cab)) {
      return false
    }
  }

  true
}

// Each message is on the screen, and none is over another.
fn is_readable(cab: BrowserTab) -> Bool {
  shown = messages(cab)
  shown.all(it => it.y >= 0.0 and shown.count(other => other.overlaps(it)) == 1)
}
