// What a press on a crew's phone comes to, when the screen has just changed or the signal is poor.
import test_tabs { css }
import server/scenarios { becomes_true, wait }
import ./helpers/fixture { Word, say, small_valley, status_of }
import ./helpers/phone { button_for }
import ./main { play }
import ./people { invited }

test "a crew that taps Arrived just as it's called back isn't taken to be back"
    with scenarios, test_tabs {
  play(() => {
    valley = small_valley()
    say(valley.ann, :free(valley.depot))
    valley.send_medic_1_to_summit()
    cab = valley.ann.open_tab("/crew")
    arrived = css(".status-card button")
    expect cab.texts(arrived) == ["We've arrived at Summit"]

    valley.call_back_medic_1()
    expect becomes_true(1s, () => cab.is_visible("Go back to Depot"))
    cab.tap(arrived)
    expect status_of(valley.ann) == "returning to Depot"
    expect cab.is_visible(
      "That wasn't saved, because Medic 1 is now returning to Depot. Check, and try again."
    )

    wait(2s)
    cab.tap(arrived)
    expect status_of(valley.ann) == "free at Depot"
  })
}

test "a double tap on Arrived presses nothing else" with scenarios, test_tabs {
  play(() => {
    valley = small_valley()
    say(valley.ann, :free(valley.depot))
    valley.send_medic_1_to_summit()
    cab = valley.ann.open_tab("/crew")
    cab.resize(390, 800)
    cab.point_at("We've arrived at Summit", 40.0, 30.0)
    spot = cab.bounding_box("We've arrived at Summit")
    cab.double_click("We've arrived at Summit")
    wait(5s)
    expect not cab.bounding_box("We're busy").overlaps(spot)
    expect status_of(valley.ann) == "free at Summit"
  })
}

type News = crewmate_says(Word) | is_sent | is_called_back
data Round { news: News, has_time_to_read: Bool, word: Word }

test "no press but busy overrides news that the crew has had no time to read" (rounds: [Round; 6])
    with scenarios, test_tabs {
  set_time_limit(5m)
  play(() => {
    valley = small_valley()
    (crewmate, _) = invited("cy", :crew, valley.medic_1)
    cab = valley.ann.open_tab("/crew")
    for round in rounds {
      if round.news is :crewmate_says(word) {
        say(crewmate, valley.choice(word))
      } else {
        say(crewmate, :free(valley.depot))
        valley.send_medic_1_to_summit()
        if round.news is :is_called_back { valley.call_back_medic_1() }
      }

      news = status_of(valley.ann)
      wait(if round.has_time_to_read { 2s } else { 1s })
      expect cab.title() == "Medic 1 is {news}"
      if round.word is :off_duty and news == "off duty" { continue }  // It has no such button.

      cab.click(button_for(round.word))
      is_saved = round.has_time_to_read or round.word is :busy
      expect status_of(valley.ann) == if is_saved { round.word.status } else { news }
    }
  })
}
