import calls { Edit, Seen }
import test_tabs { css, open_blank_tab }
import server/scenarios { move_clock, wait }
import ./account { sign_in_by_form }
import ./crews
import ./helpers/desk { latest_words }
import ./helpers/fixture { say, small_valley }
import ./main { play }
import ./moves
import ./people { Details }

test "the log says what happened and who did it, newest first" with scenarios, test_tabs {
  play(() => {
    valley = small_valley()
    desk = valley.dee.open_tab("/log")
    expect desk.is_visible("No crew has reported yet.")
    say(valley.ann, :free(valley.depot))
    valley.send_medic_1_to_summit()
    say(valley.ann, :free(valley.summit))
    valley.send(valley.medic_1, valley.depot)
    valley.admin.send(Server.moves.call_back(valley.medic_1, 4))
    say(valley.ann, :busy)
    wait(1m)
    say(valley.bo, :on_break)
    wait(2s)
    expect desk.texts(css("td:nth-child(3)")) == [
      "began a break",
      "became busy, before reaching Summit",
      "was called back to Summit, before reaching Depot",
      "was asked to move from Summit to Depot",
      "arrived at Summit",
      "was asked to move from Depot to Summit",
      "became free at Depot",
    ]
    expect desk.texts(css("td:nth-child(4)"))
      == ["bo", "ann", "Supervisor", "dee", "ann", "dee", "ann"]
    expect desk.texts(css("td time"))[0].starts_with("Mar 1, 2027, 9:01")

    desk.type(css("input[type=search]"), "ASKED dee")
    wait(2s)
    expect desk.texts(css("td strong")) == ["Medic 1", "Medic 1"]

    desk.click("Board")
    latest_lines = desk.texts(css(".latest span"))
    expect latest_lines.size == 5 and latest_lines[0] == "Medic 2 began a break"
    expect desk.count(css(".latest .warning")) == 2
  })
}

test "a line is kept for a week, even if its crew is removed" with scenarios {
  play(() => {
    valley = small_valley()
    say(valley.ann, :busy)
    move_clock(2h)
    say(valley.ann, :off_duty)
    valley.admin.send(Server.crews.remove(Seen.of(valley.admin.send(Server.crews.list())[0])))
    move_clock(167h)
    say(valley.bo, :busy)
    expect latest_words(valley.dee) == ["Medic 2 became busy", "Medic 1 went off duty"]
  })
}

test "one change drops every line that's over a week old" with scenarios {
  play(() => {
    valley = small_valley()
    for member in [valley.ann, valley.bo] {
      say(member, :busy)
      say(member, :on_break)
    }

    move_clock(169h)
    expect latest_words(valley.dee).size == 4
    say(valley.bo, :busy)
    expect latest_words(valley.dee) == ["Medic 2 became busy"]
  })
}

test "a crew can't read the log, even an empty one" with scenarios {
  play(() => {
    ann = small_valley().ann
    expect latest_words(ann) fails e and e.kind is :forbidden
    expect ann.send(Server.history.search(Query {})) fails e and e.kind is :forbidden
  })
}

test "renaming someone doesn't change who the log says did something" with scenarios {
  play(() => {
    valley = small_valley()
    say(valley.ann, :busy)
    ann = copy valley.admin.send(Server.people.list())[0]
    renaming = Edit.of(ann.details, Details { ..ann.details, name: "bo" })
    _ = valley.admin.send(Server.people.update(ann.id, renaming))
    expect valley.dee.send(Server.history.latest())[0].author == "ann"
  })
}

test "the log's second page goes on from its first" with scenarios, test_tabs {
  play(() => {
    valley = small_valley()
    say(valley.bo, :busy)
    for count in 0..25 {
      say(valley.ann, if count % 2 == 0 { :busy } else { :on_break })
    }

    desk = valley.dee.open_tab("/log")
    expect desk.texts(css("td strong")) == List.filled(25, Text("Medic 1"))
    desk.click("Next page")
    expect desk.texts(css("td strong")) == ["Medic 2"]
  })
}

test "Latest gives a line's day once that isn't today" with scenarios, test_tabs {
  play(() => {
    valley = small_valley()
    say(valley.ann, :free(valley.depot))
    for (pause, start) in [(1h, "9:00"), (72h, "Mar 1, 2027, 9:00")] {
      wait(pause)
      desk = valley.dee.open_tab("/board")
      expect desk.texts(css(".latest time"))[0].starts_with(start)
      desk.close()
    }
  })
}

// A scene starts at 9:00 UTC on March 1, which is still February 28 in Honolulu.
table Zone | id: Str            | first_day: Str | until_midnight: Duration {
  london   | "Europe/London"    | "Mar 1"        | 15h
  tokyo    | "Asia/Tokyo"       | "Mar 1"        | 6h
  honolulu | "Pacific/Honolulu" | "Feb 28"       | 1h
}

test "on an open board, just the lines from before the reader's midnight have their day"
    with scenarios, test_tabs {
  set_time_limit(2m)
  zone = Zone.all[each(0..Zone.all.size)]
  play(() => {
    valley = small_valley()
    wait(zone.until_midnight - 2m)
    say(valley.ann, :busy)
    desk = open_blank_tab()
    desk.set_time_zone(zone.id)
    desk.visit("/board")
    sign_in_by_form(desk, "dee", "a-password")
    expect desk.texts(css(".latest time"))[0].starts_with("11:58")

    wait(3m)
    say(valley.bo, :busy)
    wait(2s)
    times = desk.texts(css(".latest time"))
    expect times[0].starts_with("12:01") and times[1].starts_with("{zone.first_day}, 2027, 11:58")
  })
}
