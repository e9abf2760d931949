// Drive times and crews on the way, as a dispatcher sees them.
import test_tabs { BrowserTab, css, open_blank_tab }
import server/scenarios { TestClient, kill, move_clock, start, wait }
import ./account { sign_in_by_form }
import ./helpers/desk { districts_at, moves_in, open_request, suggested }
import ./helpers/fixture { Fixture, say, small_valley, status_of, timed_valley, wait_until }
import ./main { play }

type Post = depot | ford

// Medic 1 is free at the first of these posts, Medic 2 at the second, and so on.
fn free_at(posts: [Post]) -> (Fixture, List<TestClient>) {
  valley = timed_valley()
  var members = [copy valley.ann, copy valley.bo].list()
  for i, post in posts {
    if i == members.size { members.push(valley.add_crew(i + 1)) }
    say(members[i], :free(if post is :depot { valley.depot } else { valley.ford }))
  }

  (valley, members)
}

fn outlook(desk: BrowserTab) -> List<Text> { desk.texts(css(".outlook")) }

fn still_uncovered(districts: Str) -> List<Text> {
  ["Once all the expected crews arrive, {districts} will still have no free crew."]
}

fn dues(desk: BrowserTab) -> List<Text> { desk.texts(css(".crew .due")) }

fn request_best(desk: BrowserTab) {
  desk.click("Request this move")
  desk.click("Request the move")
}

// At 9:00, Dee sends Medic 1 from Depot to Summit. Medic 2 and Medic 3 are still at Depot.
fn one_on_the_way() -> (Fixture, List<TestClient>, BrowserTab) {
  (valley, members) = free_at([:depot, :depot, :depot])
  desk = valley.dee.open_tab("/board")
  expect suggested(desk)[0] == "Medic 1 from Depot to Summit, +3, 12 minutes"
  request_best(desk)
  wait(1s)
  (valley, members, desk)
}

const refusal = "Nothing was sent, because that move's effect has changed. Look at the board again."

test "of equal moves the nearest is suggested, and a guess is marked" with scenarios, test_tabs {
  play(() => {
    (valley, _) = free_at([:depot, :depot, :ford, :ford])
    desk = valley.dee.open_tab("/board")
    expect suggested(desk) == ["Medic 3 from Ford to Summit, +3, 8 minutes"]
    valley.set_drive(valley.ford, valley.summit, none)
    wait(1s)
    expect suggested(desk) == ["Medic 1 from Depot to Summit, +3, 12 minutes"]
    valley.set_drive(valley.summit, valley.depot, 16)
    wait(1s)
    expect suggested(desk) == ["Medic 3 from Ford to Summit, +3, 15 minutes (a guess)"]

    desk.click("Move Medic 3")
    expect moves_in(desk, "dialog")
      == ["Medic 3 to Summit, +3, 15 minutes (a guess)", "Medic 3 to Depot, 0, 6 minutes"]
    desk.click("Request Medic 3 to Summit")
    expect desk.texts(css("dialog .drive b")) == ["15 minutes (a guess)"]
    desk.click("Request the move")
    expect suggested(desk).is_empty() and outlook(desk) == still_uncovered("1 district")
    expect desk.is_visible(
      "Nothing is suggested, because a crew is already on the way to where a move would help."
    )
    wait_until(20)
    expect dues(desk) == ["Due at 9:15 AM (a guess)"]
    wait(15s)
    expect dues(desk) == ["Overdue"]
  })
}

test "a request is refused if its drive has changed" with scenarios, test_tabs {
  play(() => {
    (valley, _) = free_at([:depot, :depot])
    desk = valley.dee.open_tab("/board")
    desk.click("Request this move")
    valley.set_drive(valley.depot, valley.summit, 30)
    wait(1s)
    expect desk.texts(css("dialog .drive b")) == ["12 minutes"]
    desk.click("Request the move")
    expect desk.is_visible(refusal) and status_of(valley.ann) == "free at Depot"

    desk.click("Cancel")
    wait(1s)
    desk.click("Request this move")
    expect desk.texts(css("dialog .drive b")) == ["30 minutes"]
    valley.set_drive(valley.depot, valley.ford, 7)
    desk.click("Request the move")
    expect status_of(valley.ann) == "moving to Summit"
  })
}

test "a move keeps its due time through a change to its drive, and a restart"
    with scenarios, test_tabs {
  play(() => {
    (valley, _) = free_at([:depot, :depot])
    valley.set_drive(valley.depot, valley.summit, 30)
    wait_until(3)
    valley.send_medic_1_to_summit()
    valley.set_drive(valley.depot, valley.summit, 5)
    kill()
    start([])
    desk = valley.dee.open_tab("/board")
    wait_until(37)
    expect dues(desk) == ["Due at 9:33 AM"]
    expect desk.texts(css(".coming")) == List.filled(3, Text("Medic 1 due at 9:33 AM"))
    wait_until(39)
    expect dues(desk) == ["Overdue"]
    expect desk.texts(css(".coming")) == List.filled(3, Text("Medic 1 overdue"))

    // The way back takes as long as the way out was to, and not the drive's new time.
    valley.call_back_medic_1()
    wait(1s)
    expect dues(desk) == ["Due at 10:09 AM"]
  })
}

test "an overdue crew covers nothing, however long ago it was due" with scenarios, test_tabs {
  play(() => {
    (valley, _) = free_at([:depot])
    valley.send_medic_1_to_summit()
    move_clock(24h * 20)
    desk = valley.dee.open_tab("/board")
    expect dues(desk) == ["Overdue"] and districts_at(desk, :uncovered).size == 7
  })
}

test "a tile gives each crew's own time, in the reader's zone" with scenarios, test_tabs {
  play(() => {
    (valley, _) = free_at([:depot, :ford])
    desk = open_blank_tab()
    desk.set_time_zone("Asia/Kolkata")
    desk.visit("/board")
    sign_in_by_form(desk, "dee", "a-password")
    valley.set_drive(valley.ford, valley.summit, none)
    valley.send_medic_1_to_summit()
    wait(1s)
    open_request(desk, "Medic 2", "Summit")
    desk.click("Request the move")
    expect dues(desk) == ["Due at 2:42 PM", "Due at 2:45 PM (a guess)"]
    wait_until(18)
    expect desk.texts(css(".coming"))[..2]
      == ["Medic 1 overdue", "Medic 2 due at 2:45 PM (a guess)"]
  })
}

test "a move gets no credit for where a crew is expected, and can still be requested"
    with scenarios, test_tabs {
  play(() => {
    (valley, _, desk) = one_on_the_way()
    expect desk.texts(css("h1")) == ["5 districts have no free crew"]
    expect outlook(desk) == still_uncovered("2 districts")
    expect districts_at(desk, :uncovered) == ["Cross", "Dale", "Edge", "Fell", "Tarn"]
    expect desk.texts(css(".coming")) == List.filled(3, Text("Medic 1 due at 9:12 AM"))
    expect suggested(desk) == ["Medic 2 from Depot to Ford, +1, 6 minutes"]

    desk.click("Move Medic 2")
    expect moves_in(desk, "dialog")
      == ["Medic 2 to Ford, +1, 6 minutes", "Medic 2 to Summit, 0, 12 minutes"]
    expect desk.texts(css("dialog .plan div small")) == [
      "Covers Cross.",
      "Covers nothing new.",
      "Medic 1 is already on the way to Dale, Edge, and Fell.",
    ]
    desk.click("Request Medic 2 to Summit")
    desk.click("Request the move")
    expect status_of(valley.bo) == "moving to Summit"
  })
}

const overdue_warning = "Medic 1 is overdue, and may yet cover some of the same districts."

test "an open board gives credit again once the crew is overdue" with scenarios, test_tabs {
  play(() => {
    (valley, _, desk) = one_on_the_way()
    wait_until(17)
    expect suggested(desk) == ["Medic 2 from Depot to Ford, +1, 6 minutes"]
    expect dues(desk) == ["Due at 9:12 AM"] and outlook(desk) == still_uncovered("2 districts")
    if each(false, true) { desk.hide() }
    wait(15s)
    expect dues(desk) == ["Overdue"]
      and desk.is_visible("Moving to Summit")
      and outlook(desk).is_empty()
    expect suggested(desk)
      == ["Medic 2 from Depot to Summit, +3, 12 minutes", "Medic 2 to Ford, +1, 6 minutes"]
    expect desk.texts(css(".moves .warning")) == [overdue_warning]

    wait_until(20)
    say(valley.ann, :free(valley.summit))
    desk.show()
    wait(1s)
    expect desk.texts(css("h1")) == ["2 districts have no free crew"]
    expect suggested(desk) == ["Medic 2 from Depot to Ford, +1, 6 minutes"]
  })
}

test "a move warns of every overdue crew that may yet cover its districts"
    with scenarios, test_tabs {
  play(() => {
    valley = small_valley()
    for member in [valley.ann, valley.bo, valley.add_crew(3)] { say(member, :free(valley.depot)) }
    for crew_id in [valley.medic_1, valley.medic_2] { valley.send(crew_id, valley.summit) }
    desk = valley.dee.open_tab("/board")
    wait_until(19)
    expect suggested(desk).is_empty()
    expect desk.is_visible(
      "Nothing is suggested, because a crew is already on the way to where a move would help."
    )
    wait_until(21)
    expect suggested(desk) == ["Medic 3 from Depot to Summit, +1, 15 minutes (a guess)"]
    expect desk.texts(css(".moves .warning"))
      == ["Medic 1 and Medic 2 are overdue, and may yet cover some of the same districts."]
  })
}

test "a crew that becomes overdue voids just the requests that it changes"
    with scenarios, test_tabs {
  play(() => {
    (valley, members, desk) = one_on_the_way()
    other_desk = valley.admin.open_tab("/board")
    wait_until(16)
    open_request(desk, "Medic 2", "Summit")
    open_request(other_desk, "Medic 3", "Ford")
    wait_until(18)
    expect desk.texts(css("dialog .benefit b")) == ["0"]
    desk.click("Request the move")
    expect desk.is_visible(refusal) and status_of(valley.bo) == "free at Depot"
    desk.click("Cancel")
    wait(1s)
    open_request(desk, "Medic 2", "Summit")
    expect desk.texts(css("dialog .benefit b")) == ["+3"]
    expect desk.texts(css("dialog .warning")) == [overdue_warning]

    other_desk.click("Request the move")
    expect status_of(members[2]) == "moving to Ford"
    expect dues(other_desk) == ["Overdue", "Due at 9:24 AM"]
  })
}

test "a district that would be left is subtracted until the crew on the way confirms"
    with scenarios, test_tabs {
  play(() => {
    (valley, _) = free_at([:depot, :ford])
    desk = valley.dee.open_tab("/board")
    open_request(desk, "Medic 2", "Depot")
    desk.click("Request the move")
    expect suggested(desk) == ["Medic 1 from Depot to Summit, +1, 12 minutes"]
    expect desk.texts(css(".best dd")) == ["Dale, Edge, Fell", "Abbey, Bridge"]
    say(valley.bo, :free(valley.depot))
    wait(1s)
    expect suggested(desk)[0] == "Medic 1 from Depot to Summit, +3, 12 minutes"
  })
}

test "a crew that's called back is expected at the post that it left" with scenarios, test_tabs {
  play(() => {
    (valley, _) = free_at([:depot, :ford, :ford])
    valley.send_medic_1_to_summit()
    desk = valley.dee.open_tab("/board")
    expect suggested(desk) == ["Medic 2 from Ford to Depot, +1, 6 minutes"]
    wait_until(4)
    valley.call_back_medic_1()
    wait(1s)
    expect dues(desk) == ["Due at 9:16 AM"] and outlook(desk) == still_uncovered("4 districts")
    expect desk.texts(css("h1")) == ["5 districts have no free crew"]
    expect suggested(desk) == ["Medic 2 from Ford to Summit, +3, 8 minutes"]

    // Taking the time into account mustn't hold up the news of a report.
    wait_until(6)
    say(valley.ann, :busy)
    wait(600ms)
    expect suggested(desk)
      == ["Medic 2 from Ford to Summit, +3, 8 minutes", "Medic 2 to Depot, +1, 6 minutes"]
    expect dues(desk).is_empty() and outlook(desk).is_empty()
  })
}

type News = one_is_overdue | one_is_busy | a_third_is_sent

test "time alone doesn't refuse a request whose districts are the same" with scenarios, test_tabs {
  news = each(News.one_is_overdue, News.one_is_busy, News.a_third_is_sent)
  play(() => {
    (valley, members) = free_at([:depot, :depot, :depot, :ford])
    say(members[3], :free(valley.add_post("Yard", [])))
    (desk, other_desk) = (valley.dee.open_tab("/board"), valley.admin.open_tab("/board"))
    valley.send_medic_1_to_summit()
    wait_until(10)
    open_request(desk, "Medic 2", "Summit")
    desk.click("Request the move")
    wait_until(16)
    open_request(desk, "Medic 3", "Summit")
    expect desk.texts(css("dialog .awaited"))
      == ["Medic 1 and Medic 2 are already on the way to Dale, Edge, and Fell."]
    match news {
      :one_is_overdue => wait_until(18)
      :one_is_busy => say(valley.ann, :busy)
      :a_third_is_sent => {
        open_request(other_desk, "Medic 4", "Summit")
        other_desk.click("Request the move")
      }
    }

    desk.click("Request the move")
    expect desk.is_visible(refusal) == (news is not :one_is_overdue)
    expect (status_of(members[2]) == "moving to Summit") == (news is :one_is_overdue)
  })
}

test "a crew on the way isn't blamed if no move would help anyway" with scenarios, test_tabs {
  play(() => {
    (valley, members) = free_at([:depot, :ford])
    say(members[1], :free(valley.add_post("Town", ["Abbey", "Bridge", "Cross", "Tarn"])))
    valley.send_medic_1_to_summit()
    desk = valley.dee.open_tab("/board")
    expect outlook(desk) == ["Once all the expected crews arrive, every district will be covered."]
    expect desk.is_visible(
      "No single move would cover more districts than it would leave uncovered."
    )
  })
}
