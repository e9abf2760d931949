// A crew that has just moved, as a dispatcher sees it.
import test_tabs { BrowserTab, css }
import server/scenarios { TestClient, kill, start, wait }
import ./board
import ./helpers/desk { districts_at, moves_in, open_request, suggested }
import ./helpers/fixture { Fixture, Word, crew_of, say, status_of, timed_valley, wait_until }
import ./main { play }

fn move_to_depot(valley: Fixture, member: TestClient) {
  say(member, :free(valley.ford))
  valley.send(crew_of(member).id, valley.depot)
  say(member, :free(valley.depot))
}

// Medic 2 is free at Depot. Medic 1 is sent there from Ford, and confirms at 9:00.
fn one_has_moved() -> Fixture {
  valley = timed_valley()
  say(valley.bo, :free(valley.depot))
  move_to_depot(valley, valley.ann)
  valley
}

// The names of the crews whose rows have the badge, "Just moved".
fn badged(desk: BrowserTab) -> List<Text> { desk.texts(css(".crew:has(.just-moved) strong")) }

fn badged_moves(desk: BrowserTab) -> List<Text> {
  desk.texts(css(".best:has(.just-moved) h3, .moves .plan:has(.just-moved) strong"))
}

fn is_confirmation_badged(desk: BrowserTab) -> Bool {
  desk.is_visible(css("dialog .badge", text: "Just moved"))
}

// What the board suggests while both crews are free at Depot.
fn moves_of(crew: Str) -> List<Text> {
  ["{crew} from Depot to Summit, +3, 12 minutes", "{crew} to Ford, +1, 6 minutes"]
}

test "a crew that has just moved has a badge and is spared, and covers like any other"
    with scenarios, test_tabs {
  play(() => {
    valley = one_has_moved()
    desk = valley.dee.open_tab("/board")
    expect badged(desk) == ["Medic 1"] and desk.texts(css(".crew .badge")) == ["Just moved"]
    expect districts_at(desk, :covered) == ["Abbey", "Bridge"]
    expect suggested(desk) == moves_of("Medic 2") and badged_moves(desk).is_empty()
    expect not valley.ann.open_tab("/crew").screen().contains("Just moved")
  })
}

test "the 30 minutes last through a repeat and a restart, and then an open board moves on"
    with scenarios, test_tabs {
  play(() => {
    valley = one_has_moved()
    wait_until(10)
    say(valley.ann, :free(valley.depot))
    wait_until(20)
    kill()
    start([])
    wait_until(29)
    desk = valley.dee.open_tab("/board")
    wait_until(30)
    expect badged(desk) == ["Medic 1"] and suggested(desk) == moves_of("Medic 2")
    if each(false, true) { desk.hide() }
    wait(15s)
    expect not desk.screen().contains("Just moved") and suggested(desk) == moves_of("Medic 1")
  })
}

test "any change of status ends the 30 minutes" with scenarios, test_tabs {
  word = each(Word.on_break, Word.busy, Word.off_duty, Word.ford)
  play(() => {
    valley = one_has_moved()
    wait_until(5)
    say(valley.ann, valley.choice(word))
    desk = valley.dee.open_tab("/board")
    expect badged(desk).is_empty()
    wait_until(10)
    say(valley.ann, :free(valley.depot))
    wait(1s)
    expect badged(desk).is_empty() and suggested(desk) == moves_of("Medic 1")
  })
}

test "only the post that a crew was last sent to counts, however late it gets there"
    with scenarios, test_tabs {
  (is_called_back, post) = (each(false, true), each("Depot", "Ford", "Summit"))
  play(() => {
    valley = timed_valley()
    say(valley.ann, :free(valley.depot))
    valley.send_medic_1_to_summit()
    if is_called_back { valley.call_back_medic_1() }
    wait_until(40)
    places = valley.dee.send(Server.board.current()).posts
    say(valley.ann, :free(places.filter(place => place.name == post)[0].id))
    destination = if is_called_back { "Depot" } else { "Summit" }
    expect badged(valley.dee.open_tab("/board")).has("Medic 1") == (post == destination)
  })
}

test "a crew that has just moved is suggested if no other would help" with scenarios, test_tabs {
  play(() => {
    valley = timed_valley()
    move_to_depot(valley, valley.ann)
    desk = valley.dee.open_tab("/board")
    expect suggested(desk) == ["Medic 1 from Depot to Summit, +1, 12 minutes"]
    expect badged_moves(desk) == ["Medic 1 from Depot to Summit"]
    desk.click("Request this move")
    expect is_confirmation_badged(desk)
    desk.click("Request the move")
    expect status_of(valley.ann) == "moving to Summit"
    say(valley.ann, :free(valley.ford))
    wait(1s)
    expect suggested(desk) == ["Medic 1 from Ford to Summit, +1, 8 minutes"]
    expect not desk.screen().contains("Just moved")
  })
}

test "every suggestion has the badge if all the free crews have just moved"
    with scenarios, test_tabs {
  play(() => {
    valley = timed_valley()
    for member in [valley.ann, valley.bo] { move_to_depot(valley, member) }
    desk = valley.dee.open_tab("/board")
    expect badged_moves(desk) == ["Medic 1 from Depot to Summit", "Medic 1 to Ford"]
  })
}

test "a request isn't refused because the 30 minutes ran out as it was confirmed"
    with scenarios, test_tabs {
  play(() => {
    valley = one_has_moved()
    (desk, other_desk) = (valley.dee.open_tab("/board"), valley.admin.open_tab("/board"))
    wait_until(29)
    open_request(desk, "Medic 1", "Summit")
    open_request(other_desk, "Medic 2", "Summit")
    expect is_confirmation_badged(desk) and not is_confirmation_badged(other_desk)
    wait_until(31)
    expect not is_confirmation_badged(desk)
    desk.click("Request the move")
    expect status_of(valley.ann) == "moving to Summit"
  })
}

test "a dispatcher can still send it, and coming back starts another 30 minutes"
    with scenarios, test_tabs {
  play(() => {
    valley = one_has_moved()
    desk = valley.dee.open_tab("/board")
    wait_until(2)
    desk.click("Move Medic 1")
    expect moves_in(desk, "dialog")
      == ["Medic 1 to Summit, +3, 12 minutes", "Medic 1 to Ford, +1, 6 minutes"]
    desk.click("Request Medic 1 to Summit")
    expect is_confirmation_badged(desk)
    desk.click("Request the move")
    expect status_of(valley.ann) == "moving to Summit" and badged(desk).is_empty()

    wait_until(4)
    valley.call_back_medic_1()
    wait_until(10)
    say(valley.ann, :free(valley.depot))
    wait_until(39)
    expect suggested(desk) == moves_of("Medic 2")
    wait_until(41)
    expect suggested(desk) == moves_of("Medic 1")
  })
}

test "another crew is suggested for a post even though it's farther" with scenarios, test_tabs {
  play(() => {
    valley = timed_valley()
    church = valley.add_post("Church", ["Tarn"])
    valley.set_drive(church, valley.depot, 7)
    valley.set_drive(church, valley.ford, 9)
    for number in [3, 4] { say(valley.add_crew(number), :free(valley.ford)) }
    for member in [valley.ann, valley.bo] { move_to_depot(valley, member) }
    desk = valley.dee.open_tab("/board")
    best = "Medic 3 from Ford to Summit, +3, 8 minutes"
    expect suggested(desk) == [best, "Medic 3 to Church, +1, 9 minutes"]
    wait_until(31)
    expect suggested(desk) == [best, "Medic 1 to Church, +1, 7 minutes"]
  })
}

// Medic 3 would leave Cross uncovered, so it would gain only two districts at Summit.
test "the best move stays first if only a crew that has just moved can make it"
    with scenarios, test_tabs {
  play(() => {
    valley = timed_valley()
    _ = valley.add_post("Pass", ["Dale", "Tarn"])
    say(valley.add_crew(3), :free(valley.ford))
    for member in [valley.ann, valley.bo] { move_to_depot(valley, member) }
    desk = valley.dee.open_tab("/board")
    expect suggested(desk) == [
      "Medic 1 from Depot to Summit, +3, 12 minutes",
      "Medic 3 to Pass, +1, 15 minutes (a guess)",
    ]
    expect badged_moves(desk) == ["Medic 1 from Depot to Summit"]
  })
}
