// A crew that has just moved, as a dispatcher sees it.
import test_tabs { BrowserTab, css }
import server/scenarios { TestClient, kill, start, wait }
import ./board { districts_at }
import ./fixture { Fixture, Word, crew_of, say, status_of, timed_valley }
import ./main { play }
import ./planning { open_request, suggested, wait_until }

fn move_to_depot(valley: Fixture, member: TestClient) {
  say(member, :free(valley.ford))
  valley.send(crew_of(member).id, valley.depot)
  say(member, :free(valley.depot))
}

// Medic 2 is free at Depot. Medic 1 is sent there from Ford, and confirms at 9:00.
fn one_has_moved() -> Fixture {
  valley = timed_valley()
  say(valley.bo, :free(valley.depot))
  move_to_depot(valley, valley.ann)
  valley
}

// The names of the crews whose rows have the mark.
fn marked(desk: BrowserTab) -> List<Text> { desk.texts(css(".crew:has(.just-moved) strong")) }

fn marked_moves(desk: BrowserTab) -> List<Text> {
  desk.texts(css(".best:has(.just-moved) h3, .moves .plan:has(.just-moved) strong"))
}

fn is_confirmation_marked(desk: BrowserTab) -> Bool {
  desk.is_visible(css("dialog .badge", text: "Just moved"))
}

test "a crew that has just moved is marked, and covers like any other" with scenarios, test_tabs {
  play(() => {
    valley = one_has_moved()
    desk = valley.dee.open_tab("/board")
    expect marked(desk) == ["Medic 1"] and desk.texts(css(".crew .badge")) == ["Just moved"]
    expect districts_at(desk, :covered) == ["Abbey", "Bridge"]
    expect not valley.ann.open_tab("/crew").screen().contains("Just moved")
  })
}

test "the 30 minutes last through a repeat and a restart, and then an open board moves on"
    with scenarios, test_tabs {
  play(() => {
    valley = one_has_moved()
    wait_until(10)
    say(valley.ann, :free(valley.depot))
    wait_until(20)
    kill()
    start([])
    wait_until(29)
    desk = valley.dee.open_tab("/board")
    wait_until(30)
    expect marked(desk) == ["Medic 1"]
    if each(false, true) { desk.hide() }
    wait(15s)
    expect not desk.screen().contains("Just moved")
  })
}

test "any change of status ends the 30 minutes" with scenarios, test_tabs {
  word = each(Word.on_break, Word.busy, Word.off_duty, Word.ford)
  play(() => {
    valley = one_has_moved()
    wait_until(5)
    say(valley.ann, valley.choice(word))
    desk = valley.dee.open_tab("/board")
    expect marked(desk).is_empty()
    wait_until(10)
    say(valley.ann, :free(valley.depot))
    wait(1s)
    expect marked(desk).is_empty()
  })
}

test "only the post that a crew was last sent to counts, however late it gets there"
    with scenarios, test_tabs {
  (is_called_back, post) = (each(false, true), each("Depot", "Ford", "Summit"))
  play(() => {
    valley = timed_valley()
    say(valley.ann, :free(valley.depot))
    valley.send_to_summit()
    if is_called_back { valley.call_back() }
    wait_until(40)
    places = valley.dee.send(Server.board.current()).posts
    say(valley.ann, :free(places.filter(place => place.name == post)[0].id))
    destination = if is_called_back { "Depot" } else { "Summit" }
    expect marked(valley.dee.open_tab("/board")).has("Medic 1") == (post == destination)
  })
}

test "a crew that has just moved is suggested if no other would help" with scenarios, test_tabs {
  play(() => {
    valley = timed_valley()
    move_to_depot(valley, valley.ann)
    desk = valley.dee.open_tab("/board")
    expect suggested(desk) == ["Medic 1 from Depot to Summit, +1, 12 minutes"]
    expect marked_moves(desk) == ["Medic 1 from Depot to Summit"]
    desk.click("Request this move")
    expect is_confirmation_marked(desk)
    desk.click("Request the move")
    expect status_of(valley.ann) == "moving to Summit"
    say(valley.ann, :free(valley.ford))
    wait(1s)
    expect suggested(desk) == ["Medic 1 from Ford to Summit, +1, 8 minutes"]
    expect not desk.screen().contains("Just moved")
  })
}

test "every suggestion is marked if all the free crews have just moved" with scenarios, test_tabs {
  play(() => {
    valley = timed_valley()
    for member in [valley.ann, valley.bo] { move_to_depot(valley, member) }
    desk = valley.dee.open_tab("/board")
    expect marked_moves(desk) == ["Medic 1 from Depot to Summit", "Medic 1 to Ford"]
  })
}

test "a request isn't refused because the 30 minutes ran out as it was confirmed"
    with scenarios, test_tabs {
  play(() => {
    valley = one_has_moved()
    (desk, other_desk) = (valley.dee.open_tab("/board"), valley.admin.open_tab("/board"))
    wait_until(29)
    open_request(desk, "Medic 1", "Summit")
    open_request(other_desk, "Medic 2", "Summit")
    expect is_confirmation_marked(desk) and not is_confirmation_marked(other_desk)
    wait_until(31)
    expect not is_confirmation_marked(desk)
    desk.click("Request the move")
    expect status_of(valley.ann) == "moving to Summit"
  })
}
