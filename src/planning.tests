// Drive times and crews on the way, as a dispatcher sees them.
import test_tabs { BrowserTab, css }
import server/scenarios { TestClient, wait }
import ./fixture { Fixture, say, status_of, timed_valley }
import ./main { play }

type Post = depot | ford

// Medic 1 is free at the first of these posts, Medic 2 at the second, and so on.
fn free_at(posts: [Post]) -> (Fixture, List<TestClient>) {
  valley = timed_valley()
  var members = [copy valley.ann, copy valley.bo].list()
  for i, post in posts {
    if i == members.size { members.push(valley.add_crew(i + 1)) }
    say(members[i], :free(if post is :depot { valley.depot } else { valley.ford }))
  }

  (valley, members)
}

// The moves that are in `part` of the page, in order.
fn moves_in(desk: BrowserTab, part: Str) -> List<Text> {
  (benefits, drives) = (desk.texts(css("{part} .benefit b")), desk.texts(css("{part} .drive span")))
  var moves = List<Text>()
  for i, title in desk.texts(css("{part} .title h3, {part} .plan strong")) {
    moves.push("{title}, {benefits[i]}, {drives[i]}")
  }

  moves
}

fn suggested(desk: BrowserTab) -> List<Text> { moves_in(desk, ".moves") }

const refusal = "Nothing was sent, because that move's effect has changed. Look at the board again."

test "of equal moves the nearest is suggested, and a guess is marked" with scenarios, test_tabs {
  play(() => {
    (valley, _) = free_at([:depot, :depot, :ford, :ford])
    desk = valley.dee.open_tab("/board")
    expect suggested(desk) == ["Medic 3 from Ford to Summit, +3, 8 minutes"]
    valley.set_drive(valley.ford, valley.summit, none)
    wait(1s)
    expect suggested(desk) == ["Medic 1 from Depot to Summit, +3, 12 minutes"]
    valley.set_drive(valley.summit, valley.depot, 16)
    wait(1s)
    expect suggested(desk) == ["Medic 3 from Ford to Summit, +3, 15 minutes (a guess)"]

    desk.click("Move Medic 3")
    expect moves_in(desk, "dialog")
      == ["Medic 3 to Summit, +3, 15 minutes (a guess)", "Medic 3 to Depot, 0, 6 minutes"]
    desk.click("Request Medic 3 to Summit")
    expect desk.texts(css("dialog .drive span")) == ["15 minutes (a guess)"]
  })
}

test "a request is refused if its drive has changed" with scenarios, test_tabs {
  play(() => {
    (valley, _) = free_at([:depot, :depot])
    desk = valley.dee.open_tab("/board")
    desk.click("Request this move")
    valley.set_drive(valley.depot, valley.summit, 30)
    wait(1s)
    expect desk.texts(css("dialog .drive span")) == ["12 minutes"]
    desk.click("Request the move")
    expect desk.is_visible(refusal) and status_of(valley.ann) == "free at Depot"

    desk.click("Cancel")
    wait(1s)
    desk.click("Request this move")
    expect desk.texts(css("dialog .drive span")) == ["30 minutes"]
    valley.set_drive(valley.depot, valley.ford, 7)
    desk.click("Request the move")
    expect status_of(valley.ann) == "moving to Summit"
  })
}
