// What a press on a crew's phone comes to, when a supervisor has just changed what's on it.
import test_tabs
import server/scenarios { becomes_true, wait }
import ./fixture { say, small_valley, status_of }
import ./main { play }

const refusal =
  "That wasn't saved, because a supervisor has just changed this screen. Check, and try again."

test "a new post's button can't be pressed until there's been time to read it"
    with scenarios, test_tabs {
  play(() => {
    valley = small_valley()
    say(valley.ann, :free(valley.depot))
    cab = valley.ann.open_tab("/crew")
    _ = valley.add_post("Church", [])
    expect becomes_true(1s, () => cab.is_visible("We're free at Church"))
    wait(500ms)
    cab.tap("We're free at Church")
    expect status_of(valley.ann) == "free at Depot" and cab.is_visible(refusal)

    wait(2s)
    cab.tap("We're free at Church")
    expect status_of(valley.ann) == "free at Church" and not cab.is_visible(refusal)
  })
}

test "busy is saved just after a post is added" with scenarios, test_tabs {
  play(() => {
    valley = small_valley()
    say(valley.ann, :free(valley.depot))
    cab = valley.ann.open_tab("/crew")
    _ = valley.add_post("Church", [])
    expect becomes_true(1s, () => cab.is_visible("We're free at Church"))
    wait(500ms)
    cab.tap("We're busy")
    expect status_of(valley.ann) == "busy"
  })
}
