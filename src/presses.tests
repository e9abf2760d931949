// What a press on a crew's phone comes to, when the screen has just changed.
import calls { Seen }
import test_tabs { css }
import server/scenarios { becomes_true, wait }
import ./fixture { Fixture, crew_of, say, small_valley, status_of }
import ./main { play }
import ./moves

fn Fixture.send_to_summit(self) {
  plans = @dee.send(Server.moves.options(@medic_1))
  plan = plans.first_where(plan => plan.to.id == @summit) else panic("it isn't free elsewhere")
  @dee.send(Server.moves.request(Seen.of(plan)))
}

fn Fixture.call_back(self) {
  @dee.send(Server.moves.call_back(@medic_1, crew_of(@ann).revision))
}

test "a crew that taps Arrived just as it's called back isn't taken to be back"
    with scenarios, test_tabs {
  play(() => {
    valley = small_valley()
    say(valley.ann, :free(valley.depot))
    valley.send_to_summit()
    cab = valley.ann.open_tab("/crew")
    arrived = css(".status-card button")
    expect cab.texts(arrived) == ["We've arrived at Summit"]

    valley.call_back()
    expect becomes_true(1s, () => cab.is_visible("Go back to Depot"))
    cab.tap(arrived)
    expect status_of(valley.ann) == "returning to Depot"
    expect cab.is_visible(
      "That wasn't saved, because Medic 1 is now returning to Depot. Check, and try again."
    )

    wait(2s)
    cab.tap(arrived)
    expect status_of(valley.ann) == "free at Depot"
  })
}
