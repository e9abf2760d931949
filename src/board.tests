import test_tabs { css }
import server/scenarios { anonymous, wait }
import ./account { joined, signed_in }
import ./helpers/desk { districts_at }
import ./helpers/fixture { say, small_valley, status_of }
import ./main { play }
import ./people { invited }

test "only a dispatcher sees the board, even an empty one" with scenarios {
  play(() => {
    for outsider in [joined("eve"), invited("ann").0] {
      expect outsider.send(Server.board.current()) fails e
        and e.message == "Only a dispatcher can do that."
    }

    expect anonymous().send(Server.board.current()) fails e and e.kind is :signed_out
  })
}

test "an empty board leads a supervisor to the setup" with scenarios, test_tabs {
  play(() => {
    desk = invited("dee", :dispatcher).0.open_tab("/")
    expect desk.is_visible("A supervisor can list them.") and not desk.is_visible("Setup")
    office = signed_in("admin").open_tab("/")
    expect office.attribute("Set it up", "href") == "/setup"
  })
}

test "the board follows the crews' reports" with scenarios, test_tabs {
  play(() => {
    valley = small_valley()
    tab = valley.dee.open_tab("/")
    expect tab.title() == "7 districts have no free crew"
    say(valley.ann, :free(valley.depot))
    say(valley.bo, :free(valley.ford))
    wait(2s)
    expect tab.texts(css("h1")) == ["4 districts have no free crew"]
    expect tab.is_visible("Districts covered: 3 of 7. Crews free: 2 of 2 on duty.")
    expect districts_at(tab, :uncovered) == ["Dale", "Edge", "Fell", "Tarn"]
    expect districts_at(tab, :one_crew) == ["Abbey", "Cross"]
    expect districts_at(tab, :covered) == ["Bridge"]
    expect tab.texts(css(".count")) == ["4", "2", "1"]
    expect tab.texts(css(".level-uncovered small")) == ["No post reaches it"]
    expect tab.texts(css(".level-one_crew small span")) == ["Medic 1", "Medic 2"]
    expect tab.texts(css(".level-covered small span")) == ["Medic 1", "Medic 2"]
    expect Level.all.map(level => tab.count(css(".strip .level-{level.name}"))) == [4, 2, 1]
    expect tab.is_visible("Posts with no free crew: Summit")

    say(valley.ann, :on_break)
    wait(2s)
    expect tab.is_visible("Districts covered: 2 of 7. Crews free: 1 of 2 on duty.")
    expect districts_at(tab, :one_crew) == ["Bridge", "Cross"]
    expect tab.texts(css(".crew strong")) == ["Medic 2", "Medic 1"]
    expect tab.texts(css(".standing")) == ["Free at Ford", "On a break"]
  })
}

test "a dispatcher takes a crew out of cover" with scenarios, test_tabs {
  play(() => {
    valley = small_valley()
    say(valley.ann, :free(valley.depot))
    tab = valley.dee.open_tab("/board")
    for words in ["busy", "off duty"] {
      tab.click("More for Medic 1")
      tab.click("Mark as {words}")
      tab.click("Mark it")
      expect status_of(valley.ann) == words
    }

    expect tab.is_visible("Districts covered: 0 of 7. Crews free: 0 of 0 on duty.")
  })
}

test "the board keeps up while its tab is hidden" with scenarios, test_tabs {
  play(() => {
    valley = small_valley()
    tab = valley.dee.open_tab("/board")
    tab.hide()
    say(valley.ann, :free(valley.summit))
    wait(12s)
    expect tab.title() == "4 districts have no free crew"
  })
}

test "the board says when one district is left, and when none is" with scenarios, test_tabs {
  play(() => {
    valley = small_valley()
    say(valley.ann, :free(valley.summit))
    say(valley.bo, :free(valley.add_post("Town", ["Abbey", "Bridge", "Cross"])))
    tab = valley.dee.open_tab("/board")
    expect tab.texts(css("h1")) == ["1 district has no free crew"]
    say(valley.bo, :free(valley.add_post("Mast", ["Abbey", "Bridge", "Cross", "Tarn"])))
    wait(2s)
    expect tab.texts(css("h1")) == ["Every district is covered"]
    expect tab.is_visible("No move is needed.")
  })
}

test "the board flags a crew that's on duty with nobody left to report for it"
    with scenarios, test_tabs {
  play(() => {
    valley = small_valley()
    say(valley.ann, :free(valley.depot))
    tab = valley.dee.open_tab("/board")
    expect tab.count(css(".crew .badge")) == 0
    for person in valley.admin.send(Server.people.list()) {
      if person.details.role is :crew {
        valley.admin.send(Server.people.set_disabled(person.id, true))
      }
    }

    wait(2s)
    expect tab.texts(css(".crew .badge")) == ["Nobody is on this crew"]
    expect tab.has_text(css(".crew.is-free"), "Nobody is on this crew")
  })
}
