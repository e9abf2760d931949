import calls { Edit, Seen }
import test_tabs { css, open_tab }
import server/scenarios { anonymous, becomes_true, kill, start, wait }
import ../share/standing { ShownCrew }
import ./account { join_by_form, joined, signed_in }
import ./crews
import ./helpers/fixture { crew_of, say, small_valley, status_of }
import ./history
import ./main { play }
import ./people
import ./people { invited }
import ./posts

test "a crew starts off duty, and reports each status in turn" with scenarios {
  play(() => {
    valley = small_valley()
    expect status_of(valley.ann) == "off duty"
    say(valley.ann, :free(valley.ford))
    expect status_of(valley.ann) == "free at Ford"
    expect valley.ann.send(Server.reports.own_crew())?.districts == ["Bridge", "Cross"]
    say(valley.ann, :busy)
    expect status_of(valley.ann) == "busy"
    say(valley.ann, :on_break)
    kill()
    start([])
    expect status_of(valley.ann) == "on a break" and status_of(valley.bo) == "off duty"
  })
}

test "a late report doesn't undo a newer one, unless it says busy" with scenarios {
  play(() => {
    valley = small_valley()
    old = crew_of(valley.ann)
    say(valley.ann, :on_break)
    late = Server.reports.set_status(old.id, old.revision, :free(valley.depot))
    expect valley.ann.send(late) fails e
      and e.message == "That wasn't saved, because Medic 1 is now on a break. Check, and try again."
    valley.ann.send(Server.reports.set_status(old.id, old.revision, :busy))
    expect status_of(valley.ann) == "busy"
  })
}

test "a held-up report doesn't undo one that repeated the status, even from an old screen"
    with scenarios {
  play(() => {
    valley = small_valley()
    for last_word in [Choice.busy, :on_break, :off_duty, :free(valley.ford)] {
      say(valley.ann, last_word)
      status = status_of(valley.ann)
      for screen_age in [0, 1] {
        shown = crew_of(valley.ann)
        held_up = Server.reports.set_status(shown.id, shown.revision, :free(valley.depot))
        valley.ann.send(Server.reports.set_status(shown.id, shown.revision - screen_age, last_word))
        expect valley.ann.send(held_up) fails e and e.message.contains("is now {status}.")
        expect status_of(valley.ann) == status
      }
    }
  })
}

test "two people on a crew who press the same button make one report" with scenarios {
  play(() => {
    valley = small_valley()
    (cy, _) = invited("cy", :crew, valley.medic_1)
    pressing = Server.reports.set_status(valley.medic_1, 0, :free(valley.depot))
    valley.ann.send(pressing)
    first = crew_of(valley.ann)
    wait(1m)
    cy.send(pressing)
    expect crew_of(valley.ann) == ShownCrew { ..first, revision: 2 }
    expect valley.dee.send(Server.history.latest()).map(line => line.author) == ["ann"]
  })
}

test "nobody outside a crew can say that it's free, and only a dispatcher that it's busy"
    with scenarios {
  play(() => {
    valley = small_valley()
    stranger = joined("eve")
    for outsider in [valley.bo, stranger, valley.dee, valley.admin] {
      for choice in [Choice.free(valley.depot), Choice.on_break] {
        expect outsider.send(Server.reports.set_status(valley.medic_1, 0, choice)) fails e
          and e.kind is :forbidden
      }
    }

    busy = Server.reports.set_status(valley.medic_1, 0, :busy)
    expect valley.bo.send(busy) fails e and e.message == "You aren't on that crew."
    expect stranger.send(busy) fails e and e.kind is :forbidden
    expect anonymous().send(busy) fails e and e.kind is :signed_out
    expect stranger.send(Server.reports.own_crew()) is none
    expect status_of(valley.ann) == "off duty"
    valley.dee.send(busy)
    expect status_of(valley.ann) == "busy"
  })
}

test "a post or a crew can't be removed while it's in use" with scenarios {
  play(() => {
    valley = small_valley()
    admin = valley.admin
    removing_depot = Server.posts.remove(Seen.of(admin.send(Server.posts.list())[0]))
    removing_crew = Server.crews.remove(Seen.of(admin.send(Server.crews.list())[0]))
    say(valley.ann, :free(valley.depot))
    expect admin.send(removing_depot) fails e
      and e.message == "Medic 1 is at Depot, or is moving to or from it."
    expect admin.send(removing_crew) fails e and e.message.starts_with("Medic 1 is on duty.")

    say(valley.ann, :off_duty)
    admin.send(removing_depot)
    admin.send(removing_crew)
    expect say(valley.bo, :free(valley.depot)) fails e
      and e.message == "That post has been removed. Choose another."
    expect valley.dee.send(Server.reports.set_status(valley.medic_1, 2, :busy)) fails e
      and e.message == "That crew has been removed."
  })
}

// ## Through the page

test "a crew reports with one press, and sees what it covers" with scenarios, test_tabs {
  play(() => {
    tab = small_valley().ann.open_tab("/")
    expect tab.address() == "/crew" and tab.texts(css("h1")) == ["Off duty"]
    tab.click("We're free at Summit")
    expect tab.texts(css("h1")) == ["Free at Summit"]
    expect tab.is_visible("You're covering Dale, Edge, and Fell.")
    wait(12m)
    expect tab.texts(css("time")) == ["12 minutes ago"]

    for (button, heading) in [
      ("We're busy", "Busy"), ("We're on a break", "On a break"), ("Go off duty", "Off duty"),
    ] {
      tab.click(button)
      expect tab.texts(css("h1")) == [heading]
      expect tab.is_visible("You aren't counted as cover until you say that you're free.")
    }

    expect tab.count(css("input, textarea")) == 0
  })
}

test "a crew can say that it's busy before there are any posts" with scenarios, test_tabs {
  play(() => {
    medic_1 = signed_in("admin").send(Server.crews.add("Medic 1"))
    (ann, _) = invited("ann", :crew, medic_1)
    cab = ann.open_tab("/crew")
    expect cab.is_visible("A supervisor hasn't listed any posts yet.")
    cab.click("We're busy")
    expect status_of(ann) == "busy"
    expect invited("dee", :dispatcher).0.open_tab("/board").is_visible("The board isn't set up yet")
  })
}

test "a newcomer's screen follows them as they're let in" with scenarios, test_tabs {
  play(() => {
    valley = small_valley()
    tab = open_tab("/")
    join_by_form(tab, "eve")
    expect tab.is_visible("You've joined, eve")
    eve = copy valley.admin.send(Server.people.list())[0]
    let_in = people.Details { ..eve.details, role: :crew }
    _ = valley.admin.send(Server.people.update(eve.id, Edit.of(eve.details, let_in)))
    expect becomes_true(15s, () => tab.is_visible("You aren't on a crew yet"))

    on_crew = people.Details { ..let_in, crew_id: valley.medic_2 }
    _ = valley.admin.send(Server.people.update(eve.id, Edit.of(let_in, on_crew)))
    expect becomes_true(15s, () => tab.title() == "Medic 2 is off duty")
  })
}
