import calls { Edit, Seen }
import tasks
import test_tabs { css }
import server/scenarios { TestClient, becomes_true, kill, start, wait }
import ./board
import ./crews
import ./helpers/desk { districts_at, moves_in, suggested }
import ./helpers/fixture { both_at_depot, crew_of, say, small_valley, status_of }
import ./main { play }
import ./posts
import ./reports

fn best(dispatcher: TestClient) -> Plan {
  copy dispatcher.send(Server.moves.suggestions()).plans[0]
}

// Returns "sent", or else the refusal.
fn try_request(dispatcher: TestClient, plan: Plan) -> Text {
  dispatcher.send(Server.moves.request(Seen.of(plan))) catch refusal { return refusal.message }
  "sent"
}

fn uncovered(dispatcher: TestClient) -> List<Text> {
  districts = dispatcher.send(Server.board.current()).districts
  districts.filter(district => district.level is :uncovered).map(district => district.name)
}

test "a crew in transit covers nothing until it arrives, even after a restart" with scenarios {
  play(() => {
    valley = small_valley()
    say(valley.ann, :free(valley.depot))
    plan = best(valley.dee)
    expect plan.benefit == 1 and plan.gained == ["Dale", "Edge", "Fell"]
    expect plan.lost == ["Abbey", "Bridge"]
    expect try_request(valley.dee, plan) == "sent"
    kill()
    start([])
    expect status_of(valley.ann) == "moving to Summit" and uncovered(valley.dee).size == 7

    say(valley.ann, :free(valley.summit))
    expect uncovered(valley.dee) == ["Abbey", "Bridge", "Cross", "Tarn"]
    expect valley.dee.send(Server.moves.suggestions()).plans.is_empty()
  })
}

test "a request is refused if the crew has since become busy, even if it's free again"
    with scenarios {
  play(() => {
    valley = both_at_depot()
    plan = best(valley.dee)
    say(valley.ann, :busy)
    expect try_request(valley.dee, plan) == "Nothing was sent, because Medic 1 is now busy."
    say(valley.ann, :free(valley.depot))
    expect try_request(valley.dee, plan)
      == "Nothing was sent, because Medic 1 has reported since you looked, and is now free at Depot."
  })
}

test "of two dispatchers who move a crew at once, one is refused" with scenarios {
  set_time_limit(2m)
  play(() => {
    valley = both_at_depot()
    plans = valley.dee.send(Server.moves.options(valley.medic_1))
    desks = [valley.dee, valley.admin]
    simulate(only: [], () => {
      answers = tasks.map_index(2, i => try_request(desks[i], plans[i]))
      winner = answers.find("sent") else panic("both were refused")
      heading = "moving to {plans[winner].to.name}"
      expect answers[1 - winner] == "Nothing was sent, because Medic 1 is already {heading}."
      expect status_of(valley.ann) == heading
    })
  })
}

test "a crew that says busy just as it's sent ends up busy" with scenarios {
  set_time_limit(2m)
  play(() => {
    valley = both_at_depot()
    plan = best(valley.dee)
    busy = Server.reports.set_status(plan.crew_id, plan.revision, :busy)
    simulate(only: [], () => {
      _ = tasks.all(() => try_request(valley.dee, plan), () => valley.ann.send(busy))
      expect status_of(valley.ann) == "busy"
    })
  })
}

test "of two dispatchers who each fill the same gap at once, one is refused" with scenarios {
  set_time_limit(2m)
  play(() => {
    valley = both_at_depot()
    members = [copy valley.ann, valley.add_crew(3), valley.add_crew(4), valley.add_crew(5)]
    for member in members { say(member, :free(valley.depot)) }
    plans = members[..2].map(it => copy valley.dee.send(Server.moves.options(crew_of(it).id))[0])
    desks = [valley.dee, valley.admin]
    simulate(only: [], () => {
      answers = tasks.map_index(2, i => try_request(desks[i], plans[i]))
      winner = answers.find("sent") else panic("both were refused")
      expect answers[1 - winner].contains("that move's effect has changed")
      expect status_of(members[winner]) == "moving to Summit"
      expect status_of(members[1 - winner]) == "free at Depot"
    })
  })
}

test "two dispatchers can't empty a post by each taking a crew that seemed spare" with scenarios {
  play(() => {
    valley = both_at_depot()
    second = copy valley.admin.send(Server.moves.options(valley.medic_2))[1]
    expect second.to.name == "Ford" and second.lost.is_empty()
    expect try_request(valley.dee, best(valley.dee)) == "sent"
    expect try_request(valley.admin, second).contains("that move's effect has changed")
    expect status_of(valley.bo) == "free at Depot"
  })
}

test "a crew that hasn't seen a request can't cancel it by taking a break" with scenarios {
  play(() => {
    valley = both_at_depot()
    plan = best(valley.dee)
    _ = try_request(valley.dee, plan)
    resting = Server.reports.set_status(plan.crew_id, plan.revision, :on_break)
    expect valley.ann.send(resting) fails e and e.message.contains("is now moving to Summit")
  })
}

test "a crew that's called back covers nothing until it's back" with scenarios {
  play(() => {
    valley = small_valley()
    say(valley.ann, :free(valley.depot))
    _ = try_request(valley.dee, best(valley.dee))
    outward = crew_of(valley.ann)
    valley.dee.send(Server.moves.call_back(outward.id, outward.revision))
    expect uncovered(valley.dee).size == 7
    for revision in [outward.revision, outward.revision + 1] {
      expect valley.admin.send(Server.moves.call_back(outward.id, revision)) fails e
        and e.message == "Nothing was sent, because Medic 1 is already returning to Depot."
    }

    arriving = Server.reports.set_status(outward.id, outward.revision, :free(valley.summit))
    expect valley.ann.send(arriving) fails e and e.message.contains("is now returning to Depot")
    say(valley.ann, :free(valley.depot))
    expect uncovered(valley.dee).size == 5
  })
}

test "a late call-back doesn't turn round a newer move" with scenarios {
  play(() => {
    valley = both_at_depot()
    _ = try_request(valley.dee, best(valley.dee))
    first_move = crew_of(valley.ann)
    say(valley.ann, :free(valley.depot))
    _ = try_request(valley.dee, best(valley.dee))
    expect valley.admin.send(Server.moves.call_back(first_move.id, first_move.revision)) fails _
    expect status_of(valley.ann) == "moving to Summit"
  })
}

test "a crew can't move itself, and a plan that's made up or out of date is refused"
    with scenarios {
  play(() => {
    valley = both_at_depot()
    plan = best(valley.dee)
    expect try_request(valley.ann, plan) == "Only a dispatcher can do that."
    expect valley.ann.send(Server.moves.call_back(plan.crew_id, 1)) fails e and e.kind is :forbidden
    expect try_request(valley.dee, Plan { ..plan, to: plan.from })
      == "Medic 1 is at that post already."
    expect try_request(valley.dee, Plan { ..plan, benefit: 9 }).contains("effect has changed")

    valley.admin.send(Server.posts.remove(Seen.of(valley.admin.send(Server.posts.list())[2])))
    expect try_request(valley.dee, plan) == "Nothing was sent, because that post has been removed."
  })
}

test "a last tie goes by the crew's name and then the post's, as people sort them" with scenarios {
  play(() => {
    valley = both_at_depot()
    _ = valley.admin.send(Server.crews.rename(valley.medic_1, Edit.of("Medic 1", "Medic 10")))
    _ = valley.add_post("pass", ["Dale", "Edge", "Fell"])
    plans = valley.dee.send(Server.moves.suggestions()).plans
    expect plans.map(plan => "{plan.crew} to {plan.to.name}")
      == ["Medic 2 to pass", "Medic 2 to Summit", "Medic 2 to Ford"]
  })
}

// ## Through the page

test "a dispatcher requests the best move, and the crew confirms" with scenarios, test_tabs {
  play(() => {
    valley = small_valley()
    (desk, cab) = (valley.dee.open_tab("/board"), valley.ann.open_tab("/crew"))
    expect desk.is_visible("There's no free crew to move.")
    cab.click("We're free at Depot")
    wait(2s)
    expect desk.texts(css(".best h3")) == ["Medic 1 from Depot to Summit"]
    expect desk.texts(css(".benefit b")) == ["+1"]
    expect desk.texts(css(".effects dt")) == ["Covers", "Leaves uncovered"]
    expect desk.texts(css(".effects dd")) == ["Dale, Edge, Fell", "Abbey, Bridge"]

    desk.click("Request this move")
    expect desk.is_visible("Move Medic 1 from Depot to Summit?")
    expect desk.texts(css("dialog dd")) == ["Dale, Edge, Fell", "Abbey, Bridge"]
    desk.click("Request the move")
    wait(2s)
    expect districts_at(desk, :uncovered).size == 7
    expect desk.texts(css(".coming")) == List.filled(3, Text("Medic 1 due at 9:15 AM (a guess)"))
    expect cab.texts(css("h1")) == ["Move to Summit"]
    expect cab.is_visible("You'll cover Dale, Edge, and Fell once you confirm that you're there.")

    cab.click("We've arrived at Summit")
    wait(2s)
    expect districts_at(desk, :one_crew) == ["Dale", "Edge", "Fell"]
    expect desk.is_visible(
      "No single move would cover more districts than it would leave uncovered."
    )
  })
}

test "the board offers one move to each post, and none that only doubles up"
    with scenarios, test_tabs {
  play(() => {
    valley = both_at_depot()
    desk = valley.dee.open_tab("/board")
    expect desk.texts(css(".benefit b")) == ["+3", "+1"]
    expect desk.texts(css(".effects dt")) == ["Covers", "Leaves on one crew"]
    expect desk.texts(css(".effects dd")) == ["Dale, Edge, Fell", "Abbey, Bridge"]
    expect desk.texts(css(".plan strong")) == ["Medic 1 to Ford"]

    _ = try_request(valley.admin, best(valley.admin))
    wait(2s)
    expect desk.count(css(".best, .plan")) == 0
  })
}

test "a request is refused if the crew became busy while it was being confirmed"
    with scenarios, test_tabs {
  play(() => {
    valley = both_at_depot()
    desk = valley.dee.open_tab("/board")
    desk.click("Request this move")
    say(valley.ann, :busy)
    wait(2s)
    desk.click("Request the move")
    expect desk.is_visible("Nothing was sent, because Medic 1 is now busy.")
    expect status_of(valley.ann) == "busy" and status_of(valley.bo) == "free at Depot"
  })
}

test "a request whose reply is lost is sent once, and isn't refused" with scenarios, test_tabs {
  play(() => {
    valley = both_at_depot()
    desk = valley.dee.open_tab("/board")
    desk.set_network(:lost_reply(1), only: "/_calls/moves/request")
    desk.click("Request this move")
    desk.click("Request the move")
    expect becomes_true(10s, () => desk.is_visible("Medic 1 has been asked to move to Summit."))
    expect crew_of(valley.ann).revision == 2 and status_of(valley.bo) == "free at Depot"
  })
}

test "a dispatcher picks a move of their own, and calls it back when it's overdue"
    with scenarios, test_tabs {
  play(() => {
    valley = small_valley()
    say(valley.ann, :free(valley.depot))
    say(valley.bo, :free(valley.summit))
    desk = valley.dee.open_tab("/board")
    desk.click("Move Medic 1")
    expect desk.texts(css("dialog .benefit b")) == ["0", "−2"]
    expect desk.texts(css("dialog .plan div small")) == [
      "Covers Cross. Leaves Abbey uncovered. Leaves Bridge uncovered until it arrives.",
      "Covers nothing new. Leaves Abbey and Bridge uncovered.",
    ]

    desk.click("Request Medic 1 to Ford")
    desk.click("Request the move")
    wait(19m)
    expect not desk.is_visible("Overdue")
    wait(2m)
    expect desk.is_visible("Overdue")

    desk.click("Call back Medic 1")
    desk.click("Call it back")
    expect desk.texts(css(".standing")) == ["Returning to Depot", "Free at Summit"]
    expect not desk.is_visible("Overdue") and not desk.is_visible("Call back Medic 1")
    expect valley.ann.open_tab("/crew").texts(css("h1")) == ["Go back to Depot"]
  })
}

test "a crew's open list of moves follows its reports" with scenarios, test_tabs {
  play(() => {
    valley = small_valley()
    say(valley.ann, :free(valley.depot))
    desk = valley.dee.open_tab("/board")
    desk.click("Move Medic 1")
    expect moves_in(desk, "dialog").size == 2

    say(valley.ann, :busy)
    wait(2s)
    expect moves_in(desk, "dialog").is_empty()
    expect desk.texts(css("dialog p")) == [
      "It's busy.",
      "A crew can only be moved while it's free, and to a post other than its own.",
    ]

    say(valley.ann, :free(valley.ford))
    wait(2s)
    expect moves_in(desk, "dialog") == [
      "Medic 1 to Summit, +1, 15 minutes (a guess)",
      "Medic 1 to Depot, 0, 15 minutes (a guess)",
    ]
  })
}

test "a crew at a post that reaches nothing is free, and any move of it helps"
    with scenarios, test_tabs {
  play(() => {
    valley = small_valley()
    _ = valley.add_post("Yard", [])
    cab = valley.ann.open_tab("/crew")
    cab.click("We're free at Yard")
    expect cab.is_visible("You're covering no districts.")
    desk = valley.dee.open_tab("/board")
    expect desk.is_visible("Districts covered: 0 of 7. Crews free: 1 of 1 on duty.")
    expect suggested(desk) == [
      "Medic 1 from Yard to Summit, +3, 15 minutes (a guess)",
      "Medic 1 to Depot, +2, 15 minutes (a guess)",
      "Medic 1 to Ford, +2, 15 minutes (a guess)",
    ]
  })
}

test "only the three best moves are suggested" with scenarios, test_tabs {
  play(() => {
    valley = both_at_depot()
    _ = valley.add_post("Quarry", ["Fell", "Tarn"])
    _ = valley.add_post("Pass", ["Cross", "Dale", "Edge", "Tarn"])
    desk = valley.dee.open_tab("/board")
    expect desk.texts(css(".best h3")) == ["Medic 1 from Depot to Pass"]
    expect desk.texts(css(".plan strong")) == ["Medic 1 to Summit", "Medic 1 to Quarry"]
    expect desk.texts(css(".benefit b")) == ["+4", "+3", "+2"]
  })
}

test "a move shows what it interrupts, and what's awaited already" with scenarios, test_tabs {
  play(() => {
    valley = both_at_depot()
    _ = try_request(valley.dee, best(valley.dee))
    _ = valley.add_post("Pass", ["Bridge", "Cross", "Dale", "Tarn"])
    desk = valley.dee.open_tab("/board")
    expect desk.texts(css(".effects dt"))
      == ["Covers", "Leaves uncovered", "Uncovered until it arrives"]
    expect desk.texts(css(".effects dd")) == ["Cross, Tarn", "Abbey", "Bridge"]
    expect desk.is_visible("Medic 1 is already on the way to Dale.")
    expect desk.is_visible("Posts with no free crew: Ford, Pass, Summit")
  })
}

test "a crew that's going to another post isn't said to be on the way to this one"
    with scenarios, test_tabs {
  play(() => {
    valley = both_at_depot()
    _ = try_request(valley.dee, best(valley.dee))
    _ = valley.add_post("Pass", ["Dale", "Edge", "Fell"])
    desk = valley.dee.open_tab("/board")
    expect status_of(valley.ann) == "moving to Summit"
    desk.click("Move Medic 2")
    desk.click("Request Medic 2 to Pass")
    expect desk.texts(css("dialog .awaited"))
      == ["Medic 1 is already on the way to Dale, Edge, and Fell."]
  })
}

test "a warning of doubling up names just the districts that are awaited" (reaches: [Bool; 4])
    with scenarios, test_tabs {
  set_time_limit(5m)
  play(() => {
    valley = both_at_depot()
    _ = try_request(valley.dee, best(valley.dee))  // Medic 1 goes to Summit, for Dale and Edge.
    names: [Str] = ["Abbey", "Cross", "Dale", "Edge"]
    var reached = List<Str>()
    for i, name in names {
      if reaches[i] { reached.push(name) }
    }

    _ = valley.add_post("Pass", reached)
    desk = valley.dee.open_tab("/board")
    desk.click("Move Medic 2")
    desk.click("Request Medic 2 to Pass")
    awaited = reached.filter(name => name is "Dale" | "Edge").join(" and ")
    expected: List<Text> = if awaited.is_empty() {
      []
    } else {
      ["Medic 1 is already on the way to {awaited}."]
    }

    expect desk.texts(css("dialog .awaited")) == expected
  })
}
