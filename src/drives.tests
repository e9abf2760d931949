import calls { Seen }
import tasks
import test_tabs { css, role }
import server/scenarios { kill, start, wait }
import ./helpers/fixture { Fixture, small_valley, timed_valley }
import ./main { play }
import ./posts

fn Fixture.drives_from(self, post_id: Text) -> List<(Text, Int?)> {
  drives = @admin.send(Server.drives.list(post_id)).drives
  drives.map(listed => (copy listed.to.name, listed.time.map(minutes => Int(minutes))))
}

fn Fixture.untimed_pairs(self) -> Int { @admin.send(Server.drives.list("")).untimed_pairs }

fn Fixture.remove_ford(self) {
  @admin.send(Server.posts.remove(Seen.of(@admin.send(Server.posts.list())[1])))
}

test "a drive time is the same both ways, and lasts until it's cleared" with scenarios {
  play(() => {
    valley = small_valley()
    expect valley.untimed_pairs() == 3
    valley.set_drive(valley.depot, valley.ford, 1)
    valley.set_drive(valley.summit, valley.ford, 180)
    kill()
    start([])
    expect valley.drives_from(valley.ford) == [("Depot", 1), ("Summit", 180)]
    expect valley.drives_from(valley.summit) == [("Depot", none), ("Ford", 180)]
    expect valley.untimed_pairs() == 1

    valley.set_drive(valley.ford, valley.summit, none)
    expect valley.drives_from(valley.summit) == [("Depot", none), ("Ford", none)]
    expect valley.untimed_pairs() == 2
  })
}

test "only a whole number of minutes from 1 to 180 is saved" with scenarios {
  play(() => {
    valley = timed_valley()
    posts = `"from": "` + valley.depot + `", "to": "` + valley.ford + `"`
    for (typed, status) in [("0", 400), ("181", 400), ("7.5", 400), ("-6", 400), ("7", 200)] {
      expect valley.drives_from(valley.depot)[0] == ("Ford", 6)
      body = "\{{posts}, \"change\": \{\"was\": 6, \"now\": {typed}}}"
      expect valley.admin.post("/_calls/drives/set", body).status() == status
    }
  })
}

test "a drive is between two posts that exist, and only a supervisor changes it" with scenarios {
  play(() => {
    valley = timed_valley()
    (depot, ford) = (valley.depot, valley.ford)
    for outsider in [valley.dee, valley.ann] {
      for change in [Edit<Minutes?>.of(6, 7), Edit<Minutes?>.of(6, none)] {
        expect outsider.send(Server.drives.set(depot, ford, change)) fails e
          and e.kind is :forbidden
      }
    }

    expect valley.set_drive(depot, depot, 5) fails e
      and e.message == "A drive is between two different posts."
    valley.remove_ford()
    for (from, to) in [(depot, ford), (ford, depot)] {
      expect valley.set_drive(from, to, 5) fails e and e.message == "That post has been removed."
    }
  })
}

test "removing a post removes its times, and no others" with scenarios {
  play(() => {
    valley = timed_valley()
    valley.remove_ford()
    expect valley.untimed_pairs() == 0 and valley.drives_from(valley.ford).is_empty()
    _ = valley.add_post("Ford", [])
    expect valley.untimed_pairs() == 2
    expect valley.drives_from(valley.depot) == [("Ford", none), ("Summit", 12)]
  })
}

test "of two changes to a drive at once, from either end, one is refused" with scenarios {
  set_time_limit(2m)
  play(() => {
    valley = timed_valley()
    changes = [
      Server.drives.set(valley.depot, valley.ford, Edit.of(6, 7)),
      Server.drives.set(valley.ford, valley.depot, Edit.of(6, 8)),
    ]
    simulate(only: [], () => {
      refused = tasks.map_index(2, i => valley.admin.send(changes[i]) fails _)
      expect refused[0] != refused[1]
      expect valley.drives_from(valley.depot)[0] == ("Ford", if refused[0] { 8 } else { 7 })
    })
  })
}

// ## Through the page

test "a supervisor sets, changes and clears a post's drives" with scenarios, test_tabs {
  play(() => {
    valley = small_valley()
    tab = valley.admin.open_tab("/setup")
    tab.click(role(:tab, "Drive times"))
    expect tab.is_visible("3 pairs of posts have no drive time, and count as 15 minutes (a guess).")
    tab.type("Drives from", "Ford")
    expect tab.texts(css("td strong")) == ["Depot", "Summit"]
    expect tab.texts(css(".drive")) == ["15 minutes (a guess)", "15 minutes (a guess)"]
    for (to, typed) in [("Depot", "6"), ("Summit", "180"), ("Depot", "1")] {
      tab.click("Edit the drive to {to}")
      tab.type("Minutes", typed)
      tab.click("Save")
      wait(1s)
    }

    expect tab.texts(css(".drive")) == ["1 minute", "180 minutes"]
    expect tab.is_visible("1 pair of posts has no drive time, and counts as 15 minutes (a guess).")
    valley.set_drive(valley.depot, valley.summit, 12)
    wait(2s)
    expect tab.is_visible("Every pair of posts has a drive time.")

    tab.type("Drives from", "Summit")
    expect tab.texts(css(".drive")) == ["12 minutes", "180 minutes"]
    tab.click("Clear the drive to Ford")
    expect tab.texts(css(".drive")) == ["12 minutes", "15 minutes (a guess)"]
    expect valley.drives_from(valley.ford) == [("Depot", 1), ("Summit", none)]
  })
}

test "the form says why a time is refused" with scenarios, test_tabs {
  play(() => {
    valley = timed_valley()
    tab = valley.admin.open_tab("/setup?part=drives&from={valley.depot}")
    tab.click("Edit the drive to Ford")
    for typed in ["0", "181", "7.5"] {
      tab.type("Minutes", typed)
      tab.click("Save")
      wait(1s)
      expect tab.has_text(css("dialog"), "Enter a whole number")
      expect valley.drives_from(valley.depot)[0] == ("Ford", 6)
    }
  })
}

test "a post that's removed takes its table with it" with scenarios, test_tabs {
  play(() => {
    valley = timed_valley()
    tab = valley.admin.open_tab("/setup?part=drives&from={valley.ford}")
    valley.remove_ford()
    _ = valley.add_post("Ford", [])
    wait(2s)
    expect tab.value("Drives from") == "" and tab.count(css(".drive")) == 0
    expect tab.is_visible("2 pairs of posts have no drive time, and count as 15 minutes (a guess).")
  })
}
