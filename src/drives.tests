import calls { Seen }
import tasks
import server/scenarios { TestClient, kill, start }
import ./fixture { Fixture, small_valley, timed_valley }
import ./main { play }
import ./posts

fn Fixture.drives_from(self, post_id: Text) -> List<(Text, Int?)> {
  drives = @admin.send(Server.drives.list(post_id)).drives
  drives.map(listed => (copy listed.to.name, listed.time.map(minutes => Int(minutes))))
}

fn Fixture.untimed_pairs(self) -> Int { @admin.send(Server.drives.list("")).untimed_pairs }

fn Fixture.remove_ford(self) {
  @admin.send(Server.posts.remove(Seen.of(@admin.send(Server.posts.list())[1])))
}

test "a drive time is the same both ways, and lasts until it's cleared" with scenarios {
  play(() => {
    valley = small_valley()
    expect valley.untimed_pairs() == 3
    valley.set_drive(valley.depot, valley.ford, 1)
    valley.set_drive(valley.summit, valley.ford, 180)
    kill()
    start([])
    expect valley.drives_from(valley.ford) == [("Depot", 1), ("Summit", 180)]
    expect valley.drives_from(valley.summit) == [("Depot", none), ("Ford", 180)]
    expect valley.untimed_pairs() == 1

    valley.set_drive(valley.ford, valley.summit, none)
    expect valley.drives_from(valley.summit) == [("Depot", none), ("Ford", none)]
    expect valley.untimed_pairs() == 2
  })
}

test "only a whole number of minutes from 1 to 180 is saved" with scenarios {
  play(() => {
    valley = timed_valley()
    posts = `"from": "` + valley.depot + `", "to": "` + valley.ford + `"`
    for (typed, status) in [("0", 400), ("181", 400), ("7.5", 400), ("-6", 400), ("7", 200)] {
      expect valley.drives_from(valley.depot)[0] == ("Ford", 6)
      body = "\{{posts}, \"change\": \{\"was\": 6, \"now\": {typed}}}"
      expect valley.admin.post("/_calls/drives/set", body).status() == status
    }
  })
}

test "a drive is between two posts that exist, and only a supervisor changes it" with scenarios {
  play(() => {
    valley = timed_valley()
    (depot, ford) = (valley.depot, valley.ford)
    for outsider in [valley.dee, valley.ann] {
      for change in [Edit<Minutes?>.of(6, 7), Edit<Minutes?>.of(6, none)] {
        expect outsider.send(Server.drives.set(depot, ford, change)) fails e
          and e.kind is :forbidden
      }
    }

    expect valley.set_drive(depot, depot, 5) fails e
      and e.message == "A drive is between two different posts."
    valley.remove_ford()
    for (from, to) in [(depot, ford), (ford, depot)] {
      expect valley.set_drive(from, to, 5) fails e and e.message == "That post has been removed."
    }
  })
}

test "removing a post removes its times, and no others" with scenarios {
  play(() => {
    valley = timed_valley()
    valley.remove_ford()
    expect valley.untimed_pairs() == 0 and valley.drives_from(valley.ford).is_empty()
    _ = valley.add_post("Ford", [])
    expect valley.untimed_pairs() == 2
    expect valley.drives_from(valley.depot) == [("Ford", none), ("Summit", 12)]
  })
}

test "of two changes to a drive at once, from either end, one is refused" with scenarios {
  set_time_limit(2m)
  play(() => {
    valley = timed_valley()
    changes = [
      Server.drives.set(valley.depot, valley.ford, Edit.of(6, 7)),
      Server.drives.set(valley.ford, valley.depot, Edit.of(6, 8)),
    ]
    simulate(only: [], () => {
      refused = tasks.map_index(2, i => valley.admin.send(changes[i]) fails _)
      expect refused[0] != refused[1]
      expect valley.drives_from(valley.depot)[0] == ("Ford", if refused[0] { 8 } else { 7 })
    })
  })
}
