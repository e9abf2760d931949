// A realistic valley. To look at a screen with it, use `night_shift` in `stet eval src/main.stet`,
// and take a screenshot.
import calls { Seen }
import server/scenarios { TestClient, move_clock }
import ../account { UserName, joined, signed_in }
import ../crews { Name }
import ../districts
import ../moves
import ../people { invited }
import ../posts { Details }
import ./fixture { say }

const district_names: List<Name> = [
  "Alder Cross", "Ashwell", "Bramley Lock", "Castle Hill", "Eastgate", "Fernside", "Harbour Road",
  "High Moor", "Kiln Bridge", "Larch End", "Market Square", "Millbrook", "Northfield", "Old Quarry",
  "Riverside", "St Anne's", "Upper Heath and the Reservoir Cottages", "Westwood",
]

const reaches: List<(Name, List<Int>)> = [
  ("Central Station", [3, 4, 10, 14, 15]), ("General Hospital", [1, 10, 12, 15]),
  ("Harbour Fire Station", [2, 6, 14]), ("Moor Lay-by", [7, 9, 13]),
  ("Mill Roundabout", [2, 8, 11]), ("West Depot", [0, 5, 9, 17]),
]

const crew_members: List<UserName> = ["Amara", "Ben", "Chloe", "Dev", "Elin", "Farid", "Grace"]

pub data Shift { supervisor: TestClient, dispatcher: TestClient, members: List<TestClient> }

// The first crew has just been asked to move, and the second is free.
pub fn night_shift() -> Shift {
  admin = signed_in("admin")
  ids = district_names.map(name => admin.send(Server.districts.add(name)))
  post_ids = reaches.map(((name, reached)) => {
    admin.send(Server.posts.add(Details { name, districts: reached.map(i => ids[i]) }))
  })

  var members = List<TestClient>(), crew_ids = List<Text>()
  for i, name in crew_members {
    crew_ids.push(admin.send(Server.crews.add(Name("Medic {i + 1}"))))
    members.push(invited(name, :crew, crew_ids[i]).0)
  }

  (dispatcher, _) = (invited("Noor", :dispatcher).0, joined("hugo"))
  for (member, post) in [(0, 0), (1, 0), (2, 1), (3, 0), (4, 2)] {
    say(members[member], :free(post_ids[post]))
    move_clock(7m)
  }

  say(members[5], :busy)
  say(members[6], :on_break)
  dispatcher.send(
    Server.moves.request(Seen.of(dispatcher.send(Server.moves.options(crew_ids[0]))[1]))
  )
  Shift { supervisor: admin, dispatcher, members }
}
