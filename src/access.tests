import calls { Edit, Seen }
import server/access_test { Customer }
import server/scenarios { TestClient, anonymous }
import server/two_worlds
import ./account { UserName, joined, signed_in }
import ./crews { Name }
import ./helpers/fixture { both_at_depot, crew_of, say }
import ./main { play }
import ./moves
import ./people { Details, invited }
import ./posts
import ./reports { Choice }

// This fails if a user can see or change what's another's, or use what's above their role. It finds
// each export by itself. Whatever the app is meant to share is listed here.
test "each route keeps users apart" with scenarios {
  set_time_limit(5m)
  access_test.run(play_with_posts, set_up_users, [
    :shared("/_calls/account/join"),
    :shared("/_calls/reset/*"),
  ])
}

// The test above lets a `:shared` route send anything. This one plays a scene twice, changing only
// a secret, and fails if any route then sends an outsider something different.
test "only a supervisor can tell what a member's email address is" with scenarios {
  set_time_limit(5m)
  two_worlds.run(play, worlds => {
    valley = both_at_depot()
    (admin, dee) = (valley.admin, valley.dee)
    invitee = Details { name: "A.", role: :crew, crew_id: none }
    _ = worlds.secretly_either(
      owner: admin,
      outsiders: [dee, anonymous()],
      () => admin.post_call(Server.people.invite("ava@example.com", invitee)),
      () => admin.post_call(Server.people.invite("amy@example.com", invitee)),
    )
    dee.send(Server.moves.request(Seen.of(dee.send(Server.moves.suggestions()).plans[0])))
    dee.send(Server.moves.call_back(valley.medic_1, 2))
  })
}

test "a crew can't tell what another crew is doing" with scenarios {
  set_time_limit(5m)
  two_worlds.run(play, worlds => {
    valley = both_at_depot()
    outsiders = [valley.bo, joined("eve"), anonymous()]
    request = Server.moves.request(Seen.of(valley.dee.send(Server.moves.suggestions()).plans[0]))
    _ = worlds.secretly_either(
      owner: valley.ann,
      outsiders: outsiders,
      () => valley.ann.post_call(
        Server.reports.set_status(valley.medic_1, 1, :free(valley.summit))
      ),
      () => valley.ann.post_call(Server.reports.set_status(valley.medic_1, 1, :busy)),
    )
    for outsider in outsiders { _ = outsider.post_call(request) }
  })
}

// Every crew may see the posts, so they're there before either crew is.
fn play_with_posts(scene: fn()) {
  play(() => {
    admin = signed_in("admin")
    _ = admin.send(Server.posts.add(posts.Details { name: "Depot", districts: [] }))
    _ = admin.send(Server.posts.add(posts.Details { name: "Ford", districts: [] }))
    scene()
  })
}

// This is called for each of two crews, on one server. If the test can't make an export work, it
// prints a line to add here, and a release waits for that.
fn set_up_users(name: Str) -> Customer {
  admin = signed_in("admin")
  crew_id = admin.send(Server.crews.add(Name("Crew {name}")))
  (member, _) = invited(name, :crew, crew_id)
  (signed_out, newcomer) = (joined("old-{name}"), joined("new-{name}"))
  expect signed_out.post("/_calls/sign_out", "").status() == 204
  (leaver, leaver_id) = invited("left-{name}", :supervisor, crew_id)
  (dispatcher, _) = invited("desk-{name}", :dispatcher)
  (_, spare_id) = invited("spare-{name}")

  // These calls only work once, so they come after everyone who has to try them first.
  work_a_shift(dispatcher, member, admin.send(Server.posts.list())[0].id)
  spare = Details { name: UserName("spare-{name}"), role: :crew, crew_id: none }
  _ = admin.send(Server.people.update(spare_id, Edit.of(spare, Details { ..spare, crew_id })))
  Customer {
    people: [member],
    staff: [copy admin, copy dispatcher],  // They may see every crew.
    staff_only: control_room_files.map(file => "/_calls/{file}/*"),
    refused: [
      (signed_out, "/_calls/account/me"),
      (newcomer, "/_calls/* except {open_to_all}"),
      (dispatcher, "/_calls/* except {open_to_all} {for_dispatchers}"),
    ],
    leavers: [(leaver, admin.new_call(Server.people.set_disabled(leaver_id, true)))],
  }
}

fn work_a_shift(dispatcher: TestClient, member: TestClient, post_id: Text) {
  for choice in [Choice.on_break, :off_duty, :busy, :free(post_id)] { say(member, choice) }
  plans = dispatcher.send(Server.moves.options(crew_of(member).id))
  dispatcher.send(Server.moves.request(Seen.of(plans[0])))
  dispatcher.send(Server.moves.call_back(plans[0].crew_id, crew_of(member).revision))
}

const control_room_files = [
  "board", "crews", "districts", "drives", "history", "moves", "people", "posts",
]

// Each role is refused whatever isn't listed for it, which includes a route that's added later.
const open_to_all = """
  /_calls/account/* /_calls/reset/* /_calls/session /_calls/sign_out /_calls/reports/own_crew
  """

const for_dispatchers = "/_calls/reports/* /_calls/board/* /_calls/history/* /_calls/moves/*"
