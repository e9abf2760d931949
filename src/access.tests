import server/access_test { Customer }
import server/scenarios { anonymous }
import server/two_worlds
import ./account { joined, signed_in }
import ./crews { Name }
import ./fixture { say }
import ./main { play }
import ./people { Details, invited }

// This fails if a user can see or change what's another's, or use what's above their role. It finds
// each export by itself. Whatever the app is meant to share is listed here.
test "each route keeps users apart" with scenarios {
  set_time_limit(5m)
  access_test.run(play, set_up_users, [
    :shared("/_calls/account/join"),
    :shared("/_calls/reset/*"),
  ])
}

// The test above lets a `:shared` route send anything. This one plays a scene twice, changing only
// a secret, and fails if any route then sends an outsider something different.
test "only a supervisor can tell what a member's email address is" with scenarios {
  set_time_limit(5m)
  two_worlds.run(play, worlds => {
    (admin, (bo, _)) = (signed_in("admin"), invited("bo", :dispatcher))
    ann = Details { name: "Ann", role: :crew, crew_id: none }
    _ = worlds.secretly_either(
      owner: admin,
      outsiders: [bo, anonymous()],
      () => admin.post_call(Server.people.invite("ann@example.com", ann)),
      () => admin.post_call(Server.people.invite("amy@example.com", ann)),
    )
  })
}

// This is called for each of two crews, on one server. If the test can't make an export work, it
// prints a line to add here, and a release waits for that.
fn set_up_users(name: Str) -> Customer {
  admin = signed_in("admin")
  crew_id = admin.send(Server.crews.add(Name("Crew {name}")))
  (member, _) = invited(name, :crew, crew_id)
  (signed_out, newcomer) = (joined("old-{name}"), joined("new-{name}"))
  expect signed_out.post("/_calls/sign_out", "").status() == 204
  (leaver, leaver_id) = invited("left-{name}", :supervisor, crew_id)
  (dispatcher, _) = invited("desk-{name}", :dispatcher)
  say(member, :busy)
  Customer {
    people: [member],
    staff: [copy admin, copy dispatcher],  // They may see every crew.
    staff_only: [
      "/_calls/people/*", "/_calls/districts/*", "/_calls/posts/*", "/_calls/crews/*",
      "/_calls/board/*",
    ],
    refused: [
      (signed_out, "/_calls/account/me"),
      (newcomer, "/_calls/* except {open_to_all}"),
      (dispatcher, "/_calls/* except {open_to_all} /_calls/reports/* /_calls/board/*"),
    ],
    leavers: [(leaver, admin.new_call(Server.people.set_disabled(leaver_id, true)))],
  }
}

// Each role is refused whatever isn't listed for it, which includes a route that's added later.
const open_to_all = """
  /_calls/account/* /_calls/reset/* /_calls/session /_calls/sign_out /_calls/reports/own_crew
  """
