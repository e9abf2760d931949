// These tests break each rule on purpose. The mutations never do, so nothing else would notice if a
// rule were weakened or removed.
import ../share/drive { Drive }
import ./status { Status, Trip }

const now = Moment.epoch() + 1000h
const recent: LogKey = (now - log_lifetime, "one", 1)
const expired: LogKey = (now - log_lifetime - 1ms, "one", 0)
const outward = Status.moving(Trip { from: "north", to: "south" })
const homeward = Status.moving(Trip { from: "south", to: "north", is_return: true })

fn entry_by(author_id: Str) -> Private<LogEntry> {
  Private("one", LogEntry { crew: "One", author_id, author: author_id, event: :became_busy })
}

// Ann is on crew One, which has this status, and Bo is on crew Two.
fn valley(status: Status) -> State {
  var db = State {}
  db.districts.insert("mill", District { name: "Mill" })
  db.posts.insert("north", Post { name: "North", districts: Set.of(["mill"]) })
  db.posts.insert("south", Post { name: "South", districts: Set() })
  db.crews.insert("one", Crew { name: "One" })
  db.crews.insert("two", Crew { name: "Two" })
  db.roster.insert("ann", "one")
  db.roster.insert("bo", "two")
  db.reports.insert("one", Private("one", Report { status, revision: 1 }))
  db.log.insert(recent, entry_by("ann"))
  db.log.insert(expired, entry_by("ann"))
  db
}

fn is_allowed(
  user_id: Str,
  role: Role,
  was: Status = :free("north"),
  make_edit: fn(edit State),
) -> Bool {
  before = valley(was)
  var after = copy before, tx = saved_state.fake_tx(user_id, now, role.rank())
  make_edit(edit after)
  saved_state.run_rules(before, after, edit tx)
  tx.broken_rule is none
}

fn may_set(user_id: Str, role: Role, was: Status, status: Status) -> Bool {
  is_allowed(user_id, role, was, db => {
    db.reports.put("one", Private("one", Report { status, revision: 2 }))
    db.log.insert((now, "one", 2), entry_by(user_id))
  })
}

test "only a supervisor can set someone else's name" {
  expect is_allowed("ann", :waiting, db => db.names.put("ann", "Ann"))
  expect not is_allowed("bo", :dispatcher, db => db.names.put("ann", "Ann"))
  expect is_allowed("bo", :supervisor, db => db.names.put("ann", "Ann"))
}

test "only a supervisor sets up the valley" {
  role = each(Role.waiting, Role.crew, Role.dispatcher, Role.supervisor)
  may = role is :supervisor
  expect may == is_allowed("bo", role, db => db.districts.put("weir", District { name: "Weir" }))
  expect may == is_allowed("bo", role, db => db.posts.remove("south"))
  expect may == is_allowed("bo", role, db => db.drives.put(("north", "south"), 5))
  expect may == is_allowed("bo", role, db => db.crews.put("two", Crew { name: "Deux" }))
  expect may == is_allowed("bo", role, db => db.roster.put("bo", "one"))
}

test "only a crew itself can say that it's free, on a break or has arrived" {
  (was, status) = (each(Status.busy, outward), each(Status.free("south"), Status.on_break))
  expect may_set("ann", :crew, was, status)
  expect not may_set("ann", :waiting, was, status)
  expect not may_set("bo", each(Role.crew, Role.dispatcher, Role.supervisor), was, status)
}

test "a crew or a dispatcher can take it out of cover, but another crew can't" {
  status = each(Status.busy, Status.off_duty)
  expect may_set("ann", :crew, :free("north"), status)
  expect may_set("dee", :dispatcher, :free("north"), status)
  expect not may_set("bo", :crew, :free("north"), status)
}

test "only a dispatcher sends a crew, and only from the post where it's free" {
  expect may_set("dee", :dispatcher, :free("north"), outward)
  expect not may_set("ann", :crew, :free("north"), outward)
  was = each(Status.busy, Status.on_break, Status.off_duty, Status.free("south"), outward, homeward)
  expect not may_set("dee", :dispatcher, was, outward)
}

test "only a crew that's on its way out is called back" {
  expect may_set("dee", :dispatcher, outward, homeward)
  expect not may_set("dee", :dispatcher, each(Status.busy, Status.free("south")), homeward)
  again = Status.moving(Trip { from: "north", to: "south", is_return: true })
  expect not may_set("dee", :dispatcher, homeward, again)
}

test "a move keeps its minutes, on its way out and on its way back" {
  drive = Drive { minutes: 5 }
  quicker = each(
    Trip { from: "north", to: "south", drive },
    Trip { from: "south", to: "north", is_return: true, drive },
  )
  expect not may_set("sue", :supervisor, each(outward, homeward), :moving(quicker))
}

test "every change of status has a new revision, and is in the log" {
  expect not is_allowed("ann", :crew, db => {
    db.reports.put("one", Private("one", Report { status: :busy, revision: 2 }))
  })

  expect not is_allowed("ann", :crew, db => {
    db.reports.put("one", Private("one", Report { status: :busy, revision: 1 }))
    db.log.insert((now, "one", 1), entry_by("ann"))
  })

  expect not is_allowed("sue", :supervisor, db => db.reports.remove("one"))
}

test "a repeat needs a new revision but no line in the log, and can't restart the clock" {
  for (report, may) in [
    (Report { status: :busy, revision: 2 }, true),
    (Report { status: :busy, revision: 0 }, false),
    (Report { status: :busy, since: now, revision: 2 }, false),
  ] {
    expect may
      == is_allowed("ann", :crew, :busy, db => db.reports.put("one", Private("one", report)))
  }
}

test "a crew's revision can't be reset by removing its report" {
  expect not is_allowed("sue", :supervisor, :off_duty, db => db.reports.remove("one"))
}

test "a crew is only removed while it's off duty" {
  was = each(Status.off_duty, Status.busy, Status.on_break, Status.free("north"), outward)
  expect (was is :off_duty) == is_allowed("sue", :supervisor, was, db => {
    db.roster.remove("ann")
    db.reports.remove("one")
    db.crews.remove("one")
  })
}

test "the log names who did each thing, and only loses what's over a week old" {
  expect not is_allowed("sue", :supervisor, db => db.log.put((now, "one", 2), entry_by("ann")))
  expect not is_allowed("sue", :supervisor, db => db.log.put(recent, entry_by("sue")))
  expect not is_allowed("sue", :supervisor, db => db.log.remove(recent))
  expect is_allowed("ann", :crew, db => db.log.remove(expired))
}

test "nothing is left referring to a row that isn't there" {
  astray = Post { name: "East", districts: Set.of(["nowhere"]) }
  expect not is_allowed("sue", :supervisor, db => db.posts.put("east", astray))
  expect not is_allowed("sue", :supervisor, db => db.districts.remove("mill"))
  expect not is_allowed("sue", :supervisor, db => db.posts.remove("north"))
  expect not is_allowed("sue", :supervisor, outward, db => db.posts.remove(each("north", "south")))
  expect not is_allowed("sue", :supervisor, db => db.crews.remove("two"))
  expect not is_allowed("sue", :supervisor, db => db.roster.put("cy", "three"))
  expect not may_set("ann", :crew, :busy, :free("nowhere"))
  lost = Status.moving(Trip { from: "north", to: "nowhere" })
  expect not may_set("dee", :dispatcher, :free("north"), lost)
  expect not is_allowed("sue", :supervisor, :off_duty, db => {
    db.roster.remove("ann")
    db.crews.remove("one")
  })
}

test "a report belongs to a crew that exists, and is kept under its id" {
  (crew_id, owner) = (each("two", "three"), each("two", "three"))
  expect (crew_id == "two" and owner == "two") == is_allowed("dee", :dispatcher, db => {
    db.reports.put(crew_id, Private(owner, Report { status: :busy, revision: 1 }))
    db.log.insert((now, crew_id, 1), entry_by("dee"))
  })
}

test "a drive time is saved once, for two posts that exist" {
  pair: Pair = each(("south", "north"), ("north", "north"), ("north", "west"), ("east", "north"))
  expect not is_allowed("sue", :supervisor, db => db.drives.put(pair, 5))
}

test "a post isn't removed without its drive times" {
  var before = valley(:busy), tx = saved_state.fake_tx("sue", now, Role.supervisor.rank())
  before.drives.insert(("north", "south"), 5)
  var after = copy before
  after.posts.remove(each("north", "south"))
  saved_state.run_rules(before, after, edit tx)
  expect tx.broken_rule is not none
}
