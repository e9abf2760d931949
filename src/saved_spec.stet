// What the saved rows mean, for the claims on queries and mutations. These definitions never run,
// and on purpose share no code with what they judge.
import server/backend { User }
import server/private_rows
import ../share/drive { Drive, Minutes }
import ../share/standing { Place, ShownCrew, Standing }
import ./roles { Role }
import ./state { State }
import ./status { Report, Status }

// A crew that has never reported is off duty.
pub spec fn saved_report(db: State, crew_id: Str) -> Report {
  stored = db.reports.row(crew_id) else return Report {}
  stored.read(private_rows.read_as(stored.owner)) else Report {}
}

pub spec fn is_dispatcher(user: User) -> Bool { user.role >= Role.dispatcher.rank() }

pub spec fn is_on_crew(db: State, user: User, crew_id: Str) -> Bool {
  user.role >= Role.crew.rank() and db.roster.row(user.id) == crew_id
}

pub spec fn is_crew(db: State, crew_id: Str) -> Bool { db.crews.row(crew_id) is not none }
pub spec fn is_post(db: State, post_id: Str) -> Bool { db.posts.row(post_id) is not none }

pub data Label { id: Text, name: Text }

pub spec fn saved_districts(db: State) -> [Label] {
  db.districts.entries().map(((id, district)) => Label { id, name: district.name })
}

pub spec fn saved_crews(db: State) -> [Label] {
  db.crews.entries().map(((id, crew)) => Label { id, name: crew.name })
}

pub spec fn reaches(db: State, post_id: Str, district_id: Str) -> Bool {
  db.posts.row(post_id) is some(post) and post.districts.has(district_id)
}

pub spec fn saved_time(db: State, from: Text, to: Text) -> Minutes? {
  if from <= to { db.drives.row((from, to)) } else { db.drives.row((to, from)) }
}

pub spec fn saved_drive(db: State, from: Text, to: Text) -> Drive {
  minutes = saved_time(db, from, to) else return Drive { minutes: 15, is_guess: true }
  Drive { minutes, is_guess: false }
}

pub spec fn is_free_near(db: State, crew_id: Str, district_id: Str) -> Bool {
  match saved_report(db, crew_id).status {
    :free(post_id) => reaches(db, post_id, district_id)
    :moving(_) | :busy | :on_break | :off_duty => false
  }
}

pub spec fn is_coming_near(db: State, crew_id: Str, district_id: Str) -> Bool {
  saved_report(db, crew_id).status is :moving(trip) and reaches(db, trip.to, district_id)
}

// It's in transit, out or back, and five minutes haven't yet passed since it was due.
pub spec fn is_expected(db: State, now: Moment, crew_id: Str) -> Bool {
  report = saved_report(db, crew_id)
  report.status is :moving(trip)
    and report.since is some(sent)
    and now < sent + trip.drive.minutes * 1m + 5m
}

pub spec fn is_awaited(db: State, now: Moment, district_id: Str) -> Bool {
  any crew in saved_crews(db) {
    is_expected(db, now, crew.id) and is_coming_near(db, crew.id, district_id)
  }
}

// Its status began with an arrival, under 30 minutes ago.
pub spec fn has_just_moved(db: State, now: Moment, crew_id: Str) -> Bool {
  report = saved_report(db, crew_id)
  report.is_arrival and report.since is some(arrived) and now < arrived + 30m
}

pub spec fn is_saved_place(db: State, place: Place) -> Bool {
  db.posts.row(place.id) is some(post) and post.name == place.name
}

// A screen has the crew's saved name and status, and the revision that it will send back.
pub spec fn is_saved_crew(db: State, shown: ShownCrew) -> Bool {
  report = saved_report(db, shown.id)
  db.crews.row(shown.id) is some(crew)
    and crew.name == shown.name
    and shown.revision == report.revision
    and shown.since == report.since
    and stands_for(db, shown.standing, report.status)
}

pub spec fn stands_for(db: State, standing: Standing, status: Status) -> Bool {
  match standing {
    :off_duty => status is :off_duty
    :busy => status is :busy
    :on_break => status is :on_break
    :free(at) => status == :free(at.id) and is_saved_place(db, at)
    :moving(from, to) => status is :moving(trip)
      and not trip.is_return
      and trip.from == from.id
      and trip.to == to.id
      and is_saved_place(db, from)
      and is_saved_place(db, to)
    :returning(to) =>
      status is :moving(trip) and trip.is_return and trip.to == to.id and is_saved_place(db, to)
  }
}
