// What a dispatcher sees: each district's cover, and each crew's status.
part board_spec

import server/backend { Now, User }
import ../share/standing { Place, ShownCrew }
import ./access
import ./coverage { Cover, Crew, Valley }
import ./saved_spec { Label, is_dispatcher }
import ./showing
import ./snapshot
import ./state { State, database }

pub type Level = uncovered | one_crew | covered

table level_of(free_crews: Int) -> Level {
  0    => :uncovered
  1    => :one_crew
  else => :covered
}

// `crews` has the names of the free crews nearby, and `coming` of those that are moving nearby.
pub data ShownDistrict {
  key id: Text,
  name: Text,
  level: Level,
  crews: List<Text>,
  coming: List<Text>,
  has_post: Bool,
}

// `is_guess` says that its drive had no time.
pub data CrewInTransit {
  key crew_id: Text,
  crew: Text,
  due: Moment,
  is_guess: Bool,
  is_overdue: Bool,
}

// `uncovered_later` is how many districts will still have no free crew once all the expected crews
// arrive. It's none while no crew is expected. `just_moved` has crews' ids. `arrivals` has the
// crews that have yet to arrive, and keeps that name because boards that are already open read it.
pub data Board {
  districts: List<ShownDistrict>,
  posts: List<Place>,
  crews: List<ShownCrew>,
  arrivals: List<CrewInTransit>,
  just_moved: List<Text>,
  uncovered_later: Int?,
}

export query current(user: User, db: State, now: Now) -> Board {
  claim succeeds == is_dispatcher(user)
  claim if succeeds { are_true_districts(db, result.districts) }
  claim if succeeds { are_true_crews(db, result.crews) }
  claim if succeeds { are_true_transits(db, now, result.arrivals) }
  claim if succeeds { lists_who_just_moved(db, now, result.just_moved) }
  claim if succeeds { result.uncovered_later == left_uncovered(db, now) }

  valley = snapshot.valley_of(db, user, now)
  proof tiles_are_true(valley, db)
  proof outlook_is_true(valley, db)
  Board {
    districts: valley.covers.map(cover => shown_district(valley, cover)),
    posts: showing.places(db),
    crews: shown_crews(db, valley.crews),
    arrivals: valley.crews.filter_map(crew => transit_of(crew, now)),
    just_moved: valley.crews.filter(crew => crew.report.has_just_moved(now)).map(crew => crew.id),
    uncovered_later: uncovered_later(valley),
  }
}

// The ids of the crews that nobody can report for. This is apart from `current` since it needs the
// accounts, and a query that reads those is only run again every two seconds.
export query unstaffed(user: User) -> List<Text> {
  access.check_may_dispatch(user)
  (db, accounts) = (database.state(), database.members())
  var staffed = Set<Text>()
  for user_id, crew_id in db.roster.all().to_map() {
    if accounts.get(user_id) is some(member) and not member.invited { staffed.add(crew_id) }
  }

  db.crews.all().keys().filter(id => not staffed.has(id))
}

fn shown_crews(db: State, crews: [Crew]) -> List<ShownCrew> {
  proved require snapshot.are_saved_crews(crews, db)
  claim are_true_crews(db, result)

  shown = crews.map(crew => showing.crew(db, crew.id, crew.name, crew.report))
  prove shown.map(it => Label { id: it.id, name: it.name }) == crews.map(snapshot.crew_label)
  shown
}

fn transit_of(crew: Crew, now: Moment) -> CrewInTransit? {
  :moving(trip) = crew.report.status else return none
  CrewInTransit {
    crew_id: crew.id,
    crew: crew.name,
    due: crew.report.due() else panic("a move is saved with its time"),
    is_guess: trip.drive.is_guess,
    is_overdue: crew.report.is_overdue(now),
  }
}

fn uncovered_later(valley: Valley) -> Int? {
  if not valley.crews.any(crew => crew.report.is_expected(valley.now)) { return none }
  valley.covers.count(cover => cover.free_crews == 0 and not cover.is_awaited)
}

fn shown_district(valley: Valley, cover: Cover) -> ShownDistrict {
  district = cover.district
  ShownDistrict {
    id: district.id,
    name: district.name,
    level: level_of(cover.free_crews),
    crews: valley.crews.filter(crew => crew.covers(district)).map(crew => crew.name),
    coming: valley.crews.filter(crew => crew.is_coming_to(district)).map(crew => crew.name),
    has_post: not district.posts.is_empty(),
  }
}
