// What it means for a plan to be true of the saved rows. As in saved_spec.stet, these definitions
// share no code with what they judge.
part of plans

import ./saved_spec {
  Label, has_just_moved, is_awaited, is_coming_near, is_crew, is_expected, is_free_near, is_post,
  is_saved_place, reaches, saved_crews, saved_districts, saved_drive, saved_report,
}
import ./snapshot
import ./state { State }
import ./suggesting

pub spec fn can_move(db: State, crew_id: Str, to: Str) -> Bool {
  is_crew(db, crew_id)
    and is_post(db, to)
    and saved_report(db, crew_id).status is :free(from)
    and from != to
}

// How many free crews a district has now, while one of them is driving, and once that has arrived.
spec fn crews_now(db: State, district: Label) -> Int {
  saved_crews(db).count(crew => is_free_near(db, crew.id, district.id))
}

spec fn crews_during(db: State, crew_id: Str, district: Label) -> Int {
  saved_crews(db).count(crew => crew.id != crew_id and is_free_near(db, crew.id, district.id))
}

spec fn crews_after(db: State, crew_id: Str, to: Str, district: Label) -> Int {
  crews_during(db, crew_id, district) + Int(reaches(db, to, district.id))
}

spec fn doubles_up(db: State, now: Moment, to: Str, district: Label) -> Bool {
  crews_now(db, district) == 0 and reaches(db, to, district.id) and is_awaited(db, now, district.id)
}

// How many more districts would be covered once the crew has arrived, less those of them that an
// expected crew will reach anyway.
pub spec fn benefit_of(db: State, now: Moment, crew_id: Str, to: Str) -> Int {
  opaque
  saved_districts(db).count(district => crews_after(db, crew_id, to, district) > 0)
    - saved_districts(db).count(district => crews_now(db, district) > 0)
    - saved_districts(db).count(district => doubles_up(db, now, to, district))
}

// One of the expected crews whose ids are in `arrived` is now near the district.
spec fn is_relieved(db: State, now: Moment, arrived: Set<Text>, district: Label) -> Bool {
  any crew in saved_crews(db) {
    arrived.has(crew.id)
      and is_expected(db, now, crew.id)
      and is_coming_near(db, crew.id, district.id)
  }
}

// The move leaves fewer districts uncovered than not making it, whether all, some or none of the
// expected crews arrive. This says nothing of how a benefit is worked out.
pub spec fn helps_whoever_arrives(db: State, now: Moment, crew_id: Text, to: Text) -> Bool {
  opaque
  every arrived: Set<Text> {
    saved_districts(db).count(
      it => crews_after(db, crew_id, to, it) == 0 and not is_relieved(db, now, arrived, it)
    )
      < saved_districts(db)
        .count(it => crews_now(db, it) == 0 and not is_relieved(db, now, arrived, it))
  }
}

// The move has a greater benefit than this, or the same benefit and a shorter drive.
spec fn beats(db: State, now: Moment, crew_id: Text, to: Text, benefit: Int, minutes: Int) -> Bool {
  :free(from) = saved_report(db, crew_id).status else return false
  benefit_of(db, now, crew_id, to) > benefit
    or (benefit_of(db, now, crew_id, to) == benefit and saved_drive(db, from, to).minutes < minutes)
}

pub spec fn no_move_beats(db: State, now: Moment, benefit: Int, minutes: Int) -> Bool {
  opaque
  every crew_id: Text {
    every to: Text {
      if can_move(db, crew_id, to) { not beats(db, now, crew_id, to, benefit, minutes) }
    }
  }
}

// If the crew has just moved, so has every other that's free at the same post.
pub spec fn passes_over_nobody(db: State, now: Moment, crew_id: Text) -> Bool {
  opaque
  not has_just_moved(db, now, crew_id) or every other in saved_crews(db) {
    if saved_report(db, other.id).status == saved_report(db, crew_id).status {
      has_just_moved(db, now, other.id)
    }
  }
}

spec fn would_be(
  db: State,
  now: Moment,
  crew_id: Str,
  to: Str,
  district: Label,
  change: Change,
) -> Bool {
  opaque
  before = crews_now(db, district)
  during = crews_during(db, crew_id, district)
  after = crews_after(db, crew_id, to, district)
  match change {
    :gained => before == 0 and after > 0 and not is_awaited(db, now, district.id)
    :awaited => before == 0 and after > 0 and is_awaited(db, now, district.id)
    :lost => before > 0 and after == 0
    :interrupted => before > 0 and during == 0 and after > 0
    :backed_up => before == 1 and after > 1
    :thinned => before > 1 and after == 1
    :unchanged => min(before, 2) == min(after, 2) and (before == 0 or during > 0)
  }
}

spec fn lists(db: State, now: Moment, plan: Plan, names: [Text], change: Change) -> Bool {
  districts =
    saved_districts(db).filter(it => would_be(db, now, plan.crew_id, plan.to.id, it, change))
  is_permutation(names, districts.map(district => district.name))
}

pub spec fn is_true_plan(db: State, now: Moment, plan: Plan) -> Bool {
  opaque
  report = saved_report(db, plan.crew_id)
  can_move(db, plan.crew_id, plan.to.id)
    and db.crews.row(plan.crew_id) is some(crew)
    and crew.name == plan.crew
    and report.revision == plan.revision
    and report.status == :free(plan.from.id)
    and is_saved_place(db, plan.from)
    and is_saved_place(db, plan.to)
    and plan.drive == saved_drive(db, plan.from.id, plan.to.id)
    and plan.benefit == benefit_of(db, now, plan.crew_id, plan.to.id)
    and lists(db, now, plan, plan.gained, :gained)
    and lists(db, now, plan, plan.awaited, :awaited)
    and lists(db, now, plan, plan.lost, :lost)
    and lists(db, now, plan, plan.interrupted, :interrupted)
    and lists(db, now, plan, plan.thinned, :thinned)
}
