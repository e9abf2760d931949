// How a dispatcher finds a move, requests it and calls it back.
import calls { Seen }
import server/backend { Now, Tx, User }
import ./access
import ./plans {
  Plan, can_move, helps_whoever_arrives, is_true_plan, no_move_beats, passes_over_nobody, plan_for,
  plans_for_crew,
}
import ./recording
import ./saved_spec { is_crew, is_dispatcher, saved_drive, saved_report }
import ./showing
import ./snapshot
import ./state { State }
import ./status { Report, Trip }
import ./suggesting

// `is_waiting` says that there are no plans only because of the crews that are expected.
pub data Advice { plans: List<Plan>, is_waiting: Bool }

// The best move comes first. Beyond that, crews that have just moved are spared.
export query suggestions(user: User, db: State, now: Now) -> Advice {
  claim succeeds == is_dispatcher(user)

  // Each says truly what it would do, and has a benefit.
  claim if succeeds {
    every plan in result.plans { is_true_plan(db, now, plan) and plan.benefit > 0 }
  }

  // Each leaves fewer districts uncovered, whichever of the expected crews arrive.
  claim if succeeds {
    every plan in result.plans { helps_whoever_arrives(db, now, plan.crew_id, plan.to.id) }
  }

  // No move of any free crew beats the first. If there's none, no move has a benefit.
  claim if succeeds {
    if result.plans.first() is some(best) {
      no_move_beats(db, now, best.benefit, best.drive.minutes)
    } else {
      no_move_beats(db, now, 0, 0)
    }
  }

  // None is for a crew that has just moved while another that hasn't is free at the same post.
  claim if succeeds {
    every plan in result.plans { passes_over_nobody(db, now, plan.crew_id) }
  }

  valley = snapshot.valley_of(db, user, now)
  moves = suggesting.suggested_moves(valley)
  proof plans.plans_are_true(valley, db, moves)
  proof plans.moves_are_safe(valley, db, moves)
  proof plans.moves_are_fair(valley, db, moves)
  proof {
    if moves.first() is some(best) {
      plans.none_beats(valley, db, valley.benefit(best), valley.drive(best).minutes)
    } else {
      plans.none_beats(valley, db, 0, 0)
    }
  }

  Advice {
    plans: moves.map(move => plan_for(valley, move)),
    is_waiting: moves.is_empty() and valley.could_cover_more(),
  }
}

// Every move that one crew could make, however bad, with the best first.
export query options(user: User, db: State, now: Now, crew_id: Text) -> List<Plan> {
  claim succeeds == is_dispatcher(user)
  claim if succeeds {
    every plan in result { plan.crew_id == crew_id and is_true_plan(db, now, plan) }
  }

  // There's one plan for each post that it could go to.
  claim if succeeds {
    every to: Text {
      if can_move(db, crew_id, to) {
        any plan in result { plan.to.id == to }
      }
    }
  }

  claim if succeeds {
    every one in result {
      every other in result { one.to.id != other.to.id or one == other }
    }
  }

  valley = snapshot.valley_of(db, user, now)
  proof plans.crew_plans_are_true(valley, db, crew_id)
  plans_for_crew(valley, crew_id)
}

// The crew is in transit from now on, and covers nothing until it confirms that it has arrived.
export mutation request(user: User, edit db: State, edit tx: Tx, seen: Seen<Plan>) {
  spec was = saved_report(old db, seen.value.crew_id)

  // A crew is only sent if it's free, and nothing has happened to it since the dispatcher looked.
  claim if succeeds {
    is_dispatcher(user) and was.status is :free(_) and was.revision == seen.value.revision
  }

  // All that the dispatcher saw of the move's effect is still so.
  claim if succeeds { is_true_plan(old db, tx.now, seen.value) }

  // Any move that the dispatcher would be offered now is accepted.
  claim if options(user, old db, tx.now, seen.value.crew_id) returns offered {
    if offered.has(seen.value) { succeeds }
  }

  // It's sent to the post that the dispatcher chose, and no other crew is touched.
  claim if succeeds {
    saved_report(db, seen.value.crew_id).status is :moving(trip)
      and trip.to == seen.value.to.id
      and was.status == :free(trip.from)
      and not trip.is_return
      and trip.drive == saved_drive(old db, trip.from, trip.to)
      and recording.is_recorded(old db, db, tx, seen.value.crew_id)
  }

  claim db.reports.differs_only_at((old db).reports, seen.value.crew_id)

  access.check_may_dispatch(user)
  (crew_id, to) = (seen.value.crew_id, seen.value.to.id)
  (name, current) = (access.crew_name(db, crew_id), access.report(db, user, crew_id))
  :free(from) = current.status else fail has_changed(db, name, current)
  if current.revision != seen.value.revision { fail has_changed(db, name, current) }
  if to == from { fail calls.invalid("{name} is at that post already.") }

  check_effect(user, db, tx.now, seen)
  trip = Trip { from, to, drive: seen.value.drive }
  recording.record(edit db, tx, crew_id, name, current, :moving(trip))
}

// Otherwise two dispatchers could each take one of the last two crews from a post.
fn check_effect(user: User, db: State, now: Now, seen: Seen<Plan>) {
  claim if succeeds { is_true_plan(db, now, seen.value) }
  claim if options(user, db, now, seen.value.crew_id) returns offered {
    if offered.has(seen.value) { succeeds }
  }

  valley = snapshot.valley_of(db, user, now)
  proof plans.crew_plans_are_true(valley, db, seen.value.crew_id)
  plan = plans_for_crew(valley, seen.value.crew_id).first_where(it => it.to.id == seen.value.to.id)
    else fail calls.invalid("Nothing was sent, because that post has been removed.")

  // One of two crews on the way may have become overdue. If that has changed nothing but the names,
  // it's only time passing.
  if plan == seen.value.without_overdue_crews(valley) { return }
  seen.check_unchanged(
    plan,
    "Nothing was sent, because that move's effect has changed. Look at the board again.",
  )
}

// Nobody knows how far the crew has got, so it stays in transit until it confirms that it's back.
export mutation call_back(user: User, edit db: State, edit tx: Tx, crew_id: Text, revision: Int) {
  spec was = saved_report(old db, crew_id)

  // A dispatcher can call back the move that they saw, if it's still under way, and no other.
  claim succeeds
    == (is_dispatcher(user)
      and is_crew(old db, crew_id)
      and was.revision == revision
      and was.status is :moving(trip)
      and not trip.is_return)
  claim if succeeds and was.status is :moving(trip) {
    saved_report(db, crew_id).status is :moving(back)
      and back.is_return
      and back.to == trip.from
      and back.from == trip.to
      and back.drive == trip.drive
      and recording.is_recorded(old db, db, tx, crew_id)
  }

  claim db.reports.differs_only_at((old db).reports, crew_id)

  access.check_may_dispatch(user)
  (name, current) = (access.crew_name(db, crew_id), access.report(db, user, crew_id))
  :moving(trip) = current.status else fail has_changed(db, name, current)
  if trip.is_return or current.revision != revision { fail has_changed(db, name, current) }

  way_back = Trip { from: trip.to, to: trip.from, is_return: true, drive: trip.drive }
  recording.record(edit db, tx, crew_id, name, current, :moving(way_back))
}

fn has_changed(db: State, crew_name: Str, current: Report) -> calls.CallError {
  words = showing.standing_of(db, current.status).words()
  reason = match current.status {
    :moving(_) => "is already {words}"
    :free(_) => "has reported since you looked, and is now {words}"
    :busy | :on_break | :off_duty => "is now {words}"
  }

  calls.invalid("Nothing was sent, because {crew_name} {reason}.")
}
