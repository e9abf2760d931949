// How a dispatcher finds a move, requests it and calls it back.
import calls { Seen }
import server/backend { Tx, User }
import ./access
import ./plans { Plan, plan_for }
import ./recording
import ./showing
import ./snapshot
import ./state { State }
import ./status { Report, Trip }

const max_suggestions = 3

// The best move comes first. The others each go to a different post, so that they're real choices.
export query suggestions(user: User, db: State) -> List<Plan> {
  valley = snapshot.valley_of(db, user)
  var chosen = List<Plan>()
  for move in valley.helpful_moves() {
    if chosen.size == max_suggestions { break }
    if not chosen.any(plan => plan.to.id == move.to) { chosen.push(plan_for(valley, move)) }
  }

  chosen
}

// Every move that one crew could make, however bad, with the best first.
export query options(user: User, db: State, crew_id: Text) -> List<Plan> {
  valley = snapshot.valley_of(db, user)
  crew = valley.crews.find_where(crew => crew.id == crew_id) else return []
  valley.best_first(valley.moves_of(crew)).map(move => plan_for(valley, move))
}

// The crew is in transit from now on, and covers nothing until it confirms that it has arrived.
export mutation request(user: User, edit db: State, edit tx: Tx, seen: Seen<Plan>) {
  // A crew is only sent if it's free, and nothing has happened to it since the dispatcher looked.
  claim before recording.record(_, _, id, _, previous, _) {
    id == seen.value.crew_id
      and previous.status is :free(_)
      and previous.revision == seen.value.revision
  }

  access.check_may_dispatch(user)
  (crew_id, to) = (seen.value.crew_id, seen.value.to.id)
  (name, current) = (access.crew_name(db, crew_id), access.report(db, user, crew_id))
  :free(from) = current.status else fail has_changed(db, name, current)
  if current.revision != seen.value.revision { fail has_changed(db, name, current) }
  if to == from { fail calls.invalid("{name} is at that post already.") }

  // Otherwise two dispatchers could each take one of the last two crews from a post.
  plan = options(user, db, crew_id).first_where(plan => plan.to.id == to)
    else fail calls.invalid("Nothing was sent, because that post has been removed.")
  seen.check_unchanged(
    plan,
    "Nothing was sent, because that move's effect has changed. Look at the board again.",
  )

  recording.record(edit db, tx, crew_id, name, current, :moving(Trip { from, to }))
}

// Nobody knows how far the crew has got, so it stays in transit until it confirms that it's back.
export mutation call_back(user: User, edit db: State, edit tx: Tx, crew_id: Text, revision: Int) {
  access.check_may_dispatch(user)
  (name, current) = (access.crew_name(db, crew_id), access.report(db, user, crew_id))
  :moving(trip) = current.status else fail has_changed(db, name, current)
  if trip.is_return or current.revision != revision { fail has_changed(db, name, current) }

  way_back = Trip { from: trip.to, to: trip.from, is_return: true }
  recording.record(edit db, tx, crew_id, name, current, :moving(way_back))
}

fn has_changed(db: State, crew_name: Str, current: Report) -> calls.CallError {
  words = showing.standing_of(db, current.status).words()
  reason = match current.status {
    :moving(_) => "is already {words}"
    :free(_) => "has reported since you looked, and is now {words}"
    :busy | :on_break | :off_duty => "is now {words}"
  }

  calls.invalid("Nothing was sent, because {crew_name} {reason}.")
}
