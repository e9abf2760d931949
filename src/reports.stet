// What a crew sees of itself, and how it says what it's doing.
import calls
import extra/text_order
import server/backend { Tx, User }
import ../share/standing { Place, ShownCrew }
import ./access
import ./recording
import ./saved_spec { is_crew, is_dispatcher, is_on_crew, is_post, is_saved_crew, saved_report }
import ./showing
import ./state { State }
import ./status { Report, Status }

// `districts` has the names of those that are reached from the post that the crew is at or is
// moving to.
pub data OwnCrew { crew: ShownCrew, districts: List<Text>, posts: List<Place> }

// This is none for someone who isn't on a crew.
export query own_crew(user: User, db: State) -> OwnCrew? {
  claim if succeeds and result is some(own) {
    is_on_crew(db, user, own.crew.id) and is_saved_crew(db, own.crew)
  }

  claim every id: Text {
    if is_on_crew(db, user, id) and is_crew(db, id) { succeeds and result is not none }
  }

  id = try access.own_crew(db, user)
  crew = showing.crew(db, id, access.crew_name(db, id), access.report(db, user, id))
  districts = if crew.standing.post() is some(post) { reached_from(db, post.id) } else { [] }
  OwnCrew { crew, districts, posts: showing.places(db) }
}

fn reached_from(db: State, post_id: Str) -> List<Text> {
  post = db.posts.get(post_id) else return []
  var names = List<Text>()
  for id, district in db.districts.all().to_map() {
    if post.districts.has(id) { names.push(district.name) }
  }

  text_order.sort_by(edit names, name => name)
  names
}

// A crew confirms its arrival by saying that it's free at the post that it was sent to.
pub type Choice = free(post_id: Text) | busy | on_break | off_duty

spec fn says(choice: Choice, status: Status) -> Bool {
  match status {
    :free(post_id) => choice == :free(post_id)
    :busy => choice is :busy
    :on_break => choice is :on_break
    :off_duty => choice is :off_duty
    :moving(_) => false
  }
}

// `revision` is that of the status on the caller's screen.
export mutation set_status(
  user: User,
  edit db: State,
  edit tx: Tx,
  crew_id: Text,
  revision: Int,
  choice: Choice,
) {
  spec was = saved_report(old db, crew_id)
  spec is_own = is_on_crew(old db, user, crew_id)

  // What's saved is what was pressed. It makes every earlier screen out of date, even if it's a
  // repeat, and it's for that crew alone.
  claim if succeeds {
    says(choice, saved_report(db, crew_id).status)
      and saved_report(db, crew_id).revision > was.revision
  }

  claim db.reports.differs_only_at((old db).reports, crew_id)

  // A change has its line in the log, and a repeat has none.
  claim if succeeds and not says(choice, was.status) {
    recording.is_recorded(old db, db, tx, crew_id)
  }

  claim if says(choice, was.status) { identical(db.log, (old db).log) }

  // A repeat neither ends nor restarts the time for which a crew has just moved.
  claim if says(choice, was.status) {
    saved_report(db, crew_id).since == was.since
      and saved_report(db, crew_id).is_arrival == was.is_arrival
  }

  // A crew that has been called out never has to press twice, or stays on the board as cover.
  claim if choice is :busy and is_crew(old db, crew_id) and is_own {
    succeeds and saved_report(db, crew_id).status is :busy
  }

  // Anything else that was held up on the way never undoes something newer.
  claim if choice is not :busy and revision != was.revision {
    saved_report(db, crew_id).status == was.status
  }

  // Nobody outside the crew ends a move, or undoes a report, that they hadn't seen.
  claim if not is_own and revision != was.revision {
    saved_report(db, crew_id).status == was.status and identical(db.log, (old db).log)
  }

  // From a screen that's up to date, a crew can say anything, of any post that exists.
  claim if is_own and is_crew(old db, crew_id) and revision == was.revision {
    succeeds or (choice is :free(post_id) and not is_post(old db, post_id))
  }

  // A dispatcher's mark is accepted if they've missed nothing, or if it only repeats the status.
  claim if choice is (:busy | :off_duty) and is_crew(old db, crew_id) and is_dispatcher(user) {
    if revision == was.revision or says(choice, was.status) { succeeds }
  }

  status: Status = match choice {
    :free(post_id) => :free(post_id)
    :busy => :busy
    :on_break => :on_break
    :off_duty => :off_duty
  }

  access.check_may_set(db, user, crew_id, status)
  (name, current) = (access.crew_name(db, crew_id), access.report(db, user, crew_id))

  // Two people on a crew may both press the same button, so a repeat is never too late.
  if current.status == status { return recording.record_repeat(edit db, crew_id, current) }

  is_from_crew = access.own_crew(db, user) == crew_id
  if is_too_late(current, revision, status, is_from_crew) {
    words = showing.standing_of(db, current.status).words()
    fail calls.invalid("That wasn't saved, because {name} is now {words}. Check, and try again.")
  }

  if status is :free(post_id) and not db.posts.has(post_id) {
    fail calls.invalid("That post has been removed. Choose another.")
  }

  recording.record(edit db, tx, crew_id, name, current, status)
}

// Whoever sent this report hadn't seen the latest one, which may have been a request to move.
fn is_too_late(current: Report, seen_revision: Int, status: Status, is_from_crew: Bool) -> Bool {
  seen_revision != current.revision and not (is_from_crew and status is :busy)
}
