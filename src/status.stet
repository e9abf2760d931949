// What a crew is doing. Nothing here is typed by anyone, so nothing can be about a call or a
// patient.
import ../share/drive { Drive, guess }

// `from` and `to` are posts' ids. A return is a move that a dispatcher has called back. `drive` is
// what it was at the request, and its default is for a move that was saved before there were any.
pub data Trip { from: Text, to: Text, is_return: Bool = false, drive: Drive = guess }
  where from != to

pub type Status = off_duty | free(post_id: Text) | busy | on_break | moving(Trip)

// `revision` goes up with each report, even one that repeats the status, so a crew that has left a
// post and come back is still known to have changed. `since` is when the status began, and
// `is_arrival` says that it began by completing a move. The defaults are those of a crew that has
// never reported.
pub data Report {
  status: Status = :off_duty,
  since: Moment? = none,
  revision: Int = 0,
  is_arrival: Bool = false,
}

const overdue_after = 5m
const just_moved_for = 30m

// This is none unless the crew is in transit.
pub fn Report.due(self) -> Moment? {
  :moving(trip) = @status else return none
  (try @since) + trip.drive.minutes * 1m
}

// The crew is in transit, and isn't overdue.
pub fn Report.is_expected(self, now: Moment) -> Bool {
  @due() is some(due) and now < due + overdue_after
}

pub fn Report.is_overdue(self, now: Moment) -> Bool {
  @status is :moving(_) and not @is_expected(now)
}

pub fn Report.has_just_moved(self, now: Moment) -> Bool {
  @is_arrival and @since is some(arrived) and now < arrived + just_moved_for
}

// Whether the crew is at this post, or is moving to or from it.
pub fn Status.involves(self, post_id: Str) -> Bool {
  match self {
    :free(id) => id == post_id
    :moving(trip) => trip.from == post_id or trip.to == post_id
    :off_duty | :busy | :on_break => false
  }
}

// What the log says happened. It has posts' names, since a post may be removed later.
pub type Event =
  | went_off_duty
  | became_free(post: Text)
  | became_busy
  | took_break
  | was_sent(from: Text, to: Text)
  | was_called_back(to: Text)
  | arrived(post: Text)

// `crew` and `author` are the names that they had at the time.
// `never_reached` is the post that the crew was moving to, if this ended the move somewhere else.
pub data LogEntry {
  crew: Text,
  author_id: Text,
  author: Text,
  event: Event,
  never_reached: Text? = none,
}
