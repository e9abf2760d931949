// The log of the past week's reports and requests, as dispatchers read it.
import fields
import text_search
import extra/data_table { Query, ServerPage }
import server/backend { User }
import server/private_rows { Private }
import ./access
import ./state { LogKey, State }
import ./status { Event, LogEntry }

// `what` can follow the crew's name. `is_cut_short` says that a move ended before it arrived.
pub data Line { key id: Text, at: Moment, crew: Text, what: Text, author: Text, is_cut_short: Bool }

pub Line is fields.Fields

const latest_size = 5

export query latest(user: User, db: State) -> List<Line> {
  access.check_may_dispatch(user)
  newest = db.log.all().reversed().limit(latest_size).to_list()
  newest.map(((key, stored)) => line_for(user, key, stored))
}

// The newest come first, whatever order is asked for.
export query search(user: User, db: State, query: Query) -> ServerPage<Line> {
  access.check_may_dispatch(user)
  words = query.search_words()
  var lines = db.log.all().reversed().to_list().map(((key, stored)) => line_for(user, key, stored))
  lines.retain(
    line => words.all(word => text_search.contains("{line.crew} {line.what} {line.author}", word))
  )
  query.page_of(lines)
}

fn line_for(user: User, key: LogKey, stored: Private<LogEntry>) -> Line {
  (at, crew_id, revision) = key
  entry = access.log_entry(user, stored)
  ending = if entry.never_reached is some(post) { ", before reaching {post}" } else { "" }
  Line {
    id: "{crew_id}-{revision}",
    at,
    crew: entry.crew,
    what: "{words_for(entry.event)}{ending}",
    author: entry.author,
    is_cut_short: entry.never_reached is not none,
  }
}

fn words_for(event: Event) -> Text {
  match event {
    :went_off_duty => "went off duty"
    :became_free(post) => "became free at {post}"
    :became_busy => "became busy"
    :took_break => "began a break"
    :was_sent(from, to) => "was asked to move from {from} to {to}"
    :was_called_back(to) => "was called back to {to}"
    :arrived(post) => "arrived at {post}"
  }
}
