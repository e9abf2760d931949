// A valley for the tests of the arithmetic, which need no server.
import ../../share/drive { Minutes, Pair }
import ../coverage { Crew, District, Post, Valley }
import ../status { Report, Status }

// When each crew's status began.
pub const sent = Moment.epoch() + 1000h

// Each post is written as its letter and the districts that it reaches, as in "A123".
pub fn valley_of(
  posts: [Str],
  statuses: [Status],
  drives: Map<Pair, Minutes> = Map(),
  now: Moment = sent,
) -> Valley {
  districts = ["1", "2", "3", "4", "5", "6"].map(name => District {
    id: name,
    name,
    posts: Set.of(posts.filter(post => post.contains(name)).map(post => Text(post[..1]))),
  })

  crews = statuses.map(status => Crew { id: "", name: "", report: Report { status, since: sent } })
  Valley(districts, posts.map(post => Post { id: post[..1], name: post[..1] }), crews, drives, now)
}
