// Plays generated shifts against the server, and against a plain model of the brief. The
// dispatcher's screen is only as new as their last look.
import calls { Seen }
import server/scenarios
import ./board
import ./fixture { Fixture, say }
import ./main { play }
import ./moves { both_at_depot }
import ./plans { Plan }

type Post = depot | ford | summit
type Who = ann | bo
type Step = report_free(Who, Post) | report_busy(Who) | look(Who, Post) | request

// Each district is its first letter.
table reach(post: Post) -> Str {
  :depot  => "AB"
  :ford   => "BC"
  :summit => "DEF"
}

// `places` has the post at which each crew is free.
fn uncovered(places: [Post?]) -> List<Text> {
  letters: List<Text> = ["A", "B", "C", "D", "E", "F", "T"]
  letters.filter(
    letter => not places.any(place => place is some(post) and reach(post).contains(letter))
  )
}

fn Fixture.post_id(self, post: Post) -> Text { [@depot, @ford, @summit][Int(post)] }

data Look { who: Who, plan: Plan, is_fresh: Bool = true, has_crew_changed: Bool = false }

test "the board and its refusals match a plain model" (steps: [Step; 16]) with scenarios {
  set_time_limit(5m)
  play(() => {
    valley = both_at_depot()
    (members, crew_ids) = ([valley.ann, valley.bo], [valley.medic_1, valley.medic_2])
    var places: [Post?; 2] = [:depot, :depot]
    var last_look: Look? = none
    for step in steps {
      before = places
      match step {
        :report_free(who, post) => {
          say(members[Int(who)], :free(valley.post_id(post)))
          places[Int(who)] = post
        }
        :report_busy(who) => {
          say(members[Int(who)], :busy)
          places[Int(who)] = none
        }
        :look(who, post) => {
          offered = valley.dee.send(Server.moves.options(crew_ids[Int(who)]))
          plan = offered.first_where(it => it.to.id == valley.post_id(post)) else continue
          var arrived = copy places
          arrived[Int(who)] = post
          expect plan.benefit == uncovered(places).size - uncovered(arrived).size
          last_look = Look { who, plan }
        }
        :request => {
          look = last_look else continue
          is_refused = valley.dee.send(Server.moves.request(Seen.of(look.plan))) fails _
          if look.has_crew_changed { expect is_refused }
          if look.is_fresh { expect not is_refused }
          if not is_refused { places[Int(look.who)] = none }
        }
      }

      if edit last_look is some(look) and step is not :look(_, _) {
        look.is_fresh = false
        if before[Int(look.who)] != places[Int(look.who)] { look.has_crew_changed = true }
      }

      shown = valley.dee.send(Server.board.current()).districts.filter(it => it.level is :uncovered)
      expect shown.map(district => Text(district.name[..1])) == uncovered(places)
    }
  })
}
