// Plays generated shifts against the server, and against a plain model of the brief. The
// dispatcher's screen is only as new as their last look.
import calls { Seen }
import server/scenarios { move_clock }
import ../share/drive { Minutes }
import ./board
import ./helpers/fixture { Fixture, both_at_depot, crew_of, say }
import ./main { play }
import ./moves
import ./plans { Plan }

type Post = depot | ford | summit
type Who = ann | bo
type Few = Int where 1 <= it <= 20

type Step =
  | report_free(Who, Post)
  | arrive(Who)
  | report_busy(Who)
  | look(Who, Post)
  | request
  | look_and_request(Who, Post)
  | call_back(Who)
  | set_drive(Post, Post, Few?)
  | pass(minutes: Few)

// Each district is its first letter.
table reach(post: Post) -> Str {
  :depot  => "AB"
  :ford   => "BC"
  :summit => "DEF"
}

fn districts_where(is_wanted: fn(Text) -> Bool) -> List<Text> {
  letters: List<Text> = ["A", "B", "C", "D", "E", "F", "T"]
  letters.filter(letter => is_wanted(letter))
}

fn initials(names: [Text]) -> List<Text> { names.map(name => Text(name[..1])) }

// `places` has the post at which each crew is free.
fn crews_near(places: [Post?], letter: Str) -> Int {
  places.count(place => place is some(post) and reach(post).contains(letter))
}

fn uncovered(places: [Post?]) -> List<Text> { districts_where(it => crews_near(places, it) == 0) }

data Journey { from: Post, to: Post, minutes: Int, due: Int, is_return: Bool = false }

// Times are in minutes since the shift began.
data Model {
  now: Int = 0,
  places: [Post?; 2] = [:depot, :depot],
  journeys: [Journey?; 2] = [none, none],
  arrived_at: [Int?; 2] = [none, none],
  times: Map<(Post, Post), Int> = Map(),
}

fn Model.report_free(edit self, who: Who, post: Post) {
  if @places[Int(who)] == post { return }
  @arrived_at[Int(who)] = if @journeys[Int(who)]?.to == post { @now } else { none }
  (@places[Int(who)], @journeys[Int(who)]) = (post, none)
}

fn Model.has_just_moved(self, who: Who) -> Bool {
  @places[Int(who)] is not none and @arrived_at[Int(who)] is some(minute) and @now - minute < 30
}

// The post to which each crew is on its way, if it's overdue or else if it isn't.
fn Model.destinations(self, are_overdue: Bool) -> List<Post?> {
  @journeys.map(it => if it is some(way) and (@now >= way.due + 5) == are_overdue {
    way.to
  } else {
    none
  })
}

// What a confirmation shows. With two crews, there's only one that it could name.
data Effect {
  time: Int?,
  gained: List<Text>,
  awaited: List<Text>,
  lost: List<Text>,
  interrupted: List<Text>,
  thinned: List<Text>,
  warns: Bool,
}

fn Model.effect(self, who: Who, to: Post) -> Effect? {
  from = try @places[Int(who)]
  if from == to { return none }
  var during = copy @places, after = copy @places
  (during[Int(who)], after[Int(who)]) = (none, to)
  counts = [copy @places, during, after]
  reached = uncovered(@places).filter(it => crews_near(after, it) > 0)
  gained = reached.filter(it => crews_near(@destinations(false), it) == 0)
  Effect {
    time: @times.get((from, to)),
    gained,
    awaited: reached.filter(it => not gained.has(it)),
    lost: uncovered(after).filter(it => crews_near(@places, it) > 0),
    interrupted: districts_where(it => counts.map(places => crews_near(places, it)) == [1, 0, 1]),
    thinned: districts_where(it => counts.map(places => crews_near(places, it)) == [2, 1, 1]),
    warns: gained.any(it => crews_near(@destinations(true), it) > 0),
  }
}

fn effect_of(plan: Plan) -> Effect {
  Effect {
    time: if plan.drive.is_guess { none } else { Int(plan.drive.minutes) },
    gained: initials(plan.gained),
    awaited: initials(plan.awaited),
    lost: initials(plan.lost),
    interrupted: initials(plan.interrupted),
    thinned: initials(plan.thinned),
    warns: not plan.overdue.is_empty(),
  }
}

fn Fixture.post_id(self, post: Post) -> Text { [@depot, @ford, @summit][Int(post)] }

data Look { who: Who, to: Post, plan: Plan, has_crew_changed: Bool = false }

test "the board and its refusals match a plain model" (steps: [Step; 24]) with scenarios {
  set_time_limit(5m)
  play(() => {
    valley = both_at_depot()
    (members, crew_ids) = ([valley.ann, valley.bo], [valley.medic_1, valley.medic_2])
    began = Clock.now()
    var model = Model {}
    var last_look: Look? = none
    for step in steps {
      var changed: Who? = none
      match step {
        :report_free(who, post) => {
          say(members[Int(who)], :free(valley.post_id(post)))
          model.report_free(who, post)
          changed = who
        }
        :arrive(who) => {
          post = model.journeys[Int(who)]?.to else continue
          say(members[Int(who)], :free(valley.post_id(post)))
          model.report_free(who, post)
          changed = who
        }
        :report_busy(who) => {
          say(members[Int(who)], :busy)
          (model.places[Int(who)], model.journeys[Int(who)], changed) = (none, none, who)
        }
        :look(who, to) | :look_and_request(who, to) => {
          offered = valley.dee.send(Server.moves.options(crew_ids[Int(who)]))
          found = offered.first_where(it => it.to.id == valley.post_id(to))
          expect found.map(it => effect_of(it)) == model.effect(who, to)
          plan = found else continue
          expect plan.benefit == plan.gained.size - plan.lost.size
          expect plan.expected.is_empty() == plan.awaited.is_empty()
          last_look = Look { who, to, plan }
        }
        :request => {}
        :call_back(who) => {
          out = model.journeys[Int(who)] else continue
          if out.is_return { continue }
          valley.dee.send(
            Server.moves.call_back(crew_ids[Int(who)], crew_of(members[Int(who)]).revision)
          )
          due = model.now + out.minutes
          model.journeys[Int(who)] = Journey {
            ..out,
            from: out.to,
            to: out.from,
            due,
            is_return: true,
          }
        }
        :set_drive(from, to, time) => {
          if from == to { continue }
          valley.set_drive(valley.post_id(from), valley.post_id(to), time.map(it => Minutes(it)))
          for pair in [(from, to), (to, from)] {
            if time is some(minutes) {
              model.times[pair] = minutes
            } else {
              _ = model.times.swap_remove(pair)
            }
          }
        }
        :pass(minutes) => {
          move_clock(minutes * 1m)
          model.now += minutes
        }
      }

      if step is (:request | :look_and_request(_, _)) and last_look is some(look) {
        seen = effect_of(look.plan)
        is_refused = valley.dee.send(Server.moves.request(Seen.of(look.plan))) fails _
        expect is_refused == (look.has_crew_changed or model.effect(look.who, look.to) != seen)
        if not is_refused and model.places[Int(look.who)].take() is some(from) {
          minutes = seen.time else 15
          model.journeys[Int(look.who)] = Journey {
            from,
            to: look.to,
            minutes,
            due: model.now + minutes,
          }

          changed = look.who
        }
      }

      if edit last_look is some(look) and changed == look.who { look.has_crew_changed = true }

      shown = valley.dee.send(Server.board.current())
      bare = shown.districts.filter(it => it.level is :uncovered)
      expect initials(bare.map(district => district.name)) == uncovered(model.places)
      expect shown.arrivals.map(it => ((it.due - began) / 1m, it.is_overdue))
        == model.journeys.filter_map(it => it.map(way => (way.due, model.now >= way.due + 5)))
      expect shown.just_moved
        == Who.all.filter(who => model.has_just_moved(who)).map(who => crew_ids[Int(who)])

      expected = model.destinations(false)
      later = uncovered(model.places.list() + expected).size
      expect shown.uncovered_later
        == if expected.all(it => it is none) { none } else { some(Int(later)) }
    }
  })
}
