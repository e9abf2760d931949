// One crew's two phones and a dispatcher's desk all act on it, each from a screen that may be old.
// A press that's held up on the way is the same to the server as one from an old screen.
import calls { Seen }
import tasks
import server/scenarios
import ./board
import ./helpers/fixture { Fixture, Word, crew_of, say, small_valley, status_of }
import ./history
import ./main { play }
import ./moves
import ./people { invited }
import ./plans { Plan }
import ./reports { Choice }

type Phone = front | back
type Step = press(Phone, Word, refreshes_first: Bool) | look | request | mark(is_busy: Bool)

// The model knows nothing of revisions, only which screens have missed something.
test "old screens are refused just as a plain model says" (steps: [Step; 20]) with scenarios {
  set_time_limit(5m)
  play(() => {
    valley = small_valley()
    var status = Text("off duty"), revisions = [0, 0], has_missed = [false, false]
    var seen: Plan? = none, desk_revision = 0, has_desk_missed = false
    for step in steps {
      var is_saved = false
      match step {
        :press(phone, word, refreshes_first) => {
          at = Int(phone)
          if refreshes_first {
            (revisions[at], has_missed[at]) = (crew_of(valley.ann).revision, false)
          }

          pressing = Server.reports.set_status(valley.medic_1, revisions[at], valley.choice(word))
          is_saved = word is :busy or word.status == status or not has_missed[at]
          expect is_saved != (valley.ann.send(pressing) fails _)
          if is_saved { status = word.status }
        }
        :look => {
          offered = valley.dee.send(Server.moves.options(valley.medic_1))
          expect offered.size == if status.starts_with("free") { 2 } else { 0 }
          (seen, has_desk_missed) = (offered.first_where(plan => plan.to.name == "Summit"), false)
          desk_revision = valley.dee.send(Server.board.current()).crews[0].revision
        }
        :mark(is_busy) => {
          word: Word = if is_busy { :busy } else { :off_duty }
          marking = Server.reports.set_status(valley.medic_1, desk_revision, valley.choice(word))
          is_saved = word.status == status or not has_desk_missed
          expect is_saved != (valley.dee.send(marking) fails _)
          if is_saved { status = word.status }
        }
        :request => {
          plan = seen else continue
          is_saved = not has_desk_missed
          expect is_saved != (valley.dee.send(Server.moves.request(Seen.of(plan))) fails _)
          if is_saved { status = "moving to Summit" }
        }
      }

      if is_saved { (has_missed, has_desk_missed) = ([true, true], true) }
      expect status_of(valley.ann) == status
    }
  })
}

type Act = says_busy | says_ford | first_desk | second_desk

// The store takes changes one at a time, so these 24 orders are all that a race could come to.
test "in whatever order four calls arrive, one wins and the crew ends up busy" with scenarios {
  play(() => {
    valley = small_valley()
    for number in 0..24 {
      say(valley.ann, :free(valley.depot))
      plans = valley.dee.send(Server.moves.options(valley.medic_1))
      var waiting = Act.all.map(act => act), accepted = List<Act>(), digits = number
      var first: Act? = none
      while not waiting.is_empty() {
        act = waiting.remove(digits % waiting.size)
        digits /= waiting.size + 1
        if first is none { first = act }
        if is_accepted(valley, plans, act) { accepted.push(act) }
      }

      expect accepted.first() == first and accepted[1..].all(act => act is :says_busy)
      expect status_of(valley.ann) == "busy"
    }
  })
}

fn is_accepted(valley: Fixture, plans: [Plan], act: Act) -> Bool {
  (id, revision) = (valley.medic_1, plans[0].revision)
  match act {
    :says_busy => not (valley.ann.send(Server.reports.set_status(id, revision, :busy)) fails _)
    :says_ford =>
      not (valley.ann.send(Server.reports.set_status(id, revision, :free(valley.ford))) fails _)
    :first_desk => not (valley.dee.send(Server.moves.request(Seen.of(plans[0]))) fails _)
    :second_desk => not (valley.admin.send(Server.moves.request(Seen.of(plans[1]))) fails _)
  }
}

test "a busy crew whose phones say free and busy at once ends up busy" with scenarios {
  set_time_limit(2m)
  play(() => {
    valley = small_valley()
    say(valley.ann, :busy)
    phones = [valley.ann, invited("cy", :crew, valley.medic_1).0]
    choices = [Choice.free(valley.depot), :busy]
    simulate(only: [], () => {
      refused = tasks.map_index(2, i => {
        phones[i].send(Server.reports.set_status(valley.medic_1, 1, choices[i])) fails _
      })

      expect not refused[1] and status_of(valley.ann) == "busy"
      expect valley.dee.send(Server.history.latest()).size == if refused[0] { 1 } else { 3 }
    })
  })
}
