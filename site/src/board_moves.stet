// The moves that the board suggests.
import icons { Icon }
import ../../src/board { Board }
import ../../src/moves { Advice }
import ../../src/plans { Plan }
import ./plan_parts { Benefit, Effects, PlanRow }

pub view Suggestions(advice: Advice, shown: Board, on.pick: Plan) {
  plans = advice.plans

  <section class="group" aria-label="Best move">
    <h2>"Best move"</h2>
    if plans.first() is some(best) {
      <div class="moves">
        <BestMove
          plan={best}
          has_just_moved={shown.just_moved.has(best.crew_id)}
          on.pick={on.pick(best)}
        />
        if plans.size > 1 {
          <ul class="plans" aria-label="Other moves">
            for plan in plans[1..] key (plan.crew_id, plan.to.id) {
              <PlanRow
                plan={plan}
                has_just_moved={shown.just_moved.has(plan.crew_id)}
                on.pick={on.pick(plan)}
              />
            }
          </ul>
        }
      </div>
    } else {
      <p class="moves no-move">{why_no_move(advice, shown)}</p>
    }
  </section>
}

fn why_no_move(advice: Advice, shown: Board) -> Str {
  if advice.is_waiting {
    "Nothing is suggested, because a crew is already on the way to where a move would help."
  } else if shown.districts.all(district => district.level is not :uncovered) {
    "No move is needed."
  } else if shown.crews.any(crew => crew.standing is :free(_)) {
    "No single move would cover more districts than it would leave uncovered."
  } else {
    "There's no free crew to move."
  }
}

view BestMove(plan: Plan, has_just_moved: Bool, on.pick) {
  <div class="best">
    <div class="title">
      <Benefit plan={plan} is_large={true}/>
      <h3>"{plan.crew} from {plan.from.name} to {plan.to.name}"</h3>
    </div>
    <Effects plan={plan} has_just_moved={has_just_moved}/>
    <button class="primary" on.click={on.pick()}>
      <Icon name={icons.send}/>
      "Request this move"
    </button>
  </div>
}
