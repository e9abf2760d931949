// The dialogs in which a dispatcher chooses a move for one crew, and confirms a request.
import calls
import widgets/dialog
import widgets/toasts
import ../../share/standing { ShownCrew }
import ../../src/moves
import ../../src/plans { Plan }
import ./parts { FormButtons }
import ./plan_parts { Benefit, Effects, PlanRow }

pub view OptionsDialog(crew: ShownCrew, on.pick: Plan, on.close) {
  live found = Server.moves.options(crew.id)

  <dialog.Dialog class="options" aria-label="Where to move {crew.name}" on.close={on.close()}>
    <div class="stack">
      <hgroup>
        <h2>"Move {crew.name}"</h2>
        <p>"It's {crew.standing.words()}."</p>
      </hgroup>
      if @found is some(all) {
        if all.is_empty() {
          <p>"A crew can only be moved while it's free, and to a post other than its own."</p>
        }
        <ul class="plans">
          for plan in all key plan.to.id { <PlanRow plan={plan} on.pick={on.pick(plan)}/> }
        </ul>
      }
      <div><button on.click={on.close()}>"Close"</button></div>
    </div>
  </dialog.Dialog>
}

// "Just moved" isn't part of the plan, so it can run out without refusing the request.
pub view RequestDialog(plan: Plan, has_just_moved: Bool, on.close) {
  live decision = calls.deciding_on(plan)

  <dialog.Dialog aria-label="Confirm the move" on.close={on.close()}>
    <form
      on.submit={
        await Server.moves.request(@decision.seen)
        toasts.show("{plan.crew} has been asked to move to {plan.to.name}.", kind: :success)
        on.close()
      }
    >
      <div class="question">
        <Benefit plan={plan}/>
        <h2>"Move {plan.crew} from {plan.from.name} to {plan.to.name}?"</h2>
      </div>
      <Effects plan={plan} has_just_moved={has_just_moved}/>
      <p class="muted">"{plan.crew} will cover nothing until it confirms its arrival."</p>
      <FormButtons save="Request the move" on.cancel={on.close()}/>
    </form>
  </dialog.Dialog>
}
