// The ways of showing what a move would do.
import icons { Icon }
import locale
import ../../src/plans { Plan }

pub view Benefit(plan: Plan, is_large: Bool = false) {
  <span
    class="benefit"
    class.large={is_large}
    class.helps={plan.benefit > 0}
    class.harms={plan.benefit < 0}
  >
    <b>
      if plan.benefit > 0 {
        "+{plan.benefit}"
      } else if plan.benefit < 0 {
        "−{-plan.benefit}"
      } else {
        "0"
      }
    </b>
    <small class.sr-only={not is_large}>
      if plan.benefit.abs() == 1 { "district" } else { "districts" }
    </small>
  </span>
}

pub view JustMoved() { <span class="badge just-moved">"Just moved"</span> }

pub view Effects(plan: Plan, has_just_moved: Bool) {
  <div class="facts">
    <DriveTime plan={plan}/>
    if has_just_moved { <JustMoved/> }
  </div>
  <dl class="effects">
    <Effect label="Covers" names={plan.gained} tone="success"/>
    <Effect label="Leaves uncovered" names={plan.lost} tone="danger"/>
    <Effect label="Uncovered until it arrives" names={plan.interrupted} tone="warning"/>
    <Effect label="Leaves on one crew" names={plan.thinned} tone="muted"/>
  </dl>
  if awaited_note(plan) is some(note) { <p class="awaited muted">{note}</p> }
  if overdue_warning(plan) is some(warning) { <p class="alert warning">{warning}</p> }
}

view DriveTime(plan: Plan, is_brief: Bool = false) {
  <p class="drive">
    <Icon name={icons.clock}/>
    <span class.sr-only={is_brief}>"Drive: "</span>
    <b>{plan.drive.words()}</b>
  </p>
}

view Effect(label: Str, names: [Text], tone: Literal) {
  if not names.is_empty() {
    <div><dt class={tone}>{label}</dt><dd>{names.join(", ")}</dd></div>
  }
}

pub view PlanRow(plan: Plan, has_just_moved: Bool = false, on.pick) {
  <li class="plan">
    <Benefit plan={plan}/>
    <div>
      <strong>"{plan.crew} to {plan.to.name}"</strong>
      <div class="facts">
        <DriveTime plan={plan} is_brief={true}/>
        if has_just_moved { <JustMoved/> }
      </div>
      <small class="muted">{summary(plan)}</small>
      if awaited_note(plan) is some(note) { <small class="awaited muted">{note}</small> }
      if overdue_warning(plan) is some(warning) { <small class="warning">{warning}</small> }
    </div>
    <button class="small" aria-label="Request {plan.crew} to {plan.to.name}" on.click={on.pick()}>
      "Request"
    </button>
  </li>
}

fn summary(plan: Plan) -> Text {
  var text = if plan.gained.is_empty() {
    "Covers nothing new."
  } else {
    "Covers {locale.list(plan.gained)}."
  }

  if not plan.lost.is_empty() { text.add(" Leaves {locale.list(plan.lost)} uncovered.") }
  if not plan.interrupted.is_empty() {
    text.add(" Leaves {locale.list(plan.interrupted)} uncovered until it arrives.")
  }

  text
}

// Those crews may be going to other posts than this plan's, so it speaks only of districts.
fn awaited_note(plan: Plan) -> Text? {
  "{try crews_are(plan.expected)} already on the way to {locale.list(plan.awaited)}."
}

fn overdue_warning(plan: Plan) -> Text? {
  "{try crews_are(plan.overdue)} overdue, and may yet cover some of the same districts."
}

fn crews_are(names: [Text]) -> Text? {
  if names.is_empty() { return none }
  "{locale.list(names)} {if names.size == 1 { "is" } else { "are" }}"
}
