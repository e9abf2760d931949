// How one press gets to the server on a poor signal, and which revision it's sent with.
import calls { CallError }
import ../../share/standing { ShownCrew }
import ../../src/reports
import ./press { Press }

const retry_pause = 2s
const patience = 30s

// A press that's `:unanswered` has been given up on, and may have been saved all the same.
pub type Outcome = saved | refused(CallError) | unanswered(may_be_saved: Bool)

data Attempt { crew_id: Text, revision: Int, press: Press }

// It takes one press at a time, so that each builds on those before it.
pub helper courier(crew_id: Str) {
  // The revisions that this screen's saved reports were sent with. Each led to the next revision,
  // which isn't news here. If anything else came between them, the server refuses that one.
  var saved_revisions = Set<Int>()

  // An unanswered attempt that may belong among those. Nothing is sent until the server has said.
  var in_doubt: Attempt? = none

  pub fn deliver(press: Press, read_revision: Int) -> Outcome {
    // A crew that has left cover won't look at its phone again, so that report never gives up.
    may_give_up = press is :free(_)
    deadline = Clock.monotonic() + patience
    if may_give_up {
      await race(() => await settle_doubt(), () => await sleep(patience))
    } else {
      await settle_doubt()
    }

    if @in_doubt is not none { return :unanswered(may_be_saved: false) }

    attempt = Attempt { crew_id, revision: after_own_reports(read_revision), press }
    outcome = if may_give_up {
      await send_within(deadline - Clock.monotonic(), attempt)
    } else {
      await send_until_answered(attempt)
    }

    if outcome is :saved { @saved_revisions.add(attempt.revision) }
    if outcome is :unanswered(may_be_saved: true) { @in_doubt = attempt }
    outcome
  }

  fn settle_doubt() {
    attempt = @in_doubt else return
    if await has_landed(attempt) { @saved_revisions.add(attempt.revision) }
    @in_doubt = none
  }

  fn after_own_reports(read_revision: Int) -> Int {
    var revision = read_revision
    while @saved_revisions.has(revision) { revision += 1 }
    revision
  }
}

fn send_within(time: Duration, attempt: Attempt) -> Outcome {
  await calls.with_timeout(time, () => await send(attempt)) catch error {
    if is_answer(error) { return :refused(error) }
    return :unanswered(may_be_saved: error.kind is :uncertain)
  }

  :saved
}

fn send_until_answered(attempt: Attempt) -> Outcome {
  loop {
    await send(attempt) catch error {
      if error.kind is :uncertain and await has_landed(attempt) { return :saved }
      if is_answer(error) { return :refused(error) }
      await sleep(retry_pause)
      continue
    }

    return :saved
  }
}

fn send(attempt: Attempt) {
  await Server.reports.set_status(attempt.crew_id, attempt.revision, attempt.press.choice())
}

// An error that has a fault would only come again.
fn is_answer(error: CallError) -> Bool {
  error.kind is not (:unreachable | :uncertain) or error.fault is not none
}

// Only the reply may have been lost. Another try would then be saved as a second report, and the
// next press would be refused for having missed it.
fn has_landed(attempt: Attempt) -> Bool {
  saved = await saved_crew() else return false
  saved.revision > attempt.revision and attempt.press.matches(saved.standing)
}

// Waits for the server to say what the crew is now. It's none if the server won't.
pub fn saved_crew() -> ShownCrew? {
  loop {
    found = await Server.reports.own_crew() catch error {
      if error.kind is not :unreachable { return none }
      await sleep(retry_pause)
      continue
    }

    return found?.crew
  }
}
