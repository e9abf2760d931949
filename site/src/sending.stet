// How a crew's presses get to the server on a poor signal.
import calls { CallError }
import notices
import ../../share/standing { ShownCrew, Standing }
import ../../src/reports { Choice }

const retry_pause = 2s
const patience = 30s

data Attempt { revision: Int, choice: Choice }

pub helper outbox(crew: ShownCrew) {
  // The presses that are still being tried, oldest first.
  pub var unsent = List<Standing>()

  // The last press that was given up on.
  pub var unconfirmed: Standing? = none

  // The revisions that this screen's saved reports were sent with. Each led to the next revision,
  // which isn't news here. If anything else came between them, the server refuses that one.
  var reported_at = Set<Int>()

  // A report that was given up on, and that may have been saved all the same.
  var in_doubt: Attempt? = none

  // The screen may have shown that status since before the press, so this asks the server too.
  task confirm_by_sight {
    run while @unconfirmed is some(pressed) and choice_for(pressed) == choice_for(crew.standing)

    if await latest() is some(saved) and choice_for(saved.standing) == choice_for(pressed) {
      @unconfirmed = none
    }
  }

  pub fn add(pressed: Standing, read_revision: Int) {
    // Stet keeps a refusal that came late, which would go on asking for the earlier press.
    for notice in notices.all {
      if notice.kind is :invalid { notice.choose(:dismiss) }
    }

    @unsent.push(pressed)
    send(pressed, read_revision)
  }

  // A press waits for the ones before it, so that a correction builds on what it corrects.
  action send(pressed: Standing, read_revision: Int) {
    queue if running

    on_exit(() => { _ = @unsent.remove(0) })
    choice = choice_for(pressed) else panic("a crew has no button that starts a move")
    is_saved = await deliver(choice, read_revision) catch error {
      if @unsent.size > 1 { return }  // The crew would be told to try again what it has corrected.
      fail error
    }

    @unconfirmed = if is_saved { none } else { pressed }
  }

  fn deliver(choice: Choice, read_revision: Int) -> Bool {
    if choice is :free(_) { return await send_in_time(choice, read_revision) }
    await send_until_answered(choice, read_revision)
    true
  }

  // A crew that has left cover won't look at its phone again, so that report never gives up.
  fn send_until_answered(choice: Choice, read_revision: Int) {
    await settle_doubt()
    revision = with_own_reports(read_revision)
    loop {
      await Server.reports.set_status(crew.id, revision, choice) catch error {
        if error.kind is :uncertain and await has_landed(Attempt { revision, choice }) { break }
        if not is_unanswered(error) { fail error }
        await sleep(retry_pause)
        continue
      }

      break
    }

    @reported_at.add(revision)
  }

  // Returns false if there's no answer in time.
  fn send_in_time(choice: Choice, read_revision: Int) -> Bool {
    deadline = Clock.monotonic() + patience
    await race(() => await settle_doubt(), () => await sleep(patience))
    if @in_doubt is not none { return false }

    revision = with_own_reports(read_revision)
    time_left = deadline - Clock.monotonic()
    await calls.with_timeout(time_left, () => {
      await Server.reports.set_status(crew.id, revision, choice)
    }) catch error {
      if not is_unanswered(error) { fail error }
      if error.kind is :uncertain { @in_doubt = Attempt { revision, choice } }
      return false
    }

    @reported_at.add(revision)
    true
  }

  fn settle_doubt() {
    attempt = @in_doubt else return
    if await has_landed(attempt) { @reported_at.add(attempt.revision) }
    @in_doubt = none
  }

  fn with_own_reports(read_revision: Int) -> Int {
    var revision = read_revision
    while @reported_at.has(revision) { revision += 1 }
    revision
  }
}

fn is_unanswered(error: CallError) -> Bool {
  error.kind is (:unreachable | :uncertain) and error.fault is none
}

// Only the reply may have been lost. Another try would then be saved as a second report, and the
// next press would be refused for having missed it.
fn has_landed(attempt: Attempt) -> Bool {
  saved = await latest() else return false
  saved.revision > attempt.revision and choice_for(saved.standing) == attempt.choice
}

// Waits for the server to say what the crew is now. It's none if the server won't.
fn latest() -> ShownCrew? {
  loop {
    found = await Server.reports.own_crew() catch error {
      if error.kind is not :unreachable { return none }
      await sleep(retry_pause)
      continue
    }

    return found?.crew
  }
}

fn choice_for(standing: Standing) -> Choice? {
  match standing {
    :free(at) => :free(at.id)
    :busy => :busy
    :on_break => :on_break
    :off_duty => :off_duty
    :moving(_, _) | :returning(_) => none
  }
}
