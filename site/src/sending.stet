// How one of a crew's presses gets to the server on a poor signal.
import ../../share/standing { Standing }
import ../../src/reports { Choice }

const retry_pause = 2s

// A crew that has left cover won't look at its phone again, so that report is tried until the
// server answers. A "free" gives up as any other call does.
pub fn send(crew_id: Text, revision: Int, pressed: Standing) {
  choice = choice_for(pressed) else panic("a crew has no button that starts a move")
  loop {
    await Server.reports.set_status(crew_id, revision, choice) catch error {
      if error.kind is :uncertain and await has_landed(revision, choice) { return }
      is_unanswered = error.kind is (:unreachable | :uncertain) and error.fault is none
      if choice is :free(_) or not is_unanswered { fail error }
      await sleep(retry_pause)
      continue
    }

    return
  }
}

// Only the reply may have been lost. Another try would then be saved as a second report, and the
// next press would be refused for having missed it.
fn has_landed(revision: Int, choice: Choice) -> Bool {
  loop {
    found = await Server.reports.own_crew() catch error {
      if error.kind is not :unreachable { return false }
      await sleep(retry_pause)
      continue
    }

    own = found else return false
    return own.crew.revision > revision and choice_for(own.crew.standing) == choice
  }
}

fn choice_for(standing: Standing) -> Choice? {
  match standing {
    :free(at) => :free(at.id)
    :busy => :busy
    :on_break => :on_break
    :off_duty => :off_duty
    :moving(_, _) | :returning(_) => none
  }
}
