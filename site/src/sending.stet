// Sends a crew's presses in turn, and keeps what its phone has to say about them.
import ../../share/standing { ShownCrew }
import ./delivery
import ./press { Press }

pub helper outbox(crew: ShownCrew) {
  // The presses that are still being tried, oldest first.
  pub var unsent = List<Press>()

  // The last press that was given up on, which is only kept for the crew to read. The courier's
  // `in_doubt` is only kept for counting revisions, so it may be an earlier press, or outlast this.
  pub var unconfirmed: Press? = none

  live courier = delivery.courier(crew.id)

  // The screen may have shown that status since before the press, so this asks the server too.
  task confirm_by_sight {
    run while @unconfirmed is some(press) and press.matches(crew.standing)

    if await delivery.saved_crew() is some(saved) and press.matches(saved.standing) {
      @unconfirmed = none
    }
  }

  pub fn add(press: Press, read_revision: Int) {
    @unsent.push(press)
    send(press, read_revision)
  }

  // A press waits for the ones before it, so that a correction builds on what it corrects.
  action send(press: Press, read_revision: Int) {
    queue if running

    on_exit(() => { _ = @unsent.remove(0) })
    match await @courier.deliver(press, read_revision) {
      :saved => @unconfirmed = none
      :unanswered(_) => @unconfirmed = press

      // With another press waiting, the crew would be told to try again what it has corrected.
      :refused(error) => if @unsent.size == 1 { fail error }
    }
  }
}
