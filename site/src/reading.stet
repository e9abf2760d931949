// News can change or move a button under a finger that's on its way down, so a crew gets time to
// read it. There are two kinds, and the time stops in a hidden screen for only the first.
import tab
import ../../share/standing { ShownCrew }
import ../../src/reports { OwnCrew }
import ../../src/roles { Role }

// How long news has to be on a crew's screen before a press can have been meant for it.
const reading_time = 1500ms

// A report, a request or a call-back. A press carries the latest revision that the person can know
// of, which isn't always the one that's drawn.
pub helper status_news(crew: ShownCrew) {
  pub var read_revision = crew.revision

  task wait_only_while_showing {
    run while tab.visible
    restart on crew.revision

    await sleep(reading_time)
    @read_revision = crew.revision
  }
}

// A supervisor's change that may have moved or renamed the buttons. The role decides which links
// are in the header, above them.
pub helper rearrangements(own: OwnCrew?, role: Role) {
  var last_drawn = (own, role)
  pub live is_unread = wait_even_while_hidden.running

  task compare {
    restart on own, role

    if is_rearranged(@last_drawn.0, own) or @last_drawn.1 != role { wait_even_while_hidden() }
    @last_drawn = (own, role)
  }

  action wait_even_while_hidden() {
    restart if running

    await sleep(reading_time)
  }
}

// The districts also change when the crew changes post, which isn't a supervisor's doing.
fn is_rearranged(earlier: OwnCrew?, later: OwnCrew?) -> Bool {
  (some(was), some(now)) = (earlier, later) else return true
  was.posts != now.posts
    or was.crew.id != now.crew.id
    or was.crew.name != now.crew.name
    or (was.districts != now.districts and was.crew.standing.post() == now.crew.standing.post())
}
