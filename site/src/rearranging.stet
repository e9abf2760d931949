// Notices when a supervisor's change may have moved or renamed the buttons on a crew's screen.
import ../../src/reports { OwnCrew }
import ../../src/roles { Role }

// How long news has to be on a crew's screen before a press can have been meant for it.
pub const reading_time = 1500ms

// The role decides which links are in the header, above the buttons.
pub helper watch(own: OwnCrew?, role: Role) {
  var last_drawn = (own, role)
  pub live is_recent = wait_for_reading.running

  task compare {
    restart on own, role

    if is_rearranged(@last_drawn.0, own) or @last_drawn.1 != role { wait_for_reading() }
    @last_drawn = (own, role)
  }

  action wait_for_reading() {
    restart if running

    await sleep(reading_time)
  }
}

// The districts also change when the crew changes post, which isn't a supervisor's doing.
fn is_rearranged(earlier: OwnCrew?, later: OwnCrew?) -> Bool {
  (some(was), some(now)) = (earlier, later) else return true
  was.posts != now.posts
    or was.crew.id != now.crew.id
    or was.crew.name != now.crew.name
    or (was.districts != now.districts and was.crew.standing.post() == now.crew.standing.post())
}
