// How the page stays in touch with the server, and whether it has. That's kept here, and not in a
// screen, so that going between screens never restarts the count.
import notices
import tab
import web
import ../../src/account

const longest_silence = 25s
const interval = 10s

var heard_at = Clock.now()
var is_cut_off = false

// The notice alone isn't enough, since it can be dismissed.
pub live is_stale = @is_cut_off or notices.all.any(notice => notice.kind is :out_of_date)

// A device that's asleep runs no timers, so this looks at the clock again when it's shown.
task watch_for_silence {
  restart on @heard_at, tab.visible

  silence = max(Clock.now() - @heard_at, 0s)
  if silence < longest_silence { await sleep(longest_silence - silence) }
  @is_cut_off = true
}

// Every screen that needs an account has this. Following changes takes 40 seconds to notice a dead
// connection.
pub view KeepInTouch() {
  task ask_for_an_answer {
    restart on tab.visible

    await check_in()
    await at_intervals(() => await check_in())
  }
}

// The board and a crew's screen have this too, since they're left open for a whole shift.
pub view KeepWatch() {
  // Following changes rests in a hidden tab.
  task keep_fresh { await at_intervals(() => Server.refresh()) }

  // A query that the page makes by itself doesn't count as use, and the sign-in would go idle. The
  // queries report an outage or a sign-out.
  task stay_signed_in {
    await at_intervals(() => {
      _ = await web.send("/in-use", web.Request { is_unattended: false })
    })
  }
}

// Each task has its own round, so a request that hangs holds up no other.
fn at_intervals(work: fn()) {
  loop {
    await sleep(interval)
    await work()
  }
}

fn check_in() {
  _ = await hear_from_server() catch _ {}
}

fn hear_from_server() {
  _ = await Server.account.me()

  // This lets the screen catch up before it gets its color back.
  if @is_cut_off {
    Server.refresh()
    _ = await Server.account.me()
  }

  (@heard_at, @is_cut_off) = (Clock.now(), false)
}
