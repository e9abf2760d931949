// Whether the page is in touch with the server. That's kept here, and not in a screen, so that
// going between screens never restarts the count.
import notices
import tab
import ../../src/account

const longest_silence = 25s

var heard_at = Clock.now()
var is_cut_off = false

// The notice alone isn't enough, since it can be dismissed.
pub live is_stale = @is_cut_off or notices.all.any(notice => notice.kind is :out_of_date)

// A device that's asleep runs no timers, so this looks at the clock again when it's shown.
task watch_for_silence {
  restart on @heard_at, tab.visible

  silence = max(Clock.now() - @heard_at, 0s)
  if silence < longest_silence { await sleep(longest_silence - silence) }
  @is_cut_off = true
}

// Asks for an answer every so often, for as long as it's awaited. Following changes takes 40
// seconds to notice a dead connection.
pub fn keep_in_touch() {
  loop {
    _ = await hear_from_server() catch _ {}
    await sleep(10s)
  }
}

fn hear_from_server() {
  _ = await Server.account.me()

  // This lets the screen catch up before it gets its color back.
  if @is_cut_off {
    Server.refresh()
    _ = await Server.account.me()
  }

  (@heard_at, @is_cut_off) = (Clock.now(), false)
}

// Keeps a screen fresh for as long as it's awaited, since following changes rests in a hidden tab.
pub fn keep_fresh() {
  loop {
    await sleep(10s)
    Server.refresh()
  }
}
