// The two ways that a scene spoils the signal. An outage lasts until the scene ends it, and a
// hiccup happens to one report and is over within seconds.
import test_server
import test_tabs { BrowserTab }
import server/scenarios { kill, start }

// With the last two kinds of loss the screen's queries still work, and only a save is affected.
pub type Outage = offline | server_down | requests_lost | replies_lost | saves_lost | receipts_lost

pub fn during(outage: Outage, tab: BrowserTab, scene: fn()) {
  always = test_server.every_time
  match outage {
    :offline => tab.set_network(:offline)
    :requests_lost => tab.set_network(:lost_request(always), only: "/_calls/")
    :replies_lost => tab.set_network(:lost_reply(always), only: "/_calls/")
    :saves_lost => tab.set_network(:lost_request(always))
    :receipts_lost => tab.set_network(:lost_reply(always))
    :server_down => kill()
  }

  scene()
  if outage is :server_down { start([]) } else { tab.set_network(:ok) }
}

// The time between two presses in an outage. The page's own retries end after 30 seconds, so these
// fall on both sides of that.
pub table Pause | length: Duration {
  brief         | 1s
  short         | 25s
  long          | 45s
  very_long     | 4m
}

pub type Hiccup = no_hiccup | slow_request | slow_reply | lost_request | lost_reply

pub fn set_hiccup(tab: BrowserTab, hiccup: Hiccup) {
  tab.set_network(
    match hiccup {
      :no_hiccup => :ok
      :slow_request => :late_request(1900ms)
      :slow_reply => :late_reply(1900ms)
      :lost_request => :lost_request(1)
      :lost_reply => :lost_reply(1)
    },
    only: if hiccup is :no_hiccup { "" } else { "/_calls/reports/set_status" },
  )
}
