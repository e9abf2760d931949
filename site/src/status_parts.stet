// What the board and a crew's screen share.
import icons { Icon }
import notices
import web
import widgets/relative_time { RelativeTime }
import ../../share/standing { Standing }
import ../../src/account

// The class that gives a status its color.
pub table tone_of(standing: Standing) -> Literal {
  :free(_)                       => "is-free"
  :moving(_, _) or :returning(_) => "is-moving"
  :busy                          => "is-busy"
  :on_break or :off_duty         => "is-resting"
}

pub view StatusIcon(standing: Standing) {
  match standing {
    :free(_) => <Icon name={icons.map_pin}/>
    :moving(_, _) | :returning(_) => <Icon name={icons.navigation}/>
    :busy => <Icon name={icons.siren}/>
    :on_break => <Icon name={icons.coffee}/>
    :off_duty => <Icon name={icons.moon}/>
  }
}

pub view Since(at: Moment?) {
  if at is some(moment) { <RelativeTime at={moment} is_past={true}/> }
}

// Keeps a screen fresh, and notices when the server is out of reach.
pub helper watch_server() {
  // The notice alone isn't enough, since it can be dismissed.
  var is_cut_off = false
  var answers = 0
  pub live is_stale = @is_cut_off or notices.all.any(notice => notice.kind is :out_of_date)

  // Following changes rests in a hidden tab, and takes 40 seconds to notice a dead connection.
  task keep_fresh {
    loop {
      await sleep(10s)
      Server.refresh()
      _ = await Server.account.me() catch _ { continue }
      @answers += 1
    }
  }

  task watch_for_silence {
    restart on @answers

    @is_cut_off = false
    await sleep(25s)
    @is_cut_off = true
  }
}

// A screen that's stale shows this, and gives the class `stale` to whatever would mislead.
pub view StaleWarning() {
  <p class="alert danger" role="alert">
    "This screen may be out of date. Use the radio until it's back."
  </p>
}

// Keeps the sign-in from going idle, for as long as it's awaited. A query won't do, since one that
// the page makes by itself doesn't count as use. The queries report an outage or a sign-out.
pub fn stay_signed_in() {
  loop {
    await sleep(10s)
    _ = await web.send("/in-use", web.Request { is_unattended: false })
  }
}
