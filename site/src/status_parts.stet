// What the board and a crew's screen share.
import icons { Icon }
import widgets/relative_time { RelativeTime }
import ../../share/standing { Standing }
import ./contact

// The class that gives a status its color.
pub table tone_of(standing: Standing) -> Literal {
  :free(_)                       => "is-free"
  :moving(_, _) or :returning(_) => "is-moving"
  :busy                          => "is-busy"
  :on_break or :off_duty         => "is-resting"
}

pub view StatusIcon(standing: Standing) {
  match standing {
    :free(_) => <Icon name={icons.map_pin}/>
    :moving(_, _) | :returning(_) => <Icon name={icons.navigation}/>
    :busy => <Icon name={icons.siren}/>
    :on_break => <Icon name={icons.coffee}/>
    :off_duty => <Icon name={icons.moon}/>
  }
}

pub view Since(at: Moment?) {
  if at is some(moment) { <RelativeTime at={moment} is_past={true}/> }
}

// Goes around what would mislead if it were old. It fades that, and says why, when the server is
// out of reach.
pub view Live(children: view()) {
  <StaleWarning/>
  <div class="stack" class.stale={contact.is_stale}>children()</div>
}

pub view StaleWarning() {
  if contact.is_stale {
    <p class="alert danger" role="alert">
      "This screen may be out of date. Use the radio until it's back."
    </p>
  }
}
