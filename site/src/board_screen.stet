// The dispatcher's board.
import icons { Icon }
import ../../src/account
import ../../src/board { Board }
import ../../src/history
import ../../src/moves
import ../../src/plans { Plan }
import ./board_crews { CrewPanel }
import ./board_districts { DistrictGroups }
import ./board_moves { Suggestions }
import ./contact
import ./layout { Shell }
import ./log_screen { LatestLines }
import ./move_dialogs { OptionsDialog, RequestDialog }
import ./status_parts { Live }

view BoardScreen() at "/board" in Shell {
  live me = await Server.account.me()
  live shown = await Server.board.current()
  live unstaffed = await Server.board.unstaffed()
  live suggested = await Server.moves.suggestions()
  live latest = await Server.history.latest()
  var choosing_for: Text? = none  // a crew's id

  // This is a copy, so what the dispatcher confirms stays the same while the board changes behind
  // it.
  var picked: Plan? = none

  <contact.KeepWatch/>
  if @shown.districts.is_empty() or @shown.posts.is_empty() or @shown.crews.is_empty() {
    <Live><NotSetUp may_supervise={@me.may_supervise}/></Live>
  } else {
    <title>{headline(@shown)}</title>
    <Live>
      <Summary shown={@shown}/>
      <div class="board">
        <div class="stack districts">
          <DistrictGroups districts={@shown.districts} in_transit={@shown.arrivals}/>
        </div>
        <div class="advice">
          <Suggestions advice={@suggested} shown={@shown} on.pick={@picked = value}/>
        </div>
        <div class="roll">
          <CrewPanel shown={@shown} unstaffed={@unstaffed} on.move={@choosing_for = value}/>
        </div>
        <div class="news"><LatestLines lines={@latest}/></div>
      </div>
    </Live>
  }
  if @shown.crews.first_where(it => it.id == @choosing_for) is some(crew) {
    <OptionsDialog
      crew={crew}
      on.pick={(@picked, @choosing_for) = (value, none)}
      on.close={@choosing_for = none}
    />
  }
  if @picked is some(plan) {
    <RequestDialog
      plan={plan}
      has_just_moved={@shown.just_moved.has(plan.crew_id)}
      on.close={@picked = none}
    />
  }
}

fn headline(shown: Board) -> Text {
  uncovered = shown.districts.count(district => district.level is :uncovered)
  match uncovered {
    0 => "Every district is covered"
    1 => "1 district has no free crew"
    else => "{uncovered} districts have no free crew"
  }
}

fn outlook(uncovered: Int) -> Text {
  if uncovered == 0 {
    return "Once all the expected crews arrive, every district will be covered."
  }

  districts = uncovered.with_noun("district", "districts")
  "Once all the expected crews arrive, {districts} will still have no free crew."
}

view Summary(shown: Board) {
  live covered = shown.districts.count(district => district.level is not :uncovered)
  live free = shown.crews.count(crew => crew.standing is :free(_))
  live on_duty = shown.crews.count(crew => crew.standing is not :off_duty)

  <header class="summary">
    <hgroup>
      <h1 aria-live="polite">{headline(shown)}</h1>
      if shown.uncovered_later is some(count) { <p class="outlook">{outlook(count)}</p> }
      <p>
        "Districts covered: {@covered} of {shown.districts.size}. Crews free: {@free} of {@on_duty} on duty."
      </p>
    </hgroup>
    <div class="strip" aria-hidden="true">
      for district in shown.districts.sorted_by(it => Int(it.level)) {
        <span class="level-{district.level.name}"></span>
      }
    </div>
  </header>
}

view NotSetUp(may_supervise: Bool) {
  <div class="empty">
    <Icon name={icons.map}/>
    <h1>"The board isn't set up yet"</h1>
    <p>"It needs at least one district, one standby post and one crew."</p>
    if may_supervise {
      <a class="button primary" href="/setup">"Set it up"</a>
    } else {
      <p>"A supervisor can list them."</p>
    }
  </div>
}
