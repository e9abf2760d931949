// The board's crews: those on the move first, and then those that are free.
import icons { Icon }
import widgets/dialog
import widgets/menus
import ../../share/standing { Place, ShownCrew, Standing }
import ../../src/board { Board, CrewInTransit }
import ../../src/moves
import ../../src/reports { Choice }
import ./board_districts { due_time }
import ./plan_parts { JustMoved }
import ./status_parts { Since, StatusIcon, tone_of }

pub view CrewPanel(shown: Board, unstaffed: [Text], on.move: Text) {
  live empty_posts =
    shown.posts.filter(post => not shown.crews.any(crew => crew.standing == :free(post)))

  <section class="group" aria-label="Crews">
    <h2>"Crews"</h2>
    <ul class="crews">
      for crew in shown.crews.sorted_by(crew => position(crew.standing)) {
        <CrewRow
          crew={crew}
          transit={shown.arrivals.first_where(it => it.crew_id == crew.id)}
          has_just_moved={shown.just_moved.has(crew.id)}
          is_unstaffed={unstaffed.has(crew.id)}
          on.move={on.move(crew.id)}
        />
      }
    </ul>
    if not @empty_posts.is_empty() {
      <p class="muted empty-posts">
        "Posts with no free crew: {@empty_posts.map(post => post.name).join(", ")}"
      </p>
    }
  </section>
}

table position(standing: Standing) -> Int {
  :moving(_, _) or :returning(_) => 0
  :free(_)                       => 1
  :on_break                      => 2
  :busy                          => 3
  :off_duty                      => 4
}

view CrewRow(
  crew: ShownCrew,
  transit: CrewInTransit?,
  has_just_moved: Bool,
  is_unstaffed: Bool,
  on.move,
) {
  <li class="crew {tone_of(crew.standing)}">
    <span class="symbol"><StatusIcon standing={crew.standing}/></span>
    <div>
      <strong>{crew.name}</strong>
      <Since at={crew.since}/>
      <p class="standing">{capitalized(crew.standing.words())}</p>
      if transit is some(it) {
        <p class="due">
          if it.is_overdue {
            <span class="badge warning">"Overdue"</span>
          } else {
            "Due at {due_time(it)}"
          }
        </p>
      }
      if has_just_moved { <JustMoved/> }
      if is_unstaffed and crew.standing is not :off_duty {
        <span class="badge warning">"Nobody is on this crew"</span>
      }
    </div>
    match crew.standing {
      :free(_) => <button class="small" aria-label="Move {crew.name}" on.click={on.move()}>
        "Move"
      </button>
      :moving(from, _) => <button
        class="small"
        aria-label="Call back {crew.name}"
        on.click={call_back(crew, from)}
      >
        "Call back"
      </button>
      else => {}
    }
    <menus.Menu
      class="ghost icon"
      aria-label="More for {crew.name}"
      disabled={crew.standing is :off_duty}
    >
      view label() { <Icon name={icons.ellipsis}/> }
      <menus.MenuItem disabled={crew.standing is :busy} on.click={mark(crew, :busy, "busy")}>
        "Mark as busy"
      </menus.MenuItem>
      <menus.MenuItem on.click={mark(crew, :off_duty, "off duty")}>
        "Mark as off duty"
      </menus.MenuItem>
    </menus.Menu>
  </li>
}

// Each status begins with an English word, so its first byte is a whole letter.
fn capitalized(words: Str) -> Text { "{words[..1].upper_ascii()}{words[1..]}" }

action call_back(crew: ShownCrew, from: Place) {
  overlap if running

  detail = "It will cover nothing until it confirms that it's there."
  if await dialog.confirm("Call {crew.name} back to {from.name}?", detail, accept: "Call it back") {
    await Server.moves.call_back(crew.id, crew.revision)
  }
}

// This is for a crew that calls in by radio, or has gone home without saying so.
action mark(crew: ShownCrew, choice: Choice, words: Text) {
  overlap if running

  // The mark replaces this status, which may have changed as the dispatcher chose it.
  standing = crew.standing.words()
  detail = "It's {standing}. It will cover nothing until the crew itself says that it's free."
  if await dialog.confirm("Mark {crew.name} as {words}?", detail, accept: "Mark it") {
    await Server.reports.set_status(crew.id, crew.revision, choice)
  }
}
