// A crew's own screen, which is made for a phone in a cab.
import calls
import icons { Icon }
import locale
import ../../src/account
import ../../src/reports { OwnCrew }
import ./contact
import ./crew_bar { CrewBar }
import ./crew_notices
import ./layout { Shell }
import ./press { Press }
import ./reading
import ./sending
import ./status_parts { Live, tone_of }

view CrewScreen() at "/crew" in Shell {
  live me = await Server.account.me()
  live found = await Server.reports.own_crew()
  live rearrangement = reading.rearrangements(@found, @me.role)

  <contact.KeepWatch/>
  if @found is some(own) {
    <title>"{own.crew.name} is {own.crew.standing.words()}"</title>
    <Cab own={own} is_rearranged={@rearrangement.is_unread} key={own.crew.id}/>
  } else {
    <title>"My crew"</title>
    <Live>
      <div class="empty">
        <Icon name={icons.ambulance}/>
        <h1>"You aren't on a crew yet"</h1>
        <p>"Ask a supervisor to put you on one. This screen will change as soon as they have."</p>
      </div>
    </Live>
  }
}

view Cab(own: OwnCrew, is_rearranged: Bool) {
  live outbox = sending.outbox(own.crew)
  live news = reading.status_news(own.crew)

  // A crew in transit has a new revision only when it's sent or called back.
  task bring_move_into_view {
    run while own.crew.standing.destination() is not none
    restart on own.crew.revision

    Window.scroll("html", 0, 0)
  }

  fn report(press: Press) {
    if is_rearranged and press is not :busy {
      fail calls.invalid(
        "That wasn't saved, because a supervisor has just changed this screen. Check, and try again."
      )
    }

    crew_notices.dismiss_refusals()
    @outbox.add(press, @news.read_revision)
  }

  <div class="cab" class.sending={not @outbox.unsent.is_empty()}>
    <CrewBar crew={own.crew} unsent={@outbox.unsent} unconfirmed={@outbox.unconfirmed}/>
    <div class="stack" class.stale={contact.is_stale}>
      <StatusCard own={own} on.report={report(value)}/>
      <StatusButtons own={own} on.report={report(value)}/>
    </div>
  </div>
}

view StatusCard(own: OwnCrew, on.report: Press) {
  live standing = own.crew.standing

  <section class="status-card {tone_of(@standing)}">
    <div role="status">
      <h1 class.long={@standing.post() is some(post) and post.name.char_count() > 16}>
        match @standing {
          :free(at) => "Free at {at.name}"
          :moving(_, to) => "Move to {to.name}"
          :returning(to) => "Go back to {to.name}"
          :busy => "Busy"
          :on_break => "On a break"
          :off_duty => "Off duty"
        }
      </h1>
      <p class="covering">{covering(own)}</p>
    </div>
    if @standing.destination() is some(post) {
      <button class="primary big" on.click={on.report(:free(post))}>
        <Icon name={icons.check}/>
        "We've arrived at {post.name}"
      </button>
    }
  </section>
}

fn covering(own: OwnCrew) -> Text {
  districts = if own.districts.is_empty() { "no districts" } else { locale.list(own.districts) }
  match own.crew.standing {
    :free(_) => "You're covering {districts}."
    :moving(_, _) | :returning(_) => "You'll cover {districts} once you confirm that you're there."
    :busy | :on_break | :off_duty => "You aren't counted as cover until you say that you're free."
  }
}

view StatusButtons(own: OwnCrew, on.report: Press) {
  live standing = own.crew.standing

  <div class="choices">
    <BusyButton is_busy={@standing is :busy} on.press={on.report(:busy)}/>
    <button class="big" aria-pressed={@standing is :on_break} on.click={on.report(:on_break)}>
      <Icon name={icons.coffee}/>
      "We're on a break"
    </button>
  </div>
  <h2>"We're free at"</h2>
  if own.posts.is_empty() {
    <p class="muted">"A supervisor hasn't listed any posts yet."</p>
  }
  <div class="choices">
    for post in own.posts {
      <button
        class="big"
        aria-label="We're free at {post.name}"
        aria-pressed={@standing == :free(post)}
        on.click={on.report(:free(post))}
      >
        {post.name}
      </button>
    }
  </div>
  <button class="ghost" class.gone={@standing is :off_duty} on.click={on.report(:off_duty)}>
    <Icon name={icons.moon}/>
    "Go off duty"
  </button>
}

// A crew can always say that it's busy, so a tap on this counts even if Stet drops its click.
view BusyButton(is_busy: Bool, on.press) {
  action press_if_dropped() {
    restart if running

    if await crew_notices.recover_dropped_click() { on.press() }
  }

  <button
    class="big"
    aria-pressed={is_busy}
    on.pointerup={press_if_dropped()}
    on.click={
      press_if_dropped.stop()
      on.press()
    }
  >
    <Icon name={icons.siren}/>
    "We're busy"
  </button>
}
