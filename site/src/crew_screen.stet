// A crew's own screen, which is made for a phone in a cab.
import icons { Icon }
import locale
import ../../share/standing { ShownCrew }
import ../../src/reports { Choice, OwnCrew }
import ./layout { Shell }
import ./status_parts { Live, Since, StatusIcon, tone_of }

view CrewScreen() at "/crew" in Shell {
  live found = await Server.reports.own_crew()

  if @found is some(own) {
    <title>"{own.crew.name} is {own.crew.standing.words()}"</title>
    <div class="cab">
      <Live>
        <StatusCard own={own}/>
        <StatusButtons own={own}/>
      </Live>
    </div>
  } else {
    <title>"My crew"</title>
    <div class="empty">
      <Icon name={icons.ambulance}/>
      <h1>"You aren't on a crew yet"</h1>
      <p>"Ask a supervisor to put you on one. This screen will change as soon as they have."</p>
    </div>
  }
}

fn report(crew: ShownCrew, choice: Choice) {
  await Server.reports.set_status(crew.id, crew.revision, choice)
}

view StatusCard(own: OwnCrew) {
  live standing = own.crew.standing

  <section class="status-card {tone_of(@standing)}">
    <p class="call-sign">
      <StatusIcon standing={@standing}/>{own.crew.name}<Since at={own.crew.since}/>
    </p>
    <div role="status" class="stack">
      <h1>
        match @standing {
          :free(at) => "Free at {at.name}"
          :moving(_, to) => "Move to {to.name}"
          :returning(to) => "Go back to {to.name}"
          :busy => "Busy"
          :on_break => "On a break"
          :off_duty => "Off duty"
        }
      </h1>
      <p class="covering">{covering(own)}</p>
    </div>
    if @standing.destination() is some(post) {
      <button class="primary big" on.click={await report(own.crew, :free(post.id))}>
        <Icon name={icons.check}/>
        "We've arrived at {post.name}"
      </button>
    }
  </section>
}

fn covering(own: OwnCrew) -> Text {
  districts = if own.districts.is_empty() { "no districts" } else { locale.list(own.districts) }
  match own.crew.standing {
    :free(_) => "You're covering {districts}."
    :moving(_, _) | :returning(_) => "You'll cover {districts} once you confirm that you're there."
    :busy | :on_break | :off_duty => "You aren't counted as cover until you say that you're free."
  }
}

view StatusButtons(own: OwnCrew) {
  live standing = own.crew.standing

  <div class="choices">
    <button class="big" aria-pressed={@standing is :busy} on.click={await report(own.crew, :busy)}>
      <Icon name={icons.siren}/>
      "We're busy"
    </button>
    <button
      class="big"
      aria-pressed={@standing is :on_break}
      on.click={await report(own.crew, :on_break)}
    >
      <Icon name={icons.coffee}/>
      "We're on a break"
    </button>
  </div>
  <h2>"We're free at"</h2>
  if own.posts.is_empty() {
    <p class="muted">"A supervisor hasn't listed any posts yet."</p>
  }
  <div class="choices">
    for post in own.posts {
      <button
        class="big"
        aria-label="We're free at {post.name}"
        aria-pressed={@standing == :free(post)}
        on.click={await report(own.crew, :free(post.id))}
      >
        {post.name}
      </button>
    }
  </div>
  if @standing is not :off_duty {
    <button class="ghost" on.click={await report(own.crew, :off_duty)}>
      <Icon name={icons.moon}/>
      "Go off duty"
    </button>
  }
}
