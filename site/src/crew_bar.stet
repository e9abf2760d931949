// The bar above a crew's buttons. All that the phone has to say goes here, where it moves and hides
// none of them.
import notices { Notice, Notices }
import ../../share/standing { ShownCrew }
import ./contact
import ./press { Press }
import ./status_parts { Since, StaleWarning, StatusIcon, tone_of }

pub view CrewBar(crew: ShownCrew, unsent: [Press], unconfirmed: Press?) {
  // Stet follows up a call that had no answer, without saying which press it means.
  task drop_follow_ups {
    restart on notices.all

    is_named = not unsent.is_empty() or unconfirmed is not none
    for notice in notices.all {
      is_doubt = notice.kind is :uncertain and is_named and not notice.is_page_out_of_date
      if is_doubt or notice.kind is (:saved | :saved_but_out_of_date) { notice.choose(:dismiss) }
    }
  }

  <header class="bar">
    <p class="call-sign {tone_of(crew.standing)}" class.stale={contact.is_stale}>
      <StatusIcon standing={crew.standing}/><span>{crew.name}</span><Since at={crew.since}/>
    </p>
    <div class="messages">
      if not unsent.is_empty() { <Unsent presses={unsent}/> }
      if unconfirmed is some(press) {
        <p class="alert warning" role="alert">
          <strong>"“{press.words()}” wasn't confirmed. Check, and press again."</strong>
        </p>
      }

      // Stet would otherwise draw its notices over the lowest buttons.
      <Notices>
        view show(notice) { <Message notice={notice}/> }
      </Notices>
      <Notices status>
        view show(notice) { <Message notice={notice}/> }
      </Notices>
      <StaleWarning/>
    </div>
  </header>
}

view Message(notice: Notice) {
  // The bar says these in its own words.
  if notice.kind is (:waiting | :out_of_date) and not notice.is_page_out_of_date {
    <p class="sr-only">{notice.text}</p>
  } else {
    <p class="alert warning notice"><span>{notice.text}</span><notices.Buttons notice={notice}/></p>
  }
}

view Unsent(presses: [Press]) {
  <div class="alert warning unsent" role="status">
    <strong>"Not sent yet: {in_turn(presses)}"</strong>
    <p>"Still trying. Keep this screen open."</p>
  </div>
}

fn in_turn(presses: [Press]) -> Text {
  var words = presses.map(press => press.words())
  words.dedup()
  words.join(", then ")
}
