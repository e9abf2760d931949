// The bar above a crew's buttons. All that the phone has to say goes here, where it moves and hides
// none of them.
import ../../share/standing { ShownCrew }
import ./contact
import ./crew_notices { CrewNotices }
import ./press { Press }
import ./status_parts { Since, StaleWarning, StatusIcon, tone_of }

pub view CrewBar(crew: ShownCrew, unsent: [Press], unconfirmed: Press?) {
  <header class="bar">
    <p class="call-sign {tone_of(crew.standing)}" class.stale={contact.is_stale}>
      <StatusIcon standing={crew.standing}/><span>{crew.name}</span><Since at={crew.since}/>
    </p>
    <div class="messages">
      if not unsent.is_empty() { <Unsent presses={unsent}/> }
      if unconfirmed is some(press) {
        <p class="alert warning" role="alert">
          <strong>"“{press.words()}” wasn't confirmed. Check, and press again."</strong>
        </p>
      }
      <CrewNotices is_a_press_named={not unsent.is_empty() or unconfirmed is not none}/>
      <StaleWarning/>
    </div>
  </header>
}

view Unsent(presses: [Press]) {
  <div class="alert warning unsent" role="status">
    <strong>"Not sent yet: {in_turn(presses)}"</strong>
    <p>"Still trying. Keep this screen open."</p>
  </div>
}

fn in_turn(presses: [Press]) -> Text {
  var words = presses.map(press => press.words())
  words.dedup()
  words.join(", then ")
}
