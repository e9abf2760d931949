// What a crew sees of Stet's own notices. No other file hides or dismisses one.
import notices { Kind, Notice, Notices }

type Treatment =
  | shown

  // The bar says this in its own words, so it's only for a screen reader.
  | read_out

  // Stet follows up a call that had no answer, without saying which press it means. The status card
  // shows what was saved, and the bar names the presses that may not have been.
  | dismissed
  | dismissed_if_a_press_is_named

  // Stet keeps a refusal that came late, which would go on asking for the earlier press.
  | dismissed_at_next_press

  // Stet drops a click, with a notice, where news has only just taken another button's place, as
  // when a request scrolls the screen. A crew can always say that it's busy, so that one counts.
  | dismissed_if_busy_was_tapped

// A page that's out of date needs a reload, which the bar has no words for.
table treatment_for(kind: Kind, is_page_out_of_date: Bool) -> Treatment {
  :waiting or :out_of_date         | false => :read_out
  :saved or :saved_but_out_of_date | _     => :dismissed
  :uncertain                       | false => :dismissed_if_a_press_is_named
  :invalid                         | _     => :dismissed_at_next_press
  :unsaved_work                    | _     => :dismissed_if_busy_was_tapped
  _                                | _     => :shown
}

fn treatment_of(notice: Notice) -> Treatment {
  treatment_for(notice.kind, notice.is_page_out_of_date)
}

fn dismiss(treatment: Treatment) {
  for notice in notices.all {
    if treatment_of(notice) == treatment { notice.choose(:dismiss) }
  }
}

// Stet would otherwise draw its notices over the lowest buttons.
pub view CrewNotices(is_a_press_named: Bool) {
  task dismiss_follow_ups {
    restart on notices.all

    dismiss(:dismissed)
    if is_a_press_named { dismiss(:dismissed_if_a_press_is_named) }
  }

  <Notices>
    view show(notice) { <Message notice={notice}/> }
  </Notices>
  <Notices status>
    view show(notice) { <Message notice={notice}/> }
  </Notices>
}

view Message(notice: Notice) {
  if treatment_of(notice) is :read_out {
    <p class="sr-only">{notice.text}</p>
  } else {
    <p class="alert warning notice"><span>{notice.text}</span><notices.Buttons notice={notice}/></p>
  }
}

pub fn dismiss_refusals() { dismiss(:dismissed_at_next_press) }

// A click comes just after the finger lifts, and Stet's notice just after that, though Stet doesn't
// say how soon. This is long enough for both on a slow phone, and too short for the finger to have
// tapped another button, whose notice would look the same.
const dropped_click_wait = 200ms

// Await this as a finger lifts from "We're busy". If Stet drops the click, this dismisses the
// notice and returns true.
pub fn recover_dropped_click() -> Bool {
  earlier = notices.all
  await sleep(dropped_click_wait)
  dropped = notices.all.first_where(
    it => treatment_of(it) is :dismissed_if_busy_was_tapped and not earlier.has(it)
  ) else return false
  dropped.choose(:dismiss)
  true
}
