// A crew's phone: what its buttons and its bar say, and where a finger finds them.
import test_tabs { BoundingBox, BrowserTab, css, open_blank_tab }
import server/scenarios { TestClient, wait }
import ./fixture { Word }

pub const warning = "This screen may be out of date. Use the radio until it's back."

pub table button_for(word: Word) -> Str {
  :depot    => "We're free at Depot"
  :ford     => "We're free at Ford"
  :busy     => "We're busy"
  :on_break => "We're on a break"
  :off_duty => "Go off duty"
}

pub fn unsent(cab: BrowserTab) -> List<Text> { cab.texts(css(".unsent strong")) }

pub fn has_nothing_to_say(cab: BrowserTab) -> Bool { cab.texts(css(".messages")) == [""] }

// ## Where things are

// A touch screen has larger text than a narrow window does.
pub fn phone_of(member: TestClient, height: Int = 800) -> BrowserTab {
  member.open_tab("/account", browser: "phone").close()  // This signs the browser in.
  cab = open_blank_tab(browser: "phone")
  cab.add_touch_screen()
  cab.resize(390, height)
  cab.visit("/crew")
  cab
}

const crew_buttons = ".cab button:not([role=alert] *)"

pub fn buttons(cab: BrowserTab) -> List<BoundingBox> { cab.bounding_boxes(css(crew_buttons)) }

pub fn labels(cab: BrowserTab) -> List<Text> { cab.texts(css(crew_buttons)) }

// This goes by their middles, since a button shrinks a little as it's pressed.
pub fn are_still_at(cab: BrowserTab, places: [BoundingBox]) -> Bool {
  buttons(cab).map(middle) == places.map(middle)
}

fn middle(place: BoundingBox) -> (F64, F64) {
  ((place.x + place.width / 2.0).round(), (place.y + place.height / 2.0).round())
}

// Taps whatever is now at the middle of `place`, or that many pixels from it.
pub fn tap_at(cab: BrowserTab, place: BoundingBox, right: F64 = 0.0, down: F64 = 0.0) {
  (page, (x, y)) = (cab.bounding_box(css("html")), middle(place))
  cab.finger_down(css("html"), x + right - page.x, y + down - page.y)
  cab.finger_up()
}

pub fn scroll(cab: BrowserTab, distance: F64) {
  cab.scroll_by(css("html"), 0.0, distance)
  wait(500ms)
}

// All that the phone is saying, in its own words or in Stet's, apart from the crew's status.
pub fn messages(cab: BrowserTab) -> List<BoundingBox> {
  message = css(":is([role=alert], [role=status]):not(.status-card *)")
  if cab.texts(message).is_empty() { return [] }
  cab.bounding_boxes(message).filter(it => it.height > 1.0)  // The rest are for a screen reader.
}

// How far down the screen the bars reach. Buttons scroll under them.
pub fn bars_bottom(cab: BrowserTab) -> F64 {
  cab.bounding_boxes(css("header")).map(bar => bar.y + bar.height).max() else panic("it has a bar")
}

// No message is over any part of these places that would otherwise show.
pub fn is_clear(cab: BrowserTab, places: [BoundingBox]) -> Bool {
  top = bars_bottom(cab)
  messages(cab).all(it => it.y + it.height <= top or not places.any(place => place.overlaps(it)))
}
