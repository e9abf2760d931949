// A crew's phone as a finger meets it, for the scenes that depend on where things are.
import test_tabs { BoundingBox, BrowserTab, css }
import server/scenarios { TestClient }

pub const warning = "This screen may be out of date. Use the radio until it's back."

pub fn phone_of(member: TestClient, height: Int = 800) -> BrowserTab {
  cab = member.open_tab("/crew")
  cab.resize(390, height)
  cab
}

pub fn buttons(cab: BrowserTab) -> List<BoundingBox> { cab.bounding_boxes(css(".cab button")) }

// Taps whatever is now at the middle of `place`, or that many pixels from it.
pub fn tap_at(cab: BrowserTab, place: BoundingBox, right: F64 = 0.0, down: F64 = 0.0) {
  page = cab.bounding_box(css("html"))
  x = place.x + place.width / 2.0 + right
  y = place.y + place.height / 2.0 + down
  cab.finger_down(css("html"), x - page.x, y - page.y)
  cab.finger_up()
}
