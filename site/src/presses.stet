// Tells a second press on one spot, which may land on something unseen, from a press that's meant.

// A finger never comes down on quite the same pixel, and a phone may move its tap some 20 more,
// onto the nearest button.
const spot_radius = 32.0
const mason_wait_ms = 1500.0

// Whether `later` is on the same spot of the window as `first`, and less than `ms` after it.
pub fn repeats(first: PointerEvent, later: PointerEvent, ms: F64) -> Bool {
  distance = (later.client_x - first.client_x).hypot(later.client_y - first.client_y)
  distance <= spot_radius and later.time_stamp - first.time_stamp < ms
}

// The keyboard's clicks have no spot.
pub fn is_by_pointer(click: PointerEvent) -> Bool { click.click_count > 0 }

// The latest clicks that asked for the mason's answer, which scrolls other buttons to their spots.
var askings = List<PointerEvent>()

pub fn note_asking(click: PointerEvent) {
  @askings.retain(earlier => click.time_stamp - earlier.time_stamp < mason_wait_ms)
  if is_by_pointer(click) { @askings.push(click) }
}

pub fn is_meant(click: PointerEvent) -> Bool {
  not (is_by_pointer(click) and @askings.any(asking => repeats(asking, click, mason_wait_ms)))
}
