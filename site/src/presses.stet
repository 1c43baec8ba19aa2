// A press can change what's under the pointer, so that a second one on the same spot lands on
// something that the player never aimed at. Two kinds of press do that, and are noted here.
//
// - Asking the mason scrolls other buttons to the spot. panels/answer.stet notes that press, and
//   the buttons of panels/wary.stet do nothing for one that repeats it.
// - A job uses up its + or ×, and leaves bare hill, where a double click zooms. picture/frame.stet
//   notes that press, and doesn't zoom for one that repeats it.

// A finger never comes down on quite the same pixel, and a phone may move its tap some 20 more,
// onto the nearest button.
const spot_radius = 32.0

pub table Cause | wait_ms: F64 {
  asking        | 1500.0
  job           | 500.0  // This is a little longer than the frame waits for a double click.
}

data Press { cause: Cause, click: PointerEvent }

fn Press.is_recent(self, now: PointerEvent) -> Bool {
  now.time_stamp - @click.time_stamp < @cause.wait_ms
}

fn Press.is_near(self, other: PointerEvent) -> Bool {
  (other.client_x - @click.client_x).hypot(other.client_y - @click.client_y) <= spot_radius
}

var noted = List<Press>()

// The keyboard's clicks have no spot.
pub fn is_by_pointer(click: PointerEvent) -> Bool { click.click_count > 0 }

pub fn note(cause: Cause, click: PointerEvent) {
  if not is_by_pointer(click) { return }
  @noted.retain(earlier => earlier.is_recent(click))

  // A double click is two presses in a row, so only the latest job can have begun one.
  if cause == :job { @noted.retain(earlier => earlier.cause != :job) }
  @noted.push(Press { cause, click })
}

pub fn repeats(cause: Cause, later: PointerEvent) -> Bool {
  @noted.any(first => first.cause == cause and first.is_recent(later) and first.is_near(later))
}

pub fn is_meant(click: PointerEvent) -> Bool {
  not (is_by_pointer(click) and repeats(:asking, click))
}
