// The frame that the hill is zoomed in, which moves to whatever the player is asked to look at.
import page { Rect }
import extra/gestures { Motion }
import extra/zoomable { Zoomable }
import extra/zoomable/zoom { Extent, Zoom }
import ../presses

const most_zoom = 3.0

var zoomed = Zoom()
var zoomed_before_press = Zoom()

pub view Frame(children: view()) {
  <Zoomable label="The hillside" most={most_zoom} zoom={edit @zoomed}>children()</Zoomable>
}

// The scene passes each press here before Zoomable hears it. If the first half of a double click
// did a job, the second goes no further.
pub fn intercept(press: PointerEvent) {
  @zoomed_before_press = @zoomed
  if presses.repeats(:job, press) { press.stop_propagation() }
}

// A target calls this as it's clicked, so that a job never zooms, whichever half of a double click
// it is. If the first half just missed the +, Zoomable has zoomed by now, and that's put back.
pub fn hold_still(job_click: PointerEvent) {
  presses.note(:job, job_click)
  if presses.is_by_pointer(job_click) { @zoomed = @zoomed_before_press }
}

pub fn show_all() { @zoomed = Zoom() }

// Brings a + or × that has taken the focus toward the middle, unless it's in plain sight.
pub fn reveal_target(id: Str) {
  if @zoomed.scale == 1.0 { return }

  // A pointer gives it the focus too, but the hill mustn't move from under that.
  target = page.rect("#{id}:focus-visible") else return
  frame = page.rect(".stage") else panic("the hill is on the stage")

  // Zoomable draws its buttons over a corner of the hill, where they can cover a target.
  buttons = page.rect(".zoomable-buttons") else panic("the frame has buttons")
  if is_within(target, frame) and not target.overlaps(buttons) { return }
  pan_toward_middle(target, frame)

  // The browser scrolls the page to where it was before.
  Window.scroll_into_view(id)
}

// A Zoom can't be told to show a point, except by a gesture. So this makes the drag that would
// bring the target to the middle, which stops at the hill's edge, as a player's would.
fn pan_toward_middle(target: Rect, frame: Rect) {
  dx = frame.x - target.x + (frame.width - target.width) / 2.0
  dy = frame.y - target.y + (frame.height - target.height) / 2.0

  // An Extent is the frame's size and then the unzoomed picture's, and the hill just fills its
  // frame.
  (across, down) = (Extent(frame.width, frame.width), Extent(frame.height, frame.height))

  // Where a drag ends only matters if it zooms too.
  @zoomed.follow(Motion { x: 0.0, y: 0.0, dx, dy }, across, down, most_zoom)
}

fn is_within(inner: Rect, outer: Rect) -> Bool {
  outer.x <= inner.x
    and inner.x + inner.width <= outer.x + outer.width
    and outer.y <= inner.y
    and inner.y + inner.height <= outer.y + outer.height
}
