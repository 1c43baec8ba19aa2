// The frame that the hill is zoomed in, which moves to whatever the player is asked to look at.
import page { Rect }
import extra/gestures { Motion }
import extra/zoomable { Zoomable }
import extra/zoomable/zoom { Extent, Zoom }
import ../presses

const most_zoom = 3.0

// This is a little longer than the frame waits for the second half of a double click.
const double_click_ms = 500.0

var zoomed = Zoom()
var zoomed_at_press = Zoom()
var job_click: PointerEvent? = none

pub view Frame(children: view()) {
  <Zoomable label="The hillside" most={most_zoom} zoom={edit @zoomed}>children()</Zoomable>
}

pub fn show_all() { @zoomed = Zoom() }

// Drags a + or × that has taken the focus toward the middle, unless it's in plain sight.
pub fn reveal_target(id: Str) {
  if @zoomed.scale == 1.0 { return }

  // A pointer gives it the focus too, but the hill mustn't move from under that.
  target = page.rect("#{id}:focus-visible") else return
  frame = page.rect(".stage") else panic("the hill is on the stage")
  buttons = page.rect(":has(> [aria-label='Zoom in'])") else panic("the frame has buttons")
  if is_within(target, frame) and not target.overlaps(buttons) { return }
  dx = frame.x - target.x + (frame.width - target.width) / 2.0
  dy = frame.y - target.y + (frame.height - target.height) / 2.0
  (across, down) = (Extent(frame.width, frame.width), Extent(frame.height, frame.height))
  @zoomed.follow(Motion { x: 0.0, y: 0.0, dx, dy }, across, down, most_zoom)

  // The browser scrolls the page to where it was before.
  Window.scroll_into_view(id)
}

fn is_within(inner: Rect, outer: Rect) -> Bool {
  outer.x <= inner.x
    and inner.x + inner.width <= outer.x + outer.width
    and outer.y <= inner.y
    and inner.y + inner.height <= outer.y + outer.height
}

// A + is gone by the second half of a double click on it, so the frame is kept from hearing that.
pub fn note_press(event: PointerEvent) {
  @zoomed_at_press = @zoomed
  if @job_click is some(first) and presses.repeats(first, event, double_click_ms) {
    event.stop_propagation()
  }
}

pub fn note_job(click: PointerEvent) {
  if not presses.is_by_pointer(click) { return }
  @job_click = click

  // If the first half just missed the +, the frame has zoomed by now.
  @zoomed = @zoomed_at_press
}
