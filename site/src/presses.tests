// A second press that lands on whatever the mason's answer has put under the finger.
import test_tabs { BoundingBox, BrowserTab, wait }
import ./helpers { click_at, jobs, keep_for, marked, open_phone, tap_at, text_of, work }
import ./picture/geometry { Point }

with test_tabs

const ask = "Ask the mason about these two"
const show = "Show the kept plan"
const fig_tree = "Build a bench on Fig Tree Landing"
const thumb_height = 720.0

// Scrolls a button to the bottom of the phone.
fn to_bottom(tab: BrowserTab, label: Str) -> BoundingBox {
  tab.focus(label)
  for _ in 0..2 {
    box = tab.bounding_box(label)
    tab.scroll_by(label, 0.0, box.y + box.height / 2.0 - thumb_height)
  }

  placed = tab.bounding_box(label)
  expect placed.y < thumb_height - 10.0 and thumb_height + 10.0 < placed.y + placed.height
  placed
}

// The same, and gives a point that's `share` of the way along it.
fn at_bottom(tab: BrowserTab, label: Str, share: F64) -> Point {
  box = to_bottom(tab, label)
  Point { x: box.x + box.width * share, y: thumb_height }
}

fn tap_twice(tab: BrowserTab, spot: Point) {
  tap_at(tab, spot)
  wait(700ms)
  tap_at(tab, spot)
}

test "two slow taps on Show the kept plan leave it showing, and kept" {
  tab = open_phone()
  keep_for(tab, "Bruno & Odile")
  wait(2s)
  tap_twice(tab, at_bottom(tab, show, each(0.9, 0.1)))
  expect jobs(tab) == [fig_tree] and marked(tab) == "Bruno & Odile"
  expect text_of(tab, ".stones") == "4 stones"
}

test "two slow taps on Ask leave his plan showing, and a tap two seconds later builds it" {
  tab = open_phone()
  tap_twice(tab, at_bottom(tab, ask, 0.1))
  expect jobs(tab) == [fig_tree] and text_of(tab, ".stones") == "4 stones"
  wait(2s)
  tab.tap("Build it")
  expect text_of(tab, ".stones") == "2 stones"
}

// A plan is kept, and the pair has a date too, so that there's something to skip to.
fn with_every_choice() -> BrowserTab {
  tab = open_phone()
  keep_for(tab, "Bruno & Odile")
  work(tab, "Bench", "Build a bench on Halfway Landing")
  tab.click("Bench")
  wait(2s)
  tab
}

fn state(tab: BrowserTab) -> Text { text_of(tab, "[role=timer], .stones, .kept, .answer") }

test "whichever choice comes under the finger waits a second and a half, and then works" {
  set_time_limit(120s)
  (opener, x, choice) = each(
    (ask, 60.0, "Build it"),
    (ask, 140.0, "No thanks"),
    (ask, 220.0, "Keep it for later"),
    (ask, 60.0, "Skip to their meeting"),
    (ask, 140.0, "Skip to the next introduction"),
    (show, 60.0, "Build it"),
    (show, 140.0, "No thanks"),
    (show, 60.0, "Skip to their meeting"),
    (show, 140.0, "Skip to the next introduction"),
  )

  tab = with_every_choice()
  spot = Point { x, y: thumb_height }
  _ = to_bottom(tab, opener)
  tap_at(tab, spot)
  answered = state(tab)
  _ = to_bottom(tab, choice)

  // A finger never comes down on quite the same pixel.
  for (delay, right, down) in [(700ms, 0.0, 0.0), (350ms, 28.0, 0.0), (350ms, 8.0, -8.0)] {
    wait(delay)
    tap_at(tab, spot.moved(right, down))
    expect state(tab) == answered
  }

  wait(150ms)
  tap_at(tab, spot)
  expect state(tab) != answered
}

test "a mouse's second click waits too" {
  tab = with_every_choice()
  spot = at_bottom(tab, each(ask, show), 0.1)
  click_at(tab, spot)
  answered = state(tab)
  wait(1400ms)
  click_at(tab, spot)
  expect state(tab) == answered
  wait(150ms)
  click_at(tab, spot)
  expect state(tab) != answered
}

test "a press elsewhere works at once, and so does the keyboard" {
  tab = open_phone()
  tap_at(tab, at_bottom(tab, ask, 0.1))
  match each("tap", "key") {
    "tap" => tab.tap("Keep it for later")
    else => tab.press_in("Build it", "enter")
  }

  expect jobs(tab).is_empty()
}
