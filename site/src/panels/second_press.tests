// A second press that lands on whatever the mason's answer has put under the finger.
import test_tabs { BrowserTab, css, wait }
import ../helpers { jobs, keep_for, marked, open_phone, tap_at, text_of }
import ../picture/geometry { Point }

with test_tabs

const ask = "Ask the mason about these two"
const show = "Show the kept plan"
const fig_tree = "Build a bench on Fig Tree Landing"

// Scrolls a button to the bottom of the phone, and gives a point that's `share` of the way along
// it.
fn at_bottom(tab: BrowserTab, label: Str, share: F64) -> Point {
  tab.focus(label)
  box = tab.bounding_box(label)
  tab.scroll_by(label, 0.0, box.y + box.height - 738.0)
  placed = tab.bounding_box(label)
  expect (placed.y + placed.height - 738.0).abs() < 1.0
  Point { x: placed.x + placed.width * share, y: placed.y + placed.height / 2.0 }
}

fn tap_twice(tab: BrowserTab, spot: Point) {
  tap_at(tab, spot)
  wait(700ms)
  tap_at(tab, spot)
}

test "two slow taps on Show the kept plan leave it showing, and kept" {
  tab = open_phone()
  keep_for(tab, "Bruno & Odile")
  wait(2s)
  tap_twice(tab, at_bottom(tab, show, each(0.9, 0.1)))
  expect jobs(tab) == [fig_tree] and marked(tab) == "Bruno & Odile"
  expect text_of(tab, ".stones") == "4 stones"
}

test "two slow taps on Ask leave his plan showing, and a tap two seconds later builds it" {
  tab = open_phone()
  tap_twice(tab, at_bottom(tab, ask, 0.1))
  expect jobs(tab) == [fig_tree] and text_of(tab, ".stones") == "4 stones"
  wait(2s)
  tab.tap("Build it")
  expect text_of(tab, ".stones") == "2 stones"
}
