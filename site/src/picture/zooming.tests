import test_tabs { BoundingBox, BrowserTab, css, open_tab, wait }
import ../helpers {
  ask_about, click_at, follow_hint, keep_for, open_phone, play_to, show_kept, tap_at, text_of,
}
import ./geometry { Point }

with test_tabs

const fig_tree = "Build a bench on Fig Tree Landing"

fn zoom_in(tab: BrowserTab, times: Int) {
  for _ in 0..times { tab.click("Zoom in") }
  wait(1s)
}

fn is_within(box: BoundingBox, frame: BoundingBox) -> Bool {
  frame.x - 1.0 <= box.x
    and box.x + box.width <= frame.x + frame.width + 1.0
    and frame.y - 1.0 <= box.y
    and box.y + box.height <= frame.y + frame.height + 1.0
}

fn is_in_frame(tab: BrowserTab, selector: Str) -> Bool {
  frame = tab.bounding_box(css(".stage"))
  tab.bounding_boxes(css(selector)).all(box => is_within(box, frame))
}

fn fills_frame(tab: BrowserTab) -> Bool {
  is_within(tab.bounding_box(css(".stage")), tab.bounding_box(css(".scene")))
}

fn shows_whole_hill(tab: BrowserTab) -> Bool {
  wait(1s)
  is_in_frame(tab, ".scene") and fills_frame(tab)
}

test "asking on a zoomed hill shows all of it, with the chalk" {
  set_time_limit(120s)
  tab = open_tab("/")
  play_to(tab, 5)
  zoom_in(tab, 2)
  expect not shows_whole_hill(tab)
  ask_about(tab, "Ines & Pia")
  expect shows_whole_hill(tab)
  expect tab.count(css(".chalk .is-flight")) == 2 and is_in_frame(tab, ".chalk .is-flight")
}

test "each bench's + is in the frame while it has the focus" {
  set_time_limit(120s)
  tab = open_tab("/")
  play_to(tab, 5)
  zoom_in(tab, 2)
  tab.click("Bench")
  tab.focus("The hillside")
  for place in 1..=tab.count(css(".target")) {
    tab.press("tab")
    expect tab.is_focused(css(".target:nth-child({place})")) and is_in_frame(tab, ".target:focus")
    if place == 1 { expect tab.is_focused("Build a bench on Limpet Landing") }
  }
}

test "a double click on a + builds one bench, and doesn't zoom" {
  tab = open_tab("/")
  tab.click("Bench")
  tab.double_click(fig_tree)
  expect text_of(tab, ".stones") == "2 stones" and shows_whole_hill(tab)
}

fn view_of(tab: BrowserTab) -> Text? { tab.attribute(css(".zoomable-picture"), "style") }

test "any plan that's chalked shows the whole hill, and an answer with no chalk leaves it alone" {
  (is_kept, is_chalked) = (each(false, true), each(false, true))
  tab = open_tab("/")
  keep_for(tab, "Bruno & Odile")
  if not is_chalked { follow_hint(tab, 1) }

  // The second time, the same answer is already showing.
  for _ in 0..2 {
    zoom_in(tab, 1)
    if is_kept { show_kept(tab, "Bruno & Odile") } else { ask_about(tab, "Bruno & Odile") }
    expect (tab.count(css(".chalk")) == 1) == is_chalked and shows_whole_hill(tab) == is_chalked
  }
}

// Every tool has something to do here.
fn with_tool(is_phone: Bool, tool: Str) -> BrowserTab {
  tab = if is_phone { open_phone() } else { open_tab("/") }
  play_to(tab, 2)
  tab.click(tool)
  tab
}

test "whichever + or × takes the focus can be seen, and the hill only moves if it couldn't" {
  set_time_limit(5m)
  (is_phone, times) = each((false, 1), (true, 2))
  tab = with_tool(is_phone, each("Flight", "Landing", "Door", "Bench", "Take down"))
  zoom_in(tab, times)
  tab.focus("The hillside")
  for place in 1..=tab.count(css(".target")) {
    target = ".target:nth-child({place})"
    (could_be_seen, before) = (can_be_seen(tab, target), view_of(tab))
    tab.press("tab")
    expect tab.is_focused(css(target)) and can_be_seen(tab, target)
    expect (view_of(tab) == before) == could_be_seen and fills_frame(tab)
  }
}

test "the + that has the focus is in the window too, where that's shorter than the frame" {
  set_time_limit(120s)
  tab = open_tab("/")
  tab.resize(750, 390)
  tab.click("Bench")
  zoom_in(tab, 2)
  tab.focus("The hillside")
  window = BoundingBox { x: 0.0, y: 0.0, width: 750.0, height: 390.0 }
  for _ in 0..tab.count(css(".target")) {
    tab.press("tab")
    expect is_within(tab.bounding_box(css(".target:focus .knob")), window)
  }
}

fn can_be_seen(tab: BrowserTab, target: Str) -> Bool {
  buttons = tab.bounding_box(css(":has(> [aria-label='Zoom in'])"))
  is_in_frame(tab, target) and not tab.bounding_box(css(target)).overlaps(buttons)
}

fn middle_of(box: BoundingBox) -> Point {
  Point { x: box.x + box.width / 2.0, y: box.y + box.height / 2.0 }
}

fn press_twice(tab: BrowserTab, is_phone: Bool, spots: [Point; 2]) {
  for spot in spots {
    if is_phone { tap_at(tab, spot) } else { click_at(tab, spot) }
    wait(150ms)
  }
}

test "a double click or tap with any tool does one job, and leaves the zoom as it was" {
  set_time_limit(5m)
  (is_phone, times) = each((false, 2), (true, 0))
  (tool, stones) = each(("Flight", 6), ("Landing", 7), ("Door", 5), ("Bench", 6), ("Take down", 10))
  tab = with_tool(is_phone, tool)
  zoom_in(tab, times)
  tab.press_in("The hillside", "tab")
  before = view_of(tab)
  spot = middle_of(tab.bounding_box(css(".target:focus .knob")))
  press_twice(tab, is_phone, [spot, spot])
  expect text_of(tab, ".stones") == "{stones} stones" and view_of(tab) == before
}

test "nor does a double click zoom if it misses the + the first time" {
  tab = open_tab("/")
  tab.click("Bench")
  reach = tab.bounding_box(css("[aria-label='{fig_tree}'] .reach"))
  top = Point { x: middle_of(reach).x, y: reach.y }
  press_twice(tab, false, [top.moved(0.0, -4.0), top.moved(0.0, 4.0)])
  expect text_of(tab, ".stones") == "2 stones" and shows_whole_hill(tab)
}

test "a double click anywhere else still zooms, even just after a job" {
  tab = open_tab("/")
  follow_hint(tab, 1)
  sky = tab.bounding_box(css(".scene"))
  spot = Point { x: sky.x + 50.0, y: sky.y + 50.0 }
  press_twice(tab, false, [spot, spot])
  expect not shows_whole_hill(tab)
}

test "with the picture zoomed in, a click builds and a drag doesn't" {
  tab = open_tab("/")
  tab.resize(1440, 840)
  tab.click("Bench")
  tab.click("Zoom in")
  wait(1s)
  tab.drag(fig_tree, "Build a bench on Halfway Landing")
  expect text_of(tab, ".stones") == "4 stones"
  wait(1s)
  tab.click(fig_tree)
  expect text_of(tab, ".stones, .when") == "2 stones | Day 1, tick 22"
}
