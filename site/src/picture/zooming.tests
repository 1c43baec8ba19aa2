import test_tabs { BoundingBox, BrowserTab, css, open_tab, wait }
import ../helpers { ask_about, play_to, text_of }

with test_tabs

const fig_tree = "Build a bench on Fig Tree Landing"

fn zoom_in(tab: BrowserTab, times: Int) {
  for _ in 0..times { tab.click("Zoom in") }
  wait(1s)
}

fn is_within(box: BoundingBox, frame: BoundingBox) -> Bool {
  frame.x - 1.0 <= box.x
    and box.x + box.width <= frame.x + frame.width + 1.0
    and frame.y - 1.0 <= box.y
    and box.y + box.height <= frame.y + frame.height + 1.0
}

fn is_in_frame(tab: BrowserTab, selector: Str) -> Bool {
  frame = tab.bounding_box(css(".stage"))
  tab.bounding_boxes(css(selector)).all(box => is_within(box, frame))
}

fn shows_whole_hill(tab: BrowserTab) -> Bool {
  wait(1s)
  is_in_frame(tab, ".scene")
}

test "asking on a zoomed hill shows all of it, with the chalk" {
  set_time_limit(120s)
  tab = open_tab("/")
  play_to(tab, 5)
  zoom_in(tab, 2)
  expect not shows_whole_hill(tab)
  ask_about(tab, "Ines & Pia")
  expect shows_whole_hill(tab)
  expect tab.count(css(".chalk .is-flight")) == 2 and is_in_frame(tab, ".chalk .is-flight")
}

test "each bench's + is in the frame while it has the focus" {
  set_time_limit(120s)
  tab = open_tab("/")
  play_to(tab, 5)
  zoom_in(tab, 2)
  tab.click("Bench")
  tab.focus("The hillside")
  for place in 1..=tab.count(css(".target")) {
    tab.press("tab")
    expect tab.is_focused(css(".target:nth-child({place})")) and is_in_frame(tab, ".target:focus")
    if place == 1 { expect tab.is_focused("Build a bench on Limpet Landing") }
  }
}

test "a double click on a + builds one bench, and doesn't zoom" {
  tab = open_tab("/")
  tab.click("Bench")
  tab.double_click(fig_tree)
  expect text_of(tab, ".stones") == "2 stones" and shows_whole_hill(tab)
}
