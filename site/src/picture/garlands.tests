import test_tabs { BrowserTab, css, open_tab }
import ../helpers { follow_hint, introduce_everyone, open_row, play_to, text_of }

with test_tabs

test "the second meeting hangs baskets between two homes, and the fifth hangs washing" {
  tab = open_tab("/")
  follow_hint(tab, 1)
  for at, expected in [(0, 0), (2, 0), (2, 0), (2, 0), (2, 5)] {
    tab.click("Skip to their meeting")
    expect text_of(tab, ".times") == "♥ {at + 1}"
    expect (tab.count(css(".basket")), tab.count(css(".washing"))) == expected
    if at == 1 {
      expect tab.has_text(css(".progress"), "met 2 times. With 3 more,")
    }
  }

  rope = tab.attribute(css(".rope-and-washing > .rope"), "d") else ""
  expect rope.starts_with("M 335.0 459.0") and rope.ends_with("585.0 459.0")
}

test "each pair has its own count, and its own rope between its own homes" {
  tab = open_tab("/")
  play_to(tab, 2)
  follow_hint(tab, 2)
  introduce_everyone(tab)
  expect text_of(tab, ".names, .times")
    == "Bruno & Odile | ♥ 7 | Bruno & Falco | ♥ 1 | Odile & Falco | ♥ 5"
  expect tab.count(css(".rope-and-washing")) == 2 and tab.count(css(".washing")) == 2 * 5
  rope = tab.attribute(css("[data-pair='Odile & Falco'] > .rope"), "d") else ""
  expect rope.starts_with("M 585.0 459.0") and rope.ends_with("835.0 619.0")
}

// Whether most of a pair's five things are in front, where the pointer can find them.
fn shows_washing(tab: BrowserTab, names: Str) -> Bool {
  (washing, hill) = ("[data-pair='{names}'] .washing", tab.bounding_box(css(".scene")))
  scale = geometry.width / hill.width
  var found = 0
  for box in tab.bounding_boxes(css(washing)) {
    (x, y) = (box.x + box.width * 0.6 - hill.x, box.y + box.height * 0.3 - hill.y)
    tab.point_at(css(".scene"), x * scale, y * scale)
    found += tab.count(css("{washing}:hover"))
  }

  found >= 3
}

test "Bruno and Falco's washing can be seen once they've met five times" {
  set_time_limit(120s)
  tab = open_tab("/")
  play_to(tab, 2)
  follow_hint(tab, 2)
  introduce_everyone(tab)
  open_row(tab, "Bruno & Falco")
  for _ in 0..4 { tab.click("Skip to their meeting") }
  expect text_of(tab, "[role=timer], .open .times") == "Day 11 tick 2,614 | ♥ 5"
  for names in ["Bruno & Falco", "Odile & Falco", "Bruno & Odile"] {
    expect shows_washing(tab, names)
  }
}

test "at the ending by the hints, 15 pairs have washing that can be seen" {
  set_time_limit(5m)
  tab = open_tab("/")

  // Otherwise the lanterns drift past the washing, at no fixed time.
  tab.set_reduced_motion(true)
  play_to(tab, 6)
  follow_hint(tab, 6)
  introduce_everyone(tab)
  tab.click("Close the greetings")
  counts = tab.texts(css(".times")).map(text => text.replace("♥ ", "").to_int() else 0)
  var close_friends = List<Text>()
  for at, names in tab.texts(css(".names")) {
    if counts[at] >= 5 { close_friends.push(names) }
  }

  expect close_friends.size == 15 and close_friends.has("Odile & Lulu")
  expect close_friends.filter(names => not shows_washing(tab, names)) == []
}
