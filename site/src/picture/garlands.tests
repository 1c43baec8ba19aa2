import test_tabs { css, open_tab, wait }
import ../helpers { follow_hint, introduce_everyone, play_to, text_of }

with test_tabs

test "the second meeting hangs baskets between two homes, and the fifth hangs washing" {
  tab = open_tab("/")
  follow_hint(tab, 1)
  for at, expected in [(0, 0), (2, 0), (2, 0), (2, 0), (2, 5)] {
    tab.click("Skip to their meeting")
    expect text_of(tab, ".times") == "♥ {at + 1}"
    expect (tab.count(css(".basket")), tab.count(css(".washing"))) == expected
    if at == 1 {
      expect tab.has_text(css(".progress"), "met 2 times. With 3 more,")
    }
  }

  rope = tab.attribute(css(".garland > .rope"), "d") else ""
  expect rope.starts_with("M 335.0 459.0") and rope.ends_with("585.0 459.0")
}

test "each pair has its own count, and its own rope between its own homes" {
  tab = open_tab("/")
  play_to(tab, 2)
  follow_hint(tab, 2)
  introduce_everyone(tab)
  expect text_of(tab, ".names, .times")
    == "Bruno & Odile | ♥ 7 | Bruno & Falco | ♥ 1 | Odile & Falco | ♥ 5"
  expect tab.count(css(".garland")) == 2 and tab.count(css(".washing")) == 2 * 5
  rope = tab.attribute(css("[data-pair='Odile & Falco'] > .rope"), "d") else ""
  expect rope.starts_with("M 585.0 459.0") and rope.ends_with("835.0 619.0")
}

test "a first meeting gets a heart where it was promised, and a greeting that fades" {
  tab = open_tab("/")
  follow_hint(tab, 1)
  expect tab.attribute(css(".promise"), "transform") == "translate(460.0 443.0)"
  tab.click("Skip to their meeting")
  expect tab.attribute(css(".gathering"), "transform") == "translate(460.0 443.0)"
  expect tab.is_visible("Bruno meets Odile")
  tab.click("Brisk")
  tab.click("Play")
  wait(2s)
  expect not tab.is_visible("Bruno meets Odile")
  tab.click("Skip to their meeting")
  expect tab.count(css(".gathering")) == 1 and not tab.is_visible("Bruno meets Odile")
}

test "passing on a flight brings no heart and no friendship" {
  tab = open_tab("/")
  tab.click("Brisk")
  for _ in 0..50 {
    wait(40ms)
    expect tab.count(css(".gathering")) == 0
  }

  expect tab.is_visible("They have never met.")
}
