import test_tabs { css, open_tab, wait }
import ../helpers { follow_hint }

with test_tabs

test "a first meeting gets a heart where it was promised, and a greeting that fades" {
  tab = open_tab("/")
  follow_hint(tab, 1)
  expect tab.attribute(css(".promise"), "transform") == "translate(460.0 443.0)"
  tab.click("Skip to their meeting")
  expect tab.attribute(css(".gathering"), "transform") == "translate(460.0 443.0)"
  expect tab.is_visible("Bruno meets Odile")
  tab.click("Brisk")
  tab.click("Play")
  wait(2s)
  expect not tab.is_visible("Bruno meets Odile")
  tab.click("Skip to their meeting")
  expect tab.count(css(".gathering")) == 1 and not tab.is_visible("Bruno meets Odile")
}

test "passing on a flight brings no heart and no friendship" {
  tab = open_tab("/")
  tab.click("Brisk")
  for _ in 0..50 {
    wait(40ms)
    expect tab.count(css(".gathering")) == 0
  }

  expect tab.is_visible("They have never met.")
}
