import test_tabs { css, open_tab, role, wait }
import ./helpers { follow_hint, play_to, text_of }

with test_tabs

test "a reload keeps the village, the friendships and every forecast, and waits for Play" {
  tab = open_tab("/")
  play_to(tab, 3)
  follow_hint(tab, 3)
  shown_parts = ".when, .times, .stones, .stonework .new, [role=timer]"
  before = text_of(tab, shown_parts)
  tab.reload()
  wait(2s)
  expect text_of(tab, shown_parts) == before
}

test "Start again asks first, and then clears everything for good" {
  tab = open_tab("/")
  play_to(tab, 2)
  tab.click(css(".names", text: "Odile & Falco"))
  follow_hint(tab, 2)
  tab.click("Start again")
  tab.press("escape")
  expect tab.count(css(".neighbor")) == 3
  tab.click("Start again")
  tab.click("Clear the hillside")
  expect tab.is_disabled("Undo") and tab.count(css(".target")) == 0
  tab.reload()
  expect text_of(tab, ".stones, .names, .when") == "4 stones | Bruno & Odile | Never"
}

test "a running tab follows work done in another, and doesn't overwrite it" {
  first = open_tab("/")
  second = open_tab("/")
  play_to(second, 2)
  wait(10s)
  expect first.texts(role(:timer)) == ["Day 1 tick 22"] and first.count(css(".neighbor")) == 3
  first.click(css(".names", text: "Odile & Falco"))
  second.click("Start again")
  second.click("Clear the hillside")
  expect text_of(first, ".names") == "Bruno & Odile"
}

test "a save that makes no sense gives a new game" {
  tab = open_tab("/")
  tab.store(:local, "village", each("not JSON", `{"tick": 9}`), is_heard: false)
  tab.reload()
  expect text_of(tab, ".stones, [role=timer]") == "4 stones | Day 1 tick 0"
}
