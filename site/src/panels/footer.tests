import test_tabs { css, open_tab, role, wait }
import ../helpers { follow_hint, open_row, play_to, start_again, text_of }

with test_tabs

test "no days are lost to reading the rules" {
  tab = open_tab("/")
  tab.click("How to play")
  wait(1m)
  tab.click("Back to the village")
  expect tab.texts(role(:timer)) == ["Day 1 tick 0"]
}

test "no days are lost to thinking better of starting again" {
  tab = open_tab("/")
  tab.click("Start again")
  wait(2s)
  tab.press("escape")
  expect tab.texts(role(:timer)) == ["Day 1 tick 0"]
}

test "Start again asks first, and then clears everything for good" {
  tab = open_tab("/")
  play_to(tab, 2)
  open_row(tab, "Odile & Falco")
  follow_hint(tab, 2)
  tab.click("Start again")
  tab.press("escape")
  expect tab.count(css(".neighbor")) == 3
  start_again(tab)
  expect tab.is_disabled("Undo") and tab.count(css(".target")) == 0
  tab.reload()
  expect text_of(tab, ".stones, .names, .when") == "4 stones | Bruno & Odile | Never"
}

test "How to play mentions kept plans" {
  tab = open_tab("/")
  tab.click("How to play")
  expect tab.has_text(css("dialog"), "Keep a plan for later.")
}
