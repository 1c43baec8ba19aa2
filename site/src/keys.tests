import test_tabs { css, open_tab, role }
import ./helpers { text_of }

with test_tabs

test "the first chapter can be played by keyboard" {
  tab = open_tab("/")
  tab.press("4")
  tab.press_in("Build a bench on Bell Landing", "space")
  tab.press("ctrl+z")
  tab.press_in("Build a bench on Fig Tree Landing", "enter")
  expect text_of(tab, ".stones") == "2 stones"
  tab.press("escape")
  expect tab.count(css(".target")) == 0
  tab.press("n")
  tab.press("n")
  expect tab.texts(role(:timer)) == ["Day 1 tick 22"]
  tab.press("p")
  expect tab.is_visible("Pause")
}
