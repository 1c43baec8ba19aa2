import test_tabs { css, open_tab }
import ../helpers { text_of, work }

with test_tabs

test "each round is listed with its pace and its length, and how a job would change that" {
  tab = open_tab("/")
  expect text_of(tab, ".errands") == "The widow, to the chapel | The baker, to the mill"
  expect text_of(tab, ".pace") == "3 ticks a step | 2 ticks a step"
  expect text_of(tab, ".length") == "240 ticks | 120 ticks"
  tab.click("Bench")
  tab.hover("Build a bench on Bell Landing")
  expect text_of(tab, ".length") == "240 → 258 | 120 ticks"
  tab.click("Build a bench on Bell Landing")
  expect text_of(tab, ".length") == "258 ticks | 120 ticks"
}

test "a trail follows the route out of a side door and back" {
  tab = open_tab("/")
  work(tab, "Door", "Build a door from the bakery to Fig Tree Landing")
  out = ["376.0 498.0", "492.0 498.0", "553.0 418.0", "617.0 418.0", "678.0 338.0", "710.0 338.0"]
  thread = tab.attribute(css(".trail.who-baker .thread"), "d")
  expect thread == "M {out.join(" L ")} M {out.reversed().join(" L ")}"
}

test "pointing at a resident hides everyone else's trail" {
  tab = open_tab("/")
  tab.hover(css(".neighbor.who-baker"))
  expect tab.count(css(".trail.unlit")) == 1 and tab.count(css(".trail.unlit.who-widow")) == 1
  tab.hover("Brisk")
  expect tab.count(css(".trail.unlit")) == 0
}

test "tabbing to a resident hides everyone else's trail" {
  tab = open_tab("/")
  tab.press_in("Ask the old mason for a hint", "tab")
  expect tab.count(css(".trail.unlit")) == 1 and tab.count(css(".trail.unlit.who-baker")) == 1
}
