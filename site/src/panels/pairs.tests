import test_tabs { css, open_tab, role, wait }
import ../helpers { drawn_ticks, follow_hint, open_row, play_to, text_of, work }

with test_tabs

test "the calendar shows how the baker and the widow keep missing each other" {
  tab = open_tab("/")
  expect text_of(tab, ".names") == "Bruno & Odile" and text_of(tab, ".when") == "Never"
  expect text_of(tab, ".explanation")
    == "Their rounds cross, but they're never on one landing at the same tick. A bench would change their rhythm."
  expect text_of(tab, ".lane small span") == "Fig Tree Landing | Halfway Landing"
  fig_tree = ".lane:nth-of-type(1) .strip"
  expect drawn_ticks(tab, fig_tree, ".who-baker") == [22, 91, 142, 211, 262, 331, 382, 451]
  expect drawn_ticks(tab, fig_tree, ".who-widow") == [19, 214, 259, 454]
  expect drawn_ticks(tab, fig_tree, ".who-widow", side: "width") == [3, 3, 3, 3]
  expect tab.is_disabled("Skip to the next introduction")
}

test "pointing at a job shows what it would do, and doing it keeps that promise" {
  tab = open_tab("/")
  tab.click("Bench")
  tab.hover("Build a bench on Bell Landing")
  expect tab.is_visible("If you do that…") and text_of(tab, ".is-sooner") == "Day 5, tick 1,051"
  tab.hover("Play")
  expect tab.is_visible("Who meets when") and text_of(tab, ".when") == "Never"
  tab.click("Build a bench on Bell Landing")
  expect text_of(tab, ".when") == "Day 5, tick 1,051"
  tab.click("Take down")
  tab.focus("Take down the bench on Bell Landing")
  expect text_of(tab, ".is-later") == "Never"
}

test "each skip stops on the predicted tick, and the strip moves along" {
  tab = open_tab("/")
  work(tab, "Bench", "Build a bench on Fig Tree Landing")
  expect drawn_ticks(tab, ".pair .strip", ".meeting") == [22]
  tab.click("Skip to the next introduction")
  expect tab.texts(role(:timer)) == ["Day 1 tick 22"]
  expect text_of(tab, "[aria-label=Acquainted] .when") == "Day 4, tick 793"
  expect text_of(tab, ".pair .strip") == "later →"
  tab.click("Skip to their meeting")
  expect drawn_ticks(tab, ".pair .strip", ".meeting") == [997 - 793, 1264 - 793]
  expect drawn_ticks(tab, ".pair .strip", ".dawn") == [960 - 793, 1200 - 793]
  expect text_of(tab, ".ruler span") == "Day 5 | Day 6 | Now"
  tab.double_click("Skip to their meeting")
  expect tab.is_visible("They meet on Halfway Landing in 337 ticks.")
}

test "with the clock running, strangers meet on the predicted tick and not before" {
  tab = open_tab("/")
  work(tab, "Bench", "Build a bench on Fig Tree Landing")
  tab.click("Play")
  wait(4300ms)
  expect tab.is_visible("They meet on Fig Tree Landing in 1 tick.")
  expect tab.count(css("[aria-label=Acquainted] li")) == 0
  wait(200ms)
  expect tab.count(css("[aria-label=Acquainted] li")) == 1
}

test "Undo brings back a forecast, even if the job had sent someone home" {
  tab = open_tab("/")
  work(tab, "Flight", "Build a flight from Millstone Landing to Swallow Landing")
  tab.click("Skip to the next introduction")
  tab.click("Play")
  wait(2s)
  work(tab, "Take down", "Take down the flight from Millstone Landing to Swallow Landing")
  expect tab.attribute(css(".walker.who-widow"), "opacity") == "0"
  tab.click("Undo")
  expect text_of(tab, ".when") == "Day 4, tick 931"
}

test "a preview draws the meetings and the route that the job would bring" {
  tab = open_tab("/")
  job = "Build a flight from Millstone Landing to Swallow Landing"
  widows_trail = css(".trail.who-widow .thread")
  before = tab.attribute(widows_trail, "d")
  tab.click("Flight")
  tab.focus(job)
  expect drawn_ticks(tab, ".pair .strip", ".meeting") == [61]
  previewed = tab.attribute(widows_trail, "d")
  tab.click(job)
  expect previewed != before and previewed == tab.attribute(widows_trail, "d")
}

test "with two introductions ahead, Skip stops at the nearer" {
  tab = open_tab("/")
  play_to(tab, 2)
  follow_hint(tab, 2)
  expect text_of(tab, "[aria-label='Yet to meet'] .when") == "Day 9, tick 2,072 | Day 1, tick 223"
  tab.click("Skip to the next introduction")
  expect tab.texts(role(:timer)) == ["Day 1 tick 223"] and tab.is_visible("Odile meets Falco")
}

test "each strip has the diamonds of its own pair" {
  tab = open_tab("/")
  play_to(tab, 2)
  follow_hint(tab, 2)
  open_row(tab, "Odile & Falco")
  expect drawn_ticks(tab, ".open .pair .strip", ".meeting") == [223 - 22, 482 - 22]
  expect tab.count(css(".meeting")) == 2
}

test "a row names whichever of the two has been cut off" {
  tab = open_tab("/")
  play_to(tab, 3)
  work(tab, "Take down", "Take down Salt Landing")
  for names in ["Odile & Falco", "Falco & Ines"] {
    open_row(tab, names)
    expect text_of(tab, ".explanation")
      == "Falco is staying home until there are stairs for the whole round."
  }
}
