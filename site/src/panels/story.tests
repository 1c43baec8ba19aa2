import test_tabs { css, open_tab, role, wait }
import ../helpers { follow_hint, introduce_everyone, play_to, text_of }

with test_tabs

test "the clock stops itself when the last strangers meet, and only then" {
  tab = open_tab("/")
  follow_hint(tab, 1)
  tab.click("Brisk")
  tab.click("Play")
  wait(3s)
  expect tab.texts(role(:timer)) == ["Day 1 tick 22"] and tab.is_visible("Welcome Falco")
  expect tab.count(css(".lantern")) == 0
  tab.click("Play")
  wait(1030ms)
  expect tab.texts(role(:timer)) == ["Day 1 tick 47"]
}

test "a newcomer brings the stones that were promised, and stays home until there are stairs" {
  tab = open_tab("/")
  follow_hint(tab, 1)
  introduce_everyone(tab)
  expect tab.has_text(css(".story"), "brings 6 stones.") and text_of(tab, ".stones") == "2 stones"
  tab.click("Welcome Falco")
  expect text_of(tab, ".stones") == "8 stones"
  expect text_of(tab, ".home:not(.vacant) text") == "Bruno | Odile | Falco"
  expect text_of(tab, ".blocked") == "No way from the net loft to the market"
  expect text_of(tab, "[aria-label='Yet to meet'] .names") == "Bruno & Falco | Odile & Falco"
  tab.click(css(".names", text: "Odile & Falco"))
  expect tab.is_visible("Falco is staying home until there are stairs for the whole round.")
}

test "a newcomer's first row opens, and says when two rounds don't cross at all" {
  tab = open_tab("/")
  play_to(tab, 3)
  expect text_of(tab, ".open .names") == "Bruno & Ines"
  expect tab.has_text(css(".explanation"), "Their rounds have no landing in common.")
}

test "asking for one hint doesn't give away the next" {
  tab = open_tab("/")
  tab.click("Ask the old mason for a hint")
  expect tab.has_text(css(".story"), "Both of them cross Fig Tree Landing.")
  play_to(tab, 2)
  expect tab.has_text(css(".story"), "Falco has sardines to sell")
}

test "the hints win the game, in as many days as the mason says" {
  set_time_limit(120s)
  tab = open_tab("/")
  play_to(tab, 6)
  follow_hint(tab, 6)
  introduce_everyone(tab)
  expect tab.is_visible("The whole hillside is acquainted")
  expect tab.count(css("[aria-label=Acquainted] li")) == 21
  expect tab.has_text(css(".story"), "It took {chapters.masons_days} days.")
  expect tab.count(css(".lantern")) > 0

  // Life goes on afterward, and doesn't change the result.
  tab.click(css(".names", text: "Odile & Ines"))
  tab.click("Skip to their meeting")
  expect text_of(tab, "[role=timer] strong") == "Day 42"
  expect tab.has_text(css(".story"), "It took {chapters.masons_days} days.")
}
