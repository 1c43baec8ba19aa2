import test_tabs { css, open_tab, role, wait }
import ../helpers {
  ask_about, finish_from, follow_hint, introduce_everyone, open_row, play_to, text_of,
  welcome_newcomer, work,
}

with test_tabs

test "the clock stops itself when the last strangers meet, and only then" {
  tab = open_tab("/")
  follow_hint(tab, 1)
  tab.click("Brisk")
  tab.click("Play")
  wait(3s)
  expect tab.texts(role(:timer)) == ["Day 1 tick 22"] and tab.is_visible("Welcome Falco")
  expect tab.count(css(".lantern")) == 0
  tab.click("Play")
  wait(1030ms)
  expect tab.texts(role(:timer)) == ["Day 1 tick 47"]
}

test "a newcomer brings the stones that were promised, and stays home until there are stairs" {
  tab = open_tab("/")
  follow_hint(tab, 1)
  introduce_everyone(tab)
  expect tab.has_text(css(".story"), "brings 6 stones.") and text_of(tab, ".stones") == "2 stones"
  tab.click("Welcome Falco")
  expect text_of(tab, ".stones") == "8 stones"
  expect text_of(tab, ".home:not(.vacant) text") == "Bruno | Odile | Falco"
  expect text_of(tab, ".blocked") == "No way from the net loft to the market"
  expect text_of(tab, "[aria-label='Yet to meet'] .names") == "Bruno & Falco | Odile & Falco"
  open_row(tab, "Odile & Falco")
  expect tab.is_visible("Falco is staying home until there are stairs for the whole round.")
}

test "a newcomer's first row opens, and says when two rounds don't cross at all" {
  tab = open_tab("/")
  play_to(tab, 3)
  expect text_of(tab, ".open .names") == "Bruno & Ines"
  expect tab.has_text(css(".explanation"), "Their rounds have no landing in common.")
}

test "asking for one hint doesn't give away the next" {
  tab = open_tab("/")
  tab.click("Ask the old mason for a hint")
  expect tab.has_text(css(".story"), "Both of them cross Fig Tree Landing.")
  play_to(tab, 2)
  expect tab.has_text(css(".story"), "Falco has sardines to sell")
}

test "from chapter 2, a hint says that it assumes the earlier ones, and points to the calendar" {
  chapter = each(1, 2)
  tab = open_tab("/")
  play_to(tab, chapter)
  expect not tab.has_text(css(".story"), "assumes the earlier hints")
  tab.click("Ask the old mason for a hint")
  for words in ["assumes the earlier hints", "open a row of the calendar"] {
    expect tab.has_text(css(".story"), words) == (chapter == 2)
  }
}

test "the hints win the game, in as many days as the mason says" {
  set_time_limit(120s)
  tab = open_tab("/")
  play_to(tab, 6)
  follow_hint(tab, 6)
  introduce_everyone(tab)
  expect tab.is_visible("The whole hillside is acquainted")
  expect tab.count(css("[aria-label=Acquainted] li")) == 21
  expect tab.has_text(css(".story"), "It took {chapters.masons_days} days.")
  expect tab.count(css(".lantern")) > 0

  // Life goes on afterward, and doesn't change the result.
  open_row(tab, "Odile & Ines")
  tab.click("Skip to their meeting")
  expect text_of(tab, "[role=timer] strong") == "Day 42"
  expect tab.has_text(css(".story"), "It took {chapters.masons_days} days.")
}

test "a tick that's lost as each later chapter opens makes the hints quicker" {
  set_time_limit(5m)
  tab = open_tab("/")
  play_to(tab, 2)
  for chapter in 2..=6 {
    tab.click("Play")
    wait(300ms)
    follow_hint(tab, chapter)
    introduce_everyone(tab)
    if chapter < 6 { welcome_newcomer(tab) }
  }

  expect tab.texts(role(:timer)) == ["Day 26 tick 6,205"]
  expect tab.is_visible("It took 26 days. The old mason, who needed 38, takes off his hat.")
}

test "without chapter 5's bench, the hints are slower" {
  set_time_limit(5m)
  tab = open_tab("/")
  play_to(tab, 5)
  work(tab, "Flight", "Build a flight from Penny Landing to Salt Landing")
  introduce_everyone(tab)
  tab.click("Welcome Emil")
  follow_hint(tab, 6)
  introduce_everyone(tab)
  expect text_of(tab, ".stones, [role=timer]") == "2 stones | Day 46 tick 10,881"
  expect tab.is_visible(
    "It took 46 days. The old mason did it in 38, and thinks that you could be quicker."
  )
}

test "the ending counts the plans that were shown before the win, built or not" {
  set_time_limit(5m)
  tab = open_tab("/")
  for answer in ["No thanks", "Build it"] {
    ask_about(tab, "Bruno & Odile")
    tab.click(answer)
  }

  // He only says to wait, which is no plan.
  ask_about(tab, "Bruno & Odile")
  tab.reload()
  expect finish_from(tab, 1) == "He showed you 2 plans."
  ask_about(tab, "Falco & Ines")
  expect tab.is_visible("Build it") and text_of(tab, ".credit") == "He showed you 2 plans."
}

test "a player who has overspent can win by the mason's plans alone" {
  set_time_limit(5m)
  tab = open_tab("/")
  work(tab, "Bench", "Build a bench on Fig Tree Landing")
  work(tab, "Bench", "Build a bench on Halfway Landing")
  introduce_everyone(tab)
  tab.click("Welcome Falco")
  ask_about(tab, "Bruno & Falco")
  expect text_of(tab, ".taking-down") == "Take down the bench on Halfway Landing"
  expect tab.has_text(css(".answer"), "day 9, tick 2,072, on Crust Landing, with 1 stone left.")
  tab.click("Build it")
  tab.click("Skip to their meeting")
  expect tab.texts(role(:timer)) == ["Day 9 tick 2,072"]
  expect tab.attribute(css(".gathering"), "transform") == "translate(335.0 523.0)"

  var plans = 1
  while tab.count(css(".credit")) == 0 {
    if tab.texts(css("[aria-label='Yet to meet'] li:has(.never) .names")).first() is some(names) {
      ask_about(tab, names)
      tab.click("Build it")
      plans += 1
    } else {
      tab.click(css(".skip:enabled, .story .primary"))
    }
  }

  expect text_of(tab, ".credit") == "He showed you {plans} plans."
}
