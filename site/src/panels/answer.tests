// Asking the mason, and whatever holds for a fresh plan and a kept one alike.
import test_tabs { css, open_tab, wait }
import ../helpers {
  ask_about, follow_hint, jobs, keep_for, marked, open_row, open_small_phone, places, play_to,
  promise, show_kept, start_again, text_of, work,
}

with test_tabs

const ask = "Ask the mason about these two"
const show = "Show the kept plan"

test "a plan can be turned down or built, and then he says to wait" {
  tab = open_tab("/")
  ask_about(tab, "Bruno & Odile")
  expect jobs(tab) == ["Build a bench on Fig Tree Landing"]
  expect promise(tab) == "They'd meet on day 1, tick 22, on Fig Tree Landing, with 2 stones left."
  expect tab.is_visible("Nobody would be sent home.")
  expect text_of(tab, ".stones, .when") == "4 stones | Day 1, tick 22"
  expect tab.is_visible("Without the plan: Never") and not tab.is_visible("Skip to their meeting")
  tab.click("No thanks")
  expect text_of(tab, ".stones, .when") == "4 stones | Never"
  ask_about(tab, "Bruno & Odile")
  tab.click("Build it")
  tab.reload()
  expect text_of(tab, ".stones, .when") == "2 stones | Day 1, tick 22"
  ask_about(tab, "Bruno & Odile")
  expect text_of(tab, ".answer") == "Wait for day 1, tick 22. I have no small plan that beats it."
  expect tab.is_visible("Skip to their meeting")
}

test "asking or showing stops the clock, puts the tool down, closes the greetings, and no more" {
  is_kept = each(false, true)
  tab = open_tab("/")
  if is_kept { keep_for(tab, "Bruno & Odile") }
  work(tab, "Bench", "Build a bench on {if is_kept { "Halfway" } else { "Fig Tree" }} Landing")
  tab.click("Skip to their meeting")
  expect tab.count(css(".greeting")) == 1
  tab.click(each("Play", "Bench"))
  parts = "[role=timer], .stones, .times, .stonework"
  before = (text_of(tab, parts), places(tab))
  for label in [if is_kept { show } else { ask }, "Keep it for later"] {
    tab.click(label)
    wait(2s)
    expect tab.count(css(".greeting, .target")) == 0
    expect (text_of(tab, parts), places(tab)) == before
  }
}

test "one Undo takes back a whole plan" {
  set_time_limit(120s)
  tab = open_tab("/")
  play_to(tab, 3)
  follow_hint(tab, 3)
  ask_about(tab, "Odile & Ines")
  expect tab.has_text(css(".answer"), "Wait for day 9, tick 2,107.")
  before = places(tab)
  ask_about(tab, "Falco & Ines")
  expect jobs(tab) == [
    "Take down the bench on Halfway Landing",
    "Build a flight from Millstone Landing to Swallow Landing",
  ]
  expect promise(tab)
    == "They'd meet on day 11, tick 2,457, on Halfway Landing, with no stones left."
  tab.click("Build it")
  expect text_of(tab, ".open .when") == "Day 11, tick 2,457" and tab.count(css(".is-bench")) == 0
  tab.click("Undo")
  expect text_of(tab, ".open .when") == "Day 23, tick 5,462" and tab.count(css(".is-bench")) == 1
  expect places(tab) == before
}

// On tick 66, Odile is on the new flight.
test "he says who would be sent home" {
  tab = open_tab("/")
  work(tab, "Flight", "Build a flight from Millstone Landing to Swallow Landing")
  tab.click("Skip to their meeting")
  tab.click("Play")
  wait(1100ms)
  ask_about(tab, "Bruno & Odile")
  expect tab.is_visible("Odile would be sent home.")
  expect tab.attribute(css(".walker.who-widow"), "opacity") == "1"
  tab.click("Build it")
  expect tab.attribute(css(".walker.who-widow"), "opacity") == "0"
  tab.click("Undo")
  expect tab.attribute(css(".walker.who-widow"), "opacity") == "1"
}

test "he has no small plan for friends whose stairs are gone" {
  tab = open_tab("/")
  play_to(tab, 3)
  work(tab, "Take down", "Take down Salt Landing")
  ask_about(tab, "Bruno & Falco")
  expect text_of(tab, ".answer") == "I have no small plan for these two."
}

test "a plan can be asked for and built by keyboard" {
  tab = open_tab("/")
  tab.press_in("Ask the mason about these two", "enter")
  tab.press("tab")
  expect tab.is_focused("Build it")
  tab.press("enter")
  expect text_of(tab, ".stones") == "2 stones" and tab.is_focused(css(".mason"))
}

test "on a phone, a fresh or a kept plan comes into view with its chalk, and a tap builds it" {
  set_time_limit(120s)
  labels: List<Text> = each([ask], [ask, "Keep it for later", show])
  tab = open_small_phone()
  play_to(tab, 2)
  for label in labels { tab.tap(label) }
  (hill, answer) = (tab.bounding_box(css(".scene")), tab.bounding_box(css(".answer")))
  expect hill.y >= 0.0 and hill.y + hill.height <= answer.y and answer.y + answer.height <= 740.0
  expect not tab.overflows_horizontally(css("html"))
    and not tab.overflows_horizontally(css(".rows"))
  tab.tap("Build it")
  expect text_of(tab, ".stones, .open .when, .kept") == "1 stone | Day 9, tick 2,072"
}

test "whatever could make a plan stale drops it, and only starting again loses a kept one" {
  set_time_limit(5m)
  is_kept = each(false, true)
  way = each(
    "Keep it for later",
    "Play",
    "Skip to their meeting",
    "Bench",
    "Undo",
    "Welcome Falco",
    "close",
    "restart",
    "reload",
    "other tab",
  )

  tab = open_tab("/")
  follow_hint(tab, 1)
  tab.click("Skip to their meeting")
  work(tab, "Landing", "Build Salt Landing")
  if is_kept { keep_for(tab, "Bruno & Odile") }
  tab.click(if is_kept { show } else { ask })
  listed = jobs(tab)
  expect tab.is_visible("Build it") and tab.is_visible("If you do that…")
  expect tab.count(css(".chalk")) == 1
  match way {
    "close" => tab.click(css(".names"))
    "restart" => start_again(tab)
    "reload" => tab.reload()
    "other tab" => open_tab("/").press("4")
    label => tab.click(label)
  }

  expect not tab.is_visible("Build it") and tab.is_visible("Who meets when")
  expect tab.count(css(".chalk")) == 0 and jobs(tab).is_empty()
  if way == "Keep it for later" or (is_kept and way != "restart") {
    expect marked(tab) == "Bruno & Odile"
    show_kept(tab, "Bruno & Odile")
    expect jobs(tab) == listed
  } else {
    expect marked(tab) == ""
  }
}

test "once a plan is dropped, the row has its own date again" {
  set_time_limit(120s)
  tab = open_tab("/")
  play_to(tab, 6)
  for way in ["play", "other tab", "other row", "skip"] {
    ask_about(tab, "Pia & Emil")
    expect jobs(tab) == ["Build a flight from Salt Landing to Saucer Landing"]
    expect promise(tab)
      == "They'd meet on day 34, tick 8,017, on Spyglass Landing, with 3 stones left."
    expect tab.is_visible("Build it") and tab.is_visible("Without the plan: Day 53, tick 12,646")
    match way {
      "play" => tab.click("Play")
      "other tab" => open_tab("/").press("4")
      "other row" => open_row(tab, "Lulu & Emil")
      else => tab.press("n")
    }

    expect not tab.is_visible("Build it") and tab.count(css(".chalk")) == 0
    open_row(tab, "Pia & Emil")
    expect text_of(tab, ".open .when") == "Day 53, tick 12,646"
  }
}
