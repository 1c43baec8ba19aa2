// Keeping the mason's plan for later, and bringing it back.
import test_tabs { BrowserTab, css, open_tab, role, wait }
import ../helpers {
  ask_about, finish_from, follow_hint, jobs, keep_for, marked, play_to, promise, show_kept,
  start_again, text_of, work,
}

with test_tabs

const first_pair = "Bruno & Odile"
const fig_tree = "Build a bench on Fig Tree Landing"
const penny_to_salt = "Build a flight from Penny Landing to Salt Landing"
const salt_to_saucer = "Build a flight from Salt Landing to Saucer Landing"
const first_promise = "They'd meet on day 1, tick 22, on Fig Tree Landing, with 2 stones left."

test "a kept plan outlasts a reload, and is counted once" {
  set_time_limit(5m)
  tab = open_tab("/")
  keep_for(tab, first_pair)
  expect tab.count(css(".chalk")) == 0
  expect text_of(tab, ".stones, .when, .kept") == "4 stones | Never | Plan kept"
  tab.reload()
  show_kept(tab, first_pair)
  expect jobs(tab) == [fig_tree] and promise(tab) == first_promise
  tab.click("Build it")
  expect marked(tab) == ""
  expect finish_from(tab, 1) == "He showed you 1 plan."
}

test "a second tab has the kept plan too, and uses it up for both" {
  set_time_limit(5m)
  first = open_tab("/")
  play_to(first, 6)
  expect first.texts(role(:timer)) == ["Day 32 tick 7,669"]
  keep_for(first, "Pia & Emil")
  work(first, "Landing", "Build Lemon Landing")
  first.click("Undo")
  second = open_tab("/")
  show_kept(second, "Pia & Emil")
  expect marked(first) == "Pia & Emil"
  expect jobs(second) == ["Build a flight from Salt Landing to Saucer Landing"]
  expect promise(second)
    == "They'd meet on day 34, tick 8,017, on Spyglass Landing, with 3 stones left."
  second.click("Build it")
  second.click("Undo")
  expect text_of(second, ".stones, .open .when") == "5 stones | Day 53, tick 12,646"
  expect marked(first) == "" and marked(second) == ""
}

test "a kept plan outlasts the clock and the tools, but not starting again" {
  tab = open_tab("/")
  expect not tab.is_visible("Show the kept plan") and not tab.is_visible("Plan kept")
  keep_for(tab, first_pair)
  tab.click("Play")
  wait(1100ms)
  show_kept(tab, first_pair)
  wait(2s)
  expect tab.texts(role(:timer)) == ["Day 1 tick 5"] and tab.count(css(".chalk .going-up")) == 1
  expect jobs(tab) == [fig_tree] and promise(tab) == first_promise
  tab.click("Bench")
  expect tab.count(css(".chalk")) == 0 and tab.is_visible("Plan kept")
  start_again(tab)
  expect not tab.is_visible("Show the kept plan") and not tab.is_visible("Plan kept")
}

test "two pairs each keep their own plan, and showing them again isn't counted" {
  set_time_limit(5m)
  tab = open_tab("/")
  play_to(tab, 5)
  expect tab.texts(role(:timer)) == ["Day 28 tick 6,483"]
  for names in ["Bruno & Pia", "Ines & Pia"] { keep_for(tab, names) }
  expect marked(tab) == "Bruno & Pia | Ines & Pia"
  show_kept(tab, "Bruno & Pia")
  expect jobs(tab) == ["Build a door from the post office to Salt Landing"]
  expect promise(tab) == "They'd meet on day 28, tick 6,531, on Halfway Landing, with 1 stone left."
  show_kept(tab, "Ines & Pia")
  expect jobs(tab) == [
    "Build a flight from Penny Landing to Salt Landing",
    "Build a flight from Salt Landing to Saucer Landing",
  ]
  expect promise(tab)
    == "They'd meet on day 28, tick 6,519, on Saucer Landing, with no stones left."
  tab.click("No thanks")
  expect marked(tab) == "Bruno & Pia" and not tab.is_visible("Show the kept plan")
  follow_hint(tab, 5)
  expect finish_from(tab, 5) == "He showed you 2 plans."
}

test "asking afresh counts even while the kept plan is showing, and refusing leaves that kept" {
  set_time_limit(5m)
  tab = open_tab("/")
  keep_for(tab, first_pair)
  show_kept(tab, first_pair)
  expect text_of(tab, ".answer h4") == "His plan for Bruno & Odile, as you kept it"
  for _ in 0..2 { ask_about(tab, first_pair) }
  expect text_of(tab, ".answer h4") == "His plan for Bruno & Odile"
  tab.click("No thanks")
  expect marked(tab) == first_pair
  show_kept(tab, first_pair)
  tab.click("Build it")
  expect finish_from(tab, 1) == "He showed you 2 plans."
}

test "building a kept plan uses it up, and Undo only takes its jobs back" {
  tab = open_tab("/")
  keep_for(tab, first_pair)
  show_kept(tab, first_pair)
  tab.click("Build it")
  expect text_of(tab, ".stones, .when, .kept") == "2 stones | Day 1, tick 22"
  tab.click("Undo")
  expect text_of(tab, ".stones, .when, .kept") == "4 stones | Never"
}

test "keeping another plan replaces the first" {
  tab = open_tab("/")
  keep_for(tab, first_pair)
  tab.click("Play")
  wait(4700ms)
  keep_for(tab, first_pair)
  show_kept(tab, first_pair)
  expect jobs(tab) == ["Build a bench on Halfway Landing"]
  tab.click("No thanks")
  expect marked(tab) == ""
}

// Asked afresh on tick 23, he'd give a bench on Halfway Landing.
test "once its meeting has been missed, the same jobs get a new date, which is kept to" {
  tab = open_tab("/")
  keep_for(tab, first_pair)
  tab.click("Play")
  wait(4700ms)
  show_kept(tab, first_pair)
  expect jobs(tab) == [fig_tree] and text_of(tab, ".snag, .date-warning") == ""
  expect promise(tab) == "They'd meet on day 4, tick 790, on Fig Tree Landing, with 2 stones left."
  tab.click("Build it")
  tab.click("Skip to the next introduction")
  expect text_of(tab, "[role=timer], .times") == "Day 4 tick 790 | ♥ 1"
}

test "a kept plan that no longer beats their date says so, and can still be built" {
  (tool, job, date, warning) = each(
    (
      "Bench",
      "Build a bench on Halfway Landing",
      "Day 1, tick 48",
      "It would put their meeting off from day 1, tick 43.",
    ),
    (
      "Flight",
      "Build a flight from Millstone Landing to Swallow Landing",
      "Day 1, tick 61",
      "They'd now meet at least as soon without it.",
    ),
  )

  tab = open_tab("/")
  keep_for(tab, first_pair)
  tab.click("Play")
  wait(4500ms)
  work(tab, tool, job)
  show_kept(tab, first_pair)
  expect text_of(tab, ".date-warning") == warning
  tab.click("Build it")
  expect text_of(tab, ".stones, .when") == "0 stones | {date}"
}

test "a kept plan that would put their meeting off says so, with their own date" {
  set_time_limit(5m)
  tab = open_tab("/")
  play_to(tab, 6)
  keep_for(tab, "Pia & Emil")
  work(tab, "Door", "Build a door from the café to Lizard Landing")
  show_kept(tab, "Pia & Emil")
  expect promise(tab).starts_with("They'd meet on day 64, tick 15,205, on Hopscotch Landing,")
  expect text_of(tab, ".date-warning") == "It would put their meeting off from day 37, tick 8,798."
  expect tab.count(css(".date-warning + .row")) == 1 and tab.is_visible("Build it")
}

// The tick in a text such as "Day 37, tick 8,798".
fn tick_in(date: Str) -> Int? { (try date.cut_text("tick ").1).replace(",", "").to_int() }

test "whatever has been built since, his warning fits the two dates" {
  set_time_limit(5m)
  tab = open_tab("/")
  keep_for(tab, first_pair)
  tab.click("Play")
  wait(4500ms)
  var kinds_seen = Set<Text>()
  benches = ["Limpet", "Crust", "Halfway", "Cypress", "Millstone", "Swallow", "Bell"].map(
    name => ("Bench", "Build a bench on {name} Landing")
  )
  for (tool, job) in benches
      + [("Flight", "Build a flight from Millstone Landing to Swallow Landing")] {
    work(tab, tool, job)
    own_date = text_of(tab, ".when")
    show_kept(tab, first_pair)
    planned = tick_in(text_of(tab, ".when")) else panic("the plan gives them a date")
    (kind, warning) = match tick_in(own_date) {
      none => ("never", "")
      some(own) if planned < own => ("sooner", "")
      some(own) if planned == own => ("same", "They'd now meet at least as soon without it.")
      else => ("later", "It would put their meeting off from {own_date.lower_ascii()}.")
    }

    expect text_of(tab, ".date-warning") == warning and tab.is_visible("Build it")
    kinds_seen.add(kind)
    tab.click("Undo")
  }

  expect kinds_seen.size == 4
}

fn expect_snag(tab: BrowserTab, reason: Str) {
  expect text_of(tab, ".answer p") == "It won't work as things stand: {reason}."
  expect not tab.is_visible("Build it") and tab.count(css(".chalk")) == 0
  expect tab.is_visible("Who meets when")
}

test "a kept plan that won't work says why, and stays kept until it does" {
  (tool, job, reason) = each(
    ("Door", "Build a door from the bakery to Melon Landing", "you're 1 stone short"),
    ("Bench", "Build a bench on Lace Landing", "Bruno & Odile would lose their first meeting"),
  )

  tab = open_tab("/")
  keep_for(tab, first_pair)
  tab.click("Play")
  wait(4500ms)
  work(tab, tool, job)
  show_kept(tab, first_pair)
  expect jobs(tab) == [fig_tree]
  expect_snag(tab, reason)
  tab.click("Keep it for later")
  tab.click("Undo")
  show_kept(tab, first_pair)
  expect promise(tab) == "They'd meet on day 4, tick 790, on Fig Tree Landing, with 2 stones left."
}

test "a job whose landing has gone can't be done, until that's back" {
  set_time_limit(120s)
  tab = open_tab("/")
  play_to(tab, 5)
  keep_for(tab, "Ines & Pia")
  work(tab, "Take down", "Take down Salt Landing")
  show_kept(tab, "Ines & Pia")
  expect jobs(tab) == [penny_to_salt, salt_to_saucer]
  expect_snag(tab, "“{penny_to_salt}” can't be done")
  tab.click("Undo")
  show_kept(tab, "Ines & Pia")
  expect tab.is_visible("Build it")
}

test "building a fresh plan leaves the kept one kept, even if their jobs are the same" {
  tab = open_tab("/")
  keep_for(tab, first_pair)
  ask_about(tab, first_pair)
  tab.click("Build it")
  show_kept(tab, first_pair)
  expect text_of(tab, ".answer p") == "All of it is done already."
  tab.click("No thanks")
  expect text_of(tab, ".stones, .kept") == "2 stones"
}

test "a kept plan that has been begun by hand is offered for the rest" {
  set_time_limit(120s)
  tab = open_tab("/")
  play_to(tab, 5)
  keep_for(tab, "Ines & Pia")
  work(tab, "Flight", penny_to_salt)
  show_kept(tab, "Ines & Pia")
  expect jobs(tab) == ["{penny_to_salt} Done", salt_to_saucer]
  expect promise(tab)
    == "They'd meet on day 28, tick 6,519, on Saucer Landing, with no stones left."

  // This is midway from Salt to Saucer.
  expect tab.count(css(".chalk .piece")) == 1
  expect tab.attribute(css(".going-up .sign"), "transform") == "translate(766.5 617.0)"
  tab.click("Build it")
  expect text_of(tab, ".open .when, .kept") == "Day 28, tick 6,519"
  tab.click("Undo")
  expect text_of(tab, ".stones, .open .when") == "2 stones | Day 28, tick 6,717"
  tab.click("Take down")
  expect tab.is_visible("Take down the flight from Penny Landing to Salt Landing")
}

test "a taking down that's been done by hand is ticked off, and the rest keeps its date" {
  set_time_limit(120s)
  (taking_down, flight) = (
    "Take down the bench on Halfway Landing",
    "Build a flight from Millstone Landing to Swallow Landing",
  )

  tab = open_tab("/")
  play_to(tab, 3)
  follow_hint(tab, 3)
  expect tab.texts(role(:timer)) == ["Day 9 tick 2,072"]
  keep_for(tab, "Falco & Ines")
  work(tab, "Take down", taking_down)
  show_kept(tab, "Falco & Ines")
  expect jobs(tab) == ["{taking_down} Done", flight]

  // This is midway from Millstone to Swallow.
  expect tab.count(css(".chalk .piece")) == 1
  expect tab.attribute(css(".going-up .sign"), "transform") == "translate(653.5 297.0)"
  expect promise(tab)
    == "They'd meet on day 11, tick 2,457, on Halfway Landing, with no stones left."
  expect tab.is_visible("They'd now meet at least as soon without it.")
  tab.click("Build it")

  // The skip is now where "Show the kept plan" was, so at once it would be a stray second press.
  wait(2s)
  tab.click("Skip to their meeting")
  expect text_of(tab, "[role=timer], .open .times") == "Day 11 tick 2,457 | ♥ 1"
}

test "the rest of a begun plan may be too dear, and showing it costs no second plan" {
  set_time_limit(5m)
  tab = open_tab("/")
  play_to(tab, 5)
  keep_for(tab, "Ines & Pia")
  follow_hint(tab, 5)
  show_kept(tab, "Ines & Pia")
  expect jobs(tab) == ["{penny_to_salt} Done", salt_to_saucer]
  expect_snag(tab, "you're 2 stones short")
  expect finish_from(tab, 5) == "He showed you 1 plan."
}

test "a plan that's all done stays kept, and is to do again after an Undo" {
  tab = open_tab("/")
  keep_for(tab, first_pair)
  work(tab, "Bench", fig_tree)
  show_kept(tab, first_pair)
  expect jobs(tab) == ["{fig_tree} Done"] and marked(tab) == first_pair
  expect text_of(tab, ".answer p") == "All of it is done already."
  expect not tab.is_visible("Build it") and tab.count(css(".chalk")) == 0
  tab.click("Undo")
  show_kept(tab, first_pair)
  expect jobs(tab) == [fig_tree] and promise(tab) == first_promise
  expect tab.count(css(".chalk .going-up .is-bench")) == 1
}

test "a kept plan isn't offered to friends whom it would leave at Never" {
  set_time_limit(120s)
  tab = open_tab("/")
  play_to(tab, 3)
  work(tab, "Take down", "Take down the flight from Salt Landing to Lace Landing")
  keep_for(tab, "Bruno & Falco")
  work(tab, "Take down", "Take down the flight from Sardine Landing to Salt Landing")
  show_kept(tab, "Bruno & Falco")
  expect_snag(tab, "it wouldn't bring these two together")
}

test "a plan can be kept, shown and built by keyboard" {
  tab = open_tab("/")
  tab.press_in("Ask the mason about these two", "enter")
  for _ in 0..3 { tab.press("tab") }
  expect tab.is_focused("Keep it for later")
  tab.press("enter")
  expect marked(tab) == first_pair and tab.is_focused(css(".mason"))
  for _ in 0..2 { tab.press("tab") }
  expect tab.is_focused("Show the kept plan")
  tab.press("space")
  tab.press("tab")
  expect tab.is_focused("Build it")
  tab.press("enter")
  expect text_of(tab, ".stones, .kept") == "2 stones" and tab.is_focused(css(".mason"))
}

test "clicking at random with plans kept breaks nothing" {
  set_time_limit(120s)
  tab = open_tab("/")
  tab.set_frame_rate(4)
  play_to(tab, 2)
  for names in [first_pair, "Bruno & Falco", "Odile & Falco"] { keep_for(tab, names) }
  show_kept(tab, "Odile & Falco")
  tab.run_random_steps(80)
}
