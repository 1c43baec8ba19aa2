import test_tabs { BrowserTab, css, open_tab, role, wait }
import ./helpers { follow_hint, open_row, open_small_phone, play_to, text_of }
import ./rules/residents { Resident }

with test_tabs

test "the old stairs are drawn, and each flight has as many steps as it says" {
  tab = open_tab("/")
  counts = [9, 5, 7, 11, 7, 12, 10, 6, 5, 11, 8, 6]
  expect tab.texts(css(".stonework .step-count")) == counts.map(count => "{count}")
  for at, count in counts {
    outline = tab.attribute(css(".stonework > :nth-child({at + 1}) > path"), "d") else ""
    expect outline.bytes.count(letter => letter == 'v') == count
  }
}

test "only the baker and the widow have moved in" {
  tab = open_tab("/")
  expect tab.texts(css(".home:not(.vacant) text")) == ["Bruno", "Odile"]
  expect tab.count(css(".vacant")) == 5
}

test "the first chapter can be played by keyboard" {
  tab = open_tab("/")
  tab.press("4")
  tab.press_in("Build a bench on Bell Landing", "space")
  tab.press("ctrl+z")
  tab.press_in("Build a bench on Fig Tree Landing", "enter")
  expect text_of(tab, ".stones") == "2 stones"
  tab.press("escape")
  expect tab.count(css(".target")) == 0
  tab.press("n")
  tab.press("n")
  expect tab.texts(role(:timer)) == ["Day 1 tick 22"]
  tab.press("p")
  expect tab.is_visible("Pause")
}

test "no days are lost to reading the rules" {
  tab = open_tab("/")
  tab.click("How to play")
  wait(1m)
  tab.click("Back to the village")
  expect tab.texts(role(:timer)) == ["Day 1 tick 0"]
}

test "no days are lost to thinking better of starting again" {
  tab = open_tab("/")
  tab.click("Start again")
  wait(2s)
  tab.press("escape")
  expect tab.texts(role(:timer)) == ["Day 1 tick 0"]
}

test "the clock never runs behind a dialog, whichever button opens one" {
  set_time_limit(120s)
  tab = open_tab("/")
  var dialogs = 0
  for label in tab.texts(css("button:enabled")).filter(text => not text.is_empty()) {
    if tab.is_visible("Play") { tab.press("p") }

    // One button closes the row that another is in.
    open_row(tab, "Bruno & Odile")
    tab.click(css("button", text: label))
    if tab.count(css("dialog")) == 0 { continue }
    dialogs += 1
    before = text_of(tab, "[role=timer]")
    wait(1s)
    expect text_of(tab, "[role=timer]") == before
    tab.press("escape")
  }

  expect dialogs == 2
}

test "the page fits a phone, and a tap builds" {
  tab = open_small_phone()
  tab.tap("Bench")
  tab.tap("Build a bench on Fig Tree Landing")
  tab.tap("Skip to the next introduction")
  expect tab.is_visible("Welcome Falco")
  expect not tab.overflows_horizontally(css("html"))
}

test "clicking at random breaks nothing" {
  set_time_limit(120s)
  tab = open_tab("/")
  tab.set_frame_rate(4)
  play_to(tab, 3)
  tab.run_random_steps(120)
}

test "with the picture zoomed in, a click builds and a drag doesn't" {
  tab = open_tab("/")
  tab.resize(1440, 840)
  tab.click("Bench")
  tab.click("Zoom in")
  wait(1s)
  tab.drag("Build a bench on Fig Tree Landing", "Build a bench on Halfway Landing")
  expect text_of(tab, ".stones") == "4 stones"
  wait(1s)
  tab.click("Build a bench on Fig Tree Landing")
  expect text_of(tab, ".stones, .when") == "2 stones | Day 1, tick 22"
}

// All that the page says, and whose trails are lit.
fn showing(tab: BrowserTab) -> (Text, List<Int>) {
  lit = Resident.all.map(who => tab.count(css(".trail.who-{who.name}:not(.unlit)")))
  (text_of(tab, "main"), lit)
}

test "whatever pointing at a resident or a job shows, the focus shows too" {
  set_time_limit(120s)
  tab = open_tab("/")
  play_to(tab, 2)
  follow_hint(tab, 2)
  tab.click("Take down")
  tab.hover("Brisk")
  at_rest = showing(tab)
  for kind in [".target", ".neighbor"] {
    for place in 1..=tab.count(css(kind)) {
      target = css(":nth-child({place} of {kind})")
      tab.hover(target)
      pointed_at = showing(tab)
      tab.hover("Brisk")
      expect pointed_at != at_rest and showing(tab) == at_rest
      tab.focus(target)
      expect showing(tab) == pointed_at
      tab.focus("Brisk")
      expect showing(tab) == at_rest
    }
  }
}
