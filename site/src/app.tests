import test_tabs { BrowserTab, css, open_tab, wait }
import ./helpers { follow_hint, open_row, open_small_phone, play_to, text_of }
import ./rules/residents { Resident }

with test_tabs

test "the first introduction goes as README.md says, however long the page has been open" {
  set_time_limit(120s)
  (waited, day, tick) = each((0s, 1, 22), (4300ms, 1, 22), (4700ms, 4, 790))
  tab = open_tab("/")
  wait(waited)
  expect text_of(tab, ".stones, .names, .when") == "4 stones | Bruno & Odile | Never"
  tab.click("Bench")
  tab.click("Build a bench on Fig Tree Landing")
  expect text_of(tab, ".stones, .when") == "2 stones | Day {day}, tick {tick}"
  tab.click("Skip to the next introduction")
  expect text_of(tab, "[role=timer]") == "Day {day} tick {tick}"
  expect tab.is_visible("Bruno meets Odile")
  tab.click("Welcome Falco")
  expect text_of(tab, ".story > small, .stones") == "Chapter 2 of 6 | 8 stones"
}

test "the clock never runs behind a dialog, whichever button opens one" {
  set_time_limit(120s)
  tab = open_tab("/")
  var dialogs = 0
  for label in tab.texts(css("button:enabled")).filter(text => not text.is_empty()) {
    if tab.is_visible("Play") { tab.press("p") }

    // One button closes the row that another is in.
    open_row(tab, "Bruno & Odile")
    tab.click(css("button", text: label))
    if tab.count(css("dialog")) == 0 { continue }
    dialogs += 1
    before = text_of(tab, "[role=timer]")
    wait(1s)
    expect text_of(tab, "[role=timer]") == before
    tab.press("escape")
  }

  expect dialogs == 2
}

test "the page fits a phone, and a tap builds" {
  tab = open_small_phone()
  tab.tap("Bench")
  tab.tap("Build a bench on Fig Tree Landing")
  tab.tap("Skip to the next introduction")
  expect tab.is_visible("Welcome Falco")
  expect not tab.overflows_horizontally(css("html"))
}

test "clicking at random breaks nothing" {
  set_time_limit(120s)
  tab = open_tab("/")
  tab.set_frame_rate(4)
  play_to(tab, 3)
  tab.run_random_steps(120)
}

// All that the page says, and whose trails are lit.
fn showing(tab: BrowserTab) -> (Text, List<Int>) {
  lit = Resident.all.map(who => tab.count(css(".trail.who-{who.name}:not(.unlit)")))
  (text_of(tab, "main"), lit)
}

test "whatever pointing at a resident or a job shows, the focus shows too" {
  set_time_limit(120s)
  tab = open_tab("/")
  play_to(tab, 2)
  follow_hint(tab, 2)
  tab.click("Take down")
  tab.hover("Brisk")
  at_rest = showing(tab)
  for kind in [".target", ".neighbor"] {
    for place in 1..=tab.count(css(kind)) {
      target = css(":nth-child({place} of {kind})")
      tab.hover(target)
      pointed_at = showing(tab)
      tab.hover("Brisk")
      expect pointed_at != at_rest and showing(tab) == at_rest
      tab.focus(target)
      expect showing(tab) == pointed_at
      tab.focus("Brisk")
      expect showing(tab) == at_rest
    }
  }
}
