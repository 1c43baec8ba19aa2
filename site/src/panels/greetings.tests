import test_tabs { BrowserTab, css, open_tab, wait }
import ../helpers { follow_hint, open_row, play_to, text_of }

with test_tabs

// Goes through the greetings, which have to show one at a time.
fn read_greetings(tab: BrowserTab) -> List<Text> {
  var lines = List<Text>()
  loop {
    expect tab.count(css(".greeting")) <= 1
    lines += tab.texts(css(".greeting strong"))
    if not tab.is_visible("Next greeting") { return lines }
    tab.click("Next greeting")
  }
}

// Odile meets Falco on tick 223, and Bruno meets him on tick 2,072.
test "a skip past a first meeting still brings its greeting" {
  tab = open_tab("/")
  play_to(tab, 2)
  follow_hint(tab, 2)
  tab.click("Skip to their meeting")
  expect read_greetings(tab) == ["Odile meets Falco", "Bruno meets Falco"]
}

test "whichever row is skipped along, the greetings are of just those who have now first met" {
  tab = open_tab("/")
  play_to(tab, 2)
  follow_hint(tab, 2)
  row = each("Bruno & Odile", "Bruno & Falco", "Odile & Falco")
  open_row(tab, row)
  yet_to_meet = css("[aria-label='Yet to meet'] .names")
  while tab.count(yet_to_meet) > 0 {
    before = tab.texts(yet_to_meet)
    tab.click("Skip to their meeting")
    after = tab.texts(yet_to_meet)
    greeted = read_greetings(tab).map(line => line.replace("meets", "&"))
    by_date: List<Text> = ["Odile & Falco", "Bruno & Falco"]
    expect greeted == by_date.filter(names => before.has(names) and not after.has(names))
  }
}

test "six greetings come one at a time, earliest first" {
  set_time_limit(120s)
  tab = open_tab("/")
  play_to(tab, 6)
  follow_hint(tab, 6)
  open_row(tab, "Falco & Emil")
  tab.click("Skip to their meeting")
  expect text_of(tab, "[role=timer]") == "Day 38 tick 8,937"
  expect read_greetings(tab)
    == ["Lulu", "Odile", "Bruno", "Pia", "Ines", "Falco"].map(name => "{name} meets Emil")
  tab.click("Close the greetings")
  expect tab.count(css(".greeting")) == 0
  expect tab.has_text(css(".story"), "It took 38 days.")
  expect text_of(tab, ".credit") == "No plan of his was needed."
}

test "closing the greetings closes those that are waiting too" {
  tab = open_tab("/")
  play_to(tab, 2)
  follow_hint(tab, 2)
  tab.click("Skip to their meeting")
  tab.press_in("Close the greetings", "enter")
  expect tab.count(css(".greeting")) == 0
}

// Emil meets Lulu and Odile before Bruno on tick 7,918, and he meets Pia nine ticks later.
test "greetings that haven't been seen keep their turn as the clock runs, but not in a skip" {
  set_time_limit(120s)
  tab = open_tab("/")
  play_to(tab, 6)
  follow_hint(tab, 6)
  tab.click("Skip to their meeting")
  if each(true, false) {
    tab.click("Play")
    wait(2s)
    expect read_greetings(tab) == ["Odile meets Emil", "Bruno meets Emil", "Pia meets Emil"]
  } else {
    tab.click("Skip to the next introduction")
    expect read_greetings(tab) == ["Pia meets Emil"]
  }
}
