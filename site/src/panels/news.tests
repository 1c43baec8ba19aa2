import test_tabs { css, open_tab }
import ../helpers { follow_hint, play_to, text_of }

with test_tabs

// Odile meets Falco on tick 223, and Bruno meets him on tick 2,072.
test "a skip past a first meeting still brings its greeting" {
  tab = open_tab("/")
  play_to(tab, 2)
  follow_hint(tab, 2)
  tab.click("Skip to their meeting")
  expect text_of(tab, ".greeting strong") == "Bruno meets Falco | Odile meets Falco"
}

test "whichever row is skipped along, the greetings are of just those who have now first met" {
  tab = open_tab("/")
  play_to(tab, 2)
  follow_hint(tab, 2)
  row = each("Bruno & Odile", "Bruno & Falco", "Odile & Falco")
  if text_of(tab, ".open .names") != row { tab.click(css(".names", text: row)) }
  yet_to_meet = css("[aria-label='Yet to meet'] .names")
  while tab.count(yet_to_meet) > 0 {
    before = tab.texts(yet_to_meet)
    tab.click("Skip to their meeting")
    after = tab.texts(yet_to_meet)
    greeted = tab.texts(css(".greeting strong")).map(line => line.replace("meets", "&"))
    expect greeted == before.filter(names => not after.has(names))
  }
}
