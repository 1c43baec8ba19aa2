import test_tabs { css, open_tab }
import ../helpers { follow_hint, play_to, text_of }

with test_tabs

// Odile meets Falco on tick 223, and Bruno meets him on tick 2,072.
test "a skip past a first meeting still brings its greeting" {
  tab = open_tab("/")
  play_to(tab, 2)
  follow_hint(tab, 2)
  tab.click("Skip to their meeting")
  expect text_of(tab, ".greeting strong") == "Bruno meets Falco | Odile meets Falco"
}
