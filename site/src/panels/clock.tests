import test_tabs { css, open_tab, role, wait }

with test_tabs

test "the clock runs five ticks a second, stops for Pause, and hurries for Brisk" {
  tab = open_tab("/")
  wait(2100ms)
  tab.click("Pause")
  wait(5s)
  expect tab.texts(role(:timer)) == ["Day 1 tick 10"]
  tab.click("Brisk")
  tab.click("Play")
  wait(9235ms)
  expect tab.texts(role(:timer)) == ["Day 2 tick 240"]
}

test "the village waits while its tab is hidden" {
  tab = open_tab("/")
  wait(1100ms)
  tab.hide()
  wait(1h)
  tab.show()
  wait(50ms)
  expect tab.texts(role(:timer)) == ["Day 1 tick 6"]
}

// On tick 23 the baker is halfway over Fig Tree Landing, and the widow is a fourteenth of the way
// up the flight from (492, 505) to (553, 425), with her feet 4 above that line.
test "residents are drawn where the clock has brought them" {
  tab = open_tab("/")
  expect tab.attribute(css(".walker.who-baker"), "opacity") == "0"
  wait(4700ms)
  tab.click("Pause")
  expect tab.attribute(css(".walker.who-baker"), "opacity") == "1"
  expect tab.attribute(css(".walker.who-baker"), "transform") == "translate(460.0 505.0)"
  expect tab.attribute(css(".walker.who-widow"), "transform") == "translate(496.4 495.3)"
}
