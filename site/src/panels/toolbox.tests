import test_tabs { BrowserTab, css, open_tab, role, wait }

with test_tabs

fn stones(tab: BrowserTab) -> Text { tab.texts(css(".stones"))[0] }

test "a tool stops the clock, and Play puts the tool down" {
  tab = open_tab("/")
  tab.click("Bench")
  wait(3s)
  expect tab.texts(role(:timer)) == ["Day 1 tick 0"]
  expect tab.count(css(".target")) == 18
  tab.click("Play")
  expect tab.count(css(".target")) == 0
}

test "each kind of piece is drawn and paid for" {
  tab = open_tab("/")
  tab.click("Landing")
  tab.click("Build Lemon Landing")
  expect stones(tab) == "3 stones" and tab.texts(css(".stonework .new")) == ["Lemon"]
  tab.click("Door")
  tab.click("Build a door from the market to Lemon Landing")
  expect stones(tab) == "0 stones" and tab.count(css(".stonework .is-door")) == 1
  tab.click("Undo")
  tab.click("Flight")
  tab.press_in("Build a flight from Fig Tree Landing to Lemon Landing", "enter")
  expect stones(tab) == "1 stone" and tab.texts(css(".stonework .new")) == ["5", "Lemon"]
}

test "a job that's too dear is refused, with the reason" {
  tab = open_tab("/")
  tab.click("Door")
  tab.click("Build a door from the bakery to Fig Tree Landing")
  tab.click("Build a door from the cottage to Fig Tree Landing")
  expect tab.is_visible("It takes 3 stones, and you have 1. Take something down first.")
  expect stones(tab) == "1 stone" and tab.count(css(".stonework .new")) == 1
  tab.click("Undo")
  expect stones(tab) == "4 stones" and tab.is_disabled("Undo")
}

test "taking down a landing gives back the stones of all that stood on it" {
  tab = open_tab("/")
  tab.click("Landing")
  tab.click("Build Salt Landing")
  tab.click("Bench")
  tab.click("Build a bench on Salt Landing")
  tab.click("Take down")
  tab.hover("Take down Salt Landing")
  expect tab.is_visible("Take down Salt Landing? It gives back 3 stones.")
  tab.click("Take down Salt Landing")
  expect stones(tab) == "4 stones" and tab.count(css(".stonework .new")) == 0
  expect tab.is_visible("Nothing of yours is standing, and the old stairs have to stay.")
}

test "Undo ends once the clock has moved" {
  tab = open_tab("/")
  tab.click("Bench")
  tab.click("Build a bench on Fig Tree Landing")
  expect tab.is_enabled("Undo")
  tab.click("Play")
  wait(1s)
  expect tab.is_disabled("Undo")
}
