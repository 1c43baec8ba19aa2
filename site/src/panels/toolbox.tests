import test_tabs { BrowserTab, css, open_tab, role, wait }
import ../helpers { follow_hint, introduce_everyone, play_to, text_of, work }

with test_tabs

fn stones(tab: BrowserTab) -> Text { tab.texts(css(".stones"))[0] }

test "a tool stops the clock, and Play puts the tool down" {
  tab = open_tab("/")
  tab.click("Bench")
  wait(3s)
  expect tab.texts(role(:timer)) == ["Day 1 tick 0"]
  expect tab.count(css(".target")) == 18
  tab.click("Play")
  expect tab.count(css(".target")) == 0
}

test "each kind of piece is drawn and paid for" {
  tab = open_tab("/")
  tab.click("Landing")
  tab.click("Build Lemon Landing")
  expect stones(tab) == "3 stones" and tab.texts(css(".stonework .new")) == ["Lemon"]
  tab.click("Door")
  tab.click("Build a door from the market to Lemon Landing")
  expect stones(tab) == "0 stones" and tab.count(css(".stonework .is-door")) == 1
  tab.click("Undo")
  tab.click("Flight")
  tab.press_in("Build a flight from Fig Tree Landing to Lemon Landing", "enter")
  expect stones(tab) == "1 stone" and tab.texts(css(".stonework .new")) == ["5", "Lemon"]
}

test "a job that's too dear is refused, with the reason" {
  tab = open_tab("/")
  tab.click("Door")
  tab.click("Build a door from the bakery to Fig Tree Landing")
  tab.click("Build a door from the cottage to Fig Tree Landing")
  expect tab.is_visible("It takes 3 stones, and you have 1. Take something down first.")
  expect stones(tab) == "1 stone" and tab.count(css(".stonework .new")) == 1
  tab.click("Undo")
  expect stones(tab) == "4 stones" and tab.is_disabled("Undo")
}

test "taking down a landing gives back the stones of all that stood on it" {
  tab = open_tab("/")
  tab.click("Landing")
  tab.click("Build Salt Landing")
  tab.click("Bench")
  tab.click("Build a bench on Salt Landing")
  tab.click("Take down")
  tab.hover("Take down Salt Landing")
  expect tab.is_visible("Take down Salt Landing? It gives back 3 stones.")
  tab.click("Take down Salt Landing")
  expect stones(tab) == "4 stones" and tab.count(css(".stonework .new")) == 0
  expect tab.is_visible("Nothing of yours is standing, and the old stairs have to stay.")
}

test "once every landing is laid, the line under the tools says so" {
  tab = open_tab("/")
  play_to(tab, 2)
  for name in ["Anchor", "Gull", "Rope", "Salt", "Thyme", "Lemon"] {
    work(tab, "Landing", "Build {name} Landing")
  }

  expect stones(tab) == "2 stones" and tab.count(css(".target")) == 0
  expect text_of(tab, ".tip") == "Every level spot has its landing."
}

test "Undo takes back just the last 50 jobs" {
  set_time_limit(5m)
  tab = open_tab("/")
  for job in 1..=51 {
    if job % 2 == 1 {
      work(tab, "Bench", "Build a bench on Fig Tree Landing")
    } else {
      work(tab, "Take down", "Take down the bench on Fig Tree Landing")
    }
  }

  for _ in 0..50 {
    expect tab.is_enabled("Undo")
    tab.click("Undo")
  }

  expect tab.is_disabled("Undo") and text_of(tab, ".stones, .when") == "2 stones | Day 1, tick 22"
}

test "Undo ends once the clock has moved" {
  tab = open_tab("/")
  tab.click("Bench")
  tab.click("Build a bench on Fig Tree Landing")
  expect tab.is_enabled("Undo")
  tab.click("Play")
  wait(1s)
  expect tab.is_disabled("Undo")
}

test "Undo ends with a skip, so it can't take a meeting back" {
  tab = open_tab("/")
  follow_hint(tab, 1)
  introduce_everyone(tab)
  expect tab.is_disabled("Undo")
  tab.press("ctrl+z")
  expect tab.texts(role(:timer)) == ["Day 1 tick 22"]
}

test "Undo ends with a welcome, so it can't take the newcomer away" {
  tab = open_tab("/")
  follow_hint(tab, 1)
  introduce_everyone(tab)
  work(tab, "Bench", "Build a bench on Bell Landing")
  expect tab.is_enabled("Undo")
  tab.click("Welcome Falco")
  expect tab.is_disabled("Undo")
  work(tab, "Landing", "Build Salt Landing")
  for _ in 0..2 { tab.press("ctrl+z") }
  expect tab.count(css(".neighbor")) == 3 and stones(tab) == "6 stones"
}

test "Undo ends with work in another tab, so it can't erase that work" {
  (first, second) = (open_tab("/"), open_tab("/"))
  work(first, "Landing", "Build Salt Landing")
  expect first.is_enabled("Undo")
  work(second, "Landing", "Build Lemon Landing")
  expect first.is_disabled("Undo") and first.texts(css(".stonework .new")) == ["Salt", "Lemon"]
}

test "a job that's undone stays undone after a reload" {
  tab = open_tab("/")
  work(tab, "Landing", "Build Salt Landing")
  work(tab, "Landing", "Build Lemon Landing")
  tab.click("Undo")
  tab.reload()
  expect tab.texts(css(".stonework .new")) == ["Salt"]
}
