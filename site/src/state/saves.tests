import json
import test_tabs { BrowserTab, css, open_blank_tab, open_tab, role, wait }
import ../helpers {
  ask_about, follow_hint, keep_for, marked, open_row, play_to, show_kept, start_again, text_of,
  work,
}
import ../rules/residents { Pair }

with test_tabs

fn saved_text(tab: BrowserTab) -> Text {
  tab.stored(:unsent, "village") else panic("nothing was saved")
}

fn reload_with(tab: BrowserTab, text: Str) {
  tab.store(:unsent, "village", text, is_heard: false)
  tab.reload()
}

fn edit_save(tab: BrowserTab, part: Str, edited: Str) {
  reload_with(tab, saved_text(tab).replace(part, edited))
}

test "a reload keeps the village, the friendships and every forecast, and waits for Play" {
  tab = open_tab("/")
  play_to(tab, 3)
  follow_hint(tab, 3)
  shown_parts = ".when, .times, .stones, .stonework .new, [role=timer]"
  before = text_of(tab, shown_parts)
  tab.reload()
  wait(2s)
  expect text_of(tab, shown_parts) == before
}

test "the running clock saves every 20 ticks" {
  (reached, kept) = each((19, 0), (20, 20), (39, 20), (40, 40))
  tab = open_tab("/")
  wait(200ms * reached + 100ms)
  expect tab.texts(role(:timer)) == ["Day 1 tick {reached}"]
  tab.reload()
  expect tab.texts(role(:timer)) == ["Day 1 tick {kept}"]
}

test "stopping the clock saves the very tick" {
  tab = open_tab("/")
  wait(1500ms)
  tab.click(each("Pause", "Bench"))
  tab.reload()
  expect tab.texts(role(:timer)) == ["Day 1 tick 7"]
}

test "a skip stops a running clock, and is saved" {
  tab = open_tab("/")
  follow_hint(tab, 1)
  tab.click("Play")
  tab.click("Skip to the next introduction")
  wait(1s)
  expect text_of(tab, "[role=timer], .times") == "Day 1 tick 22 | ♥ 1"
  tab.reload()
  expect text_of(tab, "[role=timer], .times") == "Day 1 tick 22 | ♥ 1"
}

// Bruno and Falco are still strangers, so this meeting doesn't stop the clock.
test "a reload keeps a first meeting that came between two regular saves" {
  set_time_limit(120s)
  tab = open_tab("/")
  play_to(tab, 2)
  follow_hint(tab, 2)
  tab.click("Brisk")
  tab.click("Play")
  wait(40ms * (232 - 22) + 35ms)
  expect tab.texts(role(:timer)) == ["Day 1 tick 232"]
  tab.reload()
  expect text_of(tab, "[aria-label=Acquainted] .names") == "Bruno & Odile | Odile & Falco"
  expect tab.texts(role(:timer)) == ["Day 1 tick 223"]
}

// Their second meeting is on tick 793, and their third on tick 997.
test "a reload keeps a later meeting too, and doesn't count it again" {
  tab = open_tab("/")
  follow_hint(tab, 1)
  for _ in 0..2 { tab.click("Skip to their meeting") }
  tab.click("Brisk")
  tab.click("Play")
  wait(40ms * (998 - 793) + 35ms)
  expect text_of(tab, "[role=timer], .times") == "Day 5 tick 998 | ♥ 3"
  tab.reload()
  expect text_of(tab, "[role=timer], .times") == "Day 5 tick 997 | ♥ 3"
  tab.click("Play")
  wait(2100ms)
  expect text_of(tab, "[role=timer], .times") == "Day 5 tick 1,007 | ♥ 3"
}

test "a running tab follows work done in another, and doesn't overwrite it" {
  first = open_tab("/")
  second = open_tab("/")
  play_to(second, 2)
  wait(10s)
  expect first.texts(role(:timer)) == ["Day 1 tick 22"] and first.count(css(".neighbor")) == 3
  open_row(first, "Odile & Falco")
  start_again(second)
  expect text_of(first, ".names") == "Bruno & Odile"
}

test "a save that makes no sense gives a new game" {
  tab = open_tab("/")
  reload_with(tab, each("not JSON", `{"tick": 9}`))
  expect text_of(tab, ".stones, [role=timer]") == "4 stones | Day 1 tick 0"
}

test "a save with a figure that no play could reach gives a new game" {
  (figure, edited) = each(
    (`"tick":0`, `"tick":72057594037927936`),
    (`"meeting_counts":[0]`, `"meeting_counts":[72057594037927936]`),
    (`"last_introduction":0`, `"last_introduction":1`),
    (`"plans_shown":0`, `"plans_shown":72057594037927936`),
  )

  tab = open_tab("/")
  follow_hint(tab, 1)
  edit_save(tab, figure, edited)
  tab.press("n")
  expect text_of(tab, ".stones, [role=timer]") == "4 stones | Day 1 tick 0"
}

test "a bench that can't stand is left out of a save, and one off the map gives a new game" {
  (site, after_a_second) =
    each((34, "Salt | 3 stones | Day 1 tick 0"), (99, "4 stones | Day 1 tick 5"))

  tab = open_tab("/")
  work(tab, "Landing", "Build Salt Landing")
  follow_hint(tab, 1)
  edit_save(tab, `"bench":33`, "\"bench\":{site}")
  wait(1100ms)
  expect text_of(tab, ".stonework .new, .stones, [role=timer]") == after_a_second
}

test "a tool that's picked up in a second tab stops the clock in the first" {
  first = open_tab("/")
  first.set_frame_rate(4)
  wait(5s)
  second = open_tab("/")
  second.press("4")
  wait(10s)
  expect second.texts(role(:timer)) == ["Day 1 tick 20"] and second.count(css(".target")) == 18
}

test "whichever tab was last played in keeps its clock and its tool, and the other waits" {
  (first, second) = (open_tab("/"), open_tab("/"))
  reloads = each(false, true)
  for (played, other) in [(first, second), (second, first), (first, second)] {
    if reloads { played.reload() }
    played.set_frame_rate(4)
    played.press(each("p", "4"))
    chosen = text_of(played, ".play, [aria-pressed=true]")
    expect text_of(other, ".play, [aria-pressed=true]") == "Play"
    wait(5s)
    expect text_of(played, ".play, [aria-pressed=true]") == chosen
  }
}

// Falco moves in by way of another tab, and this one doesn't hear of it.
fn miss_a_save(tab: BrowserTab) {
  other = open_tab("/", browser: "other")
  play_to(other, 2)
  tab.store(:unsent, "village", other.stored(:unsent, "village"), is_heard: false)
}

test "a tab that has missed a save doesn't overwrite it when a tool is picked up" {
  tab = open_tab("/")
  miss_a_save(tab)
  tab.press("4")
  tab.reload()
  expect text_of(tab, ".story > small, [role=timer]") == "Chapter 2 of 6 | Day 1 tick 22"
}

test "whatever a tab does after missing a save, it follows that game and leaves it as it was" {
  tab = open_tab("/")
  tab.set_frame_rate(4)
  work(tab, "Bench", "Build a bench on Bell Landing")
  control: Str? = each(
    none,
    "Play",
    "Flight",
    "Build a bench on Halfway Landing",
    "Undo",
    "Skip to the next introduction",
    "Ask the mason about these two",
  )

  // With no control, it's the running clock that saves.
  if control is none { tab.click("Play") }
  miss_a_save(tab)
  newer = tab.stored(:unsent, "village")
  if control is some(label) { tab.click(label) }
  wait(5s)
  expect tab.stored(:unsent, "village") == newer
  expect text_of(tab, ".story > small, [role=timer]") == "Chapter 2 of 6 | Day 1 tick 22"
  expect tab.is_disabled("Undo")
}

test "while storage is full the game goes on, and it's saved once there's room" {
  tab = open_tab("/")
  if each(false, true) { tab.press("p") }
  tab.set_storage_full(true)
  work(tab, "Landing", "Build Salt Landing")
  work(tab, "Landing", "Build Lemon Landing")
  expect tab.texts(css(".stonework .new")) == ["Salt", "Lemon"]
  tab.set_storage_full(false)
  work(tab, "Landing", "Build Gull Landing")
  tab.reload()
  expect tab.texts(css(".stonework .new")) == ["Gull", "Salt", "Lemon"]
}

test "if the browser drops the save, the open game goes on and is saved again" {
  tab = open_tab("/")
  work(tab, "Landing", "Build Salt Landing")
  tab.store(:unsent, "village", none, is_heard: false)
  work(tab, "Landing", "Build Lemon Landing")
  tab.reload()
  expect tab.texts(css(".stonework .new")) == ["Salt", "Lemon"]
}

// A browser that's killed can lose its last minute of writes to `:local`.
test "a crash of the browser loses nothing that was built" {
  tab = open_tab("/")
  work(tab, "Landing", "Build Salt Landing")
  for key in tab.stored_keys(:local) { tab.store(:local, key, none, is_heard: false) }
  tab.reload()
  expect tab.texts(css(".stonework .new")) == ["Salt"]
}

test "a game that an earlier version saved is carried on" {
  tab = open_blank_tab()
  tab.store(
    :local,
    "village",
    `{"tick": 22, "built": [{"bench": 33}], "meeting_counts": [1], "last_introduction": 22, "beats": [{"leg": 0, "place": {"landing": 33}, "elapsed": 0}, {"leg": 0, "place": {"landing": 33}, "elapsed": 3}]}`,
  )
  tab.visit("/")
  wait(1s)
  expect text_of(tab, "[role=timer], .times, .when") == "Day 1 tick 22 | ♥ 1 | Day 4, tick 793"
  tab.click("Welcome Falco")
  tab.reload()
  expect tab.count(css(".neighbor")) == 3 and plans_saved(tab) == 0 and marked(tab) == ""
}

const full_save = `{"tick":22,"built":[{"bench":33}],"beats":[{"leg":0,"place":{"landing":33},"elapsed":0},{"leg":0,"place":{"landing":33},"elapsed":3}],"meeting_counts":[1],"last_introduction":22,"serial":7,"plans_shown":3,"kept_plans":[[{"first":"baker","second":"widow"},[{"take_down":{"bench":33}}]]]}`

test "a save is written back just as it was read, but for its serial" {
  tab = open_tab("/")
  reload_with(tab, full_save)
  tab.press("4")
  expect tab.stored(:unsent, "village") == full_save.replace(`"serial":7`, `"serial":8`)
}

test "a kept plan that's been edited to have no jobs can still be thrown away" {
  tab = open_tab("/")
  reload_with(tab, full_save.replace(`{"take_down":{"bench":33}}`, ""))
  show_kept(tab, "Bruno & Odile")
  expect text_of(tab, ".answer h4, .answer p")
    == "His plan for Bruno & Odile, as you kept it | All of it is done already."
  tab.press_in("No thanks", "enter")
  expect marked(tab) == ""
}

fn last_save(tab: BrowserTab) -> Saved { json.decode<Saved>(saved_text(tab)) }

fn plans_saved(tab: BrowserTab) -> Int { last_save(tab).notebook.value.plans_shown }

test "each showing of a plan counts once, and only starting again lowers the count" {
  tab = open_tab("/")
  for _ in 0..2 { ask_about(tab, "Bruno & Odile") }
  expect plans_saved(tab) == 1
  tab.click("Build it")
  tab.click("Undo")
  expect plans_saved(tab) == 1
  ask_about(tab, "Bruno & Odile")
  expect plans_saved(tab) == 2
  start_again(tab)
  expect plans_saved(tab) == 0
}

test "two tabs share one count, and only the last to ask has a plan" {
  (first, second) = (open_tab("/"), open_tab("/"))
  for tab in [first, second, first] { ask_about(tab, "Bruno & Odile") }
  expect plans_saved(first) == 3
  expect first.is_visible("Build it") and not second.is_visible("Build it")
}

test "a plan isn't built in a game that has moved on unheard" {
  tab = open_tab("/")
  ask_about(tab, "Bruno & Odile")
  miss_a_save(tab)
  newer = tab.stored(:unsent, "village")
  tab.click("Build it")
  expect tab.stored(:unsent, "village") == newer
  expect text_of(tab, ".stones") == "8 stones" and tab.is_disabled("Undo")
}

test "keeping a plan and showing it change nothing else in the save" {
  tab = open_tab("/")
  follow_hint(tab, 1)
  tab.click("Skip to their meeting")
  ask_about(tab, "Bruno & Odile")
  before = last_save(tab)
  for label in ["Keep it for later", "Show the kept plan", "Keep it for later"] {
    tab.click(label)
    after = last_save(tab)
    noted = after.notebook.value
    expect noted.kept_plans.get(Pair { first: :baker, second: :widow })
      == [:take_down(:bench(33)), :build(:bench(44))]
    without_plans = Flat(Notebook { ..noted, kept_plans: Map() })
    expect Saved { ..after, serial: before.serial, notebook: without_plans } == before
  }
}

test "a kept plan that's thrown away is gone from every tab, and for good" {
  (first, second) = (open_tab("/"), open_tab("/"))
  keep_for(first, "Bruno & Odile")
  show_kept(second, "Bruno & Odile")
  show_kept(first, "Bruno & Odile")
  expect first.is_visible("Build it") and not second.is_visible("Build it")
  labels: List<Text> = each(["No thanks"], ["Start again", "Clear the hillside"])
  for label in labels { first.click(label) }
  first.reload()
  expect marked(first) == "" and marked(second) == ""
}

test "a kept plan isn't shown, built, kept or thrown away in a game that has moved on unheard" {
  tab = open_tab("/")
  keep_for(tab, "Bruno & Odile")
  show_kept(tab, "Bruno & Odile")
  miss_a_save(tab)
  newer = tab.stored(:unsent, "village")
  tab.click(each("Show the kept plan", "Build it", "Keep it for later", "No thanks"))
  expect tab.stored(:unsent, "village") == newer
  expect text_of(tab, ".stones, .kept, .answer") == "8 stones"
}

test "a save from before plans could be kept has none, and a kept plan that's off the hill is left out" {
  (part, edited) = each((`"kept_plans"`, `"unknown"`), (`"bench":33`, `"bench":34`))
  tab = open_tab("/")
  keep_for(tab, "Bruno & Odile")
  work(tab, "Landing", "Build Salt Landing")
  edit_save(tab, part, edited)
  expect text_of(tab, ".stones, .kept") == "3 stones"
}
