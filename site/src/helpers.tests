import test_tabs { BrowserTab, css, open_blank_tab }
import ./picture/geometry { Point }
import ./rules/hinted { hinted_jobs }
import ./rules/residents { Resident }
import ./rules/tools { Tool }
import ./words

// Does a job such as "Build Salt Landing", and picks up its tool first if need be.
pub fn work(tab: BrowserTab, tool: Str, job: Str) {
  if tab.attribute(tool, "aria-pressed") != "true" { tab.click(tool) }
  tab.click(job)
}

pub fn text_of(tab: BrowserTab, selector: Str) -> Text { tab.texts(css(selector)).join(" | ") }

// The ticks from now at which the matching marks on a strip are drawn, or that they last for.
pub fn drawn_ticks(tab: BrowserTab, strip: Str, mark: Str, side: Str = "left") -> List<Int> {
  List.filled_by(tab.count(css("{strip} {mark}")), at => {
    style = tab.attribute(css("{strip} :nth-child({at + 1} of {mark})"), "style") else ""
    (_, rest) = style.cut_text("{side}:")
    percent = (rest else "").cut('%').0.trim().to_float() else panic("the mark has no such style")
    (percent * 4.8).round().to_int_clamped(-9999, 9999)
  })
}

// Does just what the old mason's hint for a chapter says.
pub fn follow_hint(tab: BrowserTab, chapter: Int) {
  for job in hinted_jobs(chapter) {
    tool: Tool = if job is :build(piece) { :build(piece.kind()) } else { :take_down }
    work(tab, words.tool_name(tool), words.planned_job(job))
  }
}

pub fn introduce_everyone(tab: BrowserTab) {
  while tab.is_enabled("Skip to the next introduction") {
    tab.click("Skip to the next introduction")
  }
}

pub fn welcome_newcomer(tab: BrowserTab) { tab.click(css(".story .primary")) }

// Plays from the start of the game to the start of a chapter.
pub fn play_to(tab: BrowserTab, chapter: Int) {
  for earlier in 1..chapter {
    follow_hint(tab, earlier)
    introduce_everyone(tab)
    welcome_newcomer(tab)
  }
}

// Plays on by the hints, once a chapter's jobs are done, and gives the ending's count of plans.
pub fn finish_from(tab: BrowserTab, chapter: Int) -> Text {
  introduce_everyone(tab)
  for next in chapter + 1..=6 {
    welcome_newcomer(tab)
    follow_hint(tab, next)
    introduce_everyone(tab)
  }

  expect tab.has_text(css(".story"), "It took 38 days.")
  text_of(tab, ".credit")
}

pub fn start_again(tab: BrowserTab) {
  for label in ["Start again", "Clear the hillside"] { tab.click(label) }
}

pub fn open_row(tab: BrowserTab, names: Str) {
  if text_of(tab, ".open .names") != names { tab.click(css(".names", text: names)) }
}

pub fn ask_about(tab: BrowserTab, names: Str) {
  open_row(tab, names)
  tab.click("Ask the mason about these two")
}

pub fn keep_for(tab: BrowserTab, names: Str) {
  ask_about(tab, names)
  tab.click("Keep it for later")
}

pub fn show_kept(tab: BrowserTab, names: Str) {
  open_row(tab, names)
  tab.click("Show the kept plan")
}

// The pairs whose rows say "Plan kept".
pub fn marked(tab: BrowserTab) -> Text { text_of(tab, ".pair:has(.kept) .names") }

pub fn jobs(tab: BrowserTab) -> List<Text> { tab.texts(css(".answer li")) }
pub fn promise(tab: BrowserTab) -> Text { text_of(tab, ".answer p:first-of-type") }

pub fn places(tab: BrowserTab) -> List<Text?> {
  Resident.all[..tab.count(css(".walker"))].map(
    who => tab.attribute(css(".walker.who-{who.name}"), "transform")
  )
}

pub fn open_phone(width: Int = 390, height: Int = 750) -> BrowserTab {
  tab = open_blank_tab()
  tab.add_touch_screen()
  tab.resize(width, height)
  tab.visit("/")
  tab
}

pub fn open_small_phone() -> BrowserTab { open_phone(width: 360, height: 740) }

// Taps a point of the window, whatever is there.
pub fn tap_at(tab: BrowserTab, spot: Point) {
  page = tab.bounding_box(css("main"))
  tab.finger_down(css("main"), spot.x - page.x, spot.y - page.y)
  tab.finger_up()
}

pub fn click_at(tab: BrowserTab, spot: Point) {
  page = tab.bounding_box(css("main"))
  tab.point_at(css("main"), spot.x - page.x, spot.y - page.y)
  tab.pointer_down()
  tab.pointer_up()
}
