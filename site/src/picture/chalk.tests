import test_tabs { BrowserTab, css, open_tab }
import ../helpers { ask_about, follow_hint, play_to, text_of, work }

with test_tabs

fn sign_of(tab: BrowserTab, mark: Str) -> Text? { tab.attribute(css("{mark} .sign"), "transform") }

test "the chalk marks what goes up and what comes down, and the routes preview it" {
  set_time_limit(120s)
  tab = open_tab("/")
  play_to(tab, 3)
  follow_hint(tab, 3)
  widows_trail = css(".trail.who-widow .thread")
  (trail, stonework) = (tab.attribute(widows_trail, "d"), text_of(tab, ".stonework"))
  ask_about(tab, "Falco & Ines")
  expect tab.count(css(".chalk .piece")) == 2 and text_of(tab, ".stonework") == stonework
  expect tab.has_text(css(".tip"), "a green + goes up")

  // These are over Halfway, and midway from Millstone to Swallow.
  expect sign_of(tab, ".coming-down:has(.is-bench)") == "translate(585.0 401.0)"
  expect sign_of(tab, ".going-up:has(.is-flight)") == "translate(653.5 297.0)"
  previewed = tab.attribute(widows_trail, "d")
  tab.click("Build it")
  expect previewed != trail and previewed == tab.attribute(widows_trail, "d")
  expect tab.count(css(".chalk")) == 0
}

// Taking down just the door would pay for the bench too, but would leave fewer stones.
test "what stands on a landing is chalked to come down with it" {
  tab = open_tab("/")
  work(tab, "Landing", "Build Lemon Landing")
  work(tab, "Door", "Build a door from the market to Lemon Landing")
  ask_about(tab, "Bruno & Odile")
  expect text_of(tab, ".answer li") == "Take down Lemon Landing | Build a bench on Fig Tree Landing"
  expect [".is-landing", ".is-door"].all(kind => tab.count(css(".coming-down {kind}")) == 1)
}
