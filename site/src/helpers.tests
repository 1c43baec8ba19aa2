import test_tabs { BrowserTab, css }

// Does a job such as "Build Salt Landing", and picks up its tool first if need be.
pub fn work(tab: BrowserTab, tool: Str, job: Str) {
  if tab.attribute(tool, "aria-pressed") != "true" { tab.click(tool) }
  tab.click(job)
}

pub fn text_of(tab: BrowserTab, selector: Str) -> Text { tab.texts(css(selector)).join(" | ") }

// The ticks from now at which the matching marks on a strip are drawn, or that they last for.
pub fn drawn_ticks(tab: BrowserTab, strip: Str, mark: Str, side: Str = "left") -> List<Int> {
  List.filled_by(tab.count(css("{strip} {mark}")), at => {
    style = tab.attribute(css("{strip} :nth-child({at + 1} of {mark})"), "style") else ""
    (_, rest) = style.cut_text("{side}:")
    percent = (rest else "").cut('%').0.trim().to_float() else panic("the mark has no such style")
    (percent * 4.8).round().to_int_clamped(-9999, 9999)
  })
}
