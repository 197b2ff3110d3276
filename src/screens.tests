// How scenes read a screen, where more than one file reads the same part of it. Each helper whose
// name ends in `_on` first lets the page catch up, and one that ends in `_now` doesn't.
import test_tabs { BrowserTab, css }
import server/scenarios { wait }

// Waits until every open tab has heard of every change.
pub fn catch_up() { wait(5s) }

pub fn texts_on(tab: BrowserTab, selector: Str) -> List<Text> {
  catch_up()
  tab.texts(css(selector))
}

// ## Findings and Compare

// Any warnings, the verdict, the figures behind it, any notes, and then the four totals. In
// Compare, `within` picks one side, as in ".draft-2".
pub fn headline_now(tab: BrowserTab, within: Str = "main") -> List<Text> {
  tab.texts(css("{within} .warning, {within} .headline :is(h2, p, dd)"))
}

pub fn headline_on(tab: BrowserTab, within: Str = "main") -> List<Text> {
  catch_up()
  headline_now(tab, within: within)
}

// All that the findings say and draw, down to each band's shape and color.
pub fn findings_on(tab: BrowserTab) -> List<Text> {
  var shown =
    texts_on(tab, ".headline, .frame, .frame + .legend, .camps, .trail, .pair, .reader-table")
  charts = if tab.count(css(".side")) == 0 { ["main"] } else { [".draft-1", ".draft-2"] }
  for chart in charts {
    for position in 1..=tab.count(css("{chart} .band")) {
      band = css("{chart} .band:nth-child({position})")
      for name in ["data-name", "class", "d"] { shown.push(tab.attribute(band, name) else never) }
    }
  }

  shown
}

// For each card in Compare, its grade, and then each trail's suspect and score.
pub fn trails_on(tab: BrowserTab) -> List<Text> {
  texts_on(tab, ".pair .badge, .pair h3, .pair .score")
}

// ## A reader's own path

// The switches, and then any sentence.
pub fn summary_on(tab: BrowserTab) -> List<Text> { texts_on(tab, ".own-path .summary > *") }

pub fn legend_on(tab: BrowserTab) -> List<Text> { texts_on(tab, ".own-path .legend li") }

// The chapters that have the line under them.
pub fn line_now(tab: BrowserTab) -> List<Int> {
  chapters = List.filled_by(tab.count(css(".path > *")), i => i + 1)
  chapters.filter(chapter => tab.count(css(".path > :nth-child({chapter}).settled")) == 1)
}
