// What several of the page tests share: the sheets that they start from, and ways to read the page.
// Their figures were worked out separately, with Python's statistics module.
import json
import test_tabs { BrowserTab, css, open_tab }
import ./rules/sheet { Sheet, numbered_heads }

// Types each text into the field that has that label.
pub fn fill_in(tab: BrowserTab, entries: [(Str, Str)]) {
  for (field, text) in entries { tab.type(field, text) }
}

pub fn open_example(how_sure: Str) -> BrowserTab {
  tab = open_tab("/")
  tab.type("How sure", how_sure)
  tab
}

// The example, with no limit on very light cans or on overfull ones.
pub fn open_plain(how_sure: Str) -> BrowserTab {
  tab = open_tab("/")
  fill_in(tab, [
    ("Very light is under", ""),
    ("Very light cans allowed", ""),
    ("Overfull is over", ""),
    ("Overfull cans allowed", ""),
    ("How sure", how_sure),
  ])
  tab
}

pub fn open_blank() -> BrowserTab {
  tab = open_tab("/")
  tab.click("New sheet")
  tab.click("Start blank")
  tab
}

// Gives a blank sheet all that it needs for a 15 oz can, apart from the sample weights.
pub fn fill_in_ounces(tab: BrowserTab) {
  fill_in(tab, [
    ("Weigh in", "ounces"),
    ("Label weight", "15"),
    ("Light cans allowed", "2"),
    ("Setting when sampled", "15.4"),
    ("Lowest mark", "14.5"),
    ("Highest mark", "16"),
    ("One step", "0.05"),
  ])
}

// Gives all six of the example's heads the same weights.
pub fn fill_every_head(tab: BrowserTab, weights: Str) {
  for number in 1..=6 { tab.type("Head {number}", weights) }
}

// The example, or another sheet, with a head for each of `weights`. It's saved and not typed, which
// is quicker for a large machine.
pub fn open_with_heads(weights: [Text], rest: Sheet = Sheet.example()) -> BrowserTab {
  tab = open_tab("/")
  tab.store(:local, "sheet", json.encode(Sheet { ..rest, heads: numbered_heads(weights) }))
  tab
}

pub fn number_in(tab: BrowserTab, selector: Str, attribute: Str) -> F64 {
  tab.attribute(css(selector), attribute)?.to_float() else panic("{selector} has no {attribute}")
}

// How far across its drawing each of a polygon's points is.
pub fn polygon_xs(tab: BrowserTab, selector: Str) -> List<F64> {
  points = tab.attribute(css(selector), "points") else panic("{selector} has no points")
  points.split(' ').list().filter_map(point => point.cut(',').0.to_float())
}

// Reads a weight back off the chart of the heads' curves, by the lines at 425 g and 446 g.
pub fn weight_at(tab: BrowserTab, x: F64) -> F64 {
  (label, ceiling) = (
    number_in(tab, "[data-head='1'] .label", "x1"),
    number_in(tab, "[data-head='1'] .ceiling", "x1"),
  )
  425.0 + 21.0 * (x - label) / (ceiling - label)
}

pub fn is_drawn_at(tab: BrowserTab, selector: Str, weight: F64) -> Bool {
  weight_at(tab, number_in(tab, selector, "x1")).is_near(weight, 0.02)
}

// The weights at the two ends of a filled area in that chart.
pub fn ends(tab: BrowserTab, selector: Str) -> (F64, F64) {
  xs = polygon_xs(tab, selector)
  (weight_at(tab, xs[0]).round_to(1), weight_at(tab, xs[xs.size - 1]).round_to(1))
}
