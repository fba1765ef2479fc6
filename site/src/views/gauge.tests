import test_tabs { BrowserTab, css, open_tab }

with test_tabs

fn degrees(tab: BrowserTab, selector: Str) -> F64 {
  style = tab.attribute(css(selector), "style") else ""
  style.replace("rotate:", "").replace("deg;", "").trim().to_float()
    else panic("no angle in {style}")
}

// The dial's 250 degrees run from 420 to 445, so each gram is ten degrees.
test "the dial's needle points at the target, and goes when there's none" {
  tab = open_tab("/")
  expect degrees(tab, ".needle").is_near(15.0, 0.01) and degrees(tab, ".was").is_near(45.0, 0.01)
  tab.click("Add a head")
  expect tab.count(css(".needle")) == 0 and tab.count(css(".safe")) == 0
}

// The ends are 15 and 60 degrees round a circle of radius 82.
test "the dial is green from 434.0 to 438.5, where every limit is met" {
  arc = open_tab("/").attribute(css(".safe"), "d") else ""
  expect arc.starts_with("M21.22,-79.21 ") and arc.ends_with(" 71.01,-41.00")
}

// With the overfull line at 450, the dial is green from 439.0 to 439.5, or 65 to 70 degrees.
test "the dial's band, and each limit's, have the margin" {
  tab = open_tab("/")
  tab.type("How sure", "90%")
  for row, span in ["436.5 to 445.0", "439.0 to 445.0", "420.0 to 435.5", "426.0 to 445.0"] {
    expect tab.attribute(css(".checks li:nth-child({row + 1}) .track"), "aria-label")
      == "Met from {span}"
  }

  tab.type("Overfull is over", "450")
  arc = tab.attribute(css(".safe"), "d") else ""
  expect arc.starts_with("M74.32,-34.65 ") and arc.ends_with(" 77.05,-28.05")
}
