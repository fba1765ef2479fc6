import test_tabs { BrowserTab, css, open_tab }
import ../helpers { fill_every_head, open_with_heads }
import ../rules/sheet { Sheet }

with test_tabs

test "the variance is split, and the unevenness is priced" {
  tab = open_tab("/")
  expect tab.texts(css(".sources h3, .sources p")) == [
    "53% of the variance is between heads",
    "Their averages differ by ±2.37 g. Luck in sampling alone would show about ±0.72 g.",
    "47% is within each head",
    "One head's cans scatter by ±2.24 g. Recentering can't remove that.",
  ]
  expect tab.attribute(css(".split-bar .between"), "style") == "width: 53%;"
  expect tab.texts(css(".unevenness")) == [
    "The unevenness costs $55,200 a year. If every head had the same average, the dial could go to 430.0 g.",
  ]
}

test "the table has each head's figures, and sorts by them" {
  tab = open_tab("/")
  expect tab.texts(css("tbody td:nth-child(3)"))
    == ["437.60 g", "436.40 g", "438.60 g", "431.90 g", "436.99 g", "439.20 g"]
  tab.click("Off center")
  expect tab.texts(css("tbody td:nth-child(4)"))
    == ["−4.88 g", "−0.38 g", "+0.21 g", "+0.82 g", "+1.82 g", "+2.42 g"]
  expect tab.texts(css("tbody td:nth-child(5)"))
    == ["3.10 g", "2.20 g", "2.10 g", "2.02 g", "1.80 g", "1.99 g"]
}

test "an unknown head has no figures, and is left out of the split" {
  tab = open_tab("/")
  tab.type("Head 4", "400 401")
  expect tab.texts(css("tbody td"))[15..20] == ["4", "2", "Unknown", "Unknown", "Unknown"]
  expect tab.is_visible("This covers only 5 of the 6 heads.")
  expect tab.texts(css(".sources h3 b")) == ["20%", "80%"]
  expect tab.count(css(".unevenness")) == 0
}

test "cans that all weigh the same have nothing to split, until one differs" {
  tab = open_tab("/")
  fill_every_head(tab, "437 437 437 437 437")
  expect tab.count(css(".variation")) == 0
  tab.type("Head 1", "437 437 437 437 437.000001")
  expect tab.texts(css(".sources h3 b")) == ["0%", "100%"]
}

// The weights of the example's heads, over and over.
fn repeated_heads(count: Size) -> List<Text> {
  heads = Sheet.example().heads
  List.filled_by(count, index => heads[index % 6].weights)
}

fn printed(tab: BrowserTab, selector: Str) -> List<Text> {
  tab.set_printing(true)
  texts = tab.texts(css(selector))
  tab.set_printing(false)
  texts
}

test "a printout has all 36 heads, whichever page of the table is on screen" {
  tab = open_with_heads(repeated_heads(36))
  expect tab.texts(css(".verdict")) == ["Target 434.0 g"] and tab.texts(css("tbody tr")).size == 25
  expect printed(tab, "tbody td:first-child") == List.filled_by(36, index => "{index + 1}")
  rows = printed(tab, "tbody tr")
  expect rows.last() == "36 8 439.20 g +2.42 g 1.99 g"

  tab.click("Next page")
  expect tab.texts(css("tbody tr")) == rows[25..]
  expect printed(tab, "tbody tr") == rows
}

test "every list of heads on a printout has each head once, however the table was left" {
  set_time_limit(120s)
  count = each(2, 25, 26, 101)
  numbers = List.filled_by(count, index => "{index + 1}")
  tab = open_with_heads(repeated_heads(count))
  tab.type("Head 2", "436 437")
  for list in [".ridge b", ".head label"] {
    expect printed(tab, list) == numbers.map(number => "Head {number}")
  }

  expect printed(tab, "tbody td:first-child") == numbers
  if count > 25 {
    tab.type("Rows per page", "10")
    tab.click("Next page")
    expect tab.texts(css("tbody td:first-child")) == numbers[10..20]
    expect printed(tab, "tbody td:first-child") == numbers
  }

  // The first click sorts upward, and the second downward.
  for _ in 0..2 { tab.click(css("th button", text: "Head")) }
  for paper_width in [500, 1100] {
    tab.resize(paper_width, 1000)
    expect printed(tab, "tbody td:first-child") == numbers.reversed()
    expect printed(tab, "thead").size == 1 and printed(tab, ".table-footer").is_empty()
  }
}
