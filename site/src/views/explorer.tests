import test_tabs { BrowserTab, css, open_tab }
import ../helpers { number_in, open_example, open_plain, polygon_xs }

with test_tabs

// Reads a weight back off the drawing, by the lines at 425 g and 446 g.
fn weight_at(tab: BrowserTab, x: F64) -> F64 {
  (label, ceiling) = (
    number_in(tab, "[data-head='1'] .label", "x1"),
    number_in(tab, "[data-head='1'] .ceiling", "x1"),
  )
  425.0 + 21.0 * (x - label) / (ceiling - label)
}

fn is_drawn_at(tab: BrowserTab, selector: Str, weight: F64) -> Bool {
  weight_at(tab, number_in(tab, selector, "x1")).is_near(weight, 0.02)
}

// The weights at the two ends of a filled area.
fn ends(tab: BrowserTab, selector: Str) -> (F64, F64) {
  xs = polygon_xs(tab, selector)
  (weight_at(tab, xs[0]).round_to(1), weight_at(tab, xs[xs.size - 1]).round_to(1))
}

test "each head shows its own share of light cans at the target" {
  tab = open_tab("/")
  expect tab.is_visible("Each head at 434.0 g")
  expect tab.texts(css(".ridge .share"))
    == ["<0.0001%", "0.0066%", "<0.0001%", "10.44%", "0.00090%", "<0.0001%"]
  expect tab.texts(css(".share.over")) == ["10.44%"]
  expect tab.texts(css(".marks span")) == ["Label 425", "Very light 418", "Overfull 446"]
}

test "the curves, the cans and the limits are drawn where they belong" {
  tab = open_tab("/")
  for number, mean in [434.6, 433.4, 435.6, 428.9, 433.99, 436.2] {
    expect is_drawn_at(tab, "[data-head='{number + 1}'] .mean", mean)
  }

  expect is_drawn_at(tab, "[data-head='4'] .floor", 418.0)
  expect is_drawn_at(tab, "[data-head='4'] .can:last-child", 428.5)
  expect ends(tab, "[data-head='4'] .hill") == (418.0, 439.8)
  expect ends(tab, "[data-head='4'] .tail.light") == (418.0, 425.0)
}

test "another setting can be tried without changing the advice" {
  tab = open_tab("/")
  tab.type("Try another setting", "27")
  expect tab.is_visible("Each head at 433.5 g") and tab.texts(css(".share.over")) == ["13.65%"]
  expect is_drawn_at(tab, "[data-head='4'] .mean", 428.4)
  expect tab.texts(css(".answer h2 b")) == ["434.0 g"]
  tab.click("Back to 434.0 g")
  expect tab.is_visible("Each head at 434.0 g") and tab.value("Try another setting") == "28"
}

test "a change to the sheet goes back to the target" {
  tab = open_tab("/")
  tab.type("Try another setting", "50")
  expect ends(tab, "[data-head='6'] .tail.heavy") == (446.0, 454.2)
  tab.type("Light cans allowed", "1")
  expect tab.is_visible("Each head at 435.0 g")
  tab.type("One step", "0.1")
  expect tab.is_visible("Each head at 435.0 g") and tab.value("Try another setting") == "150"
}

test "an unknown head has no curve, and the rest are shown as they were sampled" {
  tab = open_tab("/")
  tab.type("Head 2", "436 437")
  expect tab.is_visible("Each head at 437.0 g")
  expect tab.texts(css("[data-head='2'] .share")) == ["Unknown"]
  expect tab.count(css(".ridge .hill")) == 5 and tab.count(css("[data-head='2'] .can")) == 2
}

test "every limit is met at the target, and one is broken a step lower" {
  tab = open_tab("/")
  tab.type("Light cans from one head", "20")
  expect tab.texts(css(".checks .rule")) == [
    "At most 2% under 425 g",
    "At most 20% light from one head",
    "At most 0.01% under 418 g",
    "At most 0.1% over 446 g",
    "Average at least 425 g",
  ]
  expect tab.texts(css(".standing"))
    == ["1.74% met", "10.44% met", "0.0037% met", "<0.0001% met", "433.78 g met"]

  tab.type("Try another setting", "27")
  expect tab.texts(css(".standing"))
    == ["2.28% broken", "13.65% met", "0.0067% met", "<0.0001% met", "433.28 g met"]
  tab.type("Try another setting", "38")
  expect tab.texts(css(".broken .standing")) == ["0.19% broken"]
}

test "each limit shows the part of the dial where it's met" {
  tab = open_tab("/")
  for row, span in ["434.0 to 445.0", "433.5 to 445.0", "420.0 to 438.5", "425.5 to 445.0"] {
    expect tab.attribute(css(".checks li:nth-child({row + 1}) .track"), "aria-label")
      == "Met from {span}"
  }

  expect tab.attribute(css(".checks li:nth-child(1) .band"), "style") == "left: 56%; right: 0%;"
  expect tab.attribute(css(".checks li:nth-child(3) .band"), "style") == "left: 0%; right: 26%;"
}

test "no limit is called met while a head is unknown" {
  tab = open_tab("/")
  tab.click("Add a head")
  expect tab.count(css(".checks")) == 0
  expect tab.is_visible("The limits are checked once every head is known.")
}

test "a tried setting is priced, and one that leaves the cans short gives nothing away" {
  tab = open_tab("/")
  tab.type("Try another setting", "27")
  expect tab.texts(css(".cost b")) == ["$114,281"]
  tab.type("Try another setting", "0")
  expect tab.texts(css(".cost b")) == ["$0"]
}

test "the scale, the overfill and the limits' pointers agree with the curves" {
  tab = open_tab("/")
  expect tab.texts(css(".curves .ticks span:nth-child(3)")) == ["430"]
  style = tab.attribute(css(".curves .ticks span:nth-child(3)"), "style") else ""
  left = style.replace("left: ", "").replace("%;", "").to_float() else panic("no place in {style}")
  expect weight_at(tab, left).is_near(430.0, 0.02)

  expect is_drawn_at(tab, "[data-head='6'] .given", 425.0)
  expect weight_at(tab, number_in(tab, "[data-head='6'] .given", "x2")).is_near(436.2, 0.02)

  tab.type("Try another setting", "10")
  expect tab.attribute(css(".checks li:first-child .pointer"), "style") == "left: 20%;"
}

// 0.1244% of the cans are light at the target.
test "a limit that's met isn't shown with a figure that breaks it" {
  tab = open_tab("/")
  tab.type("Light cans allowed", "0.125")
  tab.type("Highest mark", "440")
  tab.type("One step", "0.01")
  expect tab.texts(css(".checks li")).first() == "At most 0.125% under 425 g 0.125% met"
}

test "each check shows both figures, and the cautious one judges it" {
  tab = open_plain("90%")
  expect tab.texts(css(".standing"))
    == ["best guess 0.33% cautious 1.85% met", "best guess 436.28 g cautious 435.86 g met"]
  tab.type("Try another setting", "32")
  expect tab.is_visible("Each head at 436.0 g")
  expect tab.texts(css(".broken .standing")) == ["best guess 0.48% cautious 2.24% broken"]
  tab.type("How sure", "Best guess")
  expect tab.texts(css(".standing")) == ["1.74% met", "433.78 g met"]
}

test "the very light and overfull checks have cautious figures too" {
  tab = open_example("90%")
  expect tab.texts(css(".standing"))[1..3]
    == ["best guess 0.0037% cautious 0.22% broken", "best guess <0.0001% cautious 0.014% met"]
}

test "the limit on one head is judged by that head's cautious share" {
  tab = open_plain("90%")
  tab.type("Light cans from one head", "5")
  expect tab.texts(css(".verdict")) == ["Target 438.5 g"]
  expect tab.texts(css(".standing"))[1] == "best guess 0.34% cautious 4.70% met"
}

// The cautious average is 425.049 g, and an average is shown rounded down.
test "the limit on the average can is judged by the cautious average" {
  tab = open_plain("95%")
  tab.type("Light cans allowed", "70")
  tab.type("One step", "0.1")
  expect tab.texts(css(".verdict")) == ["Target 425.8 g"]
  expect tab.texts(css(".standing"))[1] == "best guess 425.58 g cautious 425.04 g met"
}

test "the curves, their shares and the cost of a setting stay best guesses" {
  tab = open_plain("95%")
  tab.type("Try another setting", "28")
  expect tab.texts(css(".ridge .share"))
    == ["<0.0001%", "0.0066%", "<0.0001%", "10.44%", "0.00090%", "<0.0001%"]
  expect tab.texts(css(".cost b")) == ["$121,181"]
}

// How many of a head's cans are marked as too light to draw, have dots, and are marked as too
// heavy.
fn cans_shown(tab: BrowserTab, head: Int) -> (Int, Int, Int) {
  row = "[data-head='{head}']"
  (marked(tab, "{row} .lighter"), tab.count(css("{row} .can")), marked(tab, "{row} .heavier"))
}

fn marked(tab: BrowserTab, selector: Str) -> Int {
  tab.texts(css(selector)).join(" ").words().list().filter_map(word => word.to_int()).sum()
}

const good_cans = "435.0 438.5 439.8 436.5 434.8 437.5 438.7 440.0 ".repeat(4)

test "one short fill among 32 good cans shows, beyond the very light line" {
  tab = open_tab("/")
  tab.type("Head 4", "{good_cans}420")
  expect tab.texts(css(".verdict")) == ["Target 430.0 g"] and cans_shown(tab, 4) == (1, 32, 0)
  expect tab.texts(css(".beyond")) == ["← 1 can too light to draw"]
}

test "so does one heavy can" {
  tab = open_plain("Best guess")
  tab.type("Head 4", "{good_cans}460")
  expect tab.texts(css(".verdict")) == ["Target 430.0 g"] and cans_shown(tab, 4) == (0, 32, 1)
  expect tab.texts(css(".beyond")) == ["1 can too heavy to draw →"]
}

test "so do an unknown head's cans" {
  tab = open_tab("/")
  tab.type("Head 4", "400 432 433")
  expect tab.texts(css("[data-head='4'] .share")) == ["Unknown"] and cans_shown(tab, 4) == (1, 2, 0)
}

// A typo keeps head 4 unknown, and its good cans keep head 5's curve narrow, so neither stretches
// the axis over its odd cans.
test "every row accounts for all of its cans, each on its own side" {
  set_time_limit(120s)
  tab = open_tab("/")
  ladder = List.filled_by(111, index => 380 + index)
  tab.type("Head 4", "x " + ladder.map(grams => "{grams}").join(" "))
  odd: List<Int> = each([380], [490], [405, 437, 470])
  tab.type("Head 5", good_cans.repeat(3) + odd.map(grams => "{grams}").join(" "))
  for step in [0, 17, 34, 50] {
    tab.type("Try another setting", "{step}")
    for head in [1, 2, 3, 6] { expect cans_shown(tab, head) == (0, 8, 0) }

    turn = F64(step - 34) / 2.0
    (low, high) = (weight_at(tab, 0.0) - turn, weight_at(tab, 100.0) - turn)
    for (head, cans, count) in [(4, ladder, 111), (5, odd, 96 + odd.size)] {
      lighter = cans.count(grams => F64(grams) < low)
      heavier = cans.count(grams => F64(grams) > high)
      expect cans_shown(tab, head) == (lighter, count - lighter - heavier, heavier)
    }
  }
}

test "the marks for cans beyond the edges fit their row, on a phone and on paper" {
  tab = open_tab("/")
  tab.type("Head 4", "43.5 400 432 4330")
  for (width, is_printing) in [(1400, false), (340, false), (720, true)] {
    tab.resize(width, 800)
    tab.set_printing(is_printing)
    expect cans_shown(tab, 4) == (2, 1, 1) and not tab.overflows_horizontally(css("html"))
    row = tab.bounding_box(css("[data-head='4'] svg"))
    (left, right) = (tab.bounding_box(css(".lighter")), tab.bounding_box(css(".heavier")))
    expect left.x.is_near(row.x, 1.0) and (right.x + right.width).is_near(row.x + row.width, 1.0)
    expect not left.overlaps(right)
    expect [left, right].all(mark => row.y <= mark.y and mark.y + mark.height < row.y + row.height)
  }
}
