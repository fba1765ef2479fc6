import test_tabs { BrowserTab, css, open_tab }
import ../helpers { ends, is_drawn_at, number_in, open_plain, weight_at }

with test_tabs

test "each head shows its own share of light cans at the target" {
  tab = open_tab("/")
  expect tab.is_visible("Each head at 434.0 g")
  expect tab.texts(css(".ridge .share"))
    == ["<0.0001%", "0.0066%", "<0.0001%", "10.44%", "0.00090%", "<0.0001%"]
  expect tab.texts(css(".share.over")) == ["10.44%"]
  expect tab.texts(css(".line-titles span")) == ["Label 425", "Very light 418", "Overfull 446"]
}

test "the curves, the cans and the limits are drawn where they belong" {
  tab = open_tab("/")
  for number, mean in [434.6, 433.4, 435.6, 428.9, 433.99, 436.2] {
    expect is_drawn_at(tab, "[data-head='{number + 1}'] .mean", mean)
  }

  expect is_drawn_at(tab, "[data-head='4'] .floor", 418.0)
  expect is_drawn_at(tab, "[data-head='4'] .can:last-child", 428.5)
  expect ends(tab, "[data-head='4'] .hill") == (418.0, 439.8)
  expect ends(tab, "[data-head='4'] .tail.light") == (418.0, 425.0)
}

test "an unknown head has no curve, and the rest are shown as they were sampled" {
  tab = open_tab("/")
  tab.type("Head 2", "436 437")
  expect tab.is_visible("Each head at 437.0 g")
  expect tab.texts(css("[data-head='2'] .share")) == ["Unknown"]
  expect tab.count(css(".ridge .hill")) == 5 and tab.count(css("[data-head='2'] .can")) == 2
}

test "the scale, the overfill and the limits' pointers agree with the curves" {
  tab = open_tab("/")
  expect tab.texts(css(".curves .ticks span:nth-child(3)")) == ["430"]
  style = tab.attribute(css(".curves .ticks span:nth-child(3)"), "style") else ""
  left = style.replace("left: ", "").replace("%;", "").to_float() else panic("no place in {style}")
  expect weight_at(tab, left).is_near(430.0, 0.02)

  expect is_drawn_at(tab, "[data-head='6'] .given", 425.0)
  expect weight_at(tab, number_in(tab, "[data-head='6'] .given", "x2")).is_near(436.2, 0.02)

  tab.type("Try another setting", "10")
  expect tab.attribute(css(".checks li:first-child .pointer"), "style") == "left: 20%;"
}

test "the curves, their shares and the cost of a setting stay best guesses" {
  tab = open_plain("95%")
  tab.type("Try another setting", "28")
  expect tab.texts(css(".ridge .share"))
    == ["<0.0001%", "0.0066%", "<0.0001%", "10.44%", "0.00090%", "<0.0001%"]
  expect tab.texts(css(".cost b")) == ["$121,181"]
}

// How many of a head's cans are counted as too light to draw, have dots, and are counted as too
// heavy.
fn cans_shown(tab: BrowserTab, head: Int) -> (Int, Int, Int) {
  row = "[data-head='{head}']"
  (
    counted_in(tab, "{row} .lighter"),
    tab.count(css("{row} .can")),
    counted_in(tab, "{row} .heavier"),
  )
}

fn counted_in(tab: BrowserTab, selector: Str) -> Int {
  tab.texts(css(selector)).join(" ").words().list().filter_map(word => word.to_int()).sum()
}

const good_cans = "435.0 438.5 439.8 436.5 434.8 437.5 438.7 440.0 ".repeat(4)

test "one short fill among 32 good cans shows, beyond the very light line" {
  tab = open_tab("/")
  tab.type("Head 4", "{good_cans}420")
  expect tab.texts(css(".verdict")) == ["Target 430.0 g"] and cans_shown(tab, 4) == (1, 32, 0)
  expect tab.texts(css(".beyond")) == ["← 1 can too light to draw"]
}

test "so does one heavy can" {
  tab = open_plain("Best guess")
  tab.type("Head 4", "{good_cans}460")
  expect tab.texts(css(".verdict")) == ["Target 430.0 g"] and cans_shown(tab, 4) == (0, 32, 1)
  expect tab.texts(css(".beyond")) == ["1 can too heavy to draw →"]
}

test "so do an unknown head's cans" {
  tab = open_tab("/")
  tab.type("Head 4", "400 432 433")
  expect tab.texts(css("[data-head='4'] .share")) == ["Unknown"] and cans_shown(tab, 4) == (1, 2, 0)
}

// A typo keeps head 4 unknown, and its good cans keep head 5's curve narrow, so neither stretches
// the axis over its odd cans.
test "every row accounts for all of its cans, each on its own side" {
  set_time_limit(120s)
  tab = open_tab("/")
  ladder = List.filled_by(111, index => 380 + index)
  tab.type("Head 4", "x " + ladder.map(grams => "{grams}").join(" "))
  odd: List<Int> = each([380], [490], [405, 437, 470])
  tab.type("Head 5", good_cans.repeat(3) + odd.map(grams => "{grams}").join(" "))
  for step in [0, 17, 34, 50] {
    tab.type("Try another setting", "{step}")
    for head in [1, 2, 3, 6] { expect cans_shown(tab, head) == (0, 8, 0) }

    turn = F64(step - 34) / 2.0
    (low, high) = (weight_at(tab, 0.0) - turn, weight_at(tab, 100.0) - turn)
    for (head, cans, count) in [(4, ladder, 111), (5, odd, 96 + odd.size)] {
      lighter = cans.count(grams => F64(grams) < low)
      heavier = cans.count(grams => F64(grams) > high)
      expect cans_shown(tab, head) == (lighter, count - lighter - heavier, heavier)
    }
  }
}

test "the counts of cans beyond the edges fit their row, on a phone and on paper" {
  tab = open_tab("/")
  tab.type("Head 4", "43.5 400 432 4330")
  for (width, is_printing) in [(1400, false), (340, false), (720, true)] {
    tab.resize(width, 800)
    tab.set_printing(is_printing)
    expect cans_shown(tab, 4) == (2, 1, 1) and not tab.overflows_horizontally(css("html"))
    row = tab.bounding_box(css("[data-head='4'] svg"))
    (left, right) = (tab.bounding_box(css(".lighter")), tab.bounding_box(css(".heavier")))
    expect left.x.is_near(row.x, 1.0) and (right.x + right.width).is_near(row.x + row.width, 1.0)
    expect not left.overlaps(right)
    expect [left, right].all(box => row.y <= box.y and box.y + box.height < row.y + row.height)
  }
}
