import test_tabs { BrowserTab, css, open_tab }
import ../helpers { fill_every_head, number_in, open_example, open_plain, polygon_xs }

with test_tabs

fn amounts(tab: BrowserTab) -> List<Text> { tab.texts(css(".amount b")) }

fn settings(tab: BrowserTab) -> List<Text> { tab.texts(css(".name small")) }

test "the worst head is named, and its adjustment is priced" {
  tab = open_tab("/")
  expect tab.is_visible("What adjusting head 4 would save")
  expect tab.texts(css(".comparison .summary")) == [
    "Head 4 runs 5.86 g lighter than the others, and scatters by 3.10 g where they scatter by 2.03 g.",
  ]
  expect settings(tab)
    == ["Dial at 437.0 g", "Dial at 434.0 g", "Dial at 429.5 g", "Dial at 429.0 g"]
  expect amounts(tab) == ["$162,581", "$121,181", "$72,554", "$65,654"]
  expect tab.texts(css(".amount small")) == ["saves $48,627 a year", "saves $55,527 a year"]
  expect tab.texts(css(".giveaway dt, .giveaway dd")).reversed()[..2]
    == ["saves $55,527 a year", "Then adjusting head 4"]
}

test "the bars and the pictures are drawn to scale" {
  tab = open_tab("/")
  for row, percent in [100, 75, 45, 40] {
    expect tab.attribute(css(".courses li:nth-child({row + 1}) .length div"), "style")
      == "width: {percent}%;"
  }

  widths = [1, 2].map(n => number_in(tab, "figure:nth-child({n}) .given", "width"))
  expect (widths[1] / widths[0]).is_near(4.7575 / 8.78125, 0.001)
  expect tab.texts(css("figcaption")) == ["As it is, set to 434.0 g", "Adjusted, set to 429.0 g"]
}

test "another head can be tried, even if adjusting it would cost more" {
  tab = open_tab("/")
  tab.type("Head to adjust", "Head 2")
  expect amounts(tab)[2..] == ["$122,234", "$122,234"]
  expect tab.texts(css(".amount small")).last() == "takes $1,053 more a year"
  tab.click("Remove head 2")
  expect tab.is_visible("What adjusting head 4 would save")
}

test "a head that was picked stays picked when a limit changes" {
  tab = open_tab("/")
  tab.type("Head to adjust", "Head 2")
  tab.type("Light cans allowed", "1")
  expect tab.is_visible("What adjusting head 2 would save")
}

test "a head that runs heavy, and is no wider than the others, saves as much either way" {
  tab = open_tab("/")
  tab.type("Head to adjust", "Head 6")
  expect tab.texts(css(".comparison .summary"))
    == ["Head 6 runs 2.90 g heavier than the others, and scatters no more than they do."]
  expect settings(tab)[2..] == ["Dial at 434.0 g", "Dial at 434.0 g"]
  expect amounts(tab)[2..] == ["$114,506", "$114,506"]
  expect tab.texts(css(".amount small")) == ["saves $6,675 a year", "saves $6,675 a year"]
}

test "heads that are alike are said to be, and evening them gains nothing" {
  tab = open_tab("/")
  fill_every_head(tab, "435 436 437 438 439")
  expect tab.texts(css(".verdict, .comparison .summary, .unevenness")) == [
    "Target 428.5 g",
    "No one head is worth adjusting. Head 1 has the same average as the others, and scatters no more than they do.",
    "Giving every head the same average wouldn't lower the target.",
  ]
}

test "the worst head is named by its number, not its place" {
  tab = open_tab("/")
  tab.click("Remove head 1")
  expect tab.is_visible("What adjusting head 4 would save")
    and tab.is_visible("Then adjusting head 4")
}

test "the worst head is judged at whole steps of the dial" {
  tab = open_tab("/")
  tab.type("One step", "7")
  expect tab.texts(css(".comparison option:checked")) == ["Head 6 (worst)"]
}

test "when no setting will do, the comparison shows the adjustment that would" {
  tab = open_tab("/")
  tab.type("Overfull is over", "440")
  expect tab.is_visible("Adjusting head 4 would make a setting possible.")
  expect tab.texts(css(".courses li"))[1] == "At the target No setting meets every limit"
  expect settings(tab).first() == "Dial at 437.0 g, which breaks a limit"
  expect settings(tab).last() == "Dial at 429.0 g"
}

test "heads that are alike have no worst, and one head has no comparison" {
  tab = open_tab("/")
  fill_every_head(tab, "435 436 437 438 439")
  expect tab.has_text(css(".comparison"), "No one head is worth adjusting.")
  expect tab.texts(css(".amount small")) == ["saves nothing", "saves nothing"]
  for number in 2..=6 { tab.click("Remove head {number}") }
  expect tab.count(css(".comparison")) == 0 and tab.count(css(".answer h2 b")) == 1
}

// Reads the middle of the picked-out curve off a picture, whose band runs from 425 g to `average`.
fn middle_of_chosen(tab: BrowserTab, picture: Int, average: F64) -> F64 {
  figure = "figure:nth-child({picture})"
  label = number_in(tab, "{figure} .given", "x")
  width = number_in(tab, "{figure} .given", "width")
  xs = polygon_xs(tab, "{figure} .chosen")
  (425.0 + (xs[xs.size / 2] - label) / width * (average - 425.0)).round_to(1)
}

test "the pictures show the chosen head before and after" {
  tab = open_tab("/")
  expect middle_of_chosen(tab, 1, 433.78125) == 428.9
  expect middle_of_chosen(tab, 2, 429.7575) == 429.8
}

test "every setting in the comparisons has the margin" {
  tab = open_plain("90%")
  expect settings(tab)
    == ["Dial at 437.0 g", "Dial at 436.5 g", "Dial at 431.5 g", "Dial at 430.5 g"]
  expect amounts(tab)[0] == "$162,581"
  expect tab.texts(css(".amount small")).last() == "saves $69,327 a year"
  expect tab.texts(css(".giveaway .saving")).last() == "saves $69,327 a year"
  expect tab.has_text(css(".unevenness"), "the dial could go to 432.0 g.")
}

test "an adjusted head keeps its count of cans" {
  tab = open_plain("90%")
  tab.type("Head 4", "{tab.value("Head 4")} ".repeat(3))
  expect settings(tab)[1..] == ["Dial at 435.0 g", "Dial at 431.0 g", "Dial at 430.5 g"]
}

test "a setting that only the best guess passes is said to fail with the margin" {
  tab = open_example("90%")
  expect settings(tab) == [
    "Dial at 437.0 g, which breaks a limit with the margin",
    "Dial at 433.0 g",
    "Dial at 430.5 g",
  ]
  expect tab.texts(css(".courses li"))[1]
    == "At the target No setting meets every limit with the margin"
}
