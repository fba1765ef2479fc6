// Tests of the page as a whole. Those of one part of it are beside that part's view.
import test_tabs { BrowserTab, css, open_tab }
import ./helpers { open_with_heads }
import ./rules/sheet { Field, Sheet }

with test_tabs

test "the example opens with its target" {
  tab = open_tab("/")
  expect tab.texts(css(".answer h2")) == ["Set the dial to 434.0 g"]
  expect tab.is_visible(
    "That's 3.0 g down from 437.0 g. It's the lowest step that meets every limit."
  )
}

test "README.md's worked example comes out as shown" {
  tab = open_tab("/")
  light_cans = css(".checks li:first-child .standing")
  expect tab.texts(css(".answer h2")) == ["Set the dial to 434.0 g"]
  expect tab.texts(light_cans) == ["1.74% met"]
  tab.type("Try another setting", "27")
  expect tab.is_visible("Each head at 433.5 g") and tab.texts(light_cans) == ["2.28% broken"]
  tab.click("Back to 434.0 g")
  expect tab.texts(css(".giveaway dd")) == [
    "$121,181 a year",
    "8.78 g a can, or 105,375 kg in all",
    "saves $41,400 a year",
    "saves $55,527 a year",
  ]

  tab.click("Note for the operator")
  tab.click("Copy")
  expect tab.copied() == """
    Example: garden peas, label 425 g
    Set the dial to 434.0 g.
    That's 3.0 g down from 437.0 g.
    Expect an average can of 433.78 g.
    Head 4 runs lightest, at about 428.90 g.
    """

  tab.type("Light cans allowed", "1")
  expect tab.texts(css(".verdict")) == ["Target 435.0 g"]
}

test "the page fits a phone, a tablet and a laptop" {
  tab = open_tab("/")
  tab.type("How sure", each("Best guess", "90%"))
  for width in [340, 720, 1000, 1400] {
    tab.resize(width, 800)
    expect not tab.overflows_horizontally(css("html"))
  }
}

fn shows_nonsense(tab: BrowserTab) -> Bool {
  ["NaN", "inf", "Inf"].any(word => tab.screen().contains(word))
}

const extremes: List<Text> = ["0.000001", "425", "425.000001", "100000"]
const neighbors: List<Text> = ["0.000002", "424.999999", "425.000002", "99999.999999"]

test "extreme weights break no part of the page" {
  set_time_limit(5m)
  index = each(0..4)
  (most, odd) = (extremes[index], extremes[each(0..4)])
  tab = open_tab("/")
  tab.click("Note for the operator")
  last = if odd == most { neighbors[index] } else { odd }  // A head needs some scatter to be drawn.
  tab.type("Head 1", "{most} {most} {most} {most} {last}")
  for field in [Field.ceiling, :floor, :sampled_at, :highest, :step, :lowest, :label] {
    before = tab.value(field.title)
    tab.type(field.title, odd)
    expect tab.count(css(".answer h2")) == 1 and not shows_nonsense(tab)
    tab.type(field.title, before)
  }

  // Only the widest dial has room for every sampled setting.
  tab.type("One step", "100")
  tab.type("Lowest mark", "0.000001")
  tab.type("Highest mark", "100000")
  for field in [Field.sampled_at, :highest] {
    tab.type(field.title, odd)
    expect tab.count(css(".ridge .hill")) == 6 and not shows_nonsense(tab)
    expect tab.count(css(".note div")) == if tab.is_visible("No target") { 0 } else { 5 }
  }

  // A setting has to meet every limit to get a note, and these are loose enough for any machine.
  for field in [Field.floor, :floor_share, :ceiling, :ceiling_share] { tab.type(field.title, "") }
  tab.click("The average can must reach the label weight")
  tab.type("Light cans allowed", "99")
  tab.type("Label weight", "0.000001")
  tab.type("Lowest mark", odd)
  expect tab.count(css(".note div")) == 5 and not shows_nonsense(tab)
}

test "the narrowest and the widest scatters break no cautious figure" {
  tab = open_tab("/")
  tab.type("How sure", "95%")
  tab.type("Light cans from one head", "5")
  tab.type("Fewest samples per head", "3")
  for weights in [
    "0.000001 0.000001 0.000002",
    "100000 100000 99999.999999",
    "0.000001 425 100000",
  ] {
    tab.type("Head 1", weights)
    expect tab.count(css(".standing .figures")) == 5 and tab.count(css(".forecast")) >= 1
    expect not shows_nonsense(tab)
  }
}

// Heads 1 to 59 average 437 and head 60 averages 427, and all scatter by 1.58.
test "sixty heads on a dial of two thousand steps" {
  set_time_limit(120s)
  var saved = Sheet.example()
  saved.entries[:lowest] = "250"
  saved.entries[:highest] = "450"
  saved.entries[:step] = "0.1"
  weights = List.filled(59, Text("435 436 437 438 439")) + ["425 426 427 428 429"]
  tab = open_with_heads(weights, rest: saved)
  expect tab.texts(css(".answer h2 b")) == ["432.0 g"]
  expect tab.is_visible("What adjusting head 60 would save")
  tab.type("How sure", "90%")
  expect tab.texts(css(".answer h2 b, .margin b")) == ["435.5 g", "432.0 g", "433.0 g", "433.0 g"]
  expect tab.texts(css(".forecast dt")).first() == "Forecast, with 20 more cans from head 60"
  tab.click("Note for the operator")
  expect tab.texts(css(".note div"))[3..]
    == ["Expect an average can of 435.33 g.", "Head 60 runs lightest, at about 425.50 g."]
}

test "random clicking and typing breaks nothing" {
  set_time_limit(120s)
  tab = open_tab("/")
  tab.run_random_steps(50)
  expect not shows_nonsense(tab)
}
