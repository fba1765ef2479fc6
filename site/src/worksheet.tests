import test_tabs { BrowserTab, css, open_tab }
import ./helpers { open_with_heads }

with test_tabs

fn shows_nonsense(tab: BrowserTab) -> Bool {
  ["NaN", "inf", "Inf"].any(word => tab.screen().contains(word))
}

const extremes: List<Text> = ["0.000001", "425", "425.000001", "100000"]
const neighbors: List<Text> = ["0.000002", "424.999999", "425.000002", "99999.999999"]

test "extreme weights break no part of the page" {
  set_time_limit(5m)
  index = each(0..4)
  (most, odd) = (extremes[index], extremes[each(0..4)])
  tab = open_tab("/")
  tab.click("Note for the operator")
  last = if odd == most { neighbors[index] } else { odd }  // A head needs some scatter to be drawn.
  tab.type("Head 1", "{most} {most} {most} {most} {last}")
  for field in [Field.ceiling, :floor, :sampled_at, :highest, :step, :lowest, :label] {
    before = tab.value(field.title)
    tab.type(field.title, odd)
    expect tab.count(css(".answer h2")) == 1 and not shows_nonsense(tab)
    tab.type(field.title, before)
  }

  // Only the widest dial has room for every sampled setting.
  tab.type("One step", "100")
  tab.type("Lowest mark", "0.000001")
  tab.type("Highest mark", "100000")
  for field in [Field.sampled_at, :highest] {
    tab.type(field.title, odd)
    expect tab.count(css(".ridge .hill")) == 6 and not shows_nonsense(tab)
    expect tab.count(css(".slip div")) == if tab.is_visible("No target") { 0 } else { 5 }
  }

  // A setting has to meet every limit to get a note, and these are loose enough for any machine.
  for field in [Field.floor, :floor_share, :ceiling, :ceiling_share] { tab.type(field.title, "") }
  tab.click("The average can must reach the label weight")
  tab.type("Light cans allowed", "99")
  tab.type("Label weight", "0.000001")
  tab.type("Lowest mark", odd)
  expect tab.count(css(".slip div")) == 5 and not shows_nonsense(tab)
}

test "the narrowest and the widest scatters break no cautious figure" {
  tab = open_tab("/")
  tab.type("How sure", "95%")
  tab.type("Light cans from one head", "5")
  tab.type("Fewest samples per head", "3")
  for weights in [
    "0.000001 0.000001 0.000002",
    "100000 100000 99999.999999",
    "0.000001 425 100000",
  ] {
    tab.type("Head 1", weights)
    expect tab.count(css(".standing .figures")) == 5 and tab.count(css(".forecast")) >= 1
    expect not shows_nonsense(tab)
  }
}

test "a dial with a single mark can still be the target" {
  tab = open_tab("/")
  tab.type("Lowest mark", "437")
  tab.type("Highest mark", "437")
  expect tab.texts(css(".answer h2 b")) == ["437.0 g"]
  expect tab.has_text(css(".answer"), "It's the dial's lowest mark")
}

// Heads 1 to 59 average 437 and head 60 averages 427, and all scatter by 1.58.
test "sixty heads on a dial of two thousand steps" {
  set_time_limit(120s)
  var saved = Sheet.example()
  saved.entries[:lowest] = "250"
  saved.entries[:highest] = "450"
  saved.entries[:step] = "0.1"
  weights = List.filled(59, Text("435 436 437 438 439")) + ["425 426 427 428 429"]
  tab = open_with_heads(weights, rest: saved)
  expect tab.texts(css(".answer h2 b")) == ["432.0 g"]
  expect tab.is_visible("What adjusting head 60 would save")
  tab.type("How sure", "90%")
  expect tab.texts(css(".answer h2 b, .margin b")) == ["435.5 g", "432.0 g", "433.0 g", "433.0 g"]
  expect tab.texts(css(".forecast dt")).first() == "Forecast, with 20 more cans from head 60"
  tab.click("Note for the operator")
  expect tab.texts(css(".slip div"))[3..]
    == ["Expect an average can of 435.33 g.", "Head 60 runs lightest, at about 425.50 g."]
}

test "a saved sheet that can't be read gives way to the example" {
  tab = open_tab("/")
  tab.store(:local, "sheet", "[1, 2")
  tab.reload()
  expect tab.texts(css(".answer h2 b")) == ["434.0 g"]
}

test "random clicking and typing breaks nothing" {
  set_time_limit(120s)
  tab = open_tab("/")
  tab.run_random_steps(50)
  expect not shows_nonsense(tab)
}

// A column from a spreadsheet, pasted into one head's field, has a line for each weight.
test "a printout has room for all of every head's weights" {
  counts = [1, 8, 30, 100]
  tab = open_with_heads(counts.map(count => "435\n".repeat(count)))
  tab.set_printing(true)
  font_size = 14
  for paper_width in [500, 720, 1100] {
    tab.resize(paper_width, 1000)
    for index, count in counts {
      expect tab.bounding_box(css("#weights-{index + 1}")).height >= F64(count * font_size)
    }
  }
}
