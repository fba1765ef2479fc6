import test_tabs { BrowserTab, css, open_tab }
import ../helpers { fill_in, fill_in_ounces, open_blank, open_plain }

with test_tabs

fn expect_only_listed(tab: BrowserTab, title: Str) {
  expect tab.texts(css(".answer h2, .to-do li")) == ["Finish the sheet", Text(title)]
  expect tab.texts(css(".verdict")) == ["No target"]
  expect tab.count(css(".aside, .giveaway, .comparison, .explorer, .variation")) == 0
}

test "a sampled setting that's off the dial is refused, until it's put right" {
  tab = open_tab("/")
  tab.type("Overfull is over", "")
  tab.type("Overfull cans allowed", "")
  for slip in ["347", "419.9", "445.1"] {
    tab.type("Setting when sampled", slip)
    expect_only_listed(tab, "Setting when sampled")
    expect tab.attribute("Setting when sampled", "aria-invalid") == "true"
    expect tab.texts(css(".entry .danger")) == ["This has to be on the dial, from 420 to 445."]
  }

  tab.type("Setting when sampled", "437")
  expect tab.texts(css(".verdict")) == ["Target 434.0 g"] and tab.count(css(".entry .danger")) == 0
}

test "a sampled setting may be on either mark, between steps, or past the last step" {
  tab = open_tab("/")
  for (highest, sampled_at, target, cost) in [
    ("445", "420", "420.0 g", "$162,581"),
    ("445", "445", "442.0 g", "$121,181"),
    ("445", "437.2", "434.0 g", "$118,421"),
    ("445.3", "445.2", "442.0 g", "$118,421"),
  ] {
    tab.type("Highest mark", highest)
    tab.type("Setting when sampled", sampled_at)
    expect tab.texts(css(".answer h2 b, .giveaway .figure b")) == [target, cost]
  }

  tab.type("Setting when sampled", "445.4")
  expect tab.texts(css(".entry .danger")) == ["This has to be on the dial, from 420 to 445.3."]
}

test "a saved sheet whose setting is off the dial keeps its entries, and is refused" {
  tab = open_tab("/")
  tab.type("Lowest mark", "440")
  expect_only_listed(tab, "Setting when sampled")
  tab.reload()
  expect tab.value("Setting when sampled") == "437" and tab.value("Lowest mark") == "440"
  expect_only_listed(tab, "Setting when sampled")
}

test "while a mark is missing or wrong, the sampled setting isn't faulted" {
  tab = open_tab("/")
  for (lowest, listed) in [("450", "Highest mark"), ("", "Lowest mark"), ("44o", "Lowest mark")] {
    tab.type("Lowest mark", lowest)
    expect_only_listed(tab, listed)
  }

  tab.type("Lowest mark", "440")
  tab.type("Highest mark", "")
  expect_only_listed(tab, "Highest mark")
}

test "the dial can have 2,000 steps, and no more" {
  tab = open_tab("/")
  tab.type("One step", "0.0125")
  expect tab.texts(css(".verdict, .entry .danger")) == ["Target 433.7500 g"]
  tab.type("One step", "0.0124")
  expect tab.texts(css(".entry .danger"))
    == ["That makes over 2,000 steps. Bring the dial's marks closer together."]
  expect_only_listed(tab, "One step")
}

test "an entry that can't be right gets its own message, and leaves no target" {
  (field, text, message) = each(
    ("Highest mark", "419", "This can't be below the lowest mark."),
    ("Very light is under", "425", "This has to be below the label weight."),
    ("Light cans allowed", "0", "Enter a share above 0 and below 100, such as 0.5."),
    ("Label weight", "100001", "Enter a weight above 0, such as 12.5, up to 100,000."),
    ("Fewest samples per head", "1001", "Enter a whole number from 3 to 1000."),
  )
  tab = open_tab("/")
  tab.type(field, text)
  expect tab.texts(css(".entry .danger")) == [Text(message)]
  expect_only_listed(tab, field)
}

test "a mistake about money gets its message, and keeps the target" {
  (field, text, message) = each(
    (
      "Cans a year",
      "12000000.5",
      "Enter a whole number, from 1 to ten billion. No decimals are allowed.",
    ),
    ("Cost of vegetables", "10001", "Enter a price above 0, such as 1.15, up to 10,000."),
  )
  tab = open_tab("/")
  tab.type(field, text)
  expect tab.texts(css(".verdict, .entry .danger")) == ["Target 434.0 g", Text(message)]
}

fn choice_and_target(tab: BrowserTab) -> List<Text> {
  tab.texts(css(".verdict")) + [tab.value("How sure")]
}

test "how sure is undone, saved and printed like any entry" {
  tab = open_plain("90%")
  tab.type("How sure", "95%")
  expect choice_and_target(tab) == ["Target 437.5 g", "ninety_five"]
  tab.click("Undo")
  expect choice_and_target(tab) == ["Target 436.5 g", "ninety"]
  tab.reload()
  expect choice_and_target(tab) == ["Target 436.5 g", "ninety"]
  tab.set_printing(true)
  expect tab.is_visible("How sure") and choice_and_target(tab) == ["Target 436.5 g", "ninety"]
  expect tab.is_visible("It has a margin, to be about 90% sure of each limit.")
}

test "the example and a blank sheet have Best guess" {
  tab = open_plain("95%")
  tab.click("New sheet")
  tab.click(each("Start blank", "Load the example"))
  expect tab.value("How sure") == "best_guess"
}

test "weights that a spreadsheet converted to ounces are read, typed or pasted" {
  tab = open_blank()
  fill_in_ounces(tab)
  weights = "15.34417345 15.46763231 15.51348847 15.39708439 15.33711866"
  if each(false, true) {
    tab.click("Paste cells")
    tab.paste("Cells", weights.replace(" ", "\n"))
    tab.click("Use these weights")
  } else {
    for number in 2..=4 { tab.click("Remove head {number}") }
    tab.type("Head 1", weights)
  }

  expect tab.texts(css(".verdict, .head .count")) == ["Target 15.15 oz", "5 cans"]
}

test "a field with too many decimals says how many it allows" {
  tab = open_tab("/")
  tab.type("Cost of vegetables", "0.52163")
  expect tab.texts(css(".entry .danger"))
    == ["That's too many decimals. Only four decimals are allowed."]
  tab.type("Cost of vegetables", "0.5216")
  expect tab.texts(css(".giveaway .figure")) == ["$54,964 a year"]
  tab.type("One step", "0.0333333")
  expect tab.texts(css(".entry .danger"))
    == ["That's too many decimals. Only six decimals are allowed."]
  expect_only_listed(tab, "One step")
}

const long_name = "Sweet garden peas in brine, no added salt, 300x407, line 2, lot 27-009"

// The page, and whatever shows an entry on it.
const entries = "html, .sheet :is(input, textarea, select, p)"

// Letter paper has about 720 pixels between its margins.
test "a printout has the whole of the product's name" {
  name = List.filled(each(1, 3), long_name).join(" ")
  tab = open_tab("/")
  tab.type("Product", name)
  tab.resize(720, 1000)
  tab.set_printing(true)
  expect tab.screen().count(name) == 1
  expect not tab.overflows_horizontally(css(entries))
}

test "nothing that's entered on a good sheet is cut off on paper" {
  set_time_limit(120s)
  tab = open_tab("/")
  fill_in(tab, [
    ("Label weight", "425.000001"),
    ("Light cans allowed", "12.3456789 %"),
    ("Overfull is over", "99999.999999"),
    ("Cans a year", "10,000,000,000"),
    ("Cost of vegetables", "9999.9999"),
    ("Head 1", "435.12345678901234 436 ".repeat(20)),
  ])

  for name in ["", "Peas", long_name.repeat(12), "W".repeat(300)] {
    tab.set_printing(false)
    tab.type("Product", name)
    tab.set_printing(true)
    for paper_width in [500, 720, 1100] {
      tab.resize(paper_width, 1000)
      expect not tab.overflows_horizontally(css(entries))
      expect tab.screen().contains(name)
    }
  }
}
