import test_tabs { css, open_tab }
import ../helpers { open_example, open_plain }
import ../rules/head { Curve }
import ../rules/measures { Share, all_cans }

type Percent = Decimal(7)
type Millionths = Int where -8_000_000 <= it <= 8_000_000

test "the figure beside a limit is within it just when the limit is met" (offset: Millionths) {
  machine: Machine = [Curve { number: 1, offset: Weight.units(offset), scatter: 2.0, cans: 8 }]
  slack = each(-1, 0, 1, 5000)
  sureness = each(Sureness.best_guess, :ninety, :ninety_five)

  label = limits.cautious_average(machine, 425.0, sureness) - Weight.units(slack)
  average =
    Weight.read(measure(:average(label), machine, 425.0, sureness, :grams).replace(" g", ""))
  expect average is some(shown) and (shown >= label) == (slack >= 0)

  // A cautious share can be so near to all the cans that there's no room for the slack.
  under: Share = min(limits.cautious_under(machine, 425.0, 425.0, sureness) + slack, all_cans)
  over: Share = min(limits.cautious_over(machine, 425.0, 425.0, sureness) + slack, all_cans)
  for (limit, allowed) in [
    (Limit.light(425.0, under), under),
    (Limit.very_light(425.0, under), under),
    (Limit.light_from_one_head(425.0, under), under),
    (Limit.heavy(425.0, over), over),
  ] {
    percent = Percent.read(measure(limit, machine, 425.0, sureness, :grams).replace("%", ""))
    expect percent is some(shown)
      and (shown.units <= allowed) == limit.is_met(machine, 425.0, sureness)
  }
}

test "every limit is met at the target, and one is broken a step lower" with test_tabs {
  tab = open_tab("/")
  tab.type("Light cans from one head", "20")
  expect tab.texts(css(".checks .rule")) == [
    "At most 2% under 425 g",
    "At most 20% light from one head",
    "At most 0.01% under 418 g",
    "At most 0.1% over 446 g",
    "Average at least 425 g",
  ]
  expect tab.texts(css(".standing"))
    == ["1.74% met", "10.44% met", "0.0037% met", "<0.0001% met", "433.78 g met"]

  tab.type("Try another setting", "27")
  expect tab.texts(css(".standing"))
    == ["2.28% broken", "13.65% met", "0.0067% met", "<0.0001% met", "433.28 g met"]
  tab.type("Try another setting", "38")
  expect tab.texts(css(".broken .standing")) == ["0.19% broken"]
}

test "each limit shows the part of the dial where it's met" with test_tabs {
  tab = open_tab("/")
  for row, span in ["434.0 to 445.0", "433.5 to 445.0", "420.0 to 438.5", "425.5 to 445.0"] {
    expect tab.attribute(css(".checks li:nth-child({row + 1}) .track"), "aria-label")
      == "Met from {span}"
  }

  expect tab.attribute(css(".checks li:nth-child(1) .band"), "style") == "left: 56%; right: 0%;"
  expect tab.attribute(css(".checks li:nth-child(3) .band"), "style") == "left: 0%; right: 26%;"
}

test "no limit is called met while a head is unknown" with test_tabs {
  tab = open_tab("/")
  tab.click("Add a head")
  expect tab.count(css(".checks")) == 0
  expect tab.is_visible("The limits are checked once every head is known.")
}

test "a tried setting is priced, and one that leaves the cans short gives nothing away"
    with test_tabs {
  tab = open_tab("/")
  tab.type("Try another setting", "27")
  expect tab.texts(css(".cost b")) == ["$114,281"]
  tab.type("Try another setting", "0")
  expect tab.texts(css(".cost b")) == ["$0"]
}

// 0.1244% of the cans are light at the target.
test "a limit that's met isn't shown with a figure that breaks it" with test_tabs {
  tab = open_tab("/")
  tab.type("Light cans allowed", "0.125")
  tab.type("Highest mark", "440")
  tab.type("One step", "0.01")
  expect tab.texts(css(".checks li")).first() == "At most 0.125% under 425 g 0.125% met"
}

test "each check shows both figures, and the cautious one judges it" with test_tabs {
  tab = open_plain("90%")
  expect tab.texts(css(".standing"))
    == ["best guess 0.33% cautious 1.85% met", "best guess 436.28 g cautious 435.86 g met"]
  tab.type("Try another setting", "32")
  expect tab.is_visible("Each head at 436.0 g")
  expect tab.texts(css(".broken .standing")) == ["best guess 0.48% cautious 2.24% broken"]
  tab.type("How sure", "Best guess")
  expect tab.texts(css(".standing")) == ["1.74% met", "433.78 g met"]
}

test "the very light and overfull checks have cautious figures too" with test_tabs {
  tab = open_example("90%")
  expect tab.texts(css(".standing"))[1..3]
    == ["best guess 0.0037% cautious 0.22% broken", "best guess <0.0001% cautious 0.014% met"]
}

test "the limit on one head is judged by that head's cautious share" with test_tabs {
  tab = open_plain("90%")
  tab.type("Light cans from one head", "5")
  expect tab.texts(css(".verdict")) == ["Target 438.5 g"]
  expect tab.texts(css(".standing"))[1] == "best guess 0.34% cautious 4.70% met"
}

// The cautious average is 425.049 g, and an average is shown rounded down.
test "the limit on the average can is judged by the cautious average" with test_tabs {
  tab = open_plain("95%")
  tab.type("Light cans allowed", "70")
  tab.type("One step", "0.1")
  expect tab.texts(css(".verdict")) == ["Target 425.8 g"]
  expect tab.texts(css(".standing"))[1] == "best guess 425.58 g cautious 425.04 g met"
}
