import test_tabs { css, open_tab }
import ../helpers { open_example, open_plain }

with test_tabs

// The average can is 433.78125 g, and 8.78125 g in each of 12 million cans is 105,375 kg.
test "the overfill is priced at the target, and against the sampled setting" {
  tab = open_tab("/")
  expect tab.texts(css(".giveaway dd")) == [
    "$121,181 a year",
    "8.78 g a can, or 105,375 kg in all",
    "saves $41,400 a year",
    "saves $55,527 a year",
  ]
}

test "a target above the sampled setting costs more, and one at it changes nothing" {
  tab = open_tab("/")
  tab.type("Light cans allowed", "0.1")
  expect tab.texts(css(".answer h2 b")) == ["438.0 g"]
  expect tab.texts(css(".giveaway .saving")).first() == "takes $13,800 more a year"
  tab.type("Light cans allowed", "0.25")
  expect tab.has_text(css(".answer"), "That's where it stood for your samples.")
  expect tab.texts(css(".giveaway dt")) == ["Given away at this setting", "Then adjusting head 4"]
}

// The dial goes down 12.5 g, and the last 0.72 g of that is below the label.
test "a saving counts the whole change in weight, even below the label" {
  tab = open_tab("/")
  tab.type("Very light is under", "400")
  tab.type("Light cans allowed", "60")
  tab.click("The average can must reach the label weight")
  expect tab.texts(css(".giveaway :is(.figure, .saving)"))[..2]
    == ["$0 a year", "saves $172,500 a year"]
}

test "ounces are priced by the pound, in the chosen currency" {
  tab = open_tab("/")
  tab.type("Weigh in", "ounces")
  tab.type("Currency", "euros")
  tab.type("Cans a year", "16000")
  expect tab.texts(css(".giveaway dd"))[..2]
    == ["€10,098 a year", "8.781 oz a can, or 8,781 lb in all"]
}

test "without a price there's still a target, and the overfill is told per can" {
  tab = open_tab("/")
  tab.type("Cost of vegetables", "")
  expect tab.texts(css(".answer h2 b")) == ["434.0 g"]
  expect tab.texts(css(".giveaway dd"))[..3]
    == ["8.78 g a can", "Fill in “The money” to price it.", "saves 3.00 g a can"]
}

test "nothing is priced while a head is unknown" {
  tab = open_tab("/")
  tab.type("Head 1", "")
  expect not tab.has_text(css(".answer"), "$") and not tab.has_text(css(".findings"), "$")
}

test "a surer target is higher, and the recommendation says how sure it is" {
  tab = open_plain("90%")
  for (how_sure, target, cost, says) in [
    ("90%", "436.5 g", "$155,681", "It has a margin, to be about 90% sure of each limit."),
    ("95%", "437.5 g", "$169,481", "It has a margin, to be about 95% sure of each limit."),
    (
      "Best guess",
      "434.0 g",
      "$121,181",
      "It's a best guess, with no margin for the smallness of your samples.",
    ),
  ] {
    tab.type("How sure", how_sure)
    expect tab.texts(css(".answer h2 b, .how-sure, .giveaway .figure b")) == [target, says, cost]
    expect tab.texts(css(".verdict")) == ["Target {target}"]
  }
}

test "if only the best guess has a setting, the samples are too few, and there's no target or cost" {
  how_sure = each("90%", "95%")
  tab = open_example(how_sure)
  expect tab.texts(css(".answer h2")) == ["The samples are too few to be {how_sure} sure"]
  expect tab.texts(css(".verdict")) == ["No target"] and not tab.has_text(css(".answer"), "$")
  expect tab.count(css(".giveaway, .needle, .safe, .unevenness")) == 0
  expect tab.is_visible("Adjusting head 4 would make a setting possible.")
  expect tab.is_visible("Each head at 434.0 g")
}

// With the margin, the cans wouldn't be heavy enough below 439.0 g.
test "if the best guess has no setting either, the reason is the best guess's" {
  tab = open_example("90%")
  tab.type("Overfull is over", "440")
  expect tab.texts(css(".answer h2, .answer h2 + p")) == [
    "No setting meets every limit",
    "The cans aren't heavy enough below 434.0 g, and from there up too many are overfull.",
  ]
}

test "the provisional figure has the margin too" {
  tab = open_plain("90%")
  tab.type("Head 4", "432.9 434.1")
  expect tab.texts(css(".answer h2, .aside")) == [
    "No final setting yet",
    "Provisional: the other heads alone would need 431.0 g, to be about 90% sure. Don't set the filler by that.",
  ]
}
