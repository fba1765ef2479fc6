import test_tabs { css, open_tab }

with test_tabs

// The average can is 433.78125 g, and 8.78125 g in each of 12 million cans is 105,375 kg.
test "the overfill is priced at the target, and against the sampled setting" {
  tab = open_tab("/")
  expect tab.texts(css(".giveaway dd")) == [
    "$121,181 a year",
    "8.78 g a can, or 105,375 kg in all",
    "saves $41,400 a year",
    "saves $55,527 a year",
  ]
}

test "a target above the sampled setting costs more, and one at it changes nothing" {
  tab = open_tab("/")
  tab.type("Light cans allowed", "0.1")
  expect tab.texts(css(".answer h2 b")) == ["438.0 g"]
  expect tab.texts(css(".giveaway .saving")).first() == "takes $13,800 more a year"
  tab.type("Light cans allowed", "0.25")
  expect tab.has_text(css(".answer"), "That's where it stood for your samples.")
  expect tab.texts(css(".giveaway dt")) == ["Given away at this setting", "Then adjusting head 4"]
}

// The dial goes down 12.5 g, and the last 0.72 g of that is below the label.
test "a saving counts the whole change in weight, even below the label" {
  tab = open_tab("/")
  tab.type("Very light is under", "400")
  tab.type("Light cans allowed", "60")
  tab.click("The average can must reach the label weight")
  expect tab.texts(css(".giveaway :is(.figure, .saving)"))[..2]
    == ["$0 a year", "saves $172,500 a year"]
}

test "ounces are priced by the pound, in the chosen currency" {
  tab = open_tab("/")
  tab.type("Weigh in", "ounces")
  tab.type("Currency", "euros")
  tab.type("Cans a year", "16000")
  expect tab.texts(css(".giveaway dd"))[..2]
    == ["€10,098 a year", "8.781 oz a can, or 8,781 lb in all"]
}

test "without a price there's still a target, and the overfill is told per can" {
  tab = open_tab("/")
  tab.type("Cost of vegetables", "")
  expect tab.texts(css(".answer h2 b")) == ["434.0 g"]
  expect tab.texts(css(".giveaway dd"))[..3]
    == ["8.78 g a can", "Fill in “The money” to price it.", "saves 3.00 g a can"]
}

test "nothing is priced while a head is unknown" {
  tab = open_tab("/")
  tab.type("Head 1", "")
  expect not tab.has_text(css(".answer"), "$") and not tab.has_text(css(".findings"), "$")
}
