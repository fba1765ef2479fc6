import test_tabs { css, open_tab }
import ../helpers { open_example, open_plain }

with test_tabs

test "the target follows each limit, and the dial's step" {
  tab = open_tab("/")
  for (field, text, setting) in [
    ("Light cans allowed", "1", "435.0 g"),
    ("Light cans from one head", "3", "436.0 g"),
    ("Very light cans allowed", "0.0001", "437.0 g"),
    ("Very light is under", "417", "436.0 g"),
    ("One step", "2.5", "437.5 g"),
  ] {
    tab.type(field, text)
    expect tab.texts(css(".answer h2 b")) == [setting]
    expect tab.texts(css(".verdict")) == ["Target {setting}"]
  }

  expect tab.has_text(css(".answer"), "That's 0.5 g up from 437.0 g.")
}

test "the average is a limit only while it's ticked" {
  tab = open_tab("/")
  tab.type("Very light is under", "400")
  tab.type("Light cans allowed", "60")
  expect tab.texts(css(".answer h2 b")) == ["425.5 g"]
  tab.click("The average can must reach the label weight")
  expect tab.texts(css(".answer h2 b")) == ["424.5 g"]
}

test "when no setting will do, the page says why" {
  tab = open_tab("/")
  tab.type("Overfull is over", "440")
  expect tab.texts(css(".answer h2")) == ["No setting meets every limit"]
  expect tab.texts(css(".verdict")) == ["No target"] and tab.count(css(".giveaway")) == 0
  expect tab.has_text(css(".answer"), "below 434.0 g, and from there up too many are overfull")
  tab.type("Light cans allowed", "0.1")  // That takes 438.0 g.
  tab.type("Highest mark", "437.9")
  expect tab.has_text(css(".answer"), "even at the dial's highest step, 437.5 g")
}

// The cans are heavy enough from 434.0, so the trouble is that the dial doesn't go low enough.
test "a dial that's too high all the way down isn't said to make light cans" {
  tab = open_tab("/")
  tab.type("Overfull is over", "440")
  tab.type("Lowest mark", "436")
  expect tab.texts(css(".answer h2")) == ["No setting meets every limit"]
  expect tab.texts(css(".answer h2 + p"))
    == ["Too many cans are overfull even at the dial's lowest mark, 436.0 g."]
}

test "a half-entered limit takes the answer away, and leads to the field" {
  tab = open_tab("/")
  tab.type("Very light cans allowed", "")
  tab.type("Overfull is over", "400")
  expect tab.texts(css(".answer h2")) == ["Finish the sheet"]
  expect tab.texts(css(".to-do li")) == ["Very light cans allowed", "Overfull is over"]
  expect tab.is_visible("This has to be above the label weight.")
  tab.click("Go to Overfull is over")
  expect tab.is_focused("Overfull is over")
}

test "a dial with a single mark can still be the target" {
  tab = open_tab("/")
  tab.type("Lowest mark", "437")
  tab.type("Highest mark", "437")
  expect tab.texts(css(".answer h2 b")) == ["437.0 g"]
  expect tab.has_text(css(".answer"), "It's the dial's lowest mark")
}

// The average can is 433.78125 g, and 8.78125 g in each of 12 million cans is 105,375 kg.
test "the overfill is priced at the target, and against the sampled setting" {
  tab = open_tab("/")
  expect tab.texts(css(".giveaway dd")) == [
    "$121,181 a year",
    "8.78 g a can, or 105,375 kg in all",
    "saves $41,400 a year",
    "saves $55,527 a year",
  ]
}

test "a target above the sampled setting costs more, and one at it changes nothing" {
  tab = open_tab("/")
  tab.type("Light cans allowed", "0.1")
  expect tab.texts(css(".answer h2 b")) == ["438.0 g"]
  expect tab.texts(css(".giveaway .saving")).first() == "takes $13,800 more a year"
  tab.type("Light cans allowed", "0.25")
  expect tab.has_text(css(".answer"), "That's where it stood for your samples.")
  expect tab.texts(css(".giveaway dt")) == ["Given away at this setting", "Then adjusting head 4"]
}

// The dial goes down 12.5 g, and the last 0.72 g of that is below the label.
test "a saving counts the whole change in weight, even below the label" {
  tab = open_tab("/")
  tab.type("Very light is under", "400")
  tab.type("Light cans allowed", "60")
  tab.click("The average can must reach the label weight")
  expect tab.texts(css(".giveaway :is(.figure, .saving)"))[..2]
    == ["$0 a year", "saves $172,500 a year"]
}

test "ounces are priced by the pound, in the chosen currency" {
  tab = open_tab("/")
  tab.type("Weigh in", "ounces")
  tab.type("Currency", "euros")
  tab.type("Cans a year", "16000")
  expect tab.texts(css(".giveaway dd"))[..2]
    == ["€10,098 a year", "8.781 oz a can, or 8,781 lb in all"]
}

test "without a price there's still a target, and the overfill is told per can" {
  tab = open_tab("/")
  tab.type("Cost of vegetables", "")
  expect tab.texts(css(".answer h2 b")) == ["434.0 g"]
  expect tab.texts(css(".giveaway dd"))[..3]
    == ["8.78 g a can", "Fill in “The money” to price it.", "saves 3.00 g a can"]
}

test "nothing is priced while a head is unknown" {
  tab = open_tab("/")
  tab.type("Head 1", "")
  expect not tab.has_text(css(".answer"), "$") and not tab.has_text(css(".findings"), "$")
}

test "a surer target is higher, and the recommendation says how sure it is" {
  tab = open_plain("90%")
  for (how_sure, target, cost, says) in [
    ("90%", "436.5 g", "$155,681", "It has a margin, to be about 90% sure of each limit."),
    ("95%", "437.5 g", "$169,481", "It has a margin, to be about 95% sure of each limit."),
    (
      "Best guess",
      "434.0 g",
      "$121,181",
      "It's a best guess, with no margin for the smallness of your samples.",
    ),
  ] {
    tab.type("How sure", how_sure)
    expect tab.texts(css(".answer h2 b, .how-sure, .giveaway .figure b")) == [target, says, cost]
    expect tab.texts(css(".verdict")) == ["Target {target}"]
  }
}

test "if only the best guess has a setting, the samples are too few, and there's no target or cost" {
  how_sure = each("90%", "95%")
  tab = open_example(how_sure)
  expect tab.texts(css(".answer h2")) == ["The samples are too few to be {how_sure} sure"]
  expect tab.texts(css(".verdict")) == ["No target"] and not tab.has_text(css(".answer"), "$")
  expect tab.count(css(".giveaway, .needle, .safe, .unevenness")) == 0
  expect tab.is_visible("Adjusting head 4 would make a setting possible.")
  expect tab.is_visible("Each head at 434.0 g")
}

// With the margin, the cans wouldn't be heavy enough below 439.0 g.
test "if the best guess has no setting either, the reason is the best guess's" {
  tab = open_example("90%")
  tab.type("Overfull is over", "440")
  expect tab.texts(css(".answer h2, .answer h2 + p")) == [
    "No setting meets every limit",
    "The cans aren't heavy enough below 434.0 g, and from there up too many are overfull.",
  ]
}

test "the provisional figure has the margin too" {
  tab = open_plain("90%")
  tab.type("Head 4", "432.9 434.1")
  expect tab.texts(css(".answer h2, .aside")) == [
    "No final setting yet",
    "Provisional: the other heads alone would need 431.0 g, to be about 90% sure. Don't set the filler by that.",
  ]
}
