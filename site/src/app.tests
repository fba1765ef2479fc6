import test_tabs { BrowserTab, css, open_tab }

with test_tabs

test "the example opens with its target" {
  tab = open_tab("/")
  expect tab.texts(css(".answer h2")) == ["Set the dial to 434.0 g"]
  expect tab.is_visible(
    "That's 3.0 g down from 437.0 g. It's the lowest step that meets every limit."
  )
}

test "the target follows each limit, and the dial's step" {
  tab = open_tab("/")
  for (field, text, setting) in [
    ("Light cans allowed", "1", "435.0 g"),
    ("Light cans from one head", "3", "436.0 g"),
    ("Very light cans allowed", "0.0001", "437.0 g"),
    ("Very light is under", "417", "436.0 g"),
    ("One step", "2.5", "437.5 g"),
  ] {
    tab.type(field, text)
    expect tab.texts(css(".answer h2 b")) == [setting]
    expect tab.texts(css(".verdict")) == ["Target {setting}"]
  }

  expect tab.has_text(css(".answer"), "That's 0.5 g up from 437.0 g.")
}

test "the average is a limit only while it's ticked" {
  tab = open_tab("/")
  tab.type("Very light is under", "400")
  tab.type("Light cans allowed", "60")
  expect tab.texts(css(".answer h2 b")) == ["425.5 g"]
  tab.click("The average can must reach the label weight")
  expect tab.texts(css(".answer h2 b")) == ["424.5 g"]
}

test "when no setting will do, the page says why" {
  tab = open_tab("/")
  tab.type("Overfull is over", "440")
  expect tab.texts(css(".answer h2")) == ["No setting meets every limit"]
  expect tab.texts(css(".verdict")) == ["No target"] and tab.count(css(".giveaway")) == 0
  expect tab.has_text(css(".answer"), "below 434.0 g, and from there up too many are overfull")
  tab.type("Light cans allowed", "0.1")  // That takes 438.0 g.
  tab.type("Highest mark", "437.9")
  expect tab.has_text(css(".answer"), "even at the dial's highest step, 437.5 g")
}

// The cans are heavy enough from 434.0, so the trouble is that the dial doesn't go low enough.
test "a dial that's too high all the way down isn't said to make light cans" {
  tab = open_tab("/")
  tab.type("Overfull is over", "440")
  tab.type("Lowest mark", "436")
  expect tab.texts(css(".answer h2")) == ["No setting meets every limit"]
  expect tab.texts(css(".answer h2 + p"))
    == ["Too many cans are overfull even at the dial's lowest mark, 436.0 g."]
}

test "a half-entered limit takes the answer away, and leads to the field" {
  tab = open_tab("/")
  tab.type("Very light cans allowed", "")
  tab.type("Overfull is over", "400")
  expect tab.texts(css(".answer h2")) == ["Finish the sheet"]
  expect tab.texts(css(".to-do li")) == ["Very light cans allowed", "Overfull is over"]
  expect tab.is_visible("This has to be above the label weight.")
  tab.click("Go to Overfull is over")
  expect tab.is_focused("Overfull is over")
}

test "the sheet outlasts a reload, even half typed" {
  tab = open_tab("/")
  tab.type("Product", "Sweet corn")
  tab.type("Label weight", "42x")
  tab.reload()
  expect tab.value("Product") == "Sweet corn" and tab.value("Label weight") == "42x"
}

test "a head with too few samples is unknown, and blocks the setting until it has enough" {
  tab = open_tab("/")
  tab.type("Head 4", "432.9 434.1 435.3 432.7")
  expect tab.texts(css(".head.unknown .count")) == ["Unknown 4 of 5 cans"]
  expect tab.texts(css(".answer h2")) == ["No final setting yet"]
  expect tab.has_text(css(".answer"), "Head 4 is unknown")
  expect tab.has_text(css(".aside"), "would need 429.5 g")
  expect tab.texts(css(".verdict")) == ["No target"]

  tab.type("Head 4", "432.9 434.1 435.3 432.7 426.7")
  expect tab.count(css(".head.unknown")) == 0 and tab.count(css(".answer h2 b")) == 1
}

test "asking for more samples makes every head unknown" {
  tab = open_tab("/")
  tab.type("Fewest samples per head", "9")
  expect tab.has_text(css(".answer"), "Heads 1, 2, 3, 4, 5 and 6 are unknown.")
  expect tab.count(css(".aside")) == 0
}

test "a typo is named and blocks the setting, however many good weights there are" {
  tab = open_tab("/")
  tab.type("Head 2", "433 434 435 436 437 41l 431,5")
  expect tab.texts(css(".doubts p"))
    == ["Can't read “41l” and “431,5”. Use a point for decimals, and a space between weights."]
  expect tab.texts(css(".answer h2")) == ["No final setting yet"]
}

// The E key is just below the 3.
test "an e in place of a digit is a typo, and not a power of ten" {
  tab = open_tab("/")
  tab.type("Head 4", "432.9 434.1 435.3 4e2 426.7")
  expect tab.texts(css(".doubts p")) == ["Can't read “4e2”."]
  expect tab.texts(css(".answer h2")) == ["No final setting yet"]
}

test "three weights with commas in them don't count as six cans" {
  tab = open_tab("/")
  tab.type("Head 4", each("432,9,434,1,435,3", "2.950,5 2.948,5 2.951,5", "2,950,2,948,2,951"))
  expect tab.texts(css(".head.unknown .count")) == ["Unknown 0 of 5 cans"]
  expect tab.texts(css(".answer h2")) == ["No final setting yet"]
}

test "weights that look doubtful are pointed out" {
  tab = open_tab("/")
  tab.type("Head 1", "433 434 43.5 436 437")
  tab.type("Head 2", "435 435 435 435 435")
  expect tab.texts(css(".doubts p")) == [
    "Far from the rest, but still counted: 43.5.",
    "Its weights are all the same. Weigh more cans, or use a finer scale.",
  ]
}

test "heads keep their numbers as others come and go" {
  tab = open_tab("/")
  tab.click("Remove head 4")
  expect tab.texts(css(".head label")) == ["Head 1", "Head 2", "Head 3", "Head 5", "Head 6"]
  expect tab.texts(css(".answer h2 b")) == ["429.5 g"]
  tab.click("Add a head")
  expect tab.is_focused("Head 4") and tab.value("Head 4") == ""
  expect tab.texts(css(".answer h2")) == ["No final setting yet"]
}

test "with no heads at all, the page asks for one" {
  tab = open_tab("/")
  for number in 1..=6 { tab.click("Remove head {number}") }
  expect tab.has_text(css(".answer"), "Add a head, and enter some weights from it.")
}

// The dial's 250 degrees run from 420 to 445, so each gram is ten degrees.
test "the dial's needle points at the target, and goes when there's none" {
  tab = open_tab("/")
  expect degrees(tab, ".needle").is_near(15.0, 0.01) and degrees(tab, ".was").is_near(45.0, 0.01)
  tab.click("Add a head")
  expect tab.count(css(".needle")) == 0 and tab.count(css(".safe")) == 0
}

fn degrees(tab: BrowserTab, selector: Str) -> F64 {
  style = tab.attribute(css(selector), "style") else ""
  style.replace("rotate:", "").replace("deg;", "").trim().to_float()
    else panic("no angle in {style}")
}

test "the page fits a phone, a tablet and a laptop" {
  tab = open_tab("/")
  tab.type("How sure", each("Best guess", "90%"))
  for width in [340, 720, 1000, 1400] {
    tab.resize(width, 800)
    expect not tab.overflows_horizontally(css("html"))
  }
}

// The ends are 15 and 60 degrees round a circle of radius 82.
test "the dial is green from 434.0 to 438.5, where every limit is met" {
  arc = open_tab("/").attribute(css(".safe"), "d") else ""
  expect arc.starts_with("M21.22,-79.21 ") and arc.ends_with(" 71.01,-41.00")
}

// With the overfull line at 450, the dial is green from 439.0 to 439.5, or 65 to 70 degrees.
test "the dial's band, and each limit's, have the margin" {
  tab = open_tab("/")
  tab.type("How sure", "90%")
  for row, span in ["436.5 to 445.0", "439.0 to 445.0", "420.0 to 435.5", "426.0 to 445.0"] {
    expect tab.attribute(css(".checks li:nth-child({row + 1}) .track"), "aria-label")
      == "Met from {span}"
  }

  tab.type("Overfull is over", "450")
  arc = tab.attribute(css(".safe"), "d") else ""
  expect arc.starts_with("M74.32,-34.65 ") and arc.ends_with(" 77.05,-28.05")
}
