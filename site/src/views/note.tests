import test_tabs { BrowserTab, css, open_tab }
import ../copying { Copier }
import ../helpers { fill_in_ounces, open_blank, open_plain }

with test_tabs

const example_note: List<Text> = [
  "Example: garden peas, label 425 g",
  "Set the dial to 434.0 g.",
  "That's 3.0 g down from 437.0 g.",
  "Expect an average can of 433.78 g.",
  "Head 4 runs lightest, at about 428.90 g.",
]

fn open_note() -> BrowserTab {
  tab = open_tab("/")
  tab.click("Note for the operator")
  tab
}

fn shown(tab: BrowserTab) -> List<Text> { tab.texts(css(".note div")) }

fn warnings(tab: BrowserTab) -> List<Text> { tab.texts(css(".operator .warning")) }

test "the button shows the example's note, and puts it away" {
  tab = open_tab("/")
  expect shown(tab).is_empty()
  tab.click("Note for the operator")
  expect shown(tab) == example_note and warnings(tab).is_empty()
  expect tab.attribute("Note for the operator", "aria-expanded") == "true"
  tab.click("Note for the operator")
  expect shown(tab).is_empty()
}

test "the note follows the slider, and leaves the target alone" {
  tab = open_note()
  tab.type("Try another setting", "30")
  expect shown(tab)[1..] == [
    "Set the dial to 435.0 g.",
    "That's 2.0 g down from 437.0 g.",
    "Expect an average can of 434.78 g.",
    "Head 4 runs lightest, at about 429.90 g.",
  ]
  expect tab.texts(css(".verdict")) == ["Target 434.0 g"]
  tab.type("Try another setting", "34")
  expect shown(tab)[1..] == [
    "Set the dial to 437.0 g.",
    "That's where it stood for the samples.",
    "Expect an average can of 436.78 g.",
    "Head 4 runs lightest, at about 431.90 g.",
  ]
}

test "a lowest mark that has more decimals than the step keeps them in every setting" {
  tab = open_note()
  tab.type("Lowest mark", "420.25")
  tab.type("Currency", "pounds")
  expect tab.texts(css(".verdict, .giveaway .figure")) == ["Target 433.75 g", "£117,731 a year"]
  expect shown(tab)[1..] == [
    "Set the dial to 433.75 g.",
    "That's 3.25 g down from 437.0 g.",
    "Expect an average can of 433.53 g.",
    "Head 4 runs lightest, at about 428.65 g.",
  ]
}

test "with a margin, the note's averages are still best guesses" {
  tab = open_plain("90%")
  tab.click("Note for the operator")
  expect shown(tab)[1..] == [
    "Set the dial to 436.5 g.",
    "That's 0.5 g down from 437.0 g.",
    "Expect an average can of 436.28 g.",
    "Head 4 runs lightest, at about 431.40 g.",
  ]
  tab.type("Try another setting", "36")
  expect shown(tab)[1..] == [
    "Set the dial to 438.0 g.",
    "That's 1.0 g up from 437.0 g.",
    "Expect an average can of 437.78 g.",
    "Head 4 runs lightest, at about 432.90 g.",
  ]
}

// Head 3 has the same average, and makes more light cans. The average can is 430.667 g.
test "a tie goes to the lower number, and the average can is rounded down" {
  tab = open_plain("Best guess")
  for number in 4..=6 { tab.click("Remove head {number}") }
  for index, weights in ["436 437 438 439 440", "434 435 436 437 438", "432 434 436 438 440"] {
    tab.type("Head {index + 1}", weights)
  }

  tab.click("Note for the operator")
  expect shown(tab)[1..] == [
    "Set the dial to 431.0 g.",
    "That's 6.0 g down from 437.0 g.",
    "Expect an average can of 430.66 g.",
    "Head 2 runs lightest, at about 430.00 g.",
  ]
}

// Head 5 averages 436.9875 g.
test "the head's average is rounded to the nearest, as in the table of heads" {
  tab = open_note()
  for number in [2, 4] { tab.click("Remove head {number}") }
  tab.type("Try another setting", "34")
  expect shown(tab).last() == "Head 5 runs lightest, at about 436.99 g."
}

test "one head, in ounces and with no product name, makes four lines" {
  tab = open_blank()
  for number in 2..=4 { tab.click("Remove head {number}") }
  fill_in_ounces(tab)
  tab.type("Head 1", "15.2 15.3 15.4 15.5 15.6")
  tab.click("Note for the operator")
  expect shown(tab) == [
    "Label 15 oz",
    "Set the dial to 15.35 oz.",
    "That's 0.05 oz down from 15.40 oz.",
    "Expect an average can of 15.350 oz.",
  ]
}

test "the first line follows the product's name, without the spaces round it" {
  tab = open_note()
  tab.type("Product", " Sweet corn ")
  expect shown(tab).first() == "Sweet corn, label 425 g"
  tab.type("Product", each("", " \u{a0} "))
  expect shown(tab).first() == "Label 425 g"
}

test "the note needs no limit on the average can, and no money" {
  tab = open_note()
  tab.click("The average can must reach the label weight")
  tab.type("Cost of vegetables", "")
  expect shown(tab) == example_note
}

test "there's no note while a head is unknown or the sheet is unfinished, and then it comes back" {
  tab = open_note()
  tab.type("Head 4", each("432.9 434.1", "432 432 432 432 432", "431 432 433 434 435 43x"))
  expect shown(tab).is_empty() and warnings(tab) == ["There's no note until every head is known."]
  expect not tab.is_visible("Copy")
  tab.click("Undo")
  expect shown(tab) == example_note
  tab.type("Label weight", "")
  expect tab.count(css(".operator")) == 0
  tab.type("Label weight", "425")
  expect shown(tab) == example_note
}

fn expect_no_note(tab: BrowserTab) {
  expect shown(tab).is_empty() and not tab.is_visible("Copy") and said(tab) == ""
  expect warnings(tab)
    == ["There's no note, since this setting breaks a limit that's marked above."]
}

// Every limit is met from 434.0 to 438.5, which are steps 28 to 37.
test "a setting that breaks a limit gets no note, and the note comes back at one that doesn't" {
  tab = open_note()
  tab.click("Copy")
  expect said(tab) == copied
  for steps in [27, 38] {
    tab.type("Try another setting", "{steps}")
    expect_no_note(tab)
  }

  tab.type("Try another setting", "37")
  expect shown(tab)[1..] == [
    "Set the dial to 438.5 g.",
    "That's 1.5 g up from 437.0 g.",
    "Expect an average can of 438.28 g.",
    "Head 4 runs lightest, at about 433.40 g.",
  ]
  expect warnings(tab).is_empty() and said(tab) == ""
  tab.click("Copy")
  expect tab.copied() == shown(tab).join("\n")
}

test "when there's no target, no setting gets a note" {
  set_time_limit(120s)
  (field, text) = each(
    ("Head 2", "433.5 433.4 437.7 437.2 439.5 438.3 436.0 43.56"),
    ("Overfull is over", "440"),
    ("How sure", "90%"),
  )
  tab = open_note()
  tab.type(field, text)
  expect tab.texts(css(".verdict")) == ["No target"]
  expect_no_note(tab)
  for steps in 0..=50 {
    tab.type("Try another setting", "{steps}")
    expect_no_note(tab)
  }
}

test "whether a setting gets a note goes by how sure" {
  tab = open_plain("90%")
  tab.click("Note for the operator")
  expect shown(tab).get(1) == "Set the dial to 436.5 g."
  tab.type("Try another setting", "32")
  expect_no_note(tab)
  tab.type("How sure", "Best guess")
  tab.type("Try another setting", "32")
  expect shown(tab).get(1) == "Set the dial to 436.0 g."
}

test "the note isn't saved, and isn't a step for Undo" {
  tab = open_note()
  tab.click("Copy")
  expect tab.is_disabled("Undo") and tab.stored_keys(:local).is_empty()
  tab.reload()
  expect shown(tab).is_empty()
}

test "neither the note nor its button is printed" {
  tab = open_tab("/")
  tab.set_printing(true)
  paper = tab.screen()
  expect paper.contains("Each head at 434.0 g") and not paper.contains("operator")
  tab.set_printing(false)
  tab.click("Note for the operator")
  tab.click("Copy")
  expect shown(tab) == example_note
  tab.set_printing(true)
  expect tab.screen() == paper
}

test "the note fits a phone, even with a long name" {
  tab = open_note()
  tab.type("Product", "Peas".repeat(20))
  tab.resize(340, 800)
  expect not tab.overflows_horizontally(css("html, .operator, .note"))
}

test "a note that's opened at the foot of a phone's screen comes into view" {
  tab = open_tab("/")
  tab.resize(390, 700)
  tab.click("Note for the operator")
  button = tab.bounding_box("Copy")
  expect button.y + button.height <= 700.0 and tab.bounding_box("Try another setting").y > 0.0
}

fn said(tab: BrowserTab) -> Text { tab.texts(css(".operator [role=status]")).join("") }

const copied = "Copied to the clipboard."

test "Copy puts just the note's lines on the clipboard, and says so" {
  tab = open_note()
  expect tab.is_visible("Copy") and tab.copied() is none and said(tab) == ""
  tab.click("Copy")
  expect tab.copied() == example_note.join("\n") and said(tab) == copied
}

test "copying again after a head is removed gives the new note" {
  tab = open_note()
  tab.click("Copy")
  tab.click("Remove head 1")
  tab.click("Copy")
  expect tab.copied() == """
    Example: garden peas, label 425 g
    Set the dial to 434.5 g.
    That's 2.5 g down from 437.0 g.
    Expect an average can of 434.11 g.
    Head 4 runs lightest, at about 429.40 g.
    """
}

test "whatever changes the note, it's no longer said to be copied, and Copy takes the new one" {
  tab = open_note()
  for (field, text) in [
    ("Try another setting", "30"),
    ("Product", "Sweet corn"),
    ("Weigh in", "ounces"),
    ("Label weight", "424"),
    ("Head 2", "430 431 432 433 434"),
    ("Setting when sampled", "436"),
  ] {
    tab.click("Copy")
    before = tab.copied()
    expect said(tab) == copied
    tab.type(field, text)
    expect said(tab) == ""
    tab.click("Copy")
    expect tab.copied() != before and tab.copied() == shown(tab).join("\n")
    expect not tab.has_text(css(".note"), "$")
  }
}

test "a change in another tab reaches the note and what's copied" {
  (tab, other) = (open_note(), open_tab("/"))
  tab.type("Try another setting", "30")
  tab.click("Copy")
  other.click("Remove head 1")
  expect shown(tab)[1] == "Set the dial to 434.5 g." and said(tab) == ""
  tab.click("Copy")
  expect tab.copied() == shown(tab).join("\n")
}

type RefusingCopier {}

RefusingCopier is Copier {
  fn put(self, _text: Str) -> Copier.put { :refused }
}

test "a browser's refusal is reported, and the note can still be selected"
    with Copier = RefusingCopier {} {
  tab = open_note()
  tab.click("Copy")
  expect said(tab) == "Couldn't copy, since the browser refused. Select the note instead."
  expect shown(tab) == example_note and tab.copied() is none

  box = tab.bounding_box(css(".note"))
  tab.point_at(css(".note"), 8.0, 20.0)
  tab.pointer_down()
  tab.point_at(css(".note"), box.width - 8.0, box.height - 20.0)
  tab.pointer_up()
  tab.press("ctrl+c")

  // `copied` sees only what the page wrote, so the selection is read back by pasting it.
  tab.click("Paste cells")
  tab.press("ctrl+v")
  expect tab.value("Cells") == example_note.join("\n")
}
