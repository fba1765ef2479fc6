import test_tabs { BrowserTab, css, open_tab }
import ../helpers { fill_every_head, open_with_heads }

with test_tabs

test "a head with too few samples is unknown, and blocks the setting until it has enough" {
  tab = open_tab("/")
  tab.type("Head 4", "432.9 434.1 435.3 432.7")
  expect tab.texts(css(".head.unknown .count")) == ["Unknown 4 of 5 cans"]
  expect tab.texts(css(".answer h2")) == ["No final setting yet"]
  expect tab.has_text(css(".answer"), "Head 4 is unknown")
  expect tab.has_text(css(".aside"), "would need 429.5 g")
  expect tab.texts(css(".verdict")) == ["No target"]

  tab.type("Head 4", "432.9 434.1 435.3 432.7 426.7")
  expect tab.count(css(".head.unknown")) == 0 and tab.count(css(".answer h2 b")) == 1
}

test "asking for more samples makes every head unknown" {
  tab = open_tab("/")
  tab.type("Fewest samples per head", "9")
  expect tab.has_text(css(".answer"), "Heads 1, 2, 3, 4, 5 and 6 are unknown.")
  expect tab.count(css(".aside")) == 0
}

test "a typo is named and blocks the setting, however many good weights there are" {
  tab = open_tab("/")
  tab.type("Head 2", "433 434 435 436 437 41l 431,5")
  expect tab.texts(css(".doubts p"))
    == ["Can't read “41l” and “431,5”. Use a point for decimals, and a space between weights."]
  expect tab.texts(css(".answer h2")) == ["No final setting yet"]
}

// The E key is just below the 3.
test "an e in place of a digit is a typo, and not a power of ten" {
  tab = open_tab("/")
  tab.type("Head 4", "432.9 434.1 435.3 4e2 426.7")
  expect tab.texts(css(".doubts p")) == ["Can't read “4e2”."]
  expect tab.texts(css(".answer h2")) == ["No final setting yet"]
}

test "three weights with commas in them don't count as six cans" {
  tab = open_tab("/")
  tab.type("Head 4", each("432,9,434,1,435,3", "2.950,5 2.948,5 2.951,5", "2,950,2,948,2,951"))
  expect tab.texts(css(".head.unknown .count")) == ["Unknown 0 of 5 cans"]
  expect tab.texts(css(".answer h2")) == ["No final setting yet"]
}

test "weights that look doubtful are pointed out" {
  tab = open_tab("/")
  tab.type("Head 1", "433 434 43.5 436 437")
  tab.type("Head 2", "435 435 435 435 435")
  expect tab.texts(css(".doubts p")) == [
    "Far from the rest, but still counted: 43.5.",
    "Its weights are all the same. Weigh more cans, or use a finer scale.",
  ]
}

test "heads keep their numbers as others come and go" {
  tab = open_tab("/")
  tab.click("Remove head 4")
  expect tab.texts(css(".head label")) == ["Head 1", "Head 2", "Head 3", "Head 5", "Head 6"]
  expect tab.texts(css(".answer h2 b")) == ["429.5 g"]
  tab.click("Add a head")
  expect tab.is_focused("Head 4") and tab.value("Head 4") == ""
  expect tab.texts(css(".answer h2")) == ["No final setting yet"]
}

test "with no heads at all, the page asks for one" {
  tab = open_tab("/")
  for number in 1..=6 { tab.click("Remove head {number}") }
  expect tab.has_text(css(".answer"), "Add a head, and enter some weights from it.")
}

const all_the_same = "432 432 432 432 432"

fn recommendation(tab: BrowserTab) -> List<Text> { tab.texts(css(".answer h2, .answer h2 + p")) }

test "a head whose weights are all the same is unknown, until one differs" {
  tab = open_tab("/")
  tab.type("Head 4", "432 432.0 432 432.00 432")
  expect recommendation(tab) == [
    "No final setting yet",
    "Head 4 is unknown, and it could be the light one. Head 4's weights are all the same. Weigh more cans, or use a finer scale.",
  ]
  expect tab.texts(css(".verdict, .aside b")) == ["No target", "429.5 g"]
  expect tab.texts(css(".head.unknown :is(.count, .doubts p)"))
    == ["Unknown 5 cans", "Its weights are all the same. Weigh more cans, or use a finer scale."]
  expect tab.count(css(".giveaway, .comparison, .checks, .unevenness, .needle")) == 0
  expect tab.texts(css("[data-head='4'] .share")) == ["Unknown"]
    and tab.count(css(".ridge .hill")) == 5
  expect tab.texts(css("tbody tr"))[3] == "4 5 Unknown Unknown Unknown"

  tab.type("Head 4", "432 432 432 432 433")
  expect tab.texts(css(".answer h2 b, .giveaway .figure")) == ["430.5 g", "$73,571 a year"]
  expect tab.count(css(".head.unknown, .doubts p")) == 0
}

test "heads that are unknown for different reasons get each reason" {
  tab = open_tab("/")
  tab.type("Head 4", all_the_same)
  tab.type("Head 2", each("433.5 433.4", "433 434 435 436 437 43l"))
  expect tab.texts(css(".head.unknown label")) == ["Head 2", "Head 4"]
  expect recommendation(tab) == [
    "No final setting yet",
    "Heads 2 and 4 are unknown. Each head needs at least 5 weights, with none that can't be read. Head 4's weights are all the same. Weigh more cans, or use a finer scale.",
  ]
}

test "too few weights or an unreadable one is the reason given, even if the rest are the same" {
  tab = open_tab("/")
  tab.type("Head 4", each("432 432 432 432", "{all_the_same} 43l"))
  expect recommendation(tab) == [
    "No final setting yet",
    "Head 4 is unknown, and it could be the light one. Each head needs at least 5 weights, with none that can't be read.",
  ]
  expect tab.texts(css(".doubts .warning"))
    == ["These are all the same. A finer scale would show their scatter."]
}

test "if no head has any scatter, there's no provisional figure" {
  tab = open_tab("/")
  fill_every_head(tab, "437 437 437 437 437")
  expect recommendation(tab) == [
    "No final setting yet",
    "Heads 1, 2, 3, 4, 5 and 6 are unknown. In each of heads 1, 2, 3, 4, 5 and 6, the weights are all the same. Weigh more cans, or use a finer scale.",
  ]
  expect tab.count(css(".head.unknown")) == 6
  expect tab.count(css(".aside, .explorer, .variation")) == 0
}

// A column from a spreadsheet, pasted into one head's field, has a line for each weight.
test "a printout has room for all of every head's weights" {
  counts = [1, 8, 30, 100]
  tab = open_with_heads(counts.map(count => "435\n".repeat(count)))
  tab.set_printing(true)
  font_size = 14
  for paper_width in [500, 720, 1100] {
    tab.resize(paper_width, 1000)
    for index, count in counts {
      expect tab.bounding_box(css("#weights-{index + 1}")).height >= F64(count * font_size)
    }
  }
}
