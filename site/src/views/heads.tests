import test_tabs { BrowserTab, css, open_tab }
import ../helpers { fill_every_head }

with test_tabs

const all_the_same = "432 432 432 432 432"

fn recommendation(tab: BrowserTab) -> List<Text> { tab.texts(css(".answer h2, .answer h2 + p")) }

test "a head whose weights are all the same is unknown, until one differs" {
  tab = open_tab("/")
  tab.type("Head 4", "432 432.0 432 432.00 432")
  expect recommendation(tab) == [
    "No final setting yet",
    "Head 4 is unknown, and it could be the light one. Head 4's weights are all the same. Weigh more cans, or use a finer scale.",
  ]
  expect tab.texts(css(".verdict, .aside b")) == ["No target", "429.5 g"]
  expect tab.texts(css(".head.unknown :is(.count, .doubts p)"))
    == ["Unknown 5 cans", "Its weights are all the same. Weigh more cans, or use a finer scale."]
  expect tab.count(css(".giveaway, .comparison, .checks, .unevenness, .needle")) == 0
  expect tab.texts(css("[data-head='4'] .share")) == ["Unknown"]
    and tab.count(css(".ridge .hill")) == 5
  expect tab.texts(css("tbody tr"))[3] == "4 5 Unknown Unknown Unknown"

  tab.type("Head 4", "432 432 432 432 433")
  expect tab.texts(css(".answer h2 b, .giveaway .figure")) == ["430.5 g", "$73,571 a year"]
  expect tab.count(css(".head.unknown, .doubts p")) == 0
}

test "heads that are unknown for different reasons get each reason" {
  tab = open_tab("/")
  tab.type("Head 4", all_the_same)
  tab.type("Head 2", each("433.5 433.4", "433 434 435 436 437 43l"))
  expect tab.texts(css(".head.unknown label")) == ["Head 2", "Head 4"]
  expect recommendation(tab) == [
    "No final setting yet",
    "Heads 2 and 4 are unknown. Each head needs at least 5 weights, with none that can't be read. Head 4's weights are all the same. Weigh more cans, or use a finer scale.",
  ]
}

test "too few weights or an unreadable one is the reason given, even if the rest are the same" {
  tab = open_tab("/")
  tab.type("Head 4", each("432 432 432 432", "{all_the_same} 43l"))
  expect recommendation(tab) == [
    "No final setting yet",
    "Head 4 is unknown, and it could be the light one. Each head needs at least 5 weights, with none that can't be read.",
  ]
  expect tab.texts(css(".doubts .warning"))
    == ["These are all the same. A finer scale would show their scatter."]
}

test "if no head has any scatter, there's no provisional figure" {
  tab = open_tab("/")
  fill_every_head(tab, "437 437 437 437 437")
  expect recommendation(tab) == [
    "No final setting yet",
    "Heads 1, 2, 3, 4, 5 and 6 are unknown. In each of heads 1, 2, 3, 4, 5 and 6, the weights are all the same. Weigh more cans, or use a finer scale.",
  ]
  expect tab.count(css(".head.unknown")) == 6
  expect tab.count(css(".aside, .explorer, .variation")) == 0
}
