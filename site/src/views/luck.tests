import test_tabs { BrowserTab, css }
import ../helpers { fill_every_head, open_example, open_plain }

with test_tabs

const about_head_2: Text = "Head 2's difference may be luck. Weigh again first."

// Those in the recommendation, and then those in the comparison.
fn warnings(tab: BrowserTab) -> (List<Text>, List<Text>) {
  (tab.texts(css(".answer .luck")), tab.texts(css(".comparison .luck")))
}

fn speaks_of_luck(tab: BrowserTab) -> Bool {
  tab.has_text(css(".answer"), "luck") or tab.has_text(css(".comparison"), "luck")
}

test "a worst head that may be luck says so in both places, unless it's clearly wider" {
  tab = open_plain("Best guess")
  tab.click("Remove head 4")
  expect tab.texts(css(".verdict")) == ["Target 429.5 g"]
  expect tab.is_visible("Then adjusting head 2")
  expect tab.texts(css(".giveaway .saving")).last() == "saves $9,117 a year"
  expect warnings(tab) == ([about_head_2], [about_head_2]) and speaks_of_luck(tab)
  tab.type("How sure", "90%")
  expect warnings(tab) == ([about_head_2], [about_head_2])

  tab.type("How sure", "Best guess")
  tab.type("Head 2", "432 442 431 443 433 441 430 444")
  expect tab.texts(css(".verdict")) == ["Target 433.0 g"]
  expect tab.is_visible("Then adjusting head 2") and not speaks_of_luck(tab)
}

test "a head that's clearly light gets no word of luck" {
  tab = open_plain(each("Best guess", "90%"))
  expect tab.is_visible("Then adjusting head 4") and not speaks_of_luck(tab)
}

test "a head that would make a setting possible may be luck too" {
  (how_sure, ceiling) = each(("Best guess", "437"), ("90%", "441"))
  tab = open_example(how_sure)
  tab.click("Remove head 4")
  tab.type("Overfull is over", ceiling)
  expect tab.is_visible("Adjusting head 2 would make a setting possible.")
  expect warnings(tab) == ([about_head_2], [about_head_2])
}

test "a head that's picked in the comparison has the warning only if adjusting it would help" {
  tab = open_plain("Best guess")
  tab.click("Remove head 4")
  tab.type("Head to adjust", "Head 6")
  expect tab.texts(css(".amount small")).last() == "saves $4,977 a year"
  expect warnings(tab) == ([about_head_2], ["Head 6's difference may be luck. Weigh again first."])
  tab.click("Undo")
  tab.type("Head to adjust", "Head 2")
  expect tab.texts(css(".amount small")).last() == "takes $1,053 more a year"
  expect not speaks_of_luck(tab)
}

test "where no head is worth adjusting, there's no warning" {
  tab = open_plain("90%")
  fill_every_head(tab, "435 436 437 438 439")
  expect tab.has_text(css(".comparison"), "No one head is worth adjusting.")
  expect not speaks_of_luck(tab)
}
