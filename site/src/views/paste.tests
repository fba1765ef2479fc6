import test_tabs { css, open_tab }

with test_tabs

const block = "Left\tRight\r\n435\t430\r\n436\t431\r\n437\t432\r\n438\t433\r\n439\t434\r\n"

test "pasted cells replace the heads, and Undo brings the old ones back" {
  tab = open_tab("/")
  tab.click("Paste cells")
  expect tab.is_disabled("Use these weights")
  tab.type("Cells", block)
  expect tab.texts(css(".preview li")) == ["Head 1: 5 cans", "Head 2: 5 cans"]
  tab.click("Use these weights")
  expect tab.texts(css(".head label")) == ["Head 1", "Head 2"]
  expect tab.value("Head 2") == "430 431 432 433 434"
  expect tab.texts(css(".answer h2 b")) == ["433.0 g"]
  tab.click("Undo")
  expect tab.texts(css(".answer h2 b")) == ["434.0 g"]
}

test "the wrong layout shows in the preview, and leaving changes nothing" {
  tab = open_tab("/")
  tab.click("Paste cells")
  tab.type("Cells", block)
  tab.type("Layout", "A row for each head")
  expect tab.texts(css(".preview li"))[..2] == ["Head 1: 0 cans, 2 unreadable", "Head 2: 2 cans"]
  tab.press("escape")
  expect tab.count(css("dialog")) == 0 and tab.is_disabled("Undo")
  tab.click("Paste cells")
  expect tab.value("Cells") == ""
}
