import test_tabs { css, open_tab }
import ../helpers { ends, fill_in, is_drawn_at }

with test_tabs

test "another setting can be tried without changing the advice" {
  tab = open_tab("/")
  tab.type("Try another setting", "27")
  expect tab.is_visible("Each head at 433.5 g") and tab.texts(css(".share.over")) == ["13.65%"]
  expect is_drawn_at(tab, "[data-head='4'] .mean", 428.4)
  expect tab.texts(css(".answer h2 b")) == ["434.0 g"]
  tab.click("Back to 434.0 g")
  expect tab.is_visible("Each head at 434.0 g") and tab.value("Try another setting") == "28"
}

test "a change to the sheet goes back to the target" {
  tab = open_tab("/")
  tab.type("Try another setting", "50")
  expect ends(tab, "[data-head='6'] .tail.heavy") == (446.0, 454.2)
  tab.type("Light cans allowed", "1")
  expect tab.is_visible("Each head at 435.0 g")
  tab.type("One step", "0.1")
  expect tab.is_visible("Each head at 435.0 g") and tab.value("Try another setting") == "150"
}

test "a change to the money, the unit or the product's name leaves the slider where it is" {
  tab = open_tab("/")
  tab.type("Try another setting", "30")
  fill_in(tab, [("Cost of vegetables", "2"), ("Product", "Sweet corn"), ("Weigh in", "ounces")])
  expect tab.is_visible("Each head at 435.0 oz")
}
