import test_tabs { css, open_tab }
import ./helpers { open_plain }

with test_tabs

test "the sheet outlasts a reload, even half typed" {
  tab = open_tab("/")
  tab.type("Product", "Sweet corn")
  tab.type("Label weight", "42x")
  tab.reload()
  expect tab.value("Product") == "Sweet corn" and tab.value("Label weight") == "42x"
}

test "a saved sheet that can't be read gives way to the example" {
  tab = open_tab("/")
  tab.store(:local, "sheet", "[1, 2")
  tab.reload()
  expect tab.texts(css(".answer h2 b")) == ["434.0 g"]
}

test "a sheet that was saved before there was a choice has Best guess" {
  tab = open_plain("90%")
  saved = tab.stored(:local, "sheet") else panic("the sheet is saved")
  older = saved.replace(`"sureness":"ninety",`, "")
  expect not older.contains("sureness")
  tab.store(:local, "sheet", older)
  tab.reload()
  expect tab.texts(css(".verdict")) == ["Target 434.0 g"] and tab.value("How sure") == "best_guess"
  expect tab.value("Overfull is over") == "" and tab.texts(css(".figure b")) == ["$121,181"]
}
