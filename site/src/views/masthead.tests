import test_tabs { css, open_tab }
import ../helpers { fill_in, fill_in_ounces, open_blank }

with test_tabs

// At 16.20 oz these two heads make 1.48% light cans, and at 16.25 oz they make 0.68%.
test "a blank sheet can be filled in from nothing" {
  tab = open_blank()
  expect tab.texts(css(".verdict")) == ["No target"] and tab.count(css(".to-do li")) == 6

  fill_in_ounces(tab)
  fill_in(tab, [
    ("Light cans allowed", "1"),
    ("Setting when sampled", "16"),
    ("Lowest mark", "14"),
    ("Highest mark", "18"),
    ("Head 1", "15.1 15.2 15.3 15.4 15.5"),
    ("Head 2", "14.9, 15.0, 15.1, 15.2, 15.3"),
  ])
  expect tab.has_text(css(".answer"), "Heads 3 and 4 are unknown.")
  tab.click("Remove head 3")
  tab.click("Remove head 4")
  expect tab.texts(css(".verdict")) == ["Target 16.25 oz"]

  tab.click("New sheet")
  tab.click("Load the example")
  expect tab.texts(css(".verdict")) == ["Target 434.0 g"]
}
