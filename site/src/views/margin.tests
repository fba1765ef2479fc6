import test_tabs { BrowserTab, css }
import ../helpers { open_example, open_plain }

with test_tabs

fn best_guess(tab: BrowserTab) -> List<Text> { tab.texts(css(".best-guess dd")) }

test "the best guess is marked as having no margin, and the margin is priced" {
  tab = open_plain("90%")
  expect tab.texts(css(".best-guess dt")) == ["Best guess, with no margin"]
  expect best_guess(tab) == ["434.0 g", "The margin costs $34,500 a year"]
  tab.type("How sure", "95%")
  expect best_guess(tab) == ["434.0 g", "The margin costs $48,300 a year"]
  tab.type("Cost of vegetables", "")
  expect best_guess(tab) == ["434.0 g", "The margin costs 3.50 g a can"]
  tab.type("How sure", "Best guess")
  expect tab.count(css(".margin")) == 0
}

test "the best guess keeps to the limit on one head" {
  tab = open_plain("90%")
  tab.type("Light cans from one head", "5")
  expect tab.texts(css(".answer h2 b, .best-guess b")) == ["438.5 g", "435.5 g"]
}

test "the best guess keeps to the limit on the average can" {
  tab = open_plain("95%")
  tab.type("Light cans allowed", "70")
  tab.type("One step", "0.1")
  expect tab.texts(css(".answer h2 b, .best-guess b")) == ["425.8 g", "425.3 g"]
}

test "more cans from the light head make the margin cheaper" {
  tab = open_plain("90%")
  tab.type("Head 4", "{tab.value("Head 4")} ".repeat(3))
  expect best_guess(tab) == ["434.0 g", "The margin costs $13,800 a year"]
}

test "with no target the margin has no price, and there may be no best guess either" {
  tab = open_example("90%")
  expect best_guess(tab) == ["434.0 g"]
  tab.type("Overfull is over", "440")
  expect best_guess(tab).is_empty()
}

test "while a head is unknown, nothing is said of the margin" {
  tab = open_plain("90%")
  tab.type("Head 4", "432.9 434.1")
  expect tab.count(css(".margin")) == 0 and not tab.has_text(css(".answer"), "$")
}

fn forecasts(tab: BrowserTab) -> List<Text> { tab.texts(css(".forecast")) }

test "more cans are forecast from the best head and from every head, and leave the target alone" {
  tab = open_plain("90%")
  expect forecasts(tab) == [
    "Forecast, with 20 more cans from head 4 435.0 g That saves $20,700 a year",
    "Forecast, with 20 more cans from every head 435.0 g That saves $20,700 a year",
  ]
  expect tab.texts(css(".verdict")) == ["Target 436.5 g"]
  tab.type("Cans a year", "")
  expect tab.texts(css(".forecast dd:last-child"))
    == ["That saves 1.50 g a can", "That saves 1.50 g a can"]
}

test "the head to weigh is named by its number, not its place" {
  tab = open_plain("90%")
  tab.click("Remove head 1")
  expect tab.texts(css(".forecast dt")).first() == "Forecast, with 20 more cans from head 4"
}

test "a forecast that makes a setting possible has no saving, and one that doesn't is left out" {
  tab = open_example("90%")
  expect forecasts(tab) == [
    "Forecast, with 20 more cans from head 4 435.5 g",
    "Forecast, with 20 more cans from every head 435.5 g",
  ]
  tab.type("How sure", "95%")
  expect forecasts(tab) == ["Forecast, with 20 more cans from every head 436.5 g"]
  tab.type("Overfull is over", "440")
  expect forecasts(tab)
    == ["Forecast 20 more cans wouldn't help, from one head or from every head."]
}

test "a forecast is shown only if it lowers the target by a whole step" {
  tab = open_plain("95%")
  tab.type("Light cans allowed", "70")
  tab.type("One step", "0.1")
  expect forecasts(tab) == [
    "Forecast, with 20 more cans from head 4 425.7 g That saves $1,380 a year",
    "Forecast, with 20 more cans from every head 425.6 g That saves $2,760 a year",
  ]
  tab.type("One step", "0.5")
  expect tab.texts(css(".verdict")) == ["Target 426.0 g"]
  expect forecasts(tab)
    == ["Forecast 20 more cans wouldn't lower the target, from one head or from every head."]
}

test "a head's number stays with its word, and the settings in that row are level" {
  tab = open_plain("90%")
  tab.resize(each(1280, 1200, 1340, 1600, 900), 800)
  settings = tab.bounding_boxes(css(".margin b"))
  expect tab.texts(css(".margin b")) == ["434.0 g", "435.0 g", "435.0 g"]
  expect settings.all(box => box.y == settings[0].y)

  // A second line would make it twice as high as a setting.
  expect tab.bounding_box(css(".forecast span", text: "head 4")).height < 1.5 * settings[0].height
}
