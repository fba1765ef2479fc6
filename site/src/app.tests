import test_tabs { css, open_tab }

with test_tabs

// The figures in the page tests were worked out separately, with Python's statistics module.
test "the example opens with its target" {
  tab = open_tab("/")
  expect tab.texts(css(".answer h2")) == ["Set the dial to 434.0 g"]
  expect tab.is_visible(
    "That's 3.0 g down from 437.0 g. It's the lowest step that meets every limit."
  )
}

test "the target follows each limit, and the dial's step" {
  tab = open_tab("/")
  for (field, text, setting) in [
    ("Light cans allowed", "1", "435.0 g"),
    ("Light cans from any one head", "3", "436.0 g"),
    ("Very light cans allowed", "0.0001", "437.0 g"),
    ("Very light is under", "417", "436.0 g"),
    ("One step", "2.5", "437.5 g"),
  ] {
    tab.type(field, text)
    expect tab.texts(css(".answer h2 b")) == [setting]
  }

  expect tab.has_text(css(".answer"), "That's 0.5 g up from 437.0 g.")
}

test "the average is a limit only while it's ticked" {
  tab = open_tab("/")
  tab.type("Very light is under", "400")
  tab.type("Light cans allowed", "60")
  expect tab.texts(css(".answer h2 b")) == ["425.5 g"]
  tab.click("The average can must reach the label weight")
  expect tab.texts(css(".answer h2 b")) == ["424.5 g"]
}

test "when no setting will do, the page says why" {
  tab = open_tab("/")
  tab.type("Overfull is over", "440")
  expect tab.texts(css(".answer h2")) == ["No setting meets every limit"]
  expect tab.has_text(css(".answer"), "below 434.0 g, and from there up too many are overfull")
  tab.type("Highest mark", "433.9")
  expect tab.has_text(css(".answer"), "even at the dial's highest step, 433.5 g")
}

test "a half-entered limit takes the answer away, and leads to the field" {
  tab = open_tab("/")
  tab.type("Very light cans allowed", "")
  tab.type("Overfull is over", "400")
  expect tab.texts(css(".answer h2")) == ["Finish the sheet"]
  expect tab.texts(css(".to-do li")) == ["Very light cans allowed", "Overfull is over"]
  expect tab.is_visible("This has to be above the label weight.")
  tab.click("Go to Overfull is over")
  expect tab.is_focused("Overfull is over")
}

test "the sheet outlasts a reload, even half typed" {
  tab = open_tab("/")
  tab.type("Product", "Sweet corn")
  tab.type("Label weight", "42x")
  tab.reload()
  expect tab.value("Product") == "Sweet corn" and tab.value("Label weight") == "42x"
}
