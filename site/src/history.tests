import test_tabs { css, open_tab }

with test_tabs

test "a removed head and a cleared sheet can be brought back" {
  tab = open_tab("/")
  expect tab.is_disabled("Undo") and tab.is_disabled("Redo")
  tab.click("Remove head 4")
  tab.click("New sheet")
  tab.click("Start blank")
  tab.click("Undo")
  expect tab.texts(css(".verdict")) == ["Target 429.5 g"]
  tab.click("Undo")
  expect tab.texts(css(".verdict")) == ["Target 434.0 g"] and tab.is_disabled("Undo")
  tab.click("Redo")
  tab.reload()
  expect tab.texts(css(".verdict")) == ["Target 429.5 g"]
}

test "typing in one field is undone in one step" {
  tab = open_tab("/")
  tab.type("Label weight", "4")
  tab.type("Label weight", "424")
  tab.type("One step", "1")
  tab.click("Undo")
  expect tab.value("One step") == "0.5" and tab.value("Label weight") == "424"
  tab.type("One step", "2")
  expect tab.is_disabled("Redo")
  tab.click("Undo")
  tab.click("Undo")
  expect tab.value("Label weight") == "425" and tab.is_disabled("Undo")
}

test "two tabs share the sheet, and Undo in one can't erase the other's work" {
  (first, second) = (open_tab("/"), open_tab("/"))
  first.type("Light cans allowed", "1")
  second.type("One step", "2")
  expect first.texts(css(".verdict")) == ["Target 436 g"]
  expect second.texts(css(".verdict")) == ["Target 436 g"]
  expect first.is_disabled("Undo") and not second.is_disabled("Undo")
}

test "weights that were typed and then overwritten can be brought back" {
  tab = open_tab("/")
  tab.click("Add a head")
  tab.type("Head 7", "431 432 433 434 435")
  tab.type("Head 7", "4")
  tab.click("Undo")
  expect tab.value("Head 7") == "431 432 433 434 435"
}

table Stroke | keys: Str {
  add        | "7"
  backspace  | "backspace"
  overwrite  | "ctrl+a 8"
}

test "whatever was typed in a field and then erased, Undo comes back to it" {
  set_time_limit(120s)
  field = each("Head 1", "Label weight", "Product")
  tab = open_tab("/")
  var erased: List<Text> = [tab.value(field)]
  for first in Stroke.all {
    for second in Stroke.all {
      tab.press_in(field, "end")
      var was_typing = false
      for stroke in [Stroke.add, first, second] {
        if was_typing and stroke != :add { erased.push(tab.value(field)) }
        for key in stroke.keys.words() { tab.press(key) }
        was_typing = stroke != :backspace
      }
    }
  }

  var seen: List<Text> = [tab.value(field)]
  while tab.is_enabled("Undo") {
    tab.click("Undo")
    seen.push(tab.value(field))
  }

  expect erased.has("8") and erased.filter(text => not seen.has(text)).is_empty()
}
