// The sheets that Undo and Redo can bring back. They last until the page is reloaded.
import extra/undo
import ./rules/sheet { Sheet }
import ./rules/typing { Typing }

var sheets = undo.History<Sheet>.new()
var last_typed: Typing? = none

pub live can_undo = @sheets.can_undo()
pub live can_redo = @sheets.can_redo()

// Each change is a step for Undo, unless it continues the typing before it.
pub fn record(before: Sheet, typed: Typing?) {
  is_same_step = typed is some(next) and @last_typed is some(last) and next.continues(last)
  if not is_same_step { @sheets.record(before) }
  @last_typed = typed
}

// Returns the sheet that came before `current`, if there's one.
pub fn step_back(current: Sheet) -> Sheet? {
  var restored = copy current
  if not @sheets.undo(edit restored) { return none }
  @last_typed = none
  restored
}

pub fn step_forward(current: Sheet) -> Sheet? {
  var restored = copy current
  if not @sheets.redo(edit restored) { return none }
  @last_typed = none
  restored
}

pub fn forget() {
  @sheets.clear()
  @last_typed = none
}
