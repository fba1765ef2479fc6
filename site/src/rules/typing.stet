// Which changes to a field's text are undone together.

// One change. It both adds and erases if it types over something.
pub type Typing { field: Text, adds: Bool, erases: Bool }

pub fn Typing.new(field: Str, before: Str, after: Str) -> Typing {
  Typing { field, adds: not is_kept_in(after, before), erases: not is_kept_in(before, after) }
}

// A word is one step. But erasing what was just typed is another, or Undo couldn't bring it back.
pub fn Typing.continues(self, last: Typing) -> Bool {
  @field == last.field and not (@erases and last.adds)
}

// Whether `longer` is `text` with something, or nothing, put in at one place.
fn is_kept_in(text: [u8], longer: [u8]) -> Bool {
  var same = 0
  while same < min(text.size, longer.size) and text[same] == longer[same] { same += 1 }
  longer[same..].ends_with(text[same..])
}

expect is_kept_in("431 433", "431 432 433") and is_kept_in("", "4")
expect not is_kept_in("44", "4") and not is_kept_in("431", "4421")
