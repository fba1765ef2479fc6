// Refuses a cell that would lose a weight, or give one to another head.
import unicode
import ../numbers { read_can_weight }
import ../samples { between_commas, read_head }
import ./first_cell { is_word }
import ./head_names { contains_name, count_names, phrases }
import ./lines { Layout, is_empty }
import ./refusal { Refusal }

// Two ditto marks are read as quotes, which make one cell of all between them. A spreadsheet's own
// cell may have a line break in it too, but only a ditto mark is followed at once by a divider.
pub fn joins_cells(cell: Str) -> Bool {
  start = cell.first_chars(1)
  cell.has('\t') or (cell.has('\n') and (is_empty(start) or start is "," | ";"))
}

// `number` says which line it is, for the refusal.
pub fn check_cells(line: [Text], number: Int, heading_at: Int?, layout: Layout) {
  claim succeeds == is_readable(line, heading_at, layout)

  for position, cell in line {
    if position == heading_at {
      if hides_weights(cell) or count_names(cell) > 1 { fail Refusal.undivided(cell) }
    } else {
      if is_undivided(cell, layout) { fail Refusal.undivided(cell) }

      // The weights that follow a name here would go to some other head.
      if contains_name(cell) { fail Refusal.misplaced_name(number, cell) }
    }
  }
}

// Whether the heading hides no weights, and each other cell can only be this line's weights.
pub spec fn is_readable(line: [Text], heading_at: Int?, layout: Layout) -> Bool {
  every position, cell in line {
    if position == heading_at {
      not hides_weights(cell) and count_names(cell) <= 1
    } else {
      not is_undivided(cell, layout) and not contains_name(cell)
    }
  }
}

// Whether a cell may hold what belongs to several heads.
fn is_undivided(cell: Str, layout: Layout) -> Bool {
  claim if layout == :columns and read_head(1, cell).weights.size > 1 { result }

  if layout == :rows { return false }

  // "431,5" isn't read, but it's at least one weight. In ",431.5" the weight is in a second column.
  found = read_head(1, cell)
  if found.typos.any(typo => between_commas(typo).size > 2) { return true }
  weights = found.weights.size + found.typos.count(typo => typo.has(','))
  weights > 1 or (weights == 1 and unicode.trim(cell).bytes.first() is some(',' | ';'))
}

// A number that follows a word belongs to the heading, as in "Line 2 nozzle 3". Any other would be
// lost with it, as in "Head 1,435.0" or "Head 1 435.0".
fn hides_weights(heading: Str) -> Bool {
  if not is_word(heading) { return false }
  for words in phrases(heading) {
    var follows_word = false
    for word in words {
      if not follows_word and read_can_weight(word.replace("\"", "")) is not none { return true }
      follows_word = not word.bytes.any(byte => byte.is_digit())
    }
  }

  false
}
