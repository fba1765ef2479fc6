// Turns a block of a spreadsheet's cells into the weights of each head.
import unicode
import ./measures { Weight }
import ./numbering { break_in_series, holds_number, is_series }
import ./numbers { read_can_weight }
import ./samples { between_commas, read_head }
import ./sheet { HeadEntry, numbered_heads }

const digits = ascii_set("0123456789")
const not_letters = ascii_set_where(byte => byte is not 'a'..='z' | 'A'..='Z')

pub table Layout | title: Str               | line: Str {
  columns        | "A column for each head" | "Column"
  rows           | "A row for each head"    | "Row"
}

// Why a paste can't be used. A `line` is the number of a column or a row, counted from 1.
pub type Refusal =
  | joined_cells(row: Int)
  | undivided(cell: Text)
  | misplaced_name(line: Int, cell: Text)
  | no_heading(line: Int)
  | not_a_head(line: Int, heading: Text)
  | repeated_head(line: Int, heading: Text)
  | out_of_series(line: Int, heading: Text)
  | out_of_place(line: Int, heading: Text)
  | weight_in_heading(line: Int, heading: Text)
  | bare_number(line: Int, cell: Text)

// One column of the paste, or one row if the heads are in rows.
data Line { heading: Text, weights: Text }

pub fn pasted_heads(cells: [List<Text>], layout: Layout) -> List<HeadEntry> {
  spec pasted = lines_of(cells, layout)
  spec top = heading_position(pasted)
  spec has_names = any line in pasted {
    any cell in line { head_number(cell) is not none }
  }

  spec are_divided = (every row in cells {
    every cell in row { not joins_cells(cell) }
  }) and every line in pasted { is_readable(line, top, layout) }

  // Each head is made of the cells of one column, or one row, and of no others.
  claim if succeeds {
    every head in result {
      any line in pasted { is_made_of(head, line, top) }
    }
  }

  // Nor does a cell bring in another's, by quotes or by holding two columns' weights.
  claim if succeeds { are_divided }

  // Wherever a cell says "Head 4", there's a head 4 with the rest of that line, and only one.
  claim if succeeds {
    every line in pasted {
      every position, cell in line {
        if head_number(cell) is some(number) {
          any head in result { head.number == number and is_made_of(head, line, position) }
        }
      }
    }
  }

  claim if succeeds {
    every i in 1..result.size { result[i - 1].number < result[i].number }
  }

  // If any cell names a head, so does every line that isn't empty, and there are no other heads.
  claim if succeeds and has_names {
    every line in pasted { is_blank(line) or name_at(line, top) is not none }
  }

  claim if succeeds and has_names {
    every head in result {
      any line in pasted { name_at(line, top) == head.number }
    }
  }

  // If none does, every line is a head, and they're numbered in order.
  claim if succeeds and not has_names {
    result.size == pasted.size and every i, line in pasted {
      result[i].number == i + 1 and is_made_of(result[i], line, top)
    }
  }

  // The harm to avoid is a head that's made of a line whose heading doesn't have its number.
  claim if succeeds and not has_names and top is some(at) {
    every i, heading in cells_at(pasted, at) { holds_number(heading, result[i].number) }
  }

  // Nor is head 3 ever made of the weights under "Head 4 (g)".
  claim if succeeds and not has_names {
    every i, line in pasted {
      if mention_at(line, top) is some(number) { result[i].number == number }
    }
  }

  // A paste isn't refused for nothing.
  claim if are_divided and has_names and are_named_apart(pasted, top) { succeeds }
  claim if are_divided and not has_names { succeeds == can_go_in_order(pasted, top) }

  for index, row in cells {
    if row.any(cell => joins_cells(cell)) { fail Refusal.joined_cells(index + 1) }
  }

  block = lines_of(cells, layout)
  heading_at = heading_position(block)
  var lines = List<Line>()
  for index, line in block {
    invariant lines.size == index
    invariant every earlier in 0..index {
      is_readable(block[earlier], heading_at, layout)
        and is_line_of(lines[earlier], block[earlier], heading_at)
    }

    lines.push(read_line(line, index + 1, heading_at, layout))
  }

  if not names_a_head(block, heading_at) {
    if doubt_about(block, heading_at) is some(doubt) { fail doubt }
    return numbered_heads(lines.map(line => line.weights))
  }

  prove every i, line in block { head_number(lines[i].heading) == name_at(line, heading_at) }
  prove every i, line in block {
    is_blank(line) == (lines[i] == Line { heading: "", weights: "" })
  }

  prove if are_named_apart(block, heading_at) { are_named(lines) and are_distinct(lines) }
  named_heads(lines)
}

spec fn is_made_of(head: HeadEntry, line: [Text], heading_at: Int?) -> Bool {
  head.weights == filled_cells(line, heading_at).join(" ")
}

// A line's cells, apart from its heading and the empty ones.
spec fn filled_cells(line: [Text], heading_at: Int?) -> [[u8]] {
  claim result.is_empty()
    == every position, cell in line { position == heading_at or is_empty(cell) }
  claim result.is_empty() == result.join(" ").is_empty()

  last = line.last() else return []
  before = filled_cells(line[..line.size - 1], heading_at)
  if line.size - 1 == heading_at or is_empty(last) { before } else { before + [unicode.trim(last)] }
}

spec fn is_blank(line: [Text]) -> Bool {
  every cell in line { is_empty(cell) }
}

spec fn name_at(line: [Text], heading_at: Int?) -> Int? {
  head_number(try line.get(try heading_at))
}

// Whether each line that isn't empty names a head, and no two name the same one.
spec fn are_named_apart(block: [List<Text>], heading_at: Int?) -> Bool {
  every later, line in block {
    is_blank(line)
      or name_at(line, heading_at) is not none and every earlier in 0..later {
        name_at(block[earlier], heading_at) != name_at(line, heading_at)
      }
  }
}

// Whether lines that name no head can be numbered from 1, with no can lost and none made up.
spec fn can_go_in_order(block: [List<Text>], heading_at: Int?) -> Bool {
  at = heading_at
    else return not has_bare_numbers(block) and every line in block { own_heading(line) is none }

  is_series(cells_at(block, at), block.size) and are_in_place(block, at)
}

spec fn are_in_place(block: [List<Text>], at: Int) -> Bool {
  every i, line in block {
    (if mention_at(line, at) is some(number) { number == i + 1 })
      and not has_can_in_heading(line, at, i + 1)
  }
}

// Whether the heading ends in a number from half to twice one of the weights, that isn't its own.
spec fn has_can_in_heading(line: [Text], at: Int, number: Int) -> Bool {
  line.get(at) is some(heading)
    and final_number(heading) is some(ending)
    and ending.units != number * 1_000_000
    and any weight in weights_in(line[at + 1..]) {
      weight.units <= 2 * ending.units <= 4 * weight.units
    }
}

// Whether two lines begin with a small number, or the only one that has weights does.
spec fn has_bare_numbers(block: [List<Text>]) -> Bool {
  small = block.count(line => begins_with_small_number(line))
  small >= 2 or (small == 1 and block.count(line => has_later_weights(line)) == 1)
}

// That's a whole number under half of a weight that follows it.
spec fn begins_with_small_number(line: [Text]) -> Bool {
  first_filled(line) is some(top)
    and whole_number(line[top]) is some(first)
    and any weight in weights_in(line[top + 1..]) { 2 * first.units < weight.units }
}

spec fn has_later_weights(line: [Text]) -> Bool {
  first_filled(line) is some(top) and not weights_in(line[top + 1..]).is_empty()
}

// Whether the heading hides no weights, and each other cell can only be this line's weights.
spec fn is_readable(line: [Text], heading_at: Int?, layout: Layout) -> Bool {
  every position, cell in line {
    if position == heading_at {
      not hides_weights(cell) and names_in(cell) <= 1
    } else {
      not is_undivided(cell, layout) and not mentions_head(cell)
    }
  }
}

spec fn is_line_of(found: Line, line: [Text], heading_at: Int?) -> Bool {
  found.weights == filled_cells(line, heading_at).join(" ")
    and if heading_at is some(at) and 0 <= at < line.size {
      found.heading == unicode.trim(line[at])
    } else {
      found.heading == ""
    }
}

// The paste's columns, or its rows if the heads are in rows, without any empty ones at the end.
fn lines_of(cells: [List<Text>], layout: Layout) -> List<List<Text>> {
  // Every cell keeps its place, unless it's an empty one past the last line, and none is made up.
  claim every row in 0..cells.size {
    every column, cell in cells[row] {
      if layout == :rows {
        is_kept_at(result, row, column, cell)
      } else {
        is_kept_at(result, column, row, cell)
      }
    }
  }

  claim every line in 0..result.size {
    every position, cell in result[line] {
      cell == ""
        or cell
          == if layout == :rows {
            cells.get(line)?.get(position)
          } else {
            cells.get(position)?.get(line)
          }
    }
  }

  var block: List<List<Text>> = if layout == :rows { cells } else { transposed(cells) }

  // An empty head between two others is kept, so that heads without names keep their places.
  while block.last() is some(last) and last.all(cell => is_empty(cell)) { _ = block.pop() }
  block
}

spec fn is_kept_at(block: [List<Text>], line: Int, position: Int, cell: Text) -> Bool {
  if line < block.size { block.get(line)?.get(position) == cell } else { is_empty(cell) }
}

// Where each line has its heading, past any empty margin, or none if they have no headings.
fn heading_position(block: [List<Text>]) -> Int? {
  top = try block.filter_map(line => first_filled(line)).min()
  if names_a_head(block, top) or has_headings(block, top) { top } else { none }
}

fn cells_at(block: [List<Text>], at: Int) -> List<Text> {
  block.map(line => Text(unicode.trim(line.get(at) else "")))
}

// What's against numbering the lines in order, when none of them names a head.
fn doubt_about(block: [List<Text>], heading_at: Int?) -> Refusal? {
  claim (result is none) == can_go_in_order(block, heading_at)
  claim if result is none and heading_at is some(at) {
    every i, heading in cells_at(block, at) { holds_number(heading, i + 1) }
  }

  at = heading_at else return (stray_heading(block) else bare_numbers(block))
  headings = cells_at(block, at)
  if break_in_series(headings) is some(index) { return :out_of_series(index + 1, headings[index]) }
  misleading_heading(block, at)
}

// A series can still count something else, as "Head 4 can 1" does, or have a can in it.
fn misleading_heading(block: [List<Text>], at: Int) -> Refusal? {
  claim (result is none) == are_in_place(block, at)

  for index, line in block {
    if mention_at(line, at) is some(number) and number != index + 1 {
      return :out_of_place(index + 1, line[at])
    }

    if ends_in_weight(line, at, index + 1) { return :weight_in_heading(index + 1, line[at]) }
  }

  none
}

fn stray_heading(block: [List<Text>]) -> Refusal? {
  claim (result is none) == every line in block { own_heading(line) is none }

  for index, line in block {
    if own_heading(line) is some(heading) { return :out_of_series(index + 1, heading) }
  }

  none
}

// A word such as "Average" is no slip for a weight, even where the other lines have no headings.
// But one word after another is the wrong layout, which the preview shows.
fn own_heading(line: [Text]) -> Text? {
  top = try first_filled(line)
  has_long_word = line[top].split_in(not_letters).any(word => word.char_count() >= 3)
  if not is_word(line[top]) or not has_long_word or is_word(line.get(top + 1) else "") {
    return none
  }

  unicode.trim(line[top])
}

// A small whole number at the top of one line among several may be a slip, as 43 is for 433. At the
// top of more, they're the heads' numbers.
fn bare_numbers(block: [List<Text>]) -> Refusal? {
  claim (result is not none) == has_bare_numbers(block)

  var found = List<Refusal>(), weighed_lines = 0
  for index, line in block {
    invariant found.size == block[..index].count(earlier => begins_with_small_number(earlier))
    invariant weighed_lines == block[..index].count(earlier => has_later_weights(earlier))
    invariant found.size <= weighed_lines

    top = first_filled(line) else continue
    heaviest = weights_in(line[top + 1..]).max() else continue
    weighed_lines += 1
    if whole_number(line[top]) is some(first) and first * 2 < heaviest {
      found.push(:bare_number(index + 1, unicode.trim(line[top])))
    }
  }

  if found.size >= min(weighed_lines, 2) { found.first() } else { none }
}

// The head that a heading mentions, as "Head 4 (g)" and "Filler head no. 4" do.
fn mention_at(line: [Text], heading_at: Int?) -> Int? {
  heading = unicode.words(try line.get(try heading_at)).join(" ").lower_ascii()
  after = (try heading.cut_text("head").1).trim()
  rest = (after.strip_prefix("no") else after).trim_start_chars(ascii_set(" #-_.:"))
  rest.first_bytes(rest.bytes.skip(0, digits)).parse_digits(10)
}

// Only the weights tell "No. 1 at 435.0" from "No. 1 lane 1.2". "Nozzle 15" may be over 15 oz cans,
// so a heading can always end in its line's own number.
fn ends_in_weight(line: [Text], at: Int, number: Int) -> Bool {
  claim result == has_can_in_heading(line, at, number)

  heading = line.get(at) else return false
  ending = final_number(heading) else return false
  if ending == Weight(number) { return false }
  weights_in(line[at + 1..]).any(weight => weight <= ending * 2 and ending <= weight * 2)
}

fn final_number(cell: Str) -> Weight? {
  heading = unicode.trim(cell)
  words = heading.trim_end_chars(ascii_set("0123456789."))
  read_can_weight(heading[words.size..])
}

fn whole_number(cell: Str) -> Weight? {
  if cell.has('.') { none } else { read_can_weight(unicode.trim(cell)) }
}

fn first_filled(line: [Text]) -> Size? { line.find_where(cell => not is_empty(cell)) }

fn weights_in(cells: [Text]) -> List<Weight> { read_head(1, cells.join(" ")).weights }

spec fn are_named(lines: [Line]) -> Bool {
  every line in lines {
    line == Line { heading: "", weights: "" } or head_number(line.heading) is not none
  }
}

spec fn are_distinct(lines: [Line]) -> Bool {
  every later in 0..lines.size {
    every earlier in 0..later {
      head_number(lines[later].heading) is none
        or head_number(lines[later].heading) != head_number(lines[earlier].heading)
    }
  }
}

// A line that names no head is never just left out, since it may be the light head, mistyped.
fn named_heads(lines: [Line]) -> List<HeadEntry> {
  claim succeeds == (are_named(lines) and are_distinct(lines))
  claim if succeeds {
    every i in 1..result.size { result[i - 1].number < result[i].number }
  }

  // The harm to avoid is weights that are left out, or counted for a head that they weren't under.
  claim if succeeds {
    every line in lines {
      line == Line { heading: "", weights: "" } or any head in result { is_read_from(head, line) }
    }
  }

  claim if succeeds {
    every head in result {
      any line in lines { is_read_from(head, line) }
    }
  }

  var heads = List<HeadEntry>()
  for index, line in lines {
    invariant every head in heads {
      any earlier in 0..index { is_read_from(head, lines[earlier]) }
    }

    invariant every earlier in 0..index {
      lines[earlier] == Line { heading: "", weights: "" }
        or any head in heads { is_read_from(head, lines[earlier]) }
    }

    invariant every later in 0..heads.size {
      every earlier in 0..later { heads[earlier].number != heads[later].number }
    }

    if line.heading.is_empty() {
      if line.weights.is_empty() { continue }
      fail Refusal.no_heading(index + 1)
    }

    number = head_number(line.heading) else fail Refusal.not_a_head(index + 1, line.heading)
    if heads.any(head => head.number == number) {
      fail Refusal.repeated_head(index + 1, line.heading)
    }

    heads.push(HeadEntry { number, weights: line.weights })
  }

  heads.sorted_by(head => head.number)
}

spec fn is_read_from(head: HeadEntry, line: Line) -> Bool {
  head_number(line.heading) == head.number and head.weights == line.weights
}

fn read_line(cells: [Text], number: Int, heading_at: Int?, layout: Layout) -> Line {
  claim succeeds == is_readable(cells, heading_at, layout)
  claim if succeeds { is_line_of(result, cells, heading_at) }

  var heading = "", weights = List<Text>()
  for position, cell in cells {
    invariant weights == filled_cells(cells[..position], heading_at)

    if position == heading_at {
      if hides_weights(cell) or names_in(cell) > 1 { fail Refusal.undivided(cell) }
      heading = unicode.trim(cell)
    } else {
      if is_undivided(cell, layout) { fail Refusal.undivided(cell) }

      // The weights that follow a name here would go to some other head.
      if mentions_head(cell) { fail Refusal.misplaced_name(number, cell) }
      if not is_empty(cell) { weights.push(unicode.trim(cell)) }
    }
  }

  Line { heading, weights: weights.join(" ") }
}

// The head that a heading names, as "Head 4" and "head4" do.
fn head_number(heading: Str) -> Int? {
  lower = unicode.trim(heading).lower_ascii()
  number = try unicode.trim(try lower.strip_prefix("head")).parse_digits(10)
  if number >= 1 { number } else { none }
}

// Whether a cell is a head's name, or has one among its words.
fn mentions_head(cell: Str) -> Bool { head_number(cell) is not none or names_in(cell) > 0 }

// How many heads' names are among a cell's words, as two are in "Can,Head 1,Head2".
fn names_in(cell: Str) -> Int {
  var count = 0
  for words in phrases(cell) {
    for index, word in words {
      pair = "{word} {words.get(index + 1) else ""}"
      if head_number(word) is not none or head_number(pair) is not none { count += 1 }
    }
  }

  count
}

// The words of each part of a cell, between its commas and semicolons.
fn phrases(cell: Str) -> List<List<Str>> {
  cell.split_in(ascii_set(",;")).map(part => unicode.words(part))
}

fn names_a_head(block: [List<Text>], heading_at: Int?) -> Bool {
  claim result == any line in block { name_at(line, heading_at) is not none }

  at = heading_at else return false
  block.any(line => line.get(at) is some(cell) and head_number(cell) is not none)
}

// Two ditto marks are read as quotes, which make one cell of all between them. A spreadsheet's own
// cell may have a line break in it too, but only a ditto mark is followed at once by a divider.
fn joins_cells(cell: Str) -> Bool {
  start = cell.first_chars(1)
  cell.has('\t') or (cell.has('\n') and (is_empty(start) or start is "," | ";"))
}

// Whether a cell may hold what belongs to several heads.
fn is_undivided(cell: Str, layout: Layout) -> Bool {
  claim if layout == :columns and read_head(1, cell).weights.size > 1 { result }

  if layout == :rows { return false }

  // "431,5" isn't read, but it's at least one weight. In ",431.5" the weight is in a second column.
  found = read_head(1, cell)
  if found.typos.any(typo => between_commas(typo).size > 2) { return true }
  weights = found.weights.size + found.typos.count(typo => typo.has(','))
  weights > 1 or (weights == 1 and unicode.trim(cell).bytes.first() is some(',' | ';'))
}

fn is_empty(cell: Str) -> Bool { unicode.trim(cell).is_empty() }

fn transposed(cells: [List<Text>]) -> List<List<Text>> {
  width = cells.map(row => row.size).max() else 0
  List.filled_by(width, column => cells.map(row => Text(row.get(column) else "")))
}

// Among first weights, "x31" and 43 are slips, and mustn't be dropped as headings. So it takes most
// of the cells that are filled.
fn has_headings(block: [List<Text>], top: Int) -> Bool {
  var headings = 0, others = 0
  for index, cell in cells_at(block, top) {
    if cell.is_empty() { continue }
    later = block[index][top + 1..]
    if is_word(cell) or cell == "{index + 1}" or is_label(cell, later, is_alone: block.size == 1) {
      headings += 1
    } else {
      others += 1
    }
  }

  headings > others
}

// Whether a cell's only number comes first, and is under half of a later weight, as in "4", "4 (g)"
// and "4th". With no other line to go by, the last is more likely a slip, such as "43l".
fn is_label(cell: Str, later: [Text], is_alone: Bool) -> Bool {
  rest = cell.trim_start_chars(digits)
  number = read_can_weight(cell.first_bytes(cell.size - rest.size)) else return false
  if rest.bytes.any(byte => byte.is_digit()) { return false }
  if is_alone and not is_empty(rest.first_chars(1)) { return false }
  weights_in(later).any(weight => number * 2 < weight)
}

// A weight can also begin with a point or a sign, as ".95" does, or come after a gap, as in ",431".
fn is_word(cell: Str) -> Bool {
  start = unicode.trim(cell).trim_start_chars(ascii_set("+.,; ")).bytes.first() else return false
  not start.is_digit()
}

// A number that follows a word belongs to the heading, as in "Line 2 nozzle 3". Any other would be
// lost with it, as in "Head 1,435.0" or "Head 1 435.0".
fn hides_weights(heading: Str) -> Bool {
  if not is_word(heading) { return false }
  for words in phrases(heading) {
    var follows_word = false
    for word in words {
      if not follows_word and read_can_weight(word.replace("\"", "")) is not none { return true }
      follows_word = not word.bytes.any(byte => byte.is_digit())
    }
  }

  false
}
