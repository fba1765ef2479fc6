// Tells a line's heading from its first weight.
import unicode
import ../measures { Weight }
import ../numbers { read_can_weight }
import ./head_names { any_line_is_named }
import ./lines { cells_at, first_filled, is_empty, weights_in }

const digits = ascii_set("0123456789")
const not_letters = ascii_set_where(byte => byte is not 'a'..='z' | 'A'..='Z')

// Where each line has its heading, past any empty margin, or none if they have no headings.
pub fn heading_position(block: [List<Text>]) -> Int? {
  top = try block.filter_map(line => first_filled(line)).min()
  if any_line_is_named(block, top) or has_headings(block, top) { top } else { none }
}

// Among first weights, "x31" and 43 are slips, and mustn't be dropped as headings. So it takes most
// of the cells that are filled.
fn has_headings(block: [List<Text>], top: Int) -> Bool {
  var headings = 0, others = 0
  for index, cell in cells_at(block, top) {
    if cell.is_empty() { continue }
    later = block[index][top + 1..]
    if is_word(cell) or cell == "{index + 1}" or is_label(cell, later, is_alone: block.size == 1) {
      headings += 1
    } else {
      others += 1
    }
  }

  headings > others
}

// Whether a cell's only number comes first, and is under half of a later weight, as in "4", "4 (g)"
// and "4th". With no other line to go by, the last is more likely a slip, such as "43l".
fn is_label(cell: Str, later: [Text], is_alone: Bool) -> Bool {
  rest = cell.trim_start_chars(digits)
  number = read_can_weight(cell.first_bytes(cell.size - rest.size)) else return false
  if rest.bytes.any(byte => byte.is_digit()) { return false }
  if is_alone and not is_empty(rest.first_chars(1)) { return false }
  weights_in(later).any(weight => number * 2 < weight)
}

// A weight can also begin with a point or a sign, as ".95" does, or come after a gap, as in ",431".
pub fn is_word(cell: Str) -> Bool {
  start = unicode.trim(cell).trim_start_chars(ascii_set("+.,; ")).bytes.first() else return false
  not start.is_digit()
}

// A word such as "Average" is no slip for a weight, even where the other lines have no headings.
// But one word after another is the wrong layout, which the preview shows.
pub fn own_heading(line: [Text]) -> Text? {
  top = try first_filled(line)
  has_long_word = line[top].split_in(not_letters).any(word => word.char_count() >= 3)
  if not is_word(line[top]) or not has_long_word or is_word(line.get(top + 1) else "") {
    return none
  }

  unicode.trim(line[top])
}

pub fn whole_number(cell: Str) -> Weight? {
  if cell.has('.') { none } else { read_can_weight(unicode.trim(cell)) }
}
