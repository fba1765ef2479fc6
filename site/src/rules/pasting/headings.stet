// Finds out whether a paste's lines begin with headings, or with weights.
import ./first_cell { Kind, kind_of_first }
import ./head_names { any_line_is_named }
import ./lines { cells_at, first_filled }

// Where each line has its heading, past any empty margin, or none if they have no headings.
pub fn heading_position(block: [List<Text>]) -> Int? {
  top = try block.filter_map(line => first_filled(line)).min()
  if any_line_is_named(block, top) or has_headings(block, top) { top } else { none }
}

// Among first weights, "x31" and 43 are slips, and mustn't be dropped as headings. So it takes most
// of the cells that are filled.
fn has_headings(block: [List<Text>], top: Int) -> Bool {
  var headings = 0, others = 0
  for index, cell in cells_at(block, top) {
    if cell.is_empty() { continue }
    kind = kind_of_first(block[index]) else panic("the line has a filled cell")
    is_own_number = cell == "{index + 1}"
    if is_own_number or looks_like_heading(kind, is_alone: block.size == 1) {
      headings += 1
    } else {
      others += 1
    }
  }

  headings > others
}

// With no other line to go by, a number with a suffix is more likely a slip.
table looks_like_heading(kind: Kind, is_alone: Bool) -> Bool {
  :title or :word                   | _     => true
  :bare_number or :number_and_words | _     => true
  :number_with_suffix               | false => true
  :number_with_suffix               | true  => false
  :signed_number or :weight         | _     => false
}
