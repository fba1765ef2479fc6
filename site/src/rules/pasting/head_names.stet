// Finds heads' names in a paste's cells. A *name* is just the word "Head" and a number, and only a
// name gives a head its number. A *hint* is looser, and can only get a paste refused.
import unicode

const digits = ascii_set("0123456789")

// The head whose name is the whole of the cell, as in "Head 4" and "head4".
pub fn head_named_by(cell: Str) -> Int? {
  lower = unicode.trim(cell).lower_ascii()
  number = try unicode.trim(try lower.strip_prefix("head")).parse_digits(10)
  if number >= 1 { number } else { none }
}

pub spec fn name_at(line: [Text], heading_at: Int?) -> Int? {
  head_named_by(try line.get(try heading_at))
}

pub fn any_line_is_named(block: [List<Text>], at: Int) -> Bool {
  claim result == any line in block { name_at(line, at) is not none }

  block.any(line => line.get(at) is some(cell) and head_named_by(cell) is not none)
}

// Whether a cell is a name, or has one among its words.
pub fn contains_name(cell: Str) -> Bool { head_named_by(cell) is not none or count_names(cell) > 0 }

// How many names are among a cell's words, as two are in "Can,Head 1,Head2".
pub fn count_names(cell: Str) -> Int {
  var count = 0
  for words in phrases(cell) {
    for index, word in words {
      pair = "{word} {words.get(index + 1) else ""}"
      if head_named_by(word) is not none or head_named_by(pair) is not none { count += 1 }
    }
  }

  count
}

// The words of each part of a cell, between its commas and semicolons.
pub fn phrases(cell: Str) -> List<List<Str>> {
  cell.split_in(ascii_set(",;")).map(part => unicode.words(part))
}

// The head that a heading seems to mean, as "Head 4 (g)", "Head #4" and "Filler head no. 4" do. The
// last two contain no name.
pub fn head_hinted_by(heading: Str) -> Int? {
  lower = unicode.words(heading).join(" ").lower_ascii()
  after = (try lower.cut_text("head").1).trim()
  rest = (after.strip_prefix("no") else after).trim_start_chars(ascii_set(" #-_.:"))
  rest.first_bytes(rest.bytes.skip(0, digits)).parse_digits(10)
}

pub spec fn hint_at(line: [Text], heading_at: Int?) -> Int? {
  head_hinted_by(try line.get(try heading_at))
}

test head_named_by {
  "Head 4"   => 4
  "HEAD12"   => 12
  "head 04"  => 4
  "Head 0"   => none
  "Head -4"  => none
  "Head +4"  => none
  "Head 4.5" => none
  "Head 4 g" => none
  "Heads 4"  => none
  "Head"     => none
  "4"        => none
}

test "a hint is looser than a name" {
  for (cell, has_name) in [("Head 4 (g)", true), ("Head #4", false), ("Filler head no. 4", false)] {
    expect head_named_by(cell) is none and contains_name(cell) == has_name
    expect head_hinted_by(cell) == 4
  }
}
