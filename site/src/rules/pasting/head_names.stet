// Finds heads' names, such as "Head 4", in a paste's cells.
import unicode

const digits = ascii_set("0123456789")

// The head that a heading names, as "Head 4" and "head4" do.
pub fn head_number(heading: Str) -> Int? {
  lower = unicode.trim(heading).lower_ascii()
  number = try unicode.trim(try lower.strip_prefix("head")).parse_digits(10)
  if number >= 1 { number } else { none }
}

// Whether a cell is a head's name, or has one among its words.
pub fn mentions_head(cell: Str) -> Bool { head_number(cell) is not none or names_in(cell) > 0 }

// How many heads' names are among a cell's words, as two are in "Can,Head 1,Head2".
pub fn names_in(cell: Str) -> Int {
  var count = 0
  for words in phrases(cell) {
    for index, word in words {
      pair = "{word} {words.get(index + 1) else ""}"
      if head_number(word) is not none or head_number(pair) is not none { count += 1 }
    }
  }

  count
}

// The words of each part of a cell, between its commas and semicolons.
pub fn phrases(cell: Str) -> List<List<Str>> {
  cell.split_in(ascii_set(",;")).map(part => unicode.words(part))
}

// The head that a heading mentions, as "Head 4 (g)" and "Filler head no. 4" do.
pub fn mention_at(line: [Text], heading_at: Int?) -> Int? {
  heading = unicode.words(try line.get(try heading_at)).join(" ").lower_ascii()
  after = (try heading.cut_text("head").1).trim()
  rest = (after.strip_prefix("no") else after).trim_start_chars(ascii_set(" #-_.:"))
  rest.first_bytes(rest.bytes.skip(0, digits)).parse_digits(10)
}

pub spec fn name_at(line: [Text], heading_at: Int?) -> Int? {
  head_number(try line.get(try heading_at))
}

pub fn names_a_head(block: [List<Text>], heading_at: Int?) -> Bool {
  claim result == any line in block { name_at(line, heading_at) is not none }

  at = heading_at else return false
  block.any(line => line.get(at) is some(cell) and head_number(cell) is not none)
}

test head_number {
  "Head 4"   => 4
  "HEAD12"   => 12
  "head 04"  => 4
  "Head 0"   => none
  "Head -4"  => none
  "Head +4"  => none
  "Head 4.5" => none
  "Head 4 g" => none
  "Heads 4"  => none
  "Head"     => none
  "4"        => none
}
