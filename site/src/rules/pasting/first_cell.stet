// Sorts the first filled cell of a line into one of a few kinds. headings.stet goes by them to tell
// headings from weights, and in_order.stet to find the first weights that can't be weights.
import unicode
import ../measures { Weight }
import ../numbers { read_can_weight }
import ./lines { first_filled, is_empty, weights_in }

const digits = ascii_set("0123456789")
const not_letters = ascii_set_where(byte => byte is not 'a'..='z' | 'A'..='Z')

// Each of the four kinds of number is whole, and under half of a weight that follows it.
pub type Kind =
  | title  // "Average": a word that's too long to be a slip, with no other word after it.
  | word  // Any other, such as "A", "x35" or "n/a".
  | bare_number  // "4"
  | signed_number  // "+4" or "4e+0"
  | number_and_words  // "4 (g)"
  | number_with_suffix  // "4th", or "43l" typed for 431.
  | weight  // Anything else, whether or not it can be read.

pub fn kind_of_first(line: [Text]) -> Kind? {
  claim (result is none) == (first_filled(line) is none)
  claim (result is some(:bare_number | :signed_number)) == begins_with_small_number(line)

  top = try first_filled(line)
  cell = unicode.trim(line[top])
  rest = cell.trim_start_chars(digits)
  if whole_number(line[top]) is some(number) {
    if not is_small(number, line) { return :weight }
    return if rest.is_empty() { :bare_number } else { :signed_number }
  }

  if is_word(cell) {
    // One word after another is the wrong layout, which the preview shows.
    is_long = line[top].split_in(not_letters).any(word => word.char_count() >= 3)
    return if is_long and not is_word(line.get(top + 1) else "") { :title } else { :word }
  }

  if rest.bytes.any(byte => byte.is_digit()) { return :weight }
  number = read_can_weight(cell.first_bytes(cell.size - rest.size)) else return :weight
  if not is_small(number, line) { return :weight }
  if is_empty(rest.first_chars(1)) { :number_and_words } else { :number_with_suffix }
}

// That's a whole number under half of a weight that follows it.
pub spec fn begins_with_small_number(line: [Text]) -> Bool {
  first_filled(line) is some(top)
    and whole_number(line[top]) is some(first)
    and any weight in weights_in(line[top + 1..]) { 2 * first.units < weight.units }
}

fn is_small(number: Weight, line: [Text]) -> Bool {
  heaviest_after_first(line) is some(heaviest) and number * 2 < heaviest
}

pub fn heaviest_after_first(line: [Text]) -> Weight? {
  weights_in(line[(try first_filled(line)) + 1..]).max()
}

// A weight can also begin with a point or a sign, as ".95" does, or come after a gap, as in ",431".
pub fn is_word(cell: Str) -> Bool {
  start = unicode.trim(cell).trim_start_chars(ascii_set("+.,; ")).bytes.first() else return false
  not start.is_digit()
}

fn whole_number(cell: Str) -> Weight? {
  if cell.has('.') { none } else { read_can_weight(unicode.trim(cell)) }
}

test kind_of_first {
  ["", "Average", "431"] => :title
  ["Average", "Peas"]    => :word
  ["x35", "431"]         => :word
  [" 4 ", "431"]         => :bare_number
  ["+4", "431"]          => :signed_number
  ["4 (g)", "431"]       => :number_and_words
  ["43l", "431"]         => :number_with_suffix
  ["215", "430"]         => :weight
  ["4.5", "431"]         => :weight
  ["431 g", "432"]       => :weight
  ["4"]                  => :weight
  ["", " "]              => none
}
