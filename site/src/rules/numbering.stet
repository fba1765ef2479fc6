// The numbers in a pasted heading, as the 3 in "Nozzle 3".
import unicode

const digits = ascii_set("0123456789")
const digits_and_point = ascii_set("0123456789.")

// One number in a heading, and all the rest of that heading, without its spaces or capitals.
pub data Numeral { value: Int, before: Text, after: Text }

// Only whole numbers count, so the mistyped weight "x35.1" doesn't hold a 1.
pub fn numerals(heading: Str) -> List<Numeral> {
  var found = List<Numeral>(), from = 0
  while heading[from..].bytes.find_in(digits) is some(offset) {
    start = from + offset
    number =
      heading[start..heading.bytes.skip(start, digits_and_point)].trim_end_chars(ascii_set("."))
    from = start + number.size
    value = number.parse_digits(10) else continue
    found.push(Numeral { value, before: plain(heading[..start]), after: plain(heading[from..]) })
  }

  found
}

fn plain(text: Str) -> Text { unicode.lower(unicode.words(text).join("")) }

pub spec fn holds_number(heading: Str, number: Int) -> Bool {
  any numeral in numerals(heading) { numeral.value == number }
}

test "a heading holds each whole number in it, and no part of one" {
  expect numerals("Line 2, Düse\u{a0}012.") == [
    Numeral { value: 2, before: "line", after: ",düse012." },
    Numeral { value: 12, before: "line2,düse", after: "." },
  ]
  expect numerals("No.1").map(numeral => numeral.value) == [1]
  expect numerals(each("", "Average", "Lane 1.2", "x35.1", "Lot 10000000000000000000001"))
    .is_empty()
}
