// The numbers in pasted headings, and whether they count the heads, as "Nozzle 1" and "Nozzle 2"
// do.
import unicode

const digits = ascii_set("0123456789")
const digits_and_point = ascii_set("0123456789.")

// One number in a heading, and all the rest of that heading, without its spaces or capitals.
pub data Numeral { value: Int, before: Text, after: Text }

// Only whole numbers count, so the mistyped weight "x35.1" doesn't hold a 1.
pub fn numerals(heading: Str) -> List<Numeral> {
  var found = List<Numeral>(), from = 0
  while heading[from..].bytes.find_in(digits) is some(offset) {
    start = from + offset
    number =
      heading[start..heading.bytes.skip(start, digits_and_point)].trim_end_chars(ascii_set("."))
    from = start + number.size
    value = number.parse_digits(10) else continue
    found.push(Numeral { value, before: plain(heading[..start]), after: plain(heading[from..]) })
  }

  found
}

fn plain(text: Str) -> Text { unicode.lower(unicode.words(text).join("")) }

pub spec fn holds_number(heading: Str, number: Int) -> Bool {
  any numeral in numerals(heading) { numeral.value == number }
}

// Whether the first `count` headings are all alike but for one number, which runs 1, 2, 3.
pub spec fn is_series(headings: [Text], count: Int) -> Bool {
  held = headings.map(heading => numerals(heading))
  count == 0 or any pattern in held[0] { follow(held, count, pattern) }
}

spec fn follow(held: [List<Numeral>], count: Int, pattern: Numeral) -> Bool {
  every i in 0..count {
    any numeral in held[i] { numeral.value == i + 1 and is_alike(numeral, pattern) }
  }
}

fn is_alike(one: Numeral, other: Numeral) -> Bool {
  one.before == other.before and one.after == other.after
}

// The first heading that doesn't carry on the series of those before it.
pub fn break_in_series(headings: [Text]) -> Size? {
  claim (result is none) == is_series(headings, headings.size)
  claim if result is none {
    every i, heading in headings { holds_number(heading, i + 1) }
  }

  claim if result is some(at) {
    at < headings.size and is_series(headings, at) and not is_series(headings, at + 1)
  }

  // In "Line 1 nozzle 1", only the later headings show which number counts the heads.
  var longest: Size = 0
  held = headings.map(heading => numerals(heading))
  patterns = try held.first()
  for index, pattern in patterns {
    invariant longest <= headings.size and is_series(headings, longest)
    invariant every earlier in 0..index {
      longest == headings.size or not follow(held, longest + 1, patterns[earlier])
    }

    longest = max(longest, run_of(pattern, held))
  }

  if longest < headings.size { longest } else { none }
}

// How many headings, from the first, are like `pattern` with their own numbers in it. `held` has
// the numerals of each.
fn run_of(pattern: Numeral, held: [List<Numeral>]) -> Size {
  claim result <= held.size and follow(held, result, pattern)
  claim every count in result + 1..=held.size { not follow(held, count, pattern) }

  for index, found in held {
    if not found.any(numeral => numeral.value == index + 1 and is_alike(numeral, pattern)) {
      return index
    }
  }

  held.size
}

test "a heading holds each whole number in it, and no part of one" {
  expect numerals("Line 2, Düse\u{a0}012.") == [
    Numeral { value: 2, before: "line", after: ",düse012." },
    Numeral { value: 12, before: "line2,düse", after: "." },
  ]
  expect numerals("No.1").map(numeral => numeral.value) == [1]
  expect numerals(each("", "Average", "Lane 1.2", "x35.1", "Lot 10000000000000000000001"))
    .is_empty()
}

test break_in_series {
  ["Nozzle 1", " NOZZLE02", "nozzle 3"]  => none
  ["Line 1 nozzle 1", "Line 1 nozzle 2"] => none
  ["Line 1 nozzle 1", "Line 2 nozzle 1"] => none
  ["Line 1 nozzle 1", "Line 1 nozzle 2", "Line 3 nozzle 1"] => 2
  ["Nozzle 1", "Nozzle 2", "Total 3"]    => 2
  ["Nozzle 1 (g)", "Nozzle 2 (oz)"]      => 1
  ["Nozzle 2", "Nozzle 1"]               => 0
  ["Nozzle 0", "Nozzle 1"]               => 0
  ["Nozzle 11"]                          => 0
  ["Lane 1.1", "Lane 1.2"]               => 0
}

test "a heading with a thousand numbers in it is still quick to judge" {
  expect break_in_series(["a1".repeat(1000), "a1".repeat(1000)]) == 1
}
