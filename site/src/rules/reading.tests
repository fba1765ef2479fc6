import ./measures { one_percent }
import ./numbers { max_weight }

fn example_with(field: Field, text: Str) -> Sheet {
  var changed = Sheet.example()
  changed.entries[field] = text
  changed
}

test "each field reaches its own place in the study" {
  found = study(example_with(:head_share, " 7.5 % ")) else panic("the example reads")
  expect found.limits == [
    :light(425.0, 2 * one_percent),
    :light_from_one_head(425.0, 75_000_000),
    :very_light(418.0, one_percent / 100),
    :heavy(446.0, one_percent / 10),
    :average(425.0),
  ]
  expect found.dial == Dial { lowest: 420.0, step: 0.5, last_step: 50 }
  expect found.sampled_at == 437.0 and found.min_samples == 5 and found.heads.size == 6
  expect costing(Sheet.example()) == Costing { cans_a_year: 12_000_000, price: 1.15, unit: :grams }
}

test "half of a limit blocks the study" {
  field = each(Field.floor, :floor_share, :ceiling, :ceiling_share)
  expect problem(example_with(field, " "), field) == :missing
  expect study(example_with(field, " ")) is none
}

test "a blank sheet lacks only what's required" {
  expect blocking_fields(Sheet.blank())
    == [:label, :light_share, :sampled_at, :step, :lowest, :highest]
}

test "an entry that can't be right is refused" {
  wrong: List<(Field, Text)> = [
    (:label, "0"),
    (:label, "4,250"),
    (:light_share, "0"),
    (:light_share, "100"),
    (:head_share, "some"),
    (:floor, "425"),
    (:ceiling, "425"),
    (:step, "0.01"),
    (:highest, "419"),
    (:min_samples, "2"),
  ]
  for (field, text) in wrong {
    expect problem(example_with(field, text), field) is some(:wrong(_))
    expect study(example_with(field, text)) is none
  }
}

test "a mistake about money loses the cost, but not the target" {
  changed =
    example_with(each(Field.cans_a_year, :price), each("", "1,5,0", "-3", "0", "99999999999"))
  expect costing(changed) is none and study(changed) is not none
}

test "a study is refused just when a field says why" (field: Field, text: Text, number: u16) {
  changed = example_with(field, each(text, "{number}"))
  expect (study(changed) is none) == not blocking_fields(changed).is_empty()
}

test "the largest entries don't overflow the cost" {
  largest = Costing { cans_a_year: max_cans, price: price_range.top, unit: :ounces }
  expect largest.yearly_cost(Weight(2 * max_weight)) == 1_250_000_000_000_000_000
}

test "a comma in a field is a decimal point, except in a count of cans" {
  expect study(example_with(:step, "0,125"))?.dial.step == 0.125
  expect study(example_with(:label, "425,5"))?.label == 425.5
  expect costing(example_with(:price, "1,5"))?.price == 1.5
  expect costing(example_with(:cans_a_year, "1,5")) is none
}

// The claims take `weight` and `share` on trust, so these write a number out and read it back.
type Millionths = Int where 1 <= it <= 100_000_000_000
type Billionths = Int where 1 <= it < 1_000_000_000

test "a weight is read to its last digit" (millionths: Millionths) {
  text = "{millionths / 1_000_000}{each(".", ",")}{(millionths % 1_000_000).zero_pad(6)}"
  expect weight(example_with(:floor, text), :floor)?.units == millionths
}

test "a share is read to its last digit" (billionths: Billionths) {
  text = "{billionths / 10_000_000}.{(billionths % 10_000_000).zero_pad(7)}{each("", "%", " % ")}"
  expect share(example_with(:floor_share, text), :floor_share) == billionths
}

test "a limit whose fields are blank is left out" {
  var bare = Sheet { ..Sheet.example(), needs_average: false }
  for field in [Field.head_share, :floor, :floor_share, :ceiling, :ceiling_share] {
    bare.entries[field] = " "
  }

  expect study(bare)?.limits == [:light(425.0, 2 * one_percent)]
}

test "a number with a letter in place of any character is never read, anywhere on the sheet" {
  for number in ["432", "4321", "430.2", "1.01", "0.01"] {
    for at in 0..number.size {
      for letter in "abcdefghijklmnopqrstuvwxyzABCDEFGHIJKLMNOPQRSTUVWXYZ".chars {
        slip = "{number.first_bytes(at)}{letter}{number[at + 1..]}"
        expect read_head(1, slip).typos == [slip]
        expect Field.all.all(field => misreading(example_with(field, slip), field) is not none)
      }
    }
  }
}

test "the marks count to their last digit, whether or not the step is right" {
  step = each("7", "", "0.01")
  for (setting, is_on_dial) in [
    ("419.999999", false), ("420", true), ("445,0", true), ("445.000001", false),
  ] {
    var changed = example_with(:sampled_at, setting)
    changed.entries[:step] = step
    expect blocking_fields(changed).has(:sampled_at) == not is_on_dial
  }
}

// How many decimals README.md says that a field allows, in figures and in words.
table decimals_allowed(field: Field) -> (Int, Str) {
  :min_samples or :cans_a_year => (0, "no")
  :price                       => (4, "four")
  :light_share or :head_share or :floor_share or :ceiling_share => (7, "seven")
  else                         => (6, "six")
}

type Decimals = Int where 1 <= it <= 30
type LastDigit = Int where 1 <= it <= 9

test "a number in a field's range is read, or else is told how many decimals are allowed" (
  field: Field,
  decimals: Decimals,
  last: LastDigit,
) {
  (allowed, in_words) = decimals_allowed(field)
  text = "42.{each("0", "9").repeat(decimals - 1)}{last}"
  reason = misreading(example_with(field, text), field)
  if decimals <= allowed {
    expect reason is none
  } else {
    expect reason is some(said) and said.lower_ascii().contains("{in_words} decimals are allowed")
  }
}

test "decimals are blamed only for a number that's in its field's range" {
  for (field, text, is_blamed) in [
    (Field.price, "0.00001", true),
    (Field.price, "0,52163", true),
    (Field.price, "5.2163E-01", true),
    (Field.light_share, "99.99999999 %", true),
    (Field.price, "10000.00001", false),
    (Field.price, "-0.00001", false),
    (Field.price, "0.00000", false),
    (Field.price, "0.52163x", false),
    (Field.light_share, "100.00000001", false),
  ] {
    reason = misreading(example_with(field, text), field) else panic("{text} was read")
    expect reason.contains("decimals") == is_blamed
  }

  expect costing(example_with(:price, "1.150000000"))?.price == 1.15
}
