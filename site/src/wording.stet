// How weights, settings, shares and money are written on the page.
import ./rules/cost { Unit }
import ./rules/dial { Dial }
import ./rules/measures { Share, Weight, all_cans, one_percent }
import ./rules/sheet { Currency }

// Drops the zeros at the end of a number, but keeps at least `places` after the point.
pub fn trimmed(number: Str, places: Int) -> Text {
  (whole, after) = number.cut('.')
  var fraction = Text(after else "")
  while fraction.size > places and fraction.ends_with("0") { fraction.truncate(fraction.size - 1) }
  if fraction.is_empty() { whole } else { "{whole}.{fraction}" }
}

// A weight that was entered, with every digit that it has.
pub fn exact(weight: Weight) -> Text { trimmed("{weight}", 0) }

// A setting has as many places as the dial's step, so 434.0 lines up with 433.5.
pub fn setting(weight: Weight, dial: Dial) -> Text {
  trimmed("{weight}", exact(dial.step).cut('.').1?.size else 0)
}

// Writes a setting as the dial shows it, as in "434.0 g".
pub fn on_dial(weight: Weight, dial: Dial, unit: Unit) -> Text {
  "{setting(weight, dial)} {unit.symbol}"
}

// Says how far to turn the dial and which way, or is none if it stays where it is.
pub fn turning(turn: Weight, from: Weight, dial: Dial, unit: Unit) -> Text? {
  if turn == 0 { return none }
  direction = if turn < 0 { "down" } else { "up" }
  "That's {on_dial(turn.abs(), dial, unit)} {direction} from {on_dial(from, dial, unit)}."
}

fn places_for(unit: Unit) -> Int {
  if unit == :grams { 2 } else { 3 }
}

// A weight that was worked out, such as an average or a scatter.
pub fn measured(amount: F64, unit: Unit) -> Text {
  rounded = amount.abs().to_fixed(places_for(unit))
  is_negative = amount < 0.0 and rounded.to_float() != 0.0
  "{if is_negative { "−" } else { "" }}{rounded} {unit.symbol}"
}

// So that an average that's just short of the label never looks as if it reached it. One that does
// reach it is rounded no further than the label.
pub fn rounded_down(weight: Weight, unit: Unit, label: Weight) -> Text {
  rounded = weight.round(places_for(unit), :floor) else panic("a weight is small")
  if rounded < label <= weight { return "{exact(label)} {unit.symbol}" }
  measured(F64(rounded), unit)
}

pub fn signed(amount: F64, unit: Unit) -> Text {
  text = measured(amount, unit)
  if text.starts_with("−") or text == measured(0.0, unit) { text } else { "+{text}" }
}

pub fn exact_percent(share: Share) -> Text {
  "{trimmed("{share / one_percent}.{(share % one_percent).zero_pad(7)}", 0)}%"
}

// Rounds up, so that a share that's just over its limit never looks as if it were on it. One that's
// within it is rounded no further than the limit.
pub fn percent(share: Share, limit: Share = all_cans) -> Text {
  if share < one_percent / 10_000 { return "<0.0001%" }
  var places = 2, last_digit = one_percent / 100
  while share < 10 * last_digit {
    places += 1
    last_digit /= 10
  }

  rounded = share.ceil_div(last_digit) * last_digit
  if share <= limit < rounded { return exact_percent(limit) }
  "{(F64(rounded) / F64(one_percent)).to_fixed(places)}%"
}

pub fn money(amount: Int, currency: Currency) -> Text {
  "{if amount < 0 { "−" } else { "" }}{currency.symbol}{amount.abs().with_commas()}"
}

// Joins names as a sentence does, as in "1, 2 and 5".
pub fn series(names: [Text]) -> Text {
  if names.size < 2 { return names.join("") }
  "{names[..names.size - 1].join(", ")} and {names[names.size - 1]}"
}

expect exact(430.0) == "430" and exact(15.125) == "15.125"
expect setting(434.0, Dial { lowest: 420.0, step: 0.25, last_step: 9 }) == "434.00"
expect setting(434.5, Dial { lowest: 420.5, step: 1.0, last_step: 9 }) == "434.5"
expect measured(-0.001, :grams) == "0.00 g" and measured(-1.5, :ounces) == "−1.500 oz"
expect [-1.0, 0.001, 1.0].map(amount => signed(amount, :grams)) == ["−1.00 g", "0.00 g", "+1.00 g"]
expect rounded_down(424.999, :grams, 425.0) == "424.99 g"
expect exact_percent(one_percent / 100) == "0.01%" and exact_percent(20 * one_percent) == "20%"
expect percent(2 * one_percent + 1) == "2.01%" and percent(all_cans) == "100.00%"
expect percent(36_742) == "0.0037%" and percent(999) == "<0.0001%"
expect money(-1234, :euros) == "−€1,234"
expect series(["1", "2", "5"]) == "1, 2 and 5" and series(["4"]) == "4"
