// Reads one number from text, whether it's a field's or a can's weight.
import ./measures { Weight }

// The numbers above zero and up to `top`, with no more decimals than a D holds.
pub data Range<D: Decimal> { top: D, includes_top: Bool = true }

// A hundred kilograms is past any can, and keeps every sum far from overflowing.
pub const max_weight = 100_000
pub const weight_range = Range<Weight> { top: max_weight }

fn Range.has(self, number: D) -> Bool {
  0 < number.units < @top.units or (@includes_top and number.units == @top.units)
}

// Never rounds, so it's none for a number with too many decimals.
pub fn Range.read(self, text: Str) -> D? {
  number = try read_exact<D>(text)
  if @has(number) { number } else { none }
}

// Whether it's a number in the range, and only its decimals keep it from being read.
pub fn Range.has_too_many_decimals(self, text: Str) -> Bool {
  shorter = read_cut_short<D>(text) else return false

  // If a digit had to be cut off, the number lies just above `shorter`, which may be zero.
  read_exact<D>(text) is none and not text.starts_with("-") and shorter.units < @top.units
}

// With a half going up, only the first digit past a Weight's last place decides its rounding.
type FinerWeight = Decimal(7)

// A can's weight, to the nearest millionth, since a spreadsheet may give it any number of decimals.
pub fn read_can_weight(text: Str) -> Weight? {
  weight = read_exact<Weight>(text)
    else try Weight.from_decimal(try read_cut_short<FinerWeight>(text), :half_up)
  if weight_range.has(weight) { weight } else { none }
}

// A scale or a spreadsheet gives an exponent a sign, as in "4.32E+02". "4e2" is a slip for 432.
fn read_exact<D: Decimal>(text: Str) -> D? {
  if text.lower_ascii().cut('e').1?.bytes.first() is some('0'..='9') { return none }
  D.read(text)
}

// Reads a number as if every digit past D's last place were a zero. The digits are changed in the
// text, so that no float can tip a half either way.
fn read_cut_short<D: Decimal>(text: Str) -> D? {
  (figures, exponent) = text.cut_in(ascii_set("eE"))
  shift = exponent?.to_int() else 0
  point = figures.find('.') else figures.size
  var kept = Text(text).into_bytes()
  for index, byte in figures.bytes {
    // A digit's place is 1 for tenths, 0 for units and -1 for tens. The point has an index but no
    // place, so the digits on its two sides are counted differently.
    place = if index < point { index - point + 1 } else { index - point }

    // The exponent moves each digit `shift` places to the left, so the 2 in "4.32E+02" is written
    // at place 2 and is worth place 0. It's cut if `place - shift` is past `D.places`. That's put
    // the other way round here, since a huge exponent would overflow the subtraction.
    if byte.is_digit() and place - D.places > shift { kept[index] = '0' }
  }

  read_exact<D>(try kept.utf8())
}
