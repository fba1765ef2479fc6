import ./numbers { max_weight }

test "weights can be separated in any of the usual ways" {
  for text in ["431.5 432 433", " 431.5,432, 433,\n", "431.5;432\t433", "431.5\r\n432\u{a0}433"] {
    expect read_head(2, text) == Head { number: 2, weights: [431.5, 432.0, 433.0] }
  }

  expect read_head(1, "431.5,432.5").weights == [431.5, 432.5]
}

test "what isn't a weight is kept as a typo" {
  head = read_head(1, "431 43l -5 0 1e9 4.3.2 432")
  expect head.weights == [431.0, 432.0]
  expect head.typos == ["43l", "-5", "0", "1e9", "4.3.2"]
}

test "an exponent is read if it has a sign, as a scale writes it" {
  expect read_head(1, "4.32E+02 4315e-1").weights == [432.0, 431.5]
}

test "a comma that may be part of a number isn't guessed at" {
  expect read_head(1, "431,5 1,234.5 431,5,").typos == ["431,5", "1,234.5", "431,5,"]
  expect read_head(1, "1.000,0 3.600,4 5,005,5,005").typos == ["1.000,0", "3.600,4", "5,005,5,005"]
}

test "commas still divide weights that are alike, or that have their own points" {
  expect read_head(1, "998,1002,999").weights == [998.0, 1002.0, 999.0]
  expect read_head(1, "15.125,15.0 431.5,43.2").weights == [15.125, 15.0, 431.5, 43.2]
}

test "every word is either a weight or a typo" (words: List<(u16, Bool)>) {
  text = words.map(((number, is_typo)) => if is_typo { "{number}x" } else { "{Int(number) + 1}" })
  head = read_head(1, text.join(" "))
  expect head.weights == words.filter(word => not word.1).map(word => Weight(Int(word.0) + 1))
  expect head.typos.size == words.count(word => word.1)
}

test "a slipped point or swapped digits stand out" {
  expect strays([432.0, 43.2, 431.0, 342.0, 440.0, 4330.0]) == [43.2, 342.0, 4330.0]
  expect strays([432.0, 43.2]).is_empty()
}

table Style | thousands: Str | point: Str {
  plain     | ""             | "."
  english   | ","            | "."
  french    | ""             | ","
  german    | "."            | ","
}

// From a small can in grams to a catering one.
type Grams = Int where 150 <= it <= 5000
type Cans = List<(u8, u8)> where 1 <= it.size <= 5

test "however weights are written, no piece of one is counted as a can" (
  lightest: Grams,
  cans: Cans,
  style: Style,
) {
  var written = List<Text>(), weighed = List<Weight>()
  for (extra, fraction) in cans {
    (whole, tenths) = (lightest + Int(extra) % 10, Int(fraction) % 10)
    written.push("{whole.with_commas().replace(",", style.thousands)}{style.point}{tenths}")
    weighed.push(Weight.units((whole * 10 + tenths) * 100_000))
  }

  head = read_head(1, written.join(each(" ", ",", ", ", ";")))
  expect head.weights.all(weight => weighed.has(weight))
  expect head.weights == weighed or (style != :plain and not head.typos.is_empty())
}

type Millionths = Int where 0 <= it <= max_weight * 1_000_000
type Digit = Int where 0 <= it <= 9

// How far left a scale or a spreadsheet has moved the point, before its exponent.
type Shift = Int where -8 <= it <= 6

test "a weight is read to the nearest millionth, however many decimals it has" (
  millionths: Millionths,
  further: List<Digit>,
  shift: Shift,
) {
  figures = millionths.zero_pad(12) + further.map(digit => "{digit}").join("") + "00"
  point = 6 - shift
  exponent = if shift == 0 {
    ""
  } else {
    "{each("e", "E")}{if shift > 0 { "+" } else { "" }}{shift}"
  }

  text = "{figures[..point]}.{figures[point..]}{exponent}"
  nearest = Weight.units(millionths + if (further.first() else 0) >= 5 { 1 } else { 0 })
  expect read_head(1, text)
    == if 0 < nearest <= max_weight {
      Head { number: 1, weights: [nearest] }
    } else {
      Head { number: 1, weights: [], typos: [text] }
    }
}
