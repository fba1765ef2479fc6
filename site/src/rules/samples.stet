// Reads the weights that were typed or pasted for a head.
import ./head { Head }
import ./measures { Weight }
import ./numbers { read_can_weight }

// Weights are separated by spaces, line breaks, semicolons or commas.
pub fn read_head(number: Int, text: Str) -> Head {
  var head = Head { number, weights: [] }
  for word in text.replace(";", " ").replace("\u{a0}", " ").words() {
    if is_ambiguous(word) {
      head.typos.push(word)
      continue
    }

    for entry in word.split(',') {
      if read_can_weight(entry) is some(weight) {
        head.weights.push(weight)
      } else if not entry.is_empty() {
        head.typos.push(entry)
      }
    }
  }

  head
}

// "431,5" may be one weight or two, and so may "1,234.5". A wrong guess would go unnoticed.
fn is_ambiguous(word: Str) -> Bool {
  parts = between_commas(word)
  if parts.size == 2 and not parts[0].has('.') { return true }
  for i in 1..parts.size {
    if may_be_one_weight(parts[i - 1], parts[i]) { return true }
  }

  false
}

pub fn between_commas(word: Str) -> List<Str> {
  word.split(',').list().filter(part => not part.is_empty())
}

fn may_be_one_weight(left: Str, right: Str) -> Bool {
  // A point before the comma would have to mark thousands, as in "2.950,5".
  if left.cut('.').1 is some(digits) { return digits.size == 3 and not right.has('.') }

  if right.starts_with("0") { return true }  // As in "432,0" and "5,005".

  // One head's cans weigh much the same, and the two sides of "432,9" or "2,950" don't.
  read_can_weight(left) is some(first)
    and read_can_weight(right) is some(second)
    and is_far(first, second)
}

fn is_far(weight: Weight, usual: Weight) -> Bool { (weight - usual).abs() * 10 > usual }

// The weights that are more than a tenth away from the head's middle one, as 43.2 is from 432. They
// still count, since only the person who weighed them knows whether they're slips.
pub fn strays(weights: [Weight]) -> List<Weight> {
  if weights.size < 3 { return [] }
  middle = weights.sorted()[weights.size / 2]
  weights.filter(weight => is_far(weight, middle))
}
