// Whether the lines of a paste that names no head can safely be numbered 1, 2, 3.
import unicode
import ../measures { Weight }
import ../numbers { read_can_weight }
import ./first_cell { begins_with_small_number, heaviest_after_first, kind_of_first }
import ./head_names { head_hinted_by, hint_at }
import ./lines { cells_at, first_filled, weights_in }
import ./refusal { Refusal }
import ./series { break_in_series, holds_number, is_series }

// What's against numbering the lines in order, when none of them names a head.
pub fn doubt_about(block: [List<Text>], heading_at: Int?) -> Refusal? {
  claim (result is none) == can_go_in_order(block, heading_at)
  claim if result is none and heading_at is some(at) {
    every i, heading in cells_at(block, at) { holds_number(heading, i + 1) }
  }

  at = heading_at else return heading_among_weights(block)
  headings = cells_at(block, at)
  index = break_in_series(headings) else return misleading_heading(block, at)
  if headings[index].is_empty() { return :no_heading(index + 1, :series) }
  :out_of_series(index + 1, headings[index])
}

// Whether lines that name no head can be numbered from 1, with no can lost and none made up.
pub spec fn can_go_in_order(block: [List<Text>], heading_at: Int?) -> Bool {
  at = heading_at else return begin_with_weights(block)
  is_series(cells_at(block, at), block.size) and are_in_place(block, at)
}

// A series can still count something else, as "Head 4 can 1" does, or have a can in it.
fn misleading_heading(block: [List<Text>], at: Int) -> Refusal? {
  claim (result is none) == are_in_place(block, at)

  for index, line in block {
    heading = line.get(at) else continue
    if head_hinted_by(heading) is some(number) and number != index + 1 {
      return :out_of_place(index + 1, heading)
    }

    if ends_in_weight(line, at, index + 1) { return :weight_in_heading(index + 1, heading) }
  }

  none
}

spec fn are_in_place(block: [List<Text>], at: Int) -> Bool {
  every i, line in block {
    (if hint_at(line, at) is some(number) { number == i + 1 })
      and not has_can_in_heading(line, at, i + 1)
  }
}

// Only the weights tell "No. 1 at 435.0" from "No. 1 lane 1.2". "Nozzle 15" may be over 15 oz cans,
// so a heading can always end in its line's own number.
fn ends_in_weight(line: [Text], at: Int, number: Int) -> Bool {
  claim result == has_can_in_heading(line, at, number)

  heading = line.get(at) else return false
  ending = final_number(heading) else return false
  if ending == Weight(number) { return false }
  weights_in(line[at + 1..]).any(weight => weight <= ending * 2 and ending <= weight * 2)
}

// Whether the heading ends in a number from half to twice one of the weights, that isn't its own.
spec fn has_can_in_heading(line: [Text], at: Int, number: Int) -> Bool {
  line.get(at) is some(heading)
    and final_number(heading) is some(ending)
    and ending.units != number * 1_000_000
    and any weight in weights_in(line[at + 1..]) {
      weight.units <= 2 * ending.units <= 4 * weight.units
    }
}

fn final_number(cell: Str) -> Weight? {
  heading = unicode.trim(cell)
  words = heading.trim_end_chars(ascii_set("0123456789."))
  read_can_weight(heading[words.size..])
}

// Finds a heading in a paste that was taken to have none.
fn heading_among_weights(block: [List<Text>]) -> Refusal? {
  claim (result is none) == begin_with_weights(block)

  var numbers = List<Refusal>()
  for index, line in block {
    invariant numbers.size == block[..index].count(earlier => begins_with_small_number(earlier))

    kind = kind_of_first(line)
    cell = unicode.trim(line[first_filled(line) else continue])
    if kind == :title { return :out_of_series(index + 1, cell) }
    if kind is some(:bare_number | :signed_number) { numbers.push(:bare_number(index + 1, cell)) }
  }

  // A small number at the top of one line among several may be a slip, as 43 is for 433. At the top
  // of more, they're the heads' numbers.
  if numbers.size == 1 and block.count(line => heaviest_after_first(line) is not none) != 1 {
    return none
  }

  numbers.first()
}

spec fn begin_with_weights(block: [List<Text>]) -> Bool {
  not has_bare_numbers(block) and every line in block { kind_of_first(line) != :title }
}

// Whether two lines begin with a small number, or the only one that has weights does.
spec fn has_bare_numbers(block: [List<Text>]) -> Bool {
  small = block.count(line => begins_with_small_number(line))
  small >= 2 or (small == 1 and block.count(line => has_later_weights(line)) == 1)
}

spec fn has_later_weights(line: [Text]) -> Bool {
  first_filled(line) is some(top) and not weights_in(line[top + 1..]).is_empty()
}
