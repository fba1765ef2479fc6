import extra/data_table/clipboard_text
import ./measures { Weight }
import ./pasting/lines { transposed }
import ./samples { read_head }

fn cells(rows: [Str]) -> List<List<Text>> {
  rows.map(row => row.split('|').list().map(cell => Text(cell)))
}

// The cells of a table that has each of `lines` as a column, or as a row.
fn laid_out(lines: List<List<Text>>, layout: Layout) -> List<List<Text>> {
  if layout == :rows { lines } else { transposed(lines) }
}

fn weights_by_head(block: [List<Text>], layout: Layout) -> List<Text> {
  pasted_heads(block, layout).map(head => head.weights)
}

test "heads can be in columns or in rows, and needn't be as long as each other" {
  block = cells(["431|441", "432| 442 ", "433"])
  expect weights_by_head(block, :columns) == ["431 432 433", "441 442"]
  expect weights_by_head(block, :rows) == ["431 441", "432 442", "433"]
}

test "headings are left out, whether they're words or the heads' numbers" {
  expect weights_by_head(cells([each("Head 1|Head 2", "1|2"), "431|441"]), :columns)
    == ["431", "441"]
}

test "a typo in the first row isn't taken for a heading" {
  expect weights_by_head(cells(["x31|441", "432|442"]), :columns) == ["x31 432", "441 442"]
  expect weights_by_head(cells(["n/a|441", "432|442"]), :columns) == ["n/a 432", "441 442"]
  expect weights_by_head(cells(["43l", "432"]), :columns) == ["43l 432"]
}

test "one first weight that's far from the rest isn't taken for a head's number" {
  expect weights_by_head(cells(["43|441", "432|442"]), :columns) == ["43 432", "441 442"]
  expect weights_by_head(cells(["391|380", "435|442"]), :columns) == ["391 435", "380 442"]
}

test "an empty head is kept in the middle, and dropped at the end" {
  expect weights_by_head(cells(["431||451|"]), :columns) == ["431", "", "451"]
  expect weights_by_head(cells([""]), each(Layout.columns, :rows)).is_empty()
}

test "a cell can hold several weights in a row, but not in a column" {
  cell =
    each("431.5,432", "431;432", "431 432", "431\n432", "431,5;432,5", ",,431", "1,431.5,441.5")
  expect weights_by_head(cells(["430|{cell}"]), :columns) fails Refusal.undivided(_)
  expect weights_by_head(cells(["430|{cell}"]), :rows) == ["430 {cell}"]
}

test "one weight that's badly written is left for the sheet to point out" {
  cell = each("431,5", "1,234.5", "431 g", "431.5,")
  expect weights_by_head(cells(["430", cell]), :columns) == ["430 {cell}"]
}

test "a heading is refused if it has weights in it, and not for numbers of its own" {
  layout = each(Layout.columns, :rows)
  for heading in ["Head 1,435.0", "Head 1;435", "Head 1 435 438", "Head1: 435.0", "A,435"] {
    expect weights_by_head(cells([heading]), layout) fails Refusal.undivided(_)
  }

  for heading in ["Nozzle 1", "Line 2, nozzle 1", "No. 1 lane 1.2", "Nozzle 1 (425 g)"] {
    expect weights_by_head(cells([heading]), layout) == [""]
  }
}

test "a heading may end in a number that's unlike its weights, or that's its own" {
  for ending in ["lane 1.2", "(425 g)"] {
    block = cells(["No. 1 {ending}|No. 2 {ending}", "431|441"])
    expect weights_by_head(block, :columns) == ["431", "441"]
  }

  expect weights_by_head(cells(["Nozzle 1|Nozzle 2", "1.9|2.1"]), :columns) == ["1.9", "2.1"]
}

test "a refusal names the first heading that's out of the series, or the line that has none" {
  for (headings, line, heading) in [
    ("Nozzle 1|Nozzle 3|Nozzle 4", 2, "Nozzle 3"),
    ("Average|1|2", 1, "Average"),
    ("1|2|Total", 3, "Total"),
    ("1st|3rd|4th", 2, "3rd"),
    ("Nozzle 1|Nozzle 2|8-can average", 3, "8-can average"),
    ("Peas||", 1, "Peas"),
    ("430|432|Average", 3, "Average"),
    ("430|Nozzle 4|432", 2, "Nozzle 4"),
  ] {
    _ = pasted_heads(cells([headings, "431|433|434"]), :columns) catch why {
      expect why == :out_of_series(line, heading)
      continue
    }

    panic("{headings} was accepted")
  }

  unfinished = cells(["Nozzle 1|Nozzle 2|", "431|433|434"])
  expect pasted_heads(unfinished, :columns) fails Refusal.no_heading(3, :series)
}

test "a series that counts something else doesn't give a head's weights to another" {
  block = cells(["Head 4 can 1|Head 4 can 2", "431|433"])
  expect pasted_heads(block, :columns) fails Refusal.out_of_place(1, "Head 4 can 1")
}

test "first weights that are alike but for a digit, or have a unit, aren't taken for headings" {
  expect weights_by_head(cells(["15.1|15.2", "15|16"]), :columns) == ["15.1 15", "15.2 16"]
  expect weights_by_head(cells(["431 g|432 g", "433|434"]), :columns) == ["431 g 433", "432 g 434"]
}

test "small numbers that aren't headings are still not counted as cans" {
  block = cells(["431|441|3|4", "432|442|452|462"])
  expect pasted_heads(block, :columns) fails Refusal.bare_number(3, "3")
}

test "a row of weights that are each in quotes isn't dropped as a heading" {
  text = "\"431\",\"432\"\n\"441\",\"442\"\n"
  expect weights_by_head(
    clipboard_text.read(text),
    each(Layout.columns, :rows),
  ) fails Refusal.undivided(_)
}

test "first weights that don't begin with a digit aren't taken for headings" {
  expect weights_by_head(cells([".95|+1.05", ".96|1.06"]), :columns) == [".95 .96", "+1.05 1.06"]
}

test "rows that all begin with a gap aren't taken for headings" {
  expect weights_by_head(cells([",431.5", "; 441.5"]), :rows) == [",431.5", "; 441.5"]
}

test "ditto marks don't join two heads" {
  text = each(
    "431\t\"\n441\t\"\n",
    "431\t\"\r\n\"\t441\r\n",
    "\"\n441 \"\n",
    "\",431\n441,\"\n",
    "\"A\tB\"\n431\n",
  )
  expect weights_by_head(
    clipboard_text.read(text),
    each(Layout.columns, :rows),
  ) fails Refusal.joined_cells(1)
}

test "a spreadsheet's cell with a line break in it is still one cell" {
  expect pasted_heads(clipboard_text.read("\"Head\n4\"\t\"431\n432\"\n"), :rows)
    == [HeadEntry { number: 4, weights: "431\n432" }]
}

// README.md gives both among the known limits.
test "quotes round two rows make one head, and an empty first row is head 1" {
  expect weights_by_head(clipboard_text.read("\"431 432\n441\"\n451\n"), :rows)
    == ["431 432\n441", "451"]
  expect weights_by_head(clipboard_text.read("\n431\t432\n"), :rows) == ["", "431 432"]
}

test "a refusal counts the empty columns that were skipped" {
  expect pasted_heads(cells(["Head 2||4", "431||441"]), :columns) fails Refusal.not_a_head(3, "4")
  expect pasted_heads(cells(["Head 2||", "431||441"]), :columns) fails Refusal.no_heading(3, :names)
  expect pasted_heads(cells(["Head 2||head02"]), :columns) fails Refusal.repeated_head(3, "head02")
}

test "a head's name among the weights is refused" {
  stacked = cells(["Head 1|Head 2", "431|441", "Head 3|Head 4", "432|442"])
  expect pasted_heads(stacked, :columns) fails Refusal.misplaced_name(1, "Head 3")
  expect pasted_heads(cells(["431,432,433", "Head 4,441,442"]), :rows) fails Refusal.misplaced_name(
    2,
    "Head 4,441,442",
  )
}

// Only the headings show that "431,441" is two weights, and not one with a decimal comma.
test "two heads' names in one heading are refused" {
  expect pasted_heads(cells(["Head 1,Head 2", "431,441"]), :columns) fails Refusal.undivided(_)
}

table Divider  | text: Str | is_visible: Bool {
  tab          | "\t"      | true
  comma        | ","       | true
  spaced_comma | ", "      | true
  semicolon    | ";"       | true
  space        | " "       | false
  fixed_space  | "\u{a0}"  | false
}

// A column of a table, with what follows each of its cells. `filled` says which rows have a weight.
data Column { divider: Divider, filled: [Bool; 4], has_decimals: Bool }
type Columns = List<Column> where 1 <= it.size <= 5

test "weights from different columns are never counted as one head" (columns: Columns) {
  // Blanks alone can't show where a cell is missing, so such a table has every cell filled.
  may_have_gaps = columns.all(column => column.divider.is_visible)
  var text = ""
  for row in 0..4 {
    for index, column in columns {
      if index > 0 { text.add(columns[index - 1].divider.text) }
      if column.filled[row] or not may_have_gaps {
        // The hundreds say which column a weight came from.
        text.add("{index + 1}0{row}{if column.has_decimals { ".5" } else { "" }}")
      }
    }

    text.add("\n")
  }

  heads = weights_by_head(clipboard_text.read(text), :columns) catch _ {
    expect columns[..columns.size - 1].any(column => column.divider != :tab)
    return
  }

  for weights in heads {
    counted = read_head(1, weights).weights
    expect counted.all(weight => (weight - counted[0]).abs() < 50)
  }
}

// A ditto mark is a quote to the clipboard's reader, so two of them can join all between them.
type Cell = weight | gap | ditto

fn cell_text(cell: Cell, head: Int, can: Int) -> Text {
  match cell {
    :weight => "{head}0{can}.5"  // The hundreds say which head it came from.
    :gap => ""
    :ditto => "\""
  }
}

data Row { divider: Divider, cans: List<Cell> } where cans.size <= 3
type Rows = List<Row> where 2 <= it.size <= 4

test "weights from different rows are never counted as one head" (rows: Rows, is_named: Bool) {
  var text = ""
  for index, row in rows {
    if is_named { text.add("Head {index + 1}\t") }
    cans = List.filled_by(row.cans.size, can => cell_text(row.cans[can], index + 1, can))
    text.add(cans.join(row.divider.text) + if index == 0 { "\r\n" } else { "\n" })
  }

  has_dittos = rows.any(row => row.cans.has(:ditto))
  heads = pasted_heads(clipboard_text.read(text), :rows) catch _ {
    expect has_dittos
    return
  }

  for head in heads {
    counted = read_head(head.number, head.weights).weights
    expect counted.all(weight => (weight - Weight(100 * head.number)).abs() < 50)
    if not has_dittos {
      expect counted.size == rows[head.number - 1].cans.count(can => can == :weight)
    }
  }
}

test "ditto marks never move a weight to another column's head" (cans: [[Cell; 3]; 3]) {
  var text = "Head 1\tHead 2\tHead 3\tHead 4\tHead 5\n"
  for can, row in cans {
    text.add(List.filled_by(3, index => cell_text(row[index], index + 1, can)).join("\t") + "\n")
  }

  heads = pasted_heads(clipboard_text.read(text), :columns) catch _ {
    expect cans.sum(row => row.count(cell => cell == :ditto)) >= 2
    return
  }

  for head in heads {
    counted = read_head(head.number, head.weights).weights
    expect counted.all(weight => (weight - Weight(100 * head.number)).abs() < 50)
  }
}

table Heading | text: Str {
  absent      | ""
  letter      | "A"
  named       | "Head #"
  joined      | "head#"
  with_colon  | "Head #:"
  numbered    | "Line 2 nozzle #"
}

// A head's heading and its weights, with the divider that comes before each weight. A word, a space
// and a number make a heading, as in "Lane 1.2", so a letter isn't followed by a bare space.
data Samples { heading: Heading, dividers: List<Divider>, is_under_one: Bool }
  where 2 <= dividers.size <= 4 and (heading != :letter or dividers[0].is_visible)

type Heads = List<Samples> where 1 <= it.size <= 3

test "no weight of a paste that's accepted vanishes" (heads: Heads, layout: Layout) {
  var lines = List<List<Text>>(), weights = List<Text>()
  for index, head in heads {
    var line = head.heading.text.replace("#", "{index + 1}")
    for can, divider in head.dividers {
      weight = "{if head.is_under_one { "" } else { "43" }}.{index}{can}5"
      line.add(if line.is_empty() { weight } else { "{divider.text}{weight}" })
      weights.push(weight)
    }

    lines.push(line.split('\t').list().map(cell => Text(cell)))
  }

  block = laid_out(lines, layout)
  kept = weights_by_head(block, layout) catch _ {
    is_partly_named = 0 < heads.count(head => head.heading is :named | :joined) < heads.size

    // Unless every column has a heading, the two numbers in this one are read as weights.
    is_crowded = layout == :columns
      and heads.any(head => head.heading == :numbered)
      and heads.any(head => head.heading == :absent)
    expect is_partly_named
      or is_crowded
      or heads.any(head => head.dividers.any(divider => divider != :tab))
    return
  }

  expect weights.all(weight => kept.join(" ").contains(weight))
}

type Lightness = Int where 0 <= it <= 200

test "a first weight never vanishes, whatever is written before it" (
  short_by: Lightness,
  layout: Layout,
) {
  weight = "{435 - short_by}{each("", ".5")}"
  for start in [
    "Left ",
    "No. 1 left ",
    "A\u{a0}",
    "A=",
    "Head 1:",
    "Line 2 left ",
    "*",
    "-",
    "+",
    "x",
  ] {
    lines = cells(["{start}{weight}|435|436"])
    block = laid_out(lines, layout)
    kept = weights_by_head(block, layout) catch why {
      expect why is :undivided(cell) | :out_of_series(1, cell) | :weight_in_heading(1, cell)
        and cell.ends_with(weight)
      continue
    }

    expect kept[0].contains(weight)
  }
}

// Half of any of these is more than the head's own number.
type Grams = Int where 3 <= it <= 10_000

test "a heading is refused just when it ends in half to twice one of its weights" (
  grams: Grams,
  layout: Layout,
) {
  (half, twice, hair) = (Weight.units(grams * 500_000), Weight(grams * 2), Weight.units(1))
  for (ending, is_like_it) in [
    (Weight(1), false),
    (half - hair, false),
    (half, true),
    (Weight(grams), true),
    (twice, true),
    (twice + hair, false),
    (twice * 2, false),
  ] {
    lines = cells(["No. 1 valve {ending}|100000|{grams}"])
    kept = weights_by_head(laid_out(lines, layout), layout) catch why {
      expect is_like_it and why is :weight_in_heading(1, _)
      continue
    }

    expect not is_like_it and kept == ["100000 {grams}"]
  }
}

table Spelling | text: Str {
  plain        | "Head "
  capitals     | "HEAD"
  small        | " head  "
  fixed_space  | "hEAd\u{a0}0"
}

// With so few numbers, two headings often have the same one.
type Number = Int where 8 <= it <= 12
type Top = name(Spelling, Number) | mistyped | blank
data Drawn { top: Top, cans: Int } where 0 <= cans <= 2
type DrawnTable = List<Drawn> where it.size <= 4

// What was copied along with the table, before its headings.
type Margin = nothing | empty_cells | title

test "weights under a head's name are that head's, or else the paste is refused" (
  drawn: DrawnTable,
  margin: Margin,
  layout: Layout,
  is_wrong_layout: Bool,
) {
  var lines = List<List<Text>>(), wanted = List<HeadEntry>(), has_stranger = false
  for index, line in drawn {
    weights = List.filled_by(line.cans, can => "4{index}{can}.5")
    heading: Text = match line.top {
      :name(spelling, number) => "{spelling.text}{number}"
      :mistyped => "Haed 9"
      :blank => ""
    }

    if line.top is :name(_, number) {
      wanted.push(HeadEntry { number, weights: weights.join(" ") })
    } else if line.top == :mistyped or line.cans > 0 {
      has_stranger = true
    }

    lines.push([heading] + weights)
    if margin != :nothing {
      lines[index].insert(0, if margin == :title { "Peas" } else { "" })
    }
  }

  // Headings with nothing under them also make a fair table in the other layout.
  if wanted.is_empty() or (is_wrong_layout and drawn.all(line => line.cans == 0)) { return }
  has_repeat = Set.of(wanted.map(head => head.number)).size < wanted.size
  other_layout: Layout = if layout == :rows { :columns } else { :rows }
  block = laid_out(lines, if is_wrong_layout { other_layout } else { layout })
  found = pasted_heads(block, layout) catch _ {
    expect has_stranger or has_repeat or margin == :title or is_wrong_layout
    return
  }

  expect not has_stranger and not has_repeat
  expect found == wanted.sorted_by(head => head.number)
}

table Wording | text: Str {
  with_unit   | "Head % (g)"
  with_colon  | "head%:"
  with_sign   | "HEAD #%"
  with_no     | "Head No. %"
  with_time   | "Head % 08:00"
  hyphenated  | "Head-0% net"
  prefixed    | "Line 2, head\u{a0}%"
}

type Place = Int where 1 <= it <= 4
type Worded = List<(Wording, Place)> where 1 <= it.size <= 3

test "a heading that hints at a head never gives its weights to another" (
  worded: Worded,
  layout: Layout,
) {
  var lines = List<List<Text>>()
  for (wording, number) in worded {
    lines.push([wording.text.replace("%", "{number}"), "43{number}"])
  }

  found = pasted_heads(laid_out(lines, layout), layout) catch _ {
    expect worded.map(heading => heading.1) != [1, 2, 3][..worded.size]
      or worded.any(heading => heading.0 != worded[0].0)
    return
  }

  expect found == worded.map(((_, number)) => HeadEntry { number, weights: "43{number}" })
}

// A line that's none is left empty.
type Numbered = List<Place?> where it.size <= 4

test "a head's bare number is never counted as a can" (
  numbered: Numbered,
  has_margin: Bool,
  layout: Layout,
) {
  weight = each("15", "15.25", "431")
  var lines = List<List<Text>>()
  for place in numbered {
    var line: List<Text> = if place is some(number) { ["{number}", weight] } else { ["", ""] }
    if has_margin { line.insert(0, "") }
    lines.push(line)
  }

  kept = weights_by_head(laid_out(lines, layout), layout) catch _ {
    expect numbered.map(place => place else 0) != [1, 2, 3, 4][..numbered.size]
    return
  }

  expect kept.all(weights => weights == weight or weights == "")
}

// Headings that name no head. The % stands for a number, and a series has it in just one place.
table Title      | text: Str              | is_series: Bool {
  nozzle         | "Nozzle %"             | true
  spelled_out    | "Head number %"        | true
  with_unit      | "Head % (g)"           | true
  bracketed      | "Head (0%)"            | true
  between_others | "Line 7 valve % bay 8" | true
  bare           | "%"                    | true
  leading        | "% (g)"                | true
  twice          | "Line % valve %"       | false
  tenfold        | "Nozzle %0"            | false
  summary        | "Average"              | false
  absent         | ""                     | false
}

fn Title.with_number(self, number: Int) -> Text { @text.replace("%", "{number}") }

// A heading that takes the place of the usual one.
data Odd { place: Place, title: Title, number: Place }
type Odds = List<Odd> where it.size <= 2

test "headings that name no head are accepted just when they're one series, from 1" (
  usual: Title,
  count: Place,
  odds: Odds,
  has_margin: Bool,
  layout: Layout,
) {
  var headings = List.filled_by(count, index => usual.with_number(index + 1))
  for odd in odds {
    if odd.place <= count { headings[odd.place - 1] = odd.title.with_number(odd.number) }
  }

  is_series = headings == ["Line 1 valve 1"]
    or headings.all(heading => heading == "")
    or Title.all.any(
      title => title.is_series
        and headings == List.filled_by(count, index => title.with_number(index + 1))
    )

  weights = List.filled_by(count, index => "43{index} 44{index}")
  margin: List<Text> = if has_margin { [""] } else { [] }
  lines = List.filled_by(count, index => margin + [headings[index], "43{index}", "44{index}"])
  found = pasted_heads(laid_out(lines, layout), layout) catch _ {
    expect not is_series
    return
  }

  expect is_series and found == numbered_heads(weights)
}

test "weights with many decimals are still found in one cell, or in a heading" {
  cell = each("15.34417345 15.46763231", "15.34417345,15.46763231", "Nozzle 1 15.34417345")
  expect pasted_heads(cells([cell, "15.5"]), :columns) fails Refusal.undivided(_)
}
