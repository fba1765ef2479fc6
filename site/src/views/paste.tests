import test_tabs { BrowserTab, css, open_tab }
import ../rules/sheet { Sheet }

with test_tabs

const block = "Nozzle 1\tNozzle 2\r\n435\t430\r\n436\t431\r\n437\t432\r\n438\t433\r\n439\t434\r\n"

test "pasted cells replace the heads, and Undo brings the old ones back" {
  tab = open_tab("/")
  tab.click("Paste cells")
  expect tab.is_disabled("Use these weights")
  tab.type("Cells", block)
  expect tab.texts(css(".preview li")) == ["Head 1: 5 cans", "Head 2: 5 cans"]
  tab.click("Use these weights")
  expect tab.texts(css(".head label")) == ["Head 1", "Head 2"]
  expect tab.value("Head 2") == "430 431 432 433 434"
  expect tab.texts(css(".answer h2 b")) == ["433.0 g"]
  tab.click("Undo")
  expect tab.texts(css(".answer h2 b")) == ["434.0 g"]
}

test "the wrong layout shows in the preview, and leaving changes nothing" {
  tab = open_tab("/")
  tab.click("Paste cells")
  tab.type("Cells", block)
  tab.type("Layout", "A row for each head")
  expect tab.texts(css(".preview li"))[..2] == ["Head 1: 2 cans, 2 unreadable", "Head 2: 2 cans"]
  tab.press("escape")
  expect tab.count(css("dialog")) == 0 and tab.is_disabled("Undo")
  tab.click("Paste cells")
  expect tab.value("Cells") == ""
}

test "a stray click outside the dialog doesn't lose what was typed in it" {
  tab = open_tab("/")
  tab.click("Paste cells")
  tab.type("Cells", "431 432")
  tab.point_at(css("dialog"), -30.0, -30.0)
  tab.pointer_down()
  tab.pointer_up()
  expect tab.count(css("dialog")) == 1 and tab.value("Cells") == "431 432"
}

// The example's weights, a list for each head, after that head's heading if there are any.
fn example_heads(headings: [Text] = []) -> List<List<Text>> {
  var heads = Sheet.example().heads.map(head => head.weights.words().list().map(word => Text(word)))
  for index, heading in headings { heads[index].insert(0, heading) }
  heads
}

fn in_columns(heads: [List<Text>], divider: Str = "\t") -> Text {
  height = heads.map(head => head.size).max() else 0
  List.filled_by(height, row => heads.map(head => head.get(row) else "").join(divider)).join("\n")
}

const named: List<Text> = ["Head 1", "Head 2", "Head 3", "Head 4", "Head 5", "Head 6"]

fn paste(text: Str, layout: Layout = :columns) -> BrowserTab {
  tab = open_tab("/")
  tab.click("Paste cells")
  tab.type("Layout", layout.title)
  tab.paste("Cells", text)
  tab
}

// The dialog's reason, which has to stand in place of the preview, with the button off.
fn refusal_in(tab: BrowserTab) -> Text {
  expect tab.is_disabled("Use these weights") and tab.count(css(".preview")) == 0
  tab.texts(css(`dialog [role="alert"]`)).join("")
}

test "columns that aren't divided by tabs are refused, and the sheet stays as it was" {
  heads = if each(false, true) { example_heads(headings: named) } else { example_heads() }
  tab = paste(in_columns(heads, divider: each(",", ";", " ")))
  expect refusal_in(tab).starts_with("The columns weren't found")
  expect refusal_in(tab).ends_with("Copy the cells from a spreadsheet.")
  tab.click("Cancel")
  expect tab.is_disabled("Undo") and tab.texts(css(".answer h2 b")) == ["434.0 g"]
  expect Sheet.example().heads.all(head => tab.value("Head {head.number}") == head.weights)
}

test "a refusal goes as soon as the layout or the text is put right" {
  lines = example_heads().map(head => head.join(",")).join("\n")
  tab = paste(lines)
  expect refusal_in(tab).contains("“435.0,438.5,439.8,436.5,434.8,437.5,438.7,440.0”")
  if each(true, false) {
    tab.type("Layout", Layout.rows.title)
  } else {
    tab.type("Cells", in_columns(example_heads()))
  }

  expect tab.count(css("dialog .alert")) == 0
  expect tab.texts(css(".preview li")) == named.map(name => "{name}: 8 cans")
  tab.click("Use these weights")
  expect tab.texts(css(".answer h2 b")) == ["434.0 g"]
}

test "a row whose weights are in its heading's cell is refused" {
  tab = paste(example_heads(headings: named).map(head => head.join(",")).join("\n"), layout: :rows)
  expect refusal_in(tab).starts_with("The rows weren't found, since “Head 1,435.0,438.5,")
}

fn paste_heads(heads: [List<Text>], layout: Layout = :columns) -> BrowserTab {
  if layout == :columns { return paste(in_columns(heads)) }
  paste(heads.map(head => head.join("\t")).join("\n"), layout: :rows)
}

fn expect_the_example(tab: BrowserTab) {
  expect tab.texts(css(".head label")) == named
  expect Sheet.example().heads.all(head => tab.value("Head {head.number}") == head.weights)
  expect tab.texts(css(".answer h2 b, .giveaway .figure")) == ["434.0 g", "$121,181 a year"]
  expect tab.texts(css(".giveaway dt, .giveaway dd")).reversed()[..2]
    == ["saves $55,527 a year", "Then adjusting head 4"]
}

test "a column of can numbers beside named heads is refused, until it's left out" {
  heads = example_heads(headings: named)
  cans: List<Text> = ["Can", "1", "2", "3", "4", "5", "6", "7", "8"]
  tab = paste_heads([cans] + heads)
  expect refusal_in(tab).starts_with("Column 1 begins with “Can”, which doesn't name a head.")
  tab.type("Cells", in_columns(heads))
  tab.click("Use these weights")
  expect_the_example(tab)
}

test "with one head missing, the others keep their numbers all over the page" {
  var heads = example_heads(headings: named)
  heads.remove(1)
  tab = paste_heads(heads, layout: each(Layout.columns, :rows))
  numbers: List<Text> = ["1", "3", "4", "5", "6"]
  expect tab.texts(css(".preview li")) == numbers.map(number => "Head {number}: 8 cans")
  tab.click("Use these weights")
  expect tab.texts(css(".head label")) == numbers.map(number => "Head {number}")
  expect tab.texts(css(".ridge b")) == numbers.map(number => "Head {number}")
  expect tab.texts(css("tbody td:nth-child(1)")) == numbers
  expect tab.texts(css("tbody td:nth-child(3)"))
    == ["437.60 g", "438.60 g", "431.90 g", "436.99 g", "439.20 g"]
  expect tab.texts(css(".answer h2 b, .giveaway .figure")) == ["434.5 g", "$129,134 a year"]
  expect tab.texts(css(".giveaway dt, .giveaway dd")).reversed()[..2]
    == ["saves $65,697 a year", "Then adjusting head 4"]
  expect tab.is_visible("What adjusting head 4 would save")
  expect tab.texts(css(".comparison option:checked")) == ["Head 4 (worst)"]
  tab.click("Add a head")
  expect tab.is_focused("Head 2") and tab.value("Head 2") == ""
}

test "heads are listed by number, whatever the order and the case of their headings" {
  heads = example_heads(headings: ["Head 1", "Head 2", "Head 3", "Head4", "head 5", "HEAD 6"])
  tab = paste_heads(heads.reversed())
  expect tab.texts(css(".preview li")) == named.map(name => "{name}: 8 cans")
  tab.click("Use these weights")
  expect_the_example(tab)
}

test "a heading that's mistyped, repeated or missing is pointed out" {
  var heads = example_heads(headings: named)
  layout = each(Layout.columns, :rows)
  line = if layout == :columns { "Column" } else { "Row" }
  for (heading, reason) in [
    ("Haed 4", "begins with “Haed 4”, which doesn't name a head."),
    ("Head 3", "begins with “Head 3”, but that head already has a "),
    ("", "has no heading."),
  ] {
    heads[3][0] = heading
    expect refusal_in(paste_heads(heads, layout: layout)).starts_with("{line} 4 {reason}")
  }
}

test "a named head with no weights is kept, and is unknown" {
  spare: List<Text> = ["Head 9"]
  tab = paste_heads(example_heads(headings: named) + [spare])
  tab.click("Use these weights")
  expect tab.texts(css(".head label")) == named + spare
  expect tab.texts(css(".head.unknown label")) == ["Head 9"]
  expect tab.texts(css(".answer h2, .aside b")) == ["No final setting yet", "434.0 g"]
  expect tab.has_text(css(".answer"), "Head 9 is unknown")
}

// Headings for the example's six heads, with each one's number in place of the %.
fn numbered(heading: Str) -> List<Text> {
  List.filled_by(6, index => heading.replace("%", "{index + 1}"))
}

fn expect_fault(tab: BrowserTab, start: Str) {
  expect refusal_in(tab).starts_with(start)
  expect refusal_in(tab)
    .ends_with("Write “Head” and its number for each head, or copy just the heads' weights.")
}

test "with no headings, or ones that run 1, 2, 3, the heads are numbered in order" {
  heading = each("", "Head % (g)", "Nozzle %", "Head number %", "%")
  heads = if heading == "" { example_heads() } else { example_heads(headings: numbered(heading)) }
  tab = paste_heads(heads, layout: each(Layout.columns, :rows))
  tab.click("Use these weights")
  expect_the_example(tab)
}

test "the averages beside “Head 1 (g)” to “Head 6 (g)” aren't a seventh head" {
  averages: List<Text> = [
    "Average", "436.2", "437.1", "437.5", "436.8", "436.8", "436.9", "436.6", "436.2",
  ]
  layout = each(Layout.columns, :rows)
  tab = paste_heads(example_heads(headings: numbered("Head % (g)")) + [averages], layout: layout)
  expect_fault(tab, "{layout.line} 7 begins with “Average”.")
  tab.click("Cancel")
  expect tab.is_disabled("Undo")
  expect_the_example(tab)
}

test "with head 2 missing, headings that name no head are refused at the third head's" {
  headings = numbered(each("Head number %", "Nozzle %", "Head % (g)", "%"))
  var heads = example_heads(headings: headings)
  heads.remove(1)
  layout = each(Layout.columns, :rows)
  expect_fault(paste_heads(heads, layout: layout), "{layout.line} 2 begins with “{headings[2]}”.")
}

test "headings that don't begin at 1 are refused" {
  headings = each(["A", "B", "C", "D", "E", "F"], numbered("Valve 120%"))
  layout = each(Layout.columns, :rows)
  tab = paste_heads(example_heads(headings: headings), layout: layout)
  expect_fault(tab, "{layout.line} 1 begins with “{headings[0]}”.")
}

test "a lone column's mistyped first weight isn't dropped as its heading" {
  expect_fault(paste("x35\n436\n437\n438\n439\n437"), "Column 1 begins with “x35”.")
}

test "a log with a row for each can isn't two heads" {
  var log = "Head\tWeight\n"
  for index, weights in example_heads() {
    for weight in weights { log.add("{index + 1}\t{weight}\n") }
  }

  expect_fault(paste(log), "Column 1 begins with “Head”.")
}

test "a head's number in the cell after “Head” isn't counted as a can" {
  tab = paste_heads(example_heads(headings: numbered("Head\t%")), layout: :rows)
  expect_fault(tab, "Row 1 begins with “Head”.")
}

test "slips among the first weights leave their heads unknown, until most of them are words" {
  var heads = example_heads()
  for index in 0..3 { heads[index][0] = "x" }
  tab = paste_heads(heads)
  tab.click("Use these weights")
  expect tab.texts(css(".head.unknown label")) == named[..3]
  expect tab.texts(css(".verdict, .aside b")) == ["No target", "435.0 g"]

  heads[3][0] = "x"
  expect_fault(paste_heads(heads), "Column 1 begins with “x”.")
}

test "a series of headings that stops short is refused" {
  tab = paste_heads(example_heads(headings: numbered("Nozzle %")[..5] + [""]))
  expect_fault(tab, "Column 6 has no heading, though another does.")
}

test "a series that counts one head's cans is refused" {
  tab = paste_heads(example_heads(headings: numbered("Head 4 can %")))
  expect_fault(tab, "Column 1 begins with “Head 4 can 1”, but would be head 1.")
}

test "a title above the heads' names is refused" {
  expect refusal_in(paste("Peas\n" + in_columns(example_heads(headings: named))))
    .starts_with("Column 1 has “Head 1” among its weights.")
}

test "two heads' numbers among the first weights are refused" {
  var heads = example_heads()
  heads[4].insert(0, "5")
  heads[5].insert(0, "6")
  expect refusal_in(paste_heads(heads))
    .starts_with("Column 5 begins with “5”, which would be counted as a can.")
}

// README.md gives this and the next among the known limits.
test "a head's number in one cell with its weights is counted as a can, and pointed out" {
  rows = Sheet.example().heads.map(head => "{head.number} {head.weights}")
  tab = paste(rows.join("\n"), layout: :rows)
  tab.click("Use these weights")
  expect tab.texts(css(".head .count")) == List.filled(6, Text("9 cans"))
  expect tab.texts(css(".doubts p")) == numbered("Far from the rest, but still counted: %.")
  expect tab.texts(css(".verdict")) == ["No target"]
}

test "with no headings, two blocks of columns are joined across an empty row" {
  heads = example_heads()
  tab = paste("{in_columns(heads[..3])}\n\n{in_columns(heads[3..])}")
  tab.click("Use these weights")
  expect tab.texts(css(".head .count")) == List.filled(3, Text("16 cans"))
  expect tab.texts(css(".verdict")) == ["Target 434.0 g"]
}

test "the dialog says to leave out averages and totals" {
  expect paste("")
    .has_text(css("dialog .small-print"), "Leave out averages, totals and can numbers.")
}

test "a light can in its heading's cell is refused, and doesn't vanish" {
  heads = example_heads(headings: ["Nozzle 1 at 415.0"])[..1]
  expect refusal_in(paste_heads(heads, layout: :rows))
    .starts_with("Row 1 begins with “Nozzle 1 at 415.0”, which seems to end in a weight.")
}

test "ditto marks that end one row and begin the next are refused" {
  var heads = example_heads()
  heads[2][7] = "\""
  heads[3][0] = "\""
  expect refusal_in(paste_heads(heads, layout: :rows))
    .starts_with("Row 3 has quotes or ditto marks that join cells.")
}

test "rows that end in a carriage return alone are kept apart" {
  tab = paste(example_heads().map(head => head.join("\t")).join("\r"), layout: :rows)
  tab.click("Use these weights")
  expect_the_example(tab)
}

test "a refusal quotes only the start of a long cell" {
  expect refusal_in(paste("435.5,".repeat(600)))
    .contains("“{"435.5,".repeat(10)}…” is all in one cell")
}
