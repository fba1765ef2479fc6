// Turns a block of a spreadsheet's cells into the weights of each head.

pub table Layout | title: Str {
  columns        | "A column for each head"
  rows           | "A row for each head"
}

// An empty head between two others is kept, so that the later ones keep their numbers.
pub fn weights_by_head(cells: [List<Text>], layout: Layout) -> List<Text> {
  var heads: List<List<Text>> = if layout == :rows { cells } else { transposed(cells) }
  while heads.last() is some(last) and last.all(cell => cell.is_blank()) { _ = heads.pop() }

  skipped = if has_headings(heads) { 1 } else { 0 }
  heads.map(
    head => head[skipped..]
      .filter(cell => not cell.is_blank())
      .map(cell => Text(cell.trim()))
      .join(" ")
  )
}

fn transposed(cells: [List<Text>]) -> List<List<Text>> {
  width = cells.map(row => row.size).max() else 0
  List.filled_by(width, column => cells.map(row => Text(row.get(column) else "")))
}

// Every head has to begin with a heading, so a mistyped first weight isn't dropped as one.
fn has_headings(heads: [List<Text>]) -> Bool {
  for index, head in heads {
    first = (head.first() else return false).trim()
    is_word = first.bytes.first() is some(start) and not start.is_digit()
    if not is_word and first != "{index + 1}" { return false }
  }

  true
}
