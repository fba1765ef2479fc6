// A paste as lines of cells. A line is a column, or a row if the heads are in rows.
import unicode
import ../measures { Weight }
import ../samples { read_head }
import ../sheet { HeadEntry }

pub table Layout | title: Str               | line: Str {
  columns        | "A column for each head" | "Column"
  rows           | "A row for each head"    | "Row"
}

// The paste's columns, or its rows if the heads are in rows, without any empty ones at the end.
pub fn lines_of(cells: [List<Text>], layout: Layout) -> List<List<Text>> {
  // Every cell keeps its place, unless it's an empty one past the last line, and none is made up.
  claim every row in 0..cells.size {
    every column, cell in cells[row] {
      if layout == :rows {
        is_kept_at(result, row, column, cell)
      } else {
        is_kept_at(result, column, row, cell)
      }
    }
  }

  claim every line in 0..result.size {
    every position, cell in result[line] {
      cell == ""
        or cell
          == if layout == :rows {
            cells.get(line)?.get(position)
          } else {
            cells.get(position)?.get(line)
          }
    }
  }

  var block: List<List<Text>> = if layout == :rows { cells } else { transposed(cells) }

  // An empty head between two others is kept, so that heads without names keep their places.
  while block.last() is some(last) and last.all(cell => is_empty(cell)) { _ = block.pop() }
  block
}

spec fn is_kept_at(block: [List<Text>], line: Int, position: Int, cell: Text) -> Bool {
  if line < block.size { block.get(line)?.get(position) == cell } else { is_empty(cell) }
}

pub fn transposed(cells: [List<Text>]) -> List<List<Text>> {
  width = cells.map(row => row.size).max() else 0
  List.filled_by(width, column => cells.map(row => Text(row.get(column) else "")))
}

pub fn is_empty(cell: Str) -> Bool { unicode.trim(cell).is_empty() }

pub spec fn is_blank(line: [Text]) -> Bool {
  every cell in line { is_empty(cell) }
}

pub fn first_filled(line: [Text]) -> Size? { line.find_where(cell => not is_empty(cell)) }

pub fn cells_at(block: [List<Text>], at: Int) -> List<Text> {
  block.map(line => Text(unicode.trim(line.get(at) else "")))
}

pub fn weights_in(cells: [Text]) -> List<Weight> { read_head(1, cells.join(" ")).weights }

// What a line puts in its head's field on the sheet.
pub fn weights_text(line: [Text], heading_at: Int?) -> Text {
  claim result == filled_cells(line, heading_at).join(" ")

  var weights = List<Text>()
  for position, cell in line {
    invariant weights == filled_cells(line[..position], heading_at)

    if position != heading_at and not is_empty(cell) { weights.push(unicode.trim(cell)) }
  }

  weights.join(" ")
}

pub spec fn is_made_of(head: HeadEntry, line: [Text], heading_at: Int?) -> Bool {
  head.weights == filled_cells(line, heading_at).join(" ")
}

// A line's cells, apart from its heading and the empty ones.
spec fn filled_cells(line: [Text], heading_at: Int?) -> [[u8]] {
  claim result.is_empty()
    == every position, cell in line { position == heading_at or is_empty(cell) }
  claim result.is_empty() == result.join(" ").is_empty()

  last = line.last() else return []
  before = filled_cells(line[..line.size - 1], heading_at)
  if line.size - 1 == heading_at or is_empty(last) { before } else { before + [unicode.trim(last)] }
}
