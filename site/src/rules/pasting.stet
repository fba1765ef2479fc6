// Turns a block of a spreadsheet's cells into the weights of each head. The steps are in pasting/:
//
// 1. lines.stet takes each column, or each row, as one head's line of cells.
// 2. headings.stet finds out whether the lines begin with headings.
// 3. cells.stet refuses a cell that would lose a weight, or give one to another head.
// 4. by_name.stet numbers the heads if any heading names one, as "Head 4" does. Otherwise they're
//    numbered from 1, unless in_order.stet finds a reason to doubt that.
import ./pasting/by_name { are_named_apart, named_heads }
import ./pasting/cells { check_cells, is_readable, joins_cells }
import ./pasting/head_names { head_named_by, hint_at, name_at, any_line_is_named }
import ./pasting/headings { heading_position }
import ./pasting/in_order { can_go_in_order, doubt_about }
import ./pasting/lines { Layout, cells_at, is_blank, is_made_of, lines_of, weights_text }
import ./pasting/refusal { Refusal }
import ./pasting/series { holds_number }
import ./sheet { HeadEntry, numbered_heads }

pub fn pasted_heads(cells: [List<Text>], layout: Layout) -> List<HeadEntry> {
  spec pasted = lines_of(cells, layout)
  spec top = heading_position(pasted)
  spec has_names = any line in pasted {
    any cell in line { head_named_by(cell) is not none }
  }

  spec are_divided = (every row in cells {
    every cell in row { not joins_cells(cell) }
  }) and every line in pasted { is_readable(line, top, layout) }

  // Each head is made of the cells of one column, or one row, and of no others.
  claim if succeeds {
    every head in result {
      any line in pasted { is_made_of(head, line, top) }
    }
  }

  // Nor does a cell bring in another's, by quotes or by holding two columns' weights.
  claim if succeeds { are_divided }

  // Wherever a cell says "Head 4", there's a head 4 with the rest of that line, and only one.
  claim if succeeds {
    every line in pasted {
      every position, cell in line {
        if head_named_by(cell) is some(number) {
          any head in result { head.number == number and is_made_of(head, line, position) }
        }
      }
    }
  }

  claim if succeeds {
    every i in 1..result.size { result[i - 1].number < result[i].number }
  }

  // If any cell names a head, so does every line that isn't empty, and there are no other heads.
  claim if succeeds and has_names {
    every line in pasted { is_blank(line) or name_at(line, top) is not none }
  }

  claim if succeeds and has_names {
    every head in result {
      any line in pasted { name_at(line, top) == head.number }
    }
  }

  // If none does, every line is a head, and they're numbered in order.
  claim if succeeds and not has_names {
    result.size == pasted.size and every i, line in pasted {
      result[i].number == i + 1 and is_made_of(result[i], line, top)
    }
  }

  // The harm to avoid is a head that's made of a line whose heading doesn't have its number.
  claim if succeeds and not has_names and top is some(at) {
    every i, heading in cells_at(pasted, at) { holds_number(heading, result[i].number) }
  }

  // Nor is head 3 ever made of the weights under "Head 4 (g)".
  claim if succeeds and not has_names {
    every i, line in pasted {
      if hint_at(line, top) is some(number) { result[i].number == number }
    }
  }

  // A paste isn't refused for nothing.
  claim if are_divided and has_names and are_named_apart(pasted, top) { succeeds }
  claim if are_divided and not has_names { succeeds == can_go_in_order(pasted, top) }

  for index, row in cells {
    if row.any(cell => joins_cells(cell)) { fail Refusal.joined_cells(index + 1) }
  }

  block = lines_of(cells, layout)
  heading_at = heading_position(block)
  for index, line in block { check_cells(line, index + 1, heading_at, layout) }
  if heading_at is some(at) and any_line_is_named(block, at) { return named_heads(block, at) }
  if doubt_about(block, heading_at) is some(doubt) { fail doubt }
  numbered_heads(block.map(line => weights_text(line, heading_at)))
}
