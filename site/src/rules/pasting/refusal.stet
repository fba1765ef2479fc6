// Why a paste can't be used. A `line` is the number of a column or a row, counted from 1.
pub type Refusal =
  | joined_cells(row: Int)
  | undivided(cell: Text)
  | misplaced_name(line: Int, cell: Text)
  | no_heading(line: Int)
  | not_a_head(line: Int, heading: Text)
  | repeated_head(line: Int, heading: Text)
  | out_of_series(line: Int, heading: Text)
  | out_of_place(line: Int, heading: Text)
  | weight_in_heading(line: Int, heading: Text)
  | bare_number(line: Int, cell: Text)
