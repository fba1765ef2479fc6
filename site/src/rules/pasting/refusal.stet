// Why a paste can't be used.

// What a paste's headings are like: "Head 4" and "Head 2", or "Nozzle 1" and "Nozzle 2".
pub type Headings = names | series

// A `line` is the number of a column or a row, counted from 1.
pub type Refusal =
  | joined_cells(row: Int)
  | undivided(cell: Text)
  | misplaced_name(line: Int, cell: Text)
  | no_heading(line: Int, among: Headings)
  | not_a_head(line: Int, heading: Text)
  | repeated_head(line: Int, heading: Text)
  | out_of_series(line: Int, heading: Text)
  | out_of_place(line: Int, heading: Text)
  | weight_in_heading(line: Int, heading: Text)
  | bare_number(line: Int, cell: Text)
