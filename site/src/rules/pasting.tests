fn cells(rows: [Str]) -> List<List<Text>> {
  rows.map(row => row.split('|').list().map(cell => Text(cell)))
}

test "heads can be in columns or in rows, and needn't be as long as each other" {
  block = cells(["431|441", "432| 442 ", "433"])
  expect weights_by_head(block, :columns) == ["431 432 433", "441 442"]
  expect weights_by_head(block, :rows) == ["431 441", "432 442", "433"]
}

test "headings are left out, whether they're words or the heads' numbers" {
  expect weights_by_head(cells([each("Head 1|Head 2", "1|2"), "431|441"]), :columns)
    == ["431", "441"]
}

test "a typo in the first row isn't taken for a heading" {
  expect weights_by_head(cells(["x31|441", "432|442"]), :columns) == ["x31 432", "441 442"]
  expect weights_by_head(cells(["43l", "432"]), :columns) == ["43l 432"]
}

test "an empty head is kept in the middle, and dropped at the end" {
  expect weights_by_head(cells(["431||451|"]), :columns) == ["431", "", "451"]
  expect weights_by_head(cells([""]), each(Layout.columns, :rows)).is_empty()
}
