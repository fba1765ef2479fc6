// Turns a block of a spreadsheet's cells into the weights of each head.
import unicode
import ./samples { read_head, read_weight }

pub table Layout | title: Str {
  columns        | "A column for each head"
  rows           | "A row for each head"
}

// Why a paste can't be used.
pub type Refusal = undivided(cell: Text)

// An empty head between two others is kept, so that the later ones keep their numbers.
pub fn weights_by_head(cells: [List<Text>], layout: Layout) -> List<Text> {
  var heads: List<List<Text>> = if layout == :rows { cells } else { transposed(cells) }
  while heads.last() is some(last) and last.all(cell => cell.is_blank()) { _ = heads.pop() }

  skipped = if has_headings(heads) { 1 } else { 0 }
  for head in heads {
    if skipped > 0 and hides_weights(head[0]) { fail Refusal.undivided(head[0]) }
    for cell in head[skipped..] {
      if is_undivided(cell, layout) { fail Refusal.undivided(cell) }
    }
  }

  heads.map(
    head => head[skipped..]
      .filter(cell => not cell.is_blank())
      .map(cell => Text(cell.trim()))
      .join(" ")
  )
}

// Whether a cell may hold what belongs to several heads.
fn is_undivided(cell: Str, layout: Layout) -> Bool {
  // A tab only gets into a cell between quotes, as when two ditto marks swallow all between them.
  if cell.has('\t') { return true }
  if layout == :rows { return false }

  // "431,5" isn't read, but it's at least one weight. In ",431.5" the weight is in a second column.
  found = read_head(1, cell)
  weights = found.weights.size + found.typos.count(typo => typo.has(','))
  weights > 1 or (weights == 1 and cell.trim().bytes.first() is some(',' | ';'))
}

fn transposed(cells: [List<Text>]) -> List<List<Text>> {
  width = cells.map(row => row.size).max() else 0
  List.filled_by(width, column => cells.map(row => Text(row.get(column) else "")))
}

// Every head has to begin with a heading, so a mistyped first weight isn't dropped as one.
fn has_headings(heads: [List<Text>]) -> Bool {
  for index, head in heads {
    first = (head.first() else return false).trim()
    if not is_word(first) and first != "{index + 1}" { return false }
  }

  true
}

// A weight can also begin with a point or a sign, as ".95" does.
fn is_word(cell: Str) -> Bool {
  start = unicode.trim(cell).trim_start_chars(ascii_set("+.")).bytes.first() else return false
  not start.is_digit()
}

// A number that follows a word belongs to the heading, as in "Line 2 nozzle 3". Any other would be
// lost with it, as in "Head 1,435.0" or "Head 1 435.0".
fn hides_weights(heading: Str) -> Bool {
  if not is_word(heading) { return false }
  for part in heading.split_in(ascii_set(",;")) {
    var follows_word = false
    for word in unicode.words(part) {
      if not follows_word and read_weight(word) is not none { return true }
      follows_word = not word.bytes.any(byte => byte.is_digit())
    }
  }

  false
}
