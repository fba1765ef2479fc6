// Numbers the heads of a paste whose headings name them.
import unicode
import ../sheet { HeadEntry }
import ./head_names { head_named_by, name_at }
import ./lines { is_blank, is_empty, is_made_of, weights_text }
import ./refusal { Refusal }

// A line that names no head is never just left out, since it may be the light head, mistyped.
pub fn named_heads(block: [List<Text>], at: Int) -> List<HeadEntry> {
  claim succeeds == are_named_apart(block, at)
  claim if succeeds {
    every i in 1..result.size { result[i - 1].number < result[i].number }
  }

  // The harm to avoid is weights that are left out, or counted for a head that they weren't under.
  claim if succeeds {
    every line in block {
      is_blank(line) or any head in result { is_read_from(head, line, at) }
    }
  }

  claim if succeeds {
    every head in result {
      any line in block { is_read_from(head, line, at) }
    }
  }

  var heads = List<HeadEntry>()
  for index, line in block {
    invariant are_named_apart(block[..index], at)
    invariant every head in heads {
      any earlier in 0..index { is_read_from(head, block[earlier], at) }
    }

    invariant every earlier in 0..index {
      is_blank(block[earlier]) or any head in heads { is_read_from(head, block[earlier], at) }
    }

    invariant every later in 0..heads.size {
      every earlier in 0..later { heads[earlier].number != heads[later].number }
    }

    if line.all(cell => is_empty(cell)) { continue }
    heading = unicode.trim(line.get(at) else "")
    if heading.is_empty() { fail Refusal.no_heading(index + 1, :names) }
    number = head_named_by(heading) else fail Refusal.not_a_head(index + 1, heading)
    if heads.any(head => head.number == number) { fail Refusal.repeated_head(index + 1, heading) }
    heads.push(HeadEntry { number, weights: weights_text(line, at) })
  }

  heads.sorted_by(head => head.number)
}

// Whether each line that isn't empty names a head, and no two name the same one.
pub spec fn are_named_apart(block: [List<Text>], heading_at: Int?) -> Bool {
  every later, line in block {
    is_blank(line)
      or name_at(line, heading_at) is not none and every earlier in 0..later {
        name_at(block[earlier], heading_at) != name_at(line, heading_at)
      }
  }
}

spec fn is_read_from(head: HeadEntry, line: [Text], at: Int) -> Bool {
  name_at(line, at) == head.number and is_made_of(head, line, at)
}
