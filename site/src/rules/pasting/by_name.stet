// Numbers the heads of a paste whose headings name them.
import ../sheet { HeadEntry }
import ./cells { Line }
import ./head_names { head_named_by, name_at }
import ./lines { is_blank }
import ./refusal { Refusal }

// A line that names no head is never just left out, since it may be the light head, mistyped.
pub fn named_heads(lines: [Line]) -> List<HeadEntry> {
  claim succeeds == (are_named(lines) and are_distinct(lines))
  claim if succeeds {
    every i in 1..result.size { result[i - 1].number < result[i].number }
  }

  // The harm to avoid is weights that are left out, or counted for a head that they weren't under.
  claim if succeeds {
    every line in lines {
      line == Line { heading: "", weights: "" } or any head in result { is_read_from(head, line) }
    }
  }

  claim if succeeds {
    every head in result {
      any line in lines { is_read_from(head, line) }
    }
  }

  var heads = List<HeadEntry>()
  for index, line in lines {
    invariant every head in heads {
      any earlier in 0..index { is_read_from(head, lines[earlier]) }
    }

    invariant every earlier in 0..index {
      lines[earlier] == Line { heading: "", weights: "" }
        or any head in heads { is_read_from(head, lines[earlier]) }
    }

    invariant every later in 0..heads.size {
      every earlier in 0..later { heads[earlier].number != heads[later].number }
    }

    if line.heading.is_empty() {
      if line.weights.is_empty() { continue }
      fail Refusal.no_heading(index + 1)
    }

    number = head_named_by(line.heading) else fail Refusal.not_a_head(index + 1, line.heading)
    if heads.any(head => head.number == number) {
      fail Refusal.repeated_head(index + 1, line.heading)
    }

    heads.push(HeadEntry { number, weights: line.weights })
  }

  heads.sorted_by(head => head.number)
}

// Whether each line that isn't empty names a head, and no two name the same one.
pub spec fn are_named_apart(block: [List<Text>], heading_at: Int?) -> Bool {
  every later, line in block {
    is_blank(line)
      or name_at(line, heading_at) is not none and every earlier in 0..later {
        name_at(block[earlier], heading_at) != name_at(line, heading_at)
      }
  }
}

pub spec fn are_named(lines: [Line]) -> Bool {
  every line in lines {
    line == Line { heading: "", weights: "" } or head_named_by(line.heading) is not none
  }
}

pub spec fn are_distinct(lines: [Line]) -> Bool {
  every later in 0..lines.size {
    every earlier in 0..later {
      head_named_by(lines[later].heading) is none
        or head_named_by(lines[later].heading) != head_named_by(lines[earlier].heading)
    }
  }
}

spec fn is_read_from(head: HeadEntry, line: Line) -> Bool {
  head_named_by(line.heading) == head.number and head.weights == line.weights
}
