// All that the quality lead has entered, kept as she typed it, so a half-filled sheet can be saved.
import json { Json }
import ./cost { Unit }
import ./sureness { Sureness }

pub table Field | title: Str {
  label         | "Label weight"
  light_share   | "Light cans allowed"
  head_share    | "Light cans from one head"
  floor         | "Very light is under"
  floor_share   | "Very light cans allowed"
  ceiling       | "Overfull is over"
  ceiling_share | "Overfull cans allowed"
  sampled_at    | "Setting when sampled"
  step          | "One step"
  lowest        | "Lowest mark"
  highest       | "Highest mark"
  min_samples   | "Fewest samples per head"
  cans_a_year   | "Cans a year"
  price         | "Cost of vegetables"
}

pub table Currency | symbol: Str {
  dollars          | "$"
  euros            | "€"
  pounds           | "£"
}

pub data HeadEntry { key number: Int, weights: Text = "" }

pub data Sheet {
  product: Text = "",
  unit: Unit = :grams,
  currency: Currency = :dollars,
  needs_average: Bool = true,
  sureness: Sureness = :best_guess,
  entries: Map<Field, Text> = Map(),
  heads: List<HeadEntry> = [],
}

pub Sheet is Json

pub fn Sheet.entry(self, field: Field) -> Text { @entries.get(field) else "" }

// Heads keep the numbers that are on the machine, so a new one fills the first gap.
pub fn Sheet.free_number(self) -> Int {
  claim result >= 1 and every head in @heads { head.number != result }

  var number = 1
  while @heads.any(head => head.number == number) { number += 1 }
  number
}

pub fn Sheet.add_head(edit self) {
  @heads.push(HeadEntry { number: @free_number() })
  @heads.sort_by(head => head.number)
}

pub fn Sheet.set_weights(edit self, number: Int, weights: Str) {
  // What's typed for one head never reaches another.
  claim @heads.size == (old @heads).size and every i, head in old @heads {
    @heads[i] == if head.number == number { HeadEntry { number, weights } } else { head }
  }

  for edit head in @heads {
    if head.number == number { head.weights = weights }
  }
}

pub fn numbered_heads(weights: [Text]) -> List<HeadEntry> {
  List.filled_by(weights.size, index => HeadEntry { number: index + 1, weights: weights[index] })
}

pub fn Sheet.blank() -> Sheet {
  var sheet = Sheet { heads: numbered_heads(["", "", "", ""]) }
  sheet.entries[:min_samples] = "5"
  sheet
}

// A six-head filler whose fourth head runs light and wide.
pub fn Sheet.example() -> Sheet {
  entries: List<(Field, Text)> = [
    (:label, "425"),
    (:light_share, "2"),
    (:floor, "418"),
    (:floor_share, "0.01"),
    (:ceiling, "446"),
    (:ceiling_share, "0.1"),
    (:sampled_at, "437"),
    (:step, "0.5"),
    (:lowest, "420"),
    (:highest, "445"),
    (:min_samples, "5"),
    (:cans_a_year, "12,000,000"),
    (:price, "1.15"),
  ]

  Sheet {
    product: "Example: garden peas",
    entries: Map.of(entries, entry => entry),
    heads: numbered_heads([
      "435.0 438.5 439.8 436.5 434.8 437.5 438.7 440.0",
      "433.5 433.4 437.7 437.2 439.5 438.3 436.0 435.6",
      "442.7 438.1 437.3 436.7 438.7 438.8 438.0 438.5",
      "432.9 434.1 435.3 432.7 426.7 434.2 427.8 431.5",
      "434.8 436.9 435.8 437.2 441.4 436.8 438.0 435.0",
      "438.5 441.6 439.1 440.6 439.7 436.1 441.2 436.8",
    ]),
  }
}

test "a new head takes the first number that's free" {
  var sheet = Sheet.example()
  sheet.heads.retain(head => head.number != 2)
  expect sheet.free_number() == 2
  sheet.add_head()
  sheet.add_head()
  expect sheet.heads.map(head => head.number) == [1, 2, 3, 4, 5, 6, 7]
}
