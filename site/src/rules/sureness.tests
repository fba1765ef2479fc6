import ./measures { all_cans }

test "rises of 30 and 40 add 50 to the heads' total, and not 70" {
  expect combined([Estimate { best: 100, cautious: 130 }, Estimate { best: 0, cautious: 40 }]) == 75
}

test "one head's cautious share is the machine's" (best: Share, rise: Share) {
  cautious = min(best + rise, all_cans)
  expect combined([Estimate { best, cautious }]) == cautious
}

test "rounding never hides a rise" {
  expect combined(List.filled(2, Estimate { best: 0, cautious: 0 })) == 0
  expect combined(List.filled(2, Estimate { best: 0, cautious: 1 })) == 1
  expect combined([Estimate { best: 0, cautious: 2 }, Estimate { best: 0, cautious: 1 }]) == 2
}

test "ten thousand of the largest rises don't overflow" {
  expect combined(List.filled(10_000, Estimate { best: 0, cautious: all_cans })) == all_cans / 100
}
