import ./measures { one_percent }

// At 431, the first head is three standard deviations above 425, and the second is just one.
fn uneven() -> Machine {
  [
    Curve { number: 1, offset: 0.0, scatter: 2.0, cans: 8 },
    Curve { number: 2, offset: -5.0, scatter: 1.0, cans: 8 },
  ]
}

test "the machine's share is the average of its heads' shares" {
  expect share_under(uneven(), 425.0, 431.0) == (1_349_899 + 158_655_254) / 2 + 1
  expect share_over(uneven(), 435.0, 431.0) == (22_750_132 + 1) / 2 + 1
  expect average_can(uneven(), 431.0) == 428.5
}

test "each kind of limit is met on one side of its line only" {
  is_met = [
    Limit.average(428.5),
    :light(425.0, 9 * one_percent),
    :light_from_one_head(425.0, 16 * one_percent),
    :very_light(424.0, 2 * one_percent),
    :heavy(435.0, 2 * one_percent),
  ]
  is_broken = [
    Limit.average(428.501),
    :light(425.0, 8 * one_percent),
    :light_from_one_head(425.0, 15 * one_percent),
    :very_light(424.0, one_percent),
    :heavy(435.0, one_percent),
  ]

  expect meets_all(uneven(), is_met, 431.0, :best_guess)
  for limit in is_broken {
    expect not meets_all(uneven(), [is_met[0], limit], 431.0, :best_guess)
  }
}

test "a share that's exactly what's allowed meets the limit" {
  machine: Machine = [Curve { number: 1, offset: 0.0, scatter: 2.0, cans: 8 }]
  expect Limit.light(425.0, 50 * one_percent).is_met(machine, 425.0, :best_guess)
  expect not Limit.light(425.0, 50 * one_percent - 1).is_met(machine, 425.0, :best_guess)
}

// The shares are Python's, with each head's rounded up first. The average's standard error is
// √(4/8 + 1/8) ÷ 2, or 0.395285.
test "the cautious figures allow for each head's luck" {
  expect cautious_under(uneven(), 425.0, 431.0, :ninety) == 168_336_904
  expect cautious_over(uneven(), 435.0, 431.0, :ninety_five) == 86_066_614
  expect Sureness.all.map(sureness => cautious_average(uneven(), 431.0, sureness))
    == [428.5, 427.993244, 427.849756]
}
