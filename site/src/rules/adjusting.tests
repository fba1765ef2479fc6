import ./measures { one_percent }

const wide_dial = Dial { lowest: 400.0, step: 0.5, last_step: 100 }
const one_in_100 = [Limit.light(425.0, one_percent)]

// Two good heads, and a third as given.
fn machine_with(offset: Weight, scatter: F64) -> Machine {
  [
    Curve { number: 1, offset: 0.0, scatter: 1.0, cans: 8 },
    Curve { number: 2, offset: 1.0, scatter: 1.0, cans: 8 },
    Curve { number: 3, offset, scatter, cans: 8 },
  ]
}

test "recentering moves a head to the others' average, and steadying also narrows it" {
  expect recentered(machine_with(-6.0, 3.0), 2) == machine_with(0.5, 3.0)
  expect recentered_and_steadied(machine_with(-6.0, 3.0), 2) == machine_with(0.5, 1.0)
  expect evened(machine_with(-7.0, 3.0)).map(curve => curve.offset) == [-2.0, -2.0, -2.0]
}

// Scatters of 1 and 7 pool to 5, since it's their squares that are averaged.
test "a head in the middle keeps its number, and takes the others' pooled scatter" {
  machine: Machine = [
    Curve { number: 2, offset: -1.0, scatter: 1.0, cans: 8 },
    Curve { number: 5, offset: 8.0, scatter: 9.0, cans: 8 },
    Curve { number: 9, offset: -0.000001, scatter: 7.0, cans: 8 },
  ]
  expect recentered_and_steadied(machine, 1)
    == [machine[0], Curve { number: 5, offset: -0.500001, scatter: 5.0, cans: 8 }, machine[2]]
}

test "steadying never widens a head" {
  expect recentered_and_steadied(machine_with(-6.0, 0.25), 2) == machine_with(0.5, 0.25)
}

test "a single head has no others to be matched to" {
  alone: Machine = [Curve { number: 1, offset: 2.0, scatter: 1.0, cans: 8 }]
  expect recentered_and_steadied(alone, 0) == alone and recentered(alone, 0) == alone
}

// At 427, the adjusted machine's heads make 2.28%, 0.13% and 0.62% light cans, or 1.01% together.
test "an adjusted machine gets its own target" {
  run = Run.at_target(
    recentered_and_steadied(machine_with(-6.0, 3.0), 2),
    one_in_100,
    wide_dial,
    :best_guess,
  )
  expect run?.setting == 427.5 and run?.average == 428.0
}

test "the worst head may be light, heavy or wide" {
  for machine in [machine_with(-6.0, 1.0), machine_with(9.0, 1.0), machine_with(0.5, 5.0)] {
    expect worst_head(adjust_each(machine, one_in_100, wide_dial, :best_guess)) == 2
  }
}

test "adjusting the worst head can meet limits that no setting met" {
  limits = [one_in_100[0], :heavy(433.0, one_percent)]
  expect Run.at_target(machine_with(-6.0, 1.0), limits, wide_dial, :best_guess) is none
  runs = adjust_each(machine_with(-6.0, 1.0), limits, wide_dial, :best_guess)
  expect runs.map(run => run?.setting) == [none, none, 427.5]
  expect worst_head(runs) == 2
}

test "of two heads that are equally bad, the first is named" {
  run = Run.at_target(machine_with(0.0, 1.0), one_in_100, wide_dial, :best_guess)
  expect worst_head([none, run, run]) == 1
  expect worst_head([none, none]) is none
}

test "on an even machine, no head is worth adjusting" {
  even = evened(machine_with(0.5, 1.0))
  unadjusted = Run.at_target(even, one_in_100, wide_dial, :best_guess)
  expect worth_adjusting(adjust_each(even, one_in_100, wide_dial, :best_guess), unadjusted) is none
}

// The others' 16 cans average 0, and pool to a scatter of 5. So for a head of 9 cans, the lines are
// at a gap of 3 × 5 × √(1/9 + 1/16), or 6.25, and at a scatter of 5 × (1 + 3/√16), or 8.75.
fn differs(offset: Weight, scatter: F64) -> Bool {
  machine: Machine = [
    Curve { number: 1, offset: -2.0, scatter: 1.0, cans: 4 },
    Curve { number: 2, offset, scatter, cans: 9 },
    Curve { number: 3, offset: 2.0, scatter: 7.0, cans: 12 },
  ]
  clearly_differs(machine, 1)
}

test differs {
  6.249, 5.0  => false
  6.251, 5.0  => true
  -6.251, 5.0 => true
  0.0, 8.75   => false
  0.0, 8.751  => true
  6.249, 0.1  => false  // It's the others' scatter that counts, even for a narrow head.
}
