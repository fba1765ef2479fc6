import ./head { Curve }
import ./measures { Weight }

fn machine_of(heads: [(Int, F64)]) -> Machine {
  List.filled_by(heads.size, i => Curve {
    number: i + 1,
    offset: Weight(heads[i].0),
    scatter: heads[i].1,
    cans: 8,
  })
}

test "differences between heads are kept apart from the scatter within them" {
  expect Spread.of(machine_of([(4, 0.0), (-2, 0.0)])) == Spread { between: 3.0, within: 0.0 }
  expect Spread.of(machine_of([(4, 1.0), (4, 7.0)])) == Spread { between: 0.0, within: 5.0 }

  both = Spread.of(machine_of([(4, 4.0), (-2, 4.0)]))
  expect both.total() == 5.0 and both.percent_between() == 36
}

// That's less than a thousand cans have, when one of them is a millionth heavier than the rest.
test "the least scatter that a known head can have is still split" {
  expect Spread.of(machine_of([(4, 1e-8), (4, 1e-8)])).percent_between() == 0
}

test "luck shrinks as more cans are weighed, and one head has none" {
  spread = Spread { between: 0.0, within: 4.0 }
  expect spread.between_by_luck([8, 8]) == 1.0
  expect spread.between_by_luck([32, 32]) == 0.5
  expect spread.between_by_luck([8]) == 0.0
}
