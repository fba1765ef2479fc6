import ./measures { one_percent }

test "a curve has its samples' average and their standard deviation, with n - 1" {
  curve = Head { number: 3, weights: [428.0, 430.0, 432.0] }.curve(431.0)
  expect curve == Curve { number: 3, offset: -1.0, scatter: 2.0, cans: 3 }
  expect curve.mean(440.0) == 439.0
}

test "the tails match a printed table of the normal distribution" {
  curve = Curve { number: 1, offset: 0.0, scatter: 2.0, cans: 8 }
  expect curve.share_under(430.0, 430.0) == 50 * one_percent
  expect curve.share_under(428.0, 430.0) == 158_655_254
  expect curve.share_under(426.0, 430.0) == 22_750_132
  expect curve.share_under(422.0, 430.0) == 31_672
  expect curve.share_under(432.0, 430.0) == 841_344_747
  expect curve.share_over(434.0, 430.0) == 22_750_132
}

test "with no scatter, a can that weighs just the limit is on neither side of it" {
  curve = Head { number: 1, weights: [425.1, 425.1, 425.1] }.curve(425.0)
  expect curve.scatter == 0.0
  expect curve.share_under(425.1, 425.0) == 0 and curve.share_over(425.1, 425.0) == 0
  expect curve.share_under(425.2, 425.0) == all_cans
  expect curve.share_over(425.0, 425.0) == all_cans
}

test "a head is known once it has enough weights and no typos" {
  head = Head { number: 1, weights: [1.0, 2.0, 3.0, 4.0] }
  expect head.is_known(4) and not head.is_known(5)
  expect not Head { ..head, typos: ["43l"] }.is_known(4)
}

test "turning the dial up never makes more light cans" (setting: u16, turn: u8, scatter: u8) {
  curve = Curve { number: 1, offset: -2.5, scatter: F64(scatter) / 7.0, cans: 8 }
  (lower, higher) = (Weight(Int(setting) % 500), Weight(Int(setting) % 500 + turn))
  expect curve.share_under(425.0, higher) <= curve.share_under(425.0, lower)
}

// From a millionth up to 100,000, which is wider than any weights on a sheet can scatter.
data Scatter { digits: Int, power: Int } where 100 <= digits <= 1000 and -8 <= power <= 2

// This tries `has_falling_tail`. Only rounding could make a tail rise, so it looks a millionth at a
// time, around the margin where it crosses a share.
test "a tail never rises as the margin widens" (drawn: Scatter, share: Share) {
  scatter = F64(drawn.digits) * 10.0.powi(drawn.power)
  var narrow = -10_000_000_000_000, wide = 10_000_000_000_000
  while wide - narrow > 1 {
    middle = (narrow + wide) / 2
    if tail(Weight.units(middle), scatter) > share { narrow = middle } else { wide = middle }
  }

  for margin in wide - 50..wide + 50 {
    expect tail(Weight.units(margin + 1), scatter) <= tail(Weight.units(margin), scatter)
  }
}

test "a tail falls all the way from every can to none" {
  scatter = each(0.0, 0.003, 2.0, 70_711.0)
  stride = max((scatter * 1000.0).to_int_clamped(0, 100_000_000), 1)
  shares = List.filled_by(80_001, i => tail(Weight.units((i - 40_000) * stride), scatter))
  expect shares.first() == all_cans and shares.last() == 0
  expect shares == shares.sorted().reversed()
}

// The same for the cautious tails, which are flattest when there are few cans.
test "a cautious tail never rises as the margin widens, or falls as the choice gets surer" (
  drawn: Scatter,
  share: Share,
  more_cans: u16,
) {
  scatter = F64(drawn.digits) * 10.0.powi(drawn.power)
  curve = Curve { number: 1, offset: 0.0, scatter, cans: 3 + each(0, Int(more_cans)) }
  sureness = each(Sureness.ninety, :ninety_five)
  var narrow = -10_000_000_000_000, wide = 10_000_000_000_000
  while wide - narrow > 1 {
    middle = (narrow + wide) / 2
    if cautious(curve, middle, sureness) > share { narrow = middle } else { wide = middle }
  }

  for margin in wide - 50..wide + 50 {
    expect cautious(curve, margin + 1, sureness) <= cautious(curve, margin, sureness)
    shares = Sureness.all.map(choice => cautious(curve, margin, choice))
    expect shares == shares.sorted()
  }
}

fn cautious(curve: Curve, millionths: Int, sureness: Sureness) -> Share {
  curve.estimate(Weight.units(millionths), sureness).cautious
}

test "a cautious tail falls all the way from every can to none" {
  curve = Curve { number: 1, offset: 0.0, scatter: 2.0, cans: each(3, 4, 1000) }
  sureness = each(Sureness.ninety, :ninety_five)
  shares = List.filled_by(50_001, i => cautious(curve, (i - 25_000) * 20_000, sureness))
  expect shares.first() == all_cans and shares.last() == 0
  expect shares == shares.sorted().reversed()
}

// Weights from a millionth to 100,000, of which some are a millionth heavier than the rest.
type Millionths = Int where 1 <= it < 100_000_000_000
type AreHeavier = List<Bool> where 3 <= it.size <= 8

// The claims stop at the weights, since the prover can't follow a square root.
test "a head with enough weights is known just when its curve has some scatter" (
  least: Millionths,
  are_heavier: AreHeavier,
) {
  weights = are_heavier.map(is_heavier => Weight.units(if is_heavier { least + 1 } else { least }))
  head = Head { number: 1, weights }
  expect head.is_known(3) == (head.curve(430.0).scatter > 0.0)
}

// These were worked out separately, with Python's erfc.
test "a head's cautious share is the tail beyond z, less k standard errors" {
  for (z, cans, shares) in [
    (2, 8, [22_750_132, 119_317_647, 172_133_226]),
    (0, 4, [500_000_000, 739_238_659, 794_603_807]),
    (-1, 5, [841_344_747, 958_260_958, 973_675_838]),
    (3, 3, [1_349_899, 173_743_901, 360_908_145]),
  ] {
    curve = Curve { number: 1, offset: 0.0, scatter: 2.0, cans }
    for i, sureness in Sureness.all {
      expected = Estimate { best: shares[0], cautious: shares[i] }
      expect curve.estimate_under(Weight(430 - 2 * z), 430.0, sureness) == expected
      expect curve.estimate_over(Weight(430 + 2 * z), 430.0, sureness) == expected
    }
  }
}
