import ./head { Curve }
import ./measures { Share, one_percent }

// The heads' averages are 430 and 426, and their standard deviations are 2 and 1.
fn study(limits: List<Limit>) -> Study {
  Study {
    label: 425.0,
    heads: [
      Head { number: 1, weights: [428.0, 430.0, 432.0] },
      Head { number: 2, weights: [425.0, 426.0, 427.0] },
    ],
    min_samples: 3,
    sampled_at: 430.0,
    dial: Dial { lowest: 420.0, step: 0.5, last_step: 40 },
    limits,
    sureness: :best_guess,
  }
}

const one_in_100 = Limit.light(425.0, one_percent)

// At 431 the heads make 0.13% and 2.28% light cans, and at 431.5 they make 0.06% and 0.62%. One
// curve through all six cans would ask for 433.5.
test "the target comes from the heads' own curves" {
  expect study([one_in_100]).advice() == :set_to(23)
}

test "the strictest limit sets the target" {
  expect study([one_in_100, :average(430.0)]).advice() == :set_to(24)
  expect study([:average(425.0), one_in_100]).advice() == :set_to(23)
}

// At 431.5 the first head has 4.01% of its cans over 435, and the second has none.
test "limits that pull opposite ways can leave no setting" {
  expect study([one_in_100, :heavy(435.0, 2 * one_percent)]).advice() == :no_setting
  expect study([one_in_100, :heavy(435.0, 3 * one_percent)]).advice() == :set_to(23)
}

test "both ends of the dial count, and nothing past them" {
  expect study([:average(400.0)]).advice() == :set_to(0)
  expect study([:average(438.0)]).advice() == :set_to(40)
  expect study([:average(438.1)]).advice() == :no_setting
}

test "one unknown head blocks the advice, though the others still have curves" {
  var short = study([one_in_100])
  short.heads.push(Head { number: 7, weights: [440.0, 441.0] })
  expect short.advice() == :weigh_more
  expect short.unknown_heads().map(head => head.number) == [7]
  expect short.known_machine()?.map(curve => curve.number) == [1, 2]
}

test "a machine with no heads gets no advice" {
  expect Study { ..study([one_in_100]), heads: [] }.advice() == :weigh_more
}

test "averages in thirds that add up to exactly the label meet it" {
  heads: List<Head> = [
    Head { number: 1, weights: [430.0, 430.0, 431.0] },
    Head { number: 2, weights: [430.0, 430.0, 429.0] },
  ]
  expect Study { ..study([:average(425.0)]), heads }.advice() == :set_to(10)
}

test "with no scatter at all, a can that weighs just the label isn't light" {
  steady: Machine = [Curve { number: 1, offset: 0.0, scatter: 0.0, cans: 8 }]
  expect lowest_step(steady, [one_in_100, :average(425.0)], study([]).dial, :best_guess) == 10
}

// The area under a bell curve below `weight`, added up in thin strips, with no error function.
fn area_under(mean: F64, scatter: F64, weight: F64) -> F64 {
  start = mean - 8.0 * scatter
  width = (weight.clamp(start, mean + 8.0 * scatter) - start) / 2000.0
  var area = 0.0
  for strip in 0..2000 {
    z = (start + (F64(strip) + 0.5) * width - mean) / scatter
    area += (-z * z / 2.0).exp() / (scatter * 2.5066282746310002) * width
  }

  area
}

fn light_at(curves: [Curve], setting: Weight) -> F64 {
  curves.sum(curve => area_under(F64(setting + curve.offset), curve.scatter, 425.0))
    / F64(curves.size)
}

test "the target agrees with a slow model" (first: (i8, u8), others: List<(i8, u8)>, tenths: u8) {
  var curves = List<Curve>()
  for number, (offset, scatter) in List.filled(1, first) + others {
    curves.push(Curve {
      number,
      offset: Weight.units(Int(offset) * 100_000),
      scatter: 0.2 + F64(scatter) / 50.0,
      cans: 8,
    })
  }

  dial = Dial { lowest: 380.0, step: 0.5, last_step: 200 }
  allowed = Int(tenths) + 1
  steps = lowest_step(curves, [:light(425.0, allowed * one_percent / 10)], dial, :best_guess)
    else panic("the dial is wide enough")
  expect light_at(curves, dial.setting(steps)) <= F64(allowed) / 1000.0 + 1e-5
  expect light_at(curves, dial.setting(steps - 1)) > F64(allowed) / 1000.0 - 1e-5
}

// The machine's cautious share, by the formulas in README.md under "How sure". `side` is 1 for the
// share under `weight`, and -1 for the share over it.
fn cautious_at(curves: [Curve], setting: Weight, weight: F64, side: F64, k: F64) -> F64 {
  var best_guess = 0.0, squares = 0.0
  for curve in curves {
    (z, n) = (side * (F64(setting + curve.offset) - weight) / curve.scatter, F64(curve.cans))
    share = area_under(z, 1.0, 0.0)
    best_guess += share
    squares += (
      area_under(z - k * (1.0 / n + z * z / (2.0 * n - 2.0)).sqrt(), 1.0, 0.0) - share
    ).powi(2)
  }

  (best_guess + squares.sqrt()) / F64(curves.size)
}

// Each head has an offset, a scatter and a count of cans.
type Drawn = List<(i8, u8, u8)> where 1 <= it.size <= 6

fn machine_of(heads: Drawn) -> Machine {
  List.filled_by(heads.size, i => Curve {
    number: i + 1,
    offset: Weight.units(Int(heads[i].0) * 20_000),
    scatter: 0.05 + F64(heads[i].1) / 100.0,
    cans: 3 + Int(heads[i].2) % 30,
  })
}

test "a cautious band agrees with a slow model" (heads: Drawn, tenths: u8) {
  (sureness, k) = each((Sureness.ninety, 1.282), (Sureness.ninety_five, 1.645))
  (machine, dial) = (machine_of(heads), Dial { lowest: 300.0, step: 1.0, last_step: 250 })
  (allowed, fraction) = ((Int(tenths) + 1) * one_percent / 10, (F64(tenths) + 1.0) / 1000.0)
  (first, _) = steps_meeting(machine, [:light(425.0, allowed)], dial, sureness)
    else panic("the dial is wide enough")
  expect cautious_at(machine, dial.setting(first), 425.0, 1.0, k) <= fraction + 1e-5
  expect cautious_at(machine, dial.setting(first - 1), 425.0, 1.0, k) > fraction - 1e-5

  (_, last) = steps_meeting(machine, [:heavy(425.0, allowed)], dial, sureness)
    else panic("the dial is wide enough")
  expect cautious_at(machine, dial.setting(last), 425.0, -1.0, k) <= fraction + 1e-5
  expect cautious_at(machine, dial.setting(last + 1), 425.0, -1.0, k) > fraction - 1e-5
}

// Any share may be allowed, so this also judges heads whose average is on the bad side.
test "being surer never passes a setting that a less sure choice fails" (
  heads: Drawn,
  allowed: Share,
) {
  (machine, dial) = (machine_of(heads), study([]).dial)
  for limit in [
    Limit.average(430.0),
    :light(430.0, allowed),
    :light_from_one_head(430.0, allowed),
    :very_light(425.0, allowed),
    :heavy(430.0, allowed),
  ] {
    for steps in 0..=dial.last_step {
      is_met = Sureness.all.map(sureness => limit.is_met(machine, dial.setting(steps), sureness))
      expect is_met == is_met.sorted().reversed()
    }
  }
}

// The claims about this suppose that the heads' tails fall. Here they're real ones.
test "the limits are met in one stretch of the dial, too light below it and overfull above" (
  heads: [(i8, u8); 3],
  cans: [u8; 3],
  allowed: [u8; 4],
  room: u8,
) {
  machine: Machine = List.filled_by(3, i => Curve {
    number: i + 1,
    offset: Weight.units(Int(heads[i].0) * 20_000),
    scatter: F64(heads[i].1) / 100.0,
    cans: 3 + Int(cans[i]),
  })

  shares = allowed.map(tenths => (Int(tenths) + 1) * one_percent / 10)
  (dial, overfull) = (study([]).dial, Limit.heavy(Weight(426 + Int(room) % 20), shares[3]))
  others: List<Limit> = [
    :average(425.0),
    :light(425.0, shares[0]),
    :light_from_one_head(425.0, shares[1]),
    :very_light(422.0, shares[2]),
  ]

  limits = others + [overfull]
  (band, from) =
    (steps_meeting(machine, limits, dial, :best_guess), heavy_enough_step(machine, limits, dial))
  sureness = each(Sureness.ninety, :ninety_five)
  surer_band = steps_meeting(machine, limits, dial, sureness)
  for steps in 0..=dial.last_step {
    setting = dial.setting(steps)
    expect meets_all(machine, limits, setting, :best_guess)
      == (band is some((first, last)) and first <= steps <= last)
    is_from_there_up = from is some(lowest) and steps >= lowest
    expect meets_all(machine, others, setting, :best_guess) == is_from_there_up
    expect meets_all(machine, limits, setting, sureness)
      == (surer_band is some((first, last)) and first <= steps <= last)
    if band is none and is_from_there_up {
      expect not overfull.is_met(machine, setting, :best_guess)
    }
  }
}
