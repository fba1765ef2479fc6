import ../rules/head { Curve }
import ../rules/measures { Share }

type Percent = Decimal(7)
type Millionths = Int where -8_000_000 <= it <= 8_000_000

test "the figure beside a limit is within it just when the limit is met" (offset: Millionths) {
  machine: Machine = [Curve { number: 1, offset: Weight.units(offset), scatter: 2.0, cans: 8 }]
  slack = each(-1, 0, 1, 5000)

  label = limits.average_can(machine, 425.0) - Weight.units(slack)
  average = Weight.read(measure(:average(label), machine, 425.0, :grams).replace(" g", ""))
  expect average is some(shown) and (shown >= label) == (slack >= 0)

  under: Share = limits.share_under(machine, 425.0, 425.0) + slack
  over: Share = limits.share_over(machine, 425.0, 425.0) + slack
  for (limit, allowed) in [
    (Limit.light(425.0, under), under),
    (Limit.very_light(425.0, under), under),
    (Limit.light_from_one_head(425.0, under), under),
    (Limit.heavy(425.0, over), over),
  ] {
    percent = Percent.read(measure(limit, machine, 425.0, :grams).replace("%", ""))
    expect percent is some(shown)
      and (shown.units <= allowed) == limit.is_met(machine, 425.0, :best_guess)
  }
}
