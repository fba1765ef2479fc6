import ../rules/head { Curve }
import ../rules/measures { Share, all_cans }

type Percent = Decimal(7)
type Millionths = Int where -8_000_000 <= it <= 8_000_000

test "the figure beside a limit is within it just when the limit is met" (offset: Millionths) {
  machine: Machine = [Curve { number: 1, offset: Weight.units(offset), scatter: 2.0, cans: 8 }]
  slack = each(-1, 0, 1, 5000)
  sureness = each(Sureness.best_guess, :ninety, :ninety_five)

  label = limits.cautious_average(machine, 425.0, sureness) - Weight.units(slack)
  average =
    Weight.read(measure(:average(label), machine, 425.0, sureness, :grams).replace(" g", ""))
  expect average is some(shown) and (shown >= label) == (slack >= 0)

  // A cautious share can be so near to all the cans that there's no room for the slack.
  under: Share = min(limits.cautious_under(machine, 425.0, 425.0, sureness) + slack, all_cans)
  over: Share = min(limits.cautious_over(machine, 425.0, 425.0, sureness) + slack, all_cans)
  for (limit, allowed) in [
    (Limit.light(425.0, under), under),
    (Limit.very_light(425.0, under), under),
    (Limit.light_from_one_head(425.0, under), under),
    (Limit.heavy(425.0, over), over),
  ] {
    percent = Percent.read(measure(limit, machine, 425.0, sureness, :grams).replace("%", ""))
    expect percent is some(shown)
      and (shown.units <= allowed) == limit.is_met(machine, 425.0, sureness)
  }
}
