// The limits that a quality lead can enter, and whether a setting of the dial meets them. Every
// head is taken to fill the same number of cans.
import ./head { Curve, estimates_follow_the_dial }
import ./measures { Share, Weight }
import ./sureness { Sureness, combined, is_within, stays_within }

pub type Machine = List<Curve> where not it.is_empty()

pub type Limit =
  | average(label: Weight)
  | light(label: Weight, allowed: Share)
  | light_from_one_head(label: Weight, allowed: Share)
  | very_light(floor: Weight, allowed: Share)
  | heavy(ceiling: Weight, allowed: Share)

// Each head's share is worked out from its own curve, and only then are they combined. One curve
// through all the cans would hide a light head among the good ones.
pub fn share_under(machine: Machine, weight: Weight, setting: Weight) -> Share {
  spec total = machine.sum(curve => curve.share_under(weight, setting))
  claim (result - 1) * machine.size < total <= result * machine.size

  machine.sum(curve => curve.share_under(weight, setting)).ceil_div(machine.size)
}

pub fn share_over(machine: Machine, weight: Weight, setting: Weight) -> Share {
  spec total = machine.sum(curve => curve.share_over(weight, setting))
  claim (result - 1) * machine.size < total <= result * machine.size

  machine.sum(curve => curve.share_over(weight, setting)).ceil_div(machine.size)
}

// Rounds down, so that it's at least the label only if the heads' averages really are.
pub fn average_can(machine: Machine, setting: Weight) -> Weight {
  spec total = machine.sum(curve => curve.offset.units)
  spec offset = result.units - setting.units
  claim offset * machine.size <= total < (offset + 1) * machine.size

  setting + Weight.units(machine.sum(curve => curve.offset.units).floor_div(machine.size))
}

// The cautious figures are the ones that decide. At Best guess they're the same as those above.
pub fn cautious_under(
  machine: Machine,
  weight: Weight,
  setting: Weight,
  sureness: Sureness,
) -> Share {
  claim every allowed: Share {
    (result <= allowed)
      == is_within(machine.map(curve => curve.estimate_under(weight, setting, sureness)), allowed)
  }

  if sureness == :best_guess { return share_under(machine, weight, setting) }
  combined(machine.map(curve => curve.estimate_under(weight, setting, sureness)))
}

pub fn cautious_over(
  machine: Machine,
  weight: Weight,
  setting: Weight,
  sureness: Sureness,
) -> Share {
  claim every allowed: Share {
    (result <= allowed)
      == is_within(machine.map(curve => curve.estimate_over(weight, setting, sureness)), allowed)
  }

  if sureness == :best_guess { return share_over(machine, weight, setting) }
  combined(machine.map(curve => curve.estimate_over(weight, setting, sureness)))
}

pub fn cautious_average(machine: Machine, setting: Weight, sureness: Sureness) -> Weight {
  if sureness == :best_guess { return average_can(machine, setting) }
  margin = (standard_error(machine).units * sureness.k).ceil_div(1000)
  average_can(machine, setting) - Weight.units(margin)
}

// How far luck in sampling typically moves the average can.
fn standard_error(machine: Machine) -> Weight {
  claim result >= 0

  variance = machine.sum(curve => curve.scatter.powi(2) / F64(curve.cans))
  Weight.from_float(variance.sqrt() / F64(machine.size), :ceiling) else panic("a scatter is small")
}

// What it is to meet a limit as surely as was asked.
spec fn Limit.holds(self, machine: Machine, setting: Weight, sureness: Sureness) -> Bool {
  opaque

  match self {
    :average(label) => (average_can(machine, setting).units - label.units) * 1000
      >= if sureness == :best_guess { 0 } else { sureness.k * standard_error(machine).units }
    :light(weight, allowed) | :very_light(weight, allowed) =>
      is_within(machine.map(curve => curve.estimate_under(weight, setting, sureness)), allowed)
    :light_from_one_head(label, allowed) => every curve in machine {
      curve.estimate_under(label, setting, sureness).cautious <= allowed
    }
    :heavy(ceiling, allowed) =>
      is_within(machine.map(curve => curve.estimate_over(ceiling, setting, sureness)), allowed)
  }
}

pub fn Limit.is_met(self, machine: Machine, setting: Weight, sureness: Sureness) -> Bool {
  // This says it in totals over the heads, so no rounding can hide a breach or refuse a tie.
  claim sureness != :best_guess
    or result == match self {
      :average(label) =>
        machine.sum(curve => curve.offset.units) >= (label.units - setting.units) * machine.size
      :light(weight, allowed) | :very_light(weight, allowed) =>
        machine.sum(curve => curve.share_under(weight, setting)) <= allowed * machine.size
      :light_from_one_head(label, allowed) => every curve in machine {
        curve.share_under(label, setting) <= allowed
      }
      :heavy(ceiling, allowed) =>
        machine.sum(curve => curve.share_over(ceiling, setting)) <= allowed * machine.size
    }

  // With a margin, it's the same with the heads' luck allowed for.
  claim result == @holds(machine, setting, sureness)

  match self {
    :average(label) => cautious_average(machine, setting, sureness) >= label
    :light(label, allowed) => cautious_under(machine, label, setting, sureness) <= allowed
    :light_from_one_head(label, allowed) =>
      machine.all(curve => curve.estimate_under(label, setting, sureness).cautious <= allowed)
    :very_light(floor, allowed) => cautious_under(machine, floor, setting, sureness) <= allowed
    :heavy(ceiling, allowed) => cautious_over(machine, ceiling, setting, sureness) <= allowed
  }
}

pub spec fn has_falling_tails(machine: Machine, sureness: Sureness) -> Bool {
  every curve in machine { curve.has_falling_tail(sureness) }
}

// Whether `setting` is at least as far as `from` in the direction that helps a limit.
spec fn is_as_safe(limit: Limit, setting: Weight, from: Weight) -> Bool {
  if limit is :heavy(_, _) { setting <= from } else { setting >= from }
}

// A limit that's met is still met at a setting that's as safe, or for a less sure choice.
proof fn stays_met(
  limit: Limit,
  machine: Machine,
  from: Weight,
  more: Sureness,
  to: Weight,
  less: Sureness,
) {
  require has_falling_tails(machine, more), less.k <= more.k
  require is_as_safe(limit, to, from), limit.is_met(machine, from, more)

  claim if limit.is_met(machine, to, less) returns is_met { is_met }

  if limit.is_met(machine, to, less) returns _ {
    match limit {
      :light(weight, allowed) | :very_light(weight, allowed) => {
        spec better = machine.map(curve => curve.estimate_under(weight, to, less))
        spec worse = machine.map(curve => curve.estimate_under(weight, from, more))
        prove every i in 0..machine.size { better[i].is_no_worse_than(worse[i]) } by {
          // These steps, and those like them below, only make the search shorter.
          prove better[i] == machine[i].estimate_under(weight, to, less)
          prove worse[i] == machine[i].estimate_under(weight, from, more)
          estimates_follow_the_dial(machine[i], weight, from, more, to, less)
        }

        stays_within(better, worse, allowed)
      }
      :heavy(ceiling, allowed) => {
        spec better = machine.map(curve => curve.estimate_over(ceiling, to, less))
        spec worse = machine.map(curve => curve.estimate_over(ceiling, from, more))
        prove every i in 0..machine.size { better[i].is_no_worse_than(worse[i]) } by {
          prove better[i] == machine[i].estimate_over(ceiling, to, less)
          prove worse[i] == machine[i].estimate_over(ceiling, from, more)
          estimates_follow_the_dial(machine[i], ceiling, from, more, to, less)
        }

        stays_within(better, worse, allowed)
      }
      :light_from_one_head(label, allowed) => {
        prove every curve in machine {
          curve.estimate_under(label, to, less).cautious <= allowed
        } by {
          estimates_follow_the_dial(curve, label, from, more, to, less)
        }
      }
      :average(_) => {}
    }
  }
}

// As the dial turns up, a limit on overfull cans only gets harder, and any other only gets easier.
pub proof fn moves_one_way(
  limit: Limit,
  machine: Machine,
  lower: Weight,
  higher: Weight,
  sureness: Sureness,
) {
  require has_falling_tails(machine, sureness), lower <= higher

  claim if limit is :heavy(_, _) and limit.is_met(machine, higher, sureness) returns true {
    if limit.is_met(machine, lower, sureness) returns is_met { is_met }
  }

  claim if limit is not :heavy(_, _) and limit.is_met(machine, lower, sureness) returns true {
    if limit.is_met(machine, higher, sureness) returns is_met { is_met }
  }

  (from, to) = if limit is :heavy(_, _) { (higher, lower) } else { (lower, higher) }
  if limit.is_met(machine, from, sureness) returns true {
    stays_met(limit, machine, from, sureness, to, sureness)
  }
}

pub fn meets_all(machine: Machine, limits: [Limit], setting: Weight, sureness: Sureness) -> Bool {
  claim result == every limit in limits { limit.is_met(machine, setting, sureness) }

  limits.all(limit => limit.is_met(machine, setting, sureness))
}

// So the settings that meet the limits have no gaps between them.
pub proof fn met_between(
  machine: Machine,
  limits: [Limit],
  low: Weight,
  middle: Weight,
  high: Weight,
  sureness: Sureness,
) {
  require has_falling_tails(machine, sureness), low <= middle <= high
  require meets_all(machine, limits, low, sureness), meets_all(machine, limits, high, sureness)

  claim if meets_all(machine, limits, middle, sureness) returns is_met { is_met }

  prove every limit in limits {
    if limit.is_met(machine, middle, sureness) returns is_met { is_met }
  } by {
    moves_one_way(limit, machine, low, middle, sureness)
    moves_one_way(limit, machine, middle, high, sureness)  // For the limit on overfull cans.
  }
}

// Asking to be surer never passes a setting that a less sure choice fails.
pub proof fn surer_is_stricter(
  machine: Machine,
  limits: [Limit],
  setting: Weight,
  less: Sureness,
  more: Sureness,
) {
  require has_falling_tails(machine, more), less.k < more.k
  require meets_all(machine, limits, setting, more)

  claim if meets_all(machine, limits, setting, less) returns is_met { is_met }

  prove every limit in limits {
    if limit.is_met(machine, setting, less) returns is_met { is_met }
  } by {
    stays_met(limit, machine, setting, more, setting, less)
  }
}

pub fn largest_share_under(
  machine: Machine,
  weight: Weight,
  setting: Weight,
  sureness: Sureness,
) -> Share {
  claim every curve in machine {
    curve.estimate_under(weight, setting, sureness).cautious <= result
  }

  claim any curve in machine {
    curve.estimate_under(weight, setting, sureness).cautious == result
  }

  machine.map(curve => curve.estimate_under(weight, setting, sureness).cautious).max()
    else panic("a machine has a head")
}
