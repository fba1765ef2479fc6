// The limits that a quality lead can enter, and whether a setting of the dial meets them. Every
// head is taken to fill the same number of cans.
import ./head { Curve }
import ./measures { Share, Weight }
import ./sureness { Sureness, combined }

pub type Machine = List<Curve> where not it.is_empty()

pub type Limit =
  | average(label: Weight)
  | light(label: Weight, allowed: Share)
  | light_from_one_head(label: Weight, allowed: Share)
  | very_light(floor: Weight, allowed: Share)
  | heavy(ceiling: Weight, allowed: Share)

// Each head's share is worked out from its own curve, and only then are they combined. One curve
// through all the cans would hide a light head among the good ones.
pub fn share_under(machine: Machine, weight: Weight, setting: Weight) -> Share {
  spec total = machine.sum(curve => curve.share_under(weight, setting))
  claim (result - 1) * machine.size < total <= result * machine.size

  machine.sum(curve => curve.share_under(weight, setting)).ceil_div(machine.size)
}

pub fn share_over(machine: Machine, weight: Weight, setting: Weight) -> Share {
  spec total = machine.sum(curve => curve.share_over(weight, setting))
  claim (result - 1) * machine.size < total <= result * machine.size

  machine.sum(curve => curve.share_over(weight, setting)).ceil_div(machine.size)
}

// Rounds down, so that it's at least the label only if the heads' averages really are.
pub fn average_can(machine: Machine, setting: Weight) -> Weight {
  spec total = machine.sum(curve => curve.offset.units)
  spec offset = result.units - setting.units
  claim offset * machine.size <= total < (offset + 1) * machine.size

  setting + Weight.units(machine.sum(curve => curve.offset.units).floor_div(machine.size))
}

pub fn cautious_under(
  machine: Machine,
  weight: Weight,
  setting: Weight,
  sureness: Sureness,
) -> Share {
  if sureness == :best_guess { return share_under(machine, weight, setting) }
  combined(machine.map(curve => curve.estimate_under(weight, setting, sureness)))
}

pub fn cautious_over(
  machine: Machine,
  weight: Weight,
  setting: Weight,
  sureness: Sureness,
) -> Share {
  if sureness == :best_guess { return share_over(machine, weight, setting) }
  combined(machine.map(curve => curve.estimate_over(weight, setting, sureness)))
}

pub fn cautious_average(machine: Machine, setting: Weight, sureness: Sureness) -> Weight {
  if sureness == :best_guess { return average_can(machine, setting) }
  margin = (standard_error(machine).units * sureness.k).ceil_div(1000)
  average_can(machine, setting) - Weight.units(margin)
}

// How far luck in sampling typically moves the average can.
fn standard_error(machine: Machine) -> Weight {
  variance = machine.sum(curve => curve.scatter.powi(2) / F64(curve.cans))
  Weight.from_float(variance.sqrt() / F64(machine.size), :ceiling) else panic("a scatter is small")
}

pub fn Limit.is_met(self, machine: Machine, setting: Weight, sureness: Sureness) -> Bool {
  // This says it in totals over the heads, so no rounding can let a limit slip or refuse a tie.
  claim sureness != :best_guess
    or result == match self {
      :average(label) =>
        machine.sum(curve => curve.offset.units) >= (label.units - setting.units) * machine.size
      :light(weight, allowed) | :very_light(weight, allowed) =>
        machine.sum(curve => curve.share_under(weight, setting)) <= allowed * machine.size
      :light_from_one_head(label, allowed) => every curve in machine {
        curve.share_under(label, setting) <= allowed
      }
      :heavy(ceiling, allowed) =>
        machine.sum(curve => curve.share_over(ceiling, setting)) <= allowed * machine.size
    }

  match self {
    :average(label) => cautious_average(machine, setting, sureness) >= label
    :light(label, allowed) => cautious_under(machine, label, setting, sureness) <= allowed
    :light_from_one_head(label, allowed) =>
      machine.all(curve => curve.estimate_under(label, setting, sureness).cautious <= allowed)
    :very_light(floor, allowed) => cautious_under(machine, floor, setting, sureness) <= allowed
    :heavy(ceiling, allowed) => cautious_over(machine, ceiling, setting, sureness) <= allowed
  }
}

pub spec fn has_falling_tails(machine: Machine) -> Bool {
  every curve in machine { curve.has_falling_tail() }
}

// As the dial turns up, a limit on overfull cans only gets harder, and any other only gets easier.
pub proof fn moves_one_way(
  limit: Limit,
  machine: Machine,
  lower: Weight,
  higher: Weight,
  sureness: Sureness,
) {
  require has_falling_tails(machine), lower <= higher

  claim if limit is :heavy(_, _) and limit.is_met(machine, higher, sureness) {
    limit.is_met(machine, lower, sureness)
  }

  claim if limit is not :heavy(_, _) and limit.is_met(machine, lower, sureness) {
    limit.is_met(machine, higher, sureness)
  }
}

pub fn meets_all(machine: Machine, limits: [Limit], setting: Weight, sureness: Sureness) -> Bool {
  claim result == every limit in limits { limit.is_met(machine, setting, sureness) }

  limits.all(limit => limit.is_met(machine, setting, sureness))
}

// So the settings that meet the limits have no gaps between them.
pub proof fn met_between(
  machine: Machine,
  limits: [Limit],
  low: Weight,
  middle: Weight,
  high: Weight,
  sureness: Sureness,
) {
  require has_falling_tails(machine), low <= middle <= high
  require meets_all(machine, limits, low, sureness), meets_all(machine, limits, high, sureness)

  claim meets_all(machine, limits, middle, sureness)

  prove every limit in limits { limit.is_met(machine, middle, sureness) } by {
    moves_one_way(limit, machine, low, middle, sureness)
    moves_one_way(limit, machine, middle, high, sureness)
  }
}

pub fn largest_share_under(
  machine: Machine,
  weight: Weight,
  setting: Weight,
  sureness: Sureness,
) -> Share {
  claim every curve in machine {
    curve.estimate_under(weight, setting, sureness).cautious <= result
  }

  claim any curve in machine {
    curve.estimate_under(weight, setting, sureness).cautious == result
  }

  machine.map(curve => curve.estimate_under(weight, setting, sureness).cautious).max()
    else panic("a machine has a head")
}
