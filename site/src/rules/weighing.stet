// Where weighing more cans would lower the target. These are forecasts, and the target never rests
// on them.
import ./head { Curve }
import ./limits { Machine }
import ./target { Study, lowest_step }

pub const more_cans = 20

pub data HeadForecast { number: Int, steps: Int }

// Each is none unless it would lower the target, or make one possible.
pub data Forecasts { one_head: HeadForecast?, every_head: Int? }

pub fn forecasts(study: Study) -> Forecasts? {
  claim (result is none) == (study.sureness == :best_guess or study.whole_machine() is none)

  claim if result is some(found) and study.whole_machine() is some(machine) {
    is_best_head(found.one_head, machine, step_for(machine, study), study)
      and found.every_head == gain(with_more_from_all(machine), step_for(machine, study), study)
  }

  // The harm to avoid is being sent to weigh cans for a setting that's no lower.
  claim if result is some(found) and study.advice() returns :set_to(target) {
    (if found.one_head is some(head) { head.steps < target })
      and if found.every_head is some(steps) { steps < target }
  }

  if study.sureness == :best_guess { return none }
  machine = try study.whole_machine()
  target = step_for(machine, study)
  Forecasts {
    one_head: best_head(machine, target, study),
    every_head: gain(with_more_from_all(machine), target, study),
  }
}

// The step that more cans would give, if it's below the target or there's no target.
fn gain(with_more: Machine, target: Int?, study: Study) -> Int? {
  spec found = lowest_step(with_more, study.limits, study.dial, study.sureness)
  claim result
    == if found is some(steps) and (if target is some(target_steps) { steps < target_steps }) {
      found
    } else {
      none
    }

  steps = try step_for(with_more, study)
  if target is some(target_steps) and target_steps <= steps { none } else { steps }
}

fn best_head(machine: Machine, target: Int?, study: Study) -> HeadForecast? {
  claim is_best_head(result, machine, target, study)
  claim if result is some(head) and target is some(target_steps) { head.steps < target_steps }

  var best: HeadForecast? = none
  for index, curve in machine {
    steps = gain(with_more_from(machine, index), target, study) else continue
    if best is some(found) and (found.steps, found.number) <= (steps, curve.number) { continue }
    best = HeadForecast { number: curve.number, steps }
  }

  best
}

// Whether it's the head whose extra cans give the lowest step, or the lowest-numbered on a tie.
// It's none just when no head's would gain anything.
spec fn is_best_head(named: HeadForecast?, machine: Machine, target: Int?, study: Study) -> Bool {
  none_is_better = every i in 0..machine.size {
    if gain(with_more_from(machine, i), target, study) is some(steps) {
      named is some(head)
        and (head.steps < steps or head.steps == steps and head.number <= machine[i].number)
    }
  }

  none_is_better
    and if named is some(head) {
      any i in 0..machine.size {
        machine[i].number == head.number
          and gain(with_more_from(machine, i), target, study) == head.steps
      }
    }
}

fn step_for(machine: Machine, study: Study) -> Int? {
  lowest_step(machine, study.limits, study.dial, study.sureness)
}

fn weighed_more(curve: Curve) -> Curve { Curve { ..curve, cans: curve.cans + more_cans } }

fn with_more_from(machine: Machine, index: Size) -> Machine {
  require index < machine.size

  claim result.size == machine.size and every i, curve in machine {
    identical(result[i], Curve { ..curve, cans: curve.cans + if i == index { 20 } else { 0 } })
  }

  var changed = copy machine
  changed[index] = weighed_more(machine[index])
  changed
}

fn with_more_from_all(machine: Machine) -> Machine {
  claim result.size == machine.size and every i, curve in machine {
    identical(result[i], Curve { ..curve, cans: curve.cans + 20 })
  }

  machine.map(curve => weighed_more(curve))
}
