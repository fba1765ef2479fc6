// Where weighing more cans would lower the target. These are forecasts, and the target never rests
// on them.
import ./head { Curve }
import ./limits { Machine }
import ./target { Study, lowest_step }

pub const more_cans = 20

pub data HeadForecast { number: Int, steps: Int }

// Each is none unless it would lower the target, or make one possible.
pub data Forecasts { one_head: HeadForecast?, every_head: Int? }

pub fn forecasts(study: Study) -> Forecasts? {
  if study.sureness == :best_guess { return none }
  machine = try study.whole_machine()

  // Where there's no target, any step of the dial is better.
  to_beat = step_for(machine, study) else (study.dial.last_step + 1)
  every_head = step_for(machine.map(curve => weighed_more(curve)), study)
  Forecasts {
    one_head: best_head(machine, study, to_beat),
    every_head: if every_head is some(steps) and steps < to_beat { steps } else { none },
  }
}

// The head whose extra cans give the lowest step below `to_beat`, or the lowest-numbered on a tie.
fn best_head(machine: Machine, study: Study, to_beat: Int) -> HeadForecast? {
  var best: HeadForecast? = none
  for index, curve in machine {
    steps = step_for(with_more_from(machine, index), study) else continue
    if steps >= to_beat { continue }
    if best is some(found) and (found.steps, found.number) <= (steps, curve.number) { continue }
    best = HeadForecast { number: curve.number, steps }
  }

  best
}

fn step_for(machine: Machine, study: Study) -> Int? {
  lowest_step(machine, study.limits, study.dial, study.sureness)
}

fn weighed_more(curve: Curve) -> Curve { Curve { ..curve, cans: curve.cans + more_cans } }

fn with_more_from(machine: Machine, index: Size) -> Machine {
  var changed = copy machine
  changed[index] = weighed_more(machine[index])
  changed
}
