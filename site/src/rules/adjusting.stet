// What the target would be if a head were adjusted, and which head is the worst.
import ./dial { Dial }
import ./head { Curve }
import ./limits { Limit, Machine, average_can, meets_all }
import ./measures { Weight }
import ./spread { Spread }
import ./sureness { Sureness }
import ./target { Study, lowest_step }

// A machine as it runs at one setting of the dial.
pub data Run { machine: Machine, setting: Weight, average: Weight }

pub fn Run.at(machine: Machine, setting: Weight) -> Run {
  Run { machine, setting, average: average_can(machine, setting) }
}

// The machine at its own target, or none if no setting meets the limits.
pub fn Run.at_target(machine: Machine, limits: [Limit], dial: Dial, sureness: Sureness) -> Run? {
  // A saving is never got by breaking a limit.
  claim if result is some(run) { meets_all(run.machine, limits, run.setting, sureness) }

  claim (result is none) == every steps in 0..=dial.last_step {
    not meets_all(machine, limits, dial.setting(steps), sureness)
  }

  // It's this machine, at a whole step of the dial, and no lower step would do.
  claim if result is some(run) {
    identical(run.machine, machine)
      and run.average == average_can(machine, run.setting)
      and any steps in 0..=dial.last_step {
        run.setting == dial.setting(steps) and every lower in 0..steps {
          not meets_all(machine, limits, dial.setting(lower), sureness)
        }
      }
  }

  Run.at(machine, dial.setting(try lowest_step(machine, limits, dial, sureness)))
}

// The run that the top bar shows, and that the cost and the savings are counted from.
pub fn advised_run(study: Study) -> Run? {
  claim if study.advice() returns advice {
    match advice {
      :set_to(steps) => result is some(run) and run.setting == study.dial.setting(steps)
      :too_few | :no_setting | :weigh_more => result is none
    }
  }

  claim if result is some(run) {
    study.whole_machine() is some(machine)
      and identical(run.machine, machine)
      and run.average == average_can(machine, run.setting)
  }

  Run.at_target(try study.whole_machine(), study.limits, study.dial, study.sureness)
}

// The best guess that a margin is priced against, or none if no margin was asked for.
pub fn without_margin(study: Study) -> Run? {
  claim if study.sureness != :best_guess and study.whole_machine() is some(machine) {
    identical(result, Run.at_target(machine, study.limits, study.dial, :best_guess))
  } else {
    result is none
  }

  if study.sureness == :best_guess { return none }
  advised_run(Study { ..study, sureness: :best_guess })
}

// Whether `offset` is the average of all the heads but one, rounded down to a millionth.
spec fn is_level_with_others(offset: Weight, machine: Machine, index: Size) -> Bool {
  require index < machine.size

  others = machine.size - 1
  total = machine.sum(curve => curve.offset.units) - machine[index].offset.units
  offset.units * others <= total < (offset.units + 1) * others
}

// Moves one head's average to that of the others.
pub fn recentered(machine: Machine, index: Size) -> Machine {
  require index < machine.size

  claim result.size == machine.size and identical(result[index].scatter, machine[index].scatter)
  claim every i in 0..machine.size { i == index or identical(result[i], machine[i]) }

  claim result[index].number == machine[index].number and result[index].cans == machine[index].cans
  claim if machine.size == 1 {
    identical(result, machine)
  } else {
    is_level_with_others(result[index].offset, machine, index)
  }

  others = all_but(machine, index) else return machine
  with_head(machine, index, Curve { ..machine[index], offset: average_can(others, 0) })
}

// Steadying a head brings its scatter down to that of the others, if it's wider.
pub fn recentered_and_steadied(machine: Machine, index: Size) -> Machine {
  require index < machine.size

  claim result.size == machine.size
  claim every i in 0..machine.size { i == index or identical(result[i], machine[i]) }

  claim result[index].number == machine[index].number and result[index].cans == machine[index].cans
  claim if machine.size == 1 {
    identical(result, machine)
  } else {
    is_level_with_others(result[index].offset, machine, index)
  }

  claim if Machine.of(machine.without(index)) is some(others) {
    identical(result[index].scatter, min(machine[index].scatter, Spread.of(others).within))
  }

  // The harm to avoid is a good head that's modeled as wider, which would hide its saving.
  claim not (result[index].scatter > machine[index].scatter)

  others = all_but(machine, index) else return machine
  moved = recentered(machine, index)[index]
  with_head(machine, index, Curve {
    ..moved,
    scatter: min(moved.scatter, Spread.of(others).within),
  })
}

// Gives every head the same average, which leaves only the scatter within each.
pub fn evened(machine: Machine) -> Machine {
  claim result.size == machine.size and every i, curve in machine {
    identical(result[i], Curve { ..curve, offset: average_can(machine, 0) })
  }

  offset = average_can(machine, 0)
  machine.map(curve => Curve { ..curve, offset })
}

fn all_but(machine: Machine, index: Size) -> Machine? {
  Machine.of(machine[..index] + machine[index + 1..])
}

fn with_head(machine: Machine, index: Size, curve: Curve) -> Machine {
  var changed = copy machine
  changed[index] = curve
  changed
}

// For each head, how the machine would run at its new target if that head alone were adjusted. To
// adjust a head is to recenter and steady it.
pub fn adjust_each(
  machine: Machine,
  limits: [Limit],
  dial: Dial,
  sureness: Sureness,
) -> List<Run?> {
  claim result.size == machine.size
  claim every i in 0..machine.size {
    identical(result[i], Run.at_target(recentered_and_steadied(machine, i), limits, dial, sureness))
  }

  // The page names a head by its place in a run's machine.
  claim every found in result {
    if found is some(run) {
      run.machine.size == machine.size
        and every i, curve in machine { run.machine[i].number == curve.number }
    }
  }

  List.filled_by(
    machine.size,
    index => Run.at_target(recentered_and_steadied(machine, index), limits, dial, sureness),
  )
}

// The worst head is the one whose adjustment leaves the lightest average can, and so saves the
// most. That finds a head that runs heavy, as well as one that runs light or wide.
fn worst_head(runs: [Run?]) -> Size? {
  claim (result is none) == every run in runs { run is none }
  claim if result is some(worst) {
    worst < runs.size and runs[worst] is some(best) and every run in runs {
      if run is some(other) { best.average <= other.average }
    }
  }

  var worst: (Size, Weight)? = none
  for index, run in runs {
    average = run?.average else continue
    if worst is some((_, lightest)) and lightest <= average { continue }
    worst = (index, average)
  }

  worst?.0
}

// The worst head, unless adjusting even that one would be no better than leaving the machine alone.
pub fn worth_adjusting(runs: [Run?], unadjusted: Run?) -> Size? {
  claim if result is not none { result == worst_head(runs) }
  claim (result is not none) == any run in runs {
    run is some(after) and if unadjusted is some(before) { after.average < before.average }
  }

  // The harm to avoid is sending a mechanic to a head when that would raise the overfill.
  claim if result is some(worst) and unadjusted is some(before) {
    worst < runs.size and runs[worst] is some(after) and after.average < before.average
  }

  worst = try worst_head(runs)
  if is_better(try runs[worst], unadjusted) { worst } else { none }
}

pub fn is_better(run: Run, other: Run?) -> Bool { run.average < (other?.average else return true) }

// Even identical heads nearly always have a worst one. This asks whether a head is further from the
// others, or wider, by more than three standard errors.
pub fn clearly_differs(machine: Machine, index: Size) -> Bool {
  require index < machine.size

  others = all_but(machine, index) else return false
  (curve, usual_scatter) = (machine[index], Spread.of(others).within)
  (n, m) = (F64(curve.cans), F64(others.sum(other => other.cans)))
  gap = F64(curve.offset - average_can(others, 0)).abs()
  gap > 3.0 * usual_scatter * (1.0 / n + 1.0 / m).sqrt()
    or curve.scatter > usual_scatter * (1.0 + 3.0 / (2.0 * n - 2.0).sqrt())
}

// Follows the page's steps, from the study to the head that it names as the worst.
pub proof fn names_the_head_that_saves_most(study: Study, machine: Machine, worst: Size) {
  require study.whole_machine() is some(whole) and identical(whole, machine)
  require worth_adjusting(
    adjust_each(machine, study.limits, study.dial, study.sureness),
    advised_run(study),
  ) == worst

  claim worst < study.heads.size and machine[worst].number == study.heads[worst].number
  claim Run.at_target(
    recentered_and_steadied(machine, worst),
    study.limits,
    study.dial,
    study.sureness,
  ) is some(best)
    and best.machine[worst].number == study.heads[worst].number
    and (if advised_run(study) is some(before) { best.average < before.average })
    and every other in 0..machine.size {
      if Run.at_target(
        recentered_and_steadied(machine, other),
        study.limits,
        study.dial,
        study.sureness,
      ) is some(run) {
        best.average <= run.average
      }
    }
}
