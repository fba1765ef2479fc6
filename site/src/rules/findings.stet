// All that the page finds out from a study. It's worked out once, and handed to the views.
import ./adjusting { Run, adjust_each, advised_run, evened, without_margin, worth_adjusting }
import ./limits { Machine }
import ./target { Advice, Study }
import ./weighing { Forecasts, forecasts }

pub data Findings {
  study: Study,
  advice: Advice,
  known_machine: Machine?,  // The heads that are known, if any are.
  runs: Runs?,              // It's none unless every head is known.
  provisional: Run?,        // While a head is unknown, the others at their own target.
  heavy_enough_step: Int?,  // It's looked for only when the heads are known and there's no target.
}

// How the whole machine would run. A run is none where no setting would meet the limits.
pub data Runs {
  machine: Machine,
  as_sampled: Run,
  at_target: Run?,
  without_margin: Run?,
  adjusted: List<Run?>,  // For each head, with that one recentered and steadied.
  worst: Size?,  // The place in `machine` of the head to adjust, if any is worth it.
  evened: Run?,  // With every head at the same average. It's only found to compare with a target.
  forecasts: Forecasts?,
}

pub fn Findings.of(study: Study) -> Findings {
  advice = study.advice()
  known_machine = study.known_machine()
  Findings {
    study,
    advice,
    known_machine,
    runs: Runs.of(study),
    provisional: if advice == :weigh_more and known_machine is some(known) {
      run_at_target(known, study)
    } else {
      none
    },
    heavy_enough_step: if advice is :too_few | :no_setting {
      study.heavy_enough_step()
    } else {
      none
    },
  }
}

fn Runs.of(study: Study) -> Runs? {
  machine = try study.whole_machine()
  at_target = advised_run(study)
  adjusted = adjust_each(machine, study.limits, study.dial, study.sureness)
  can_be_evened = at_target is not none and machine.size > 1
  Runs {
    machine,
    as_sampled: Run.at(machine, study.sampled_at),
    at_target,
    without_margin: without_margin(study),
    adjusted,
    worst: worth_adjusting(adjusted, at_target),
    evened: if can_be_evened { run_at_target(evened(machine), study) } else { none },
    forecasts: forecasts(study),
  }
}

// Another machine, judged by the study's limits and dial.
pub fn run_at_target(machine: Machine, study: Study) -> Run? {
  Run.at_target(machine, study.limits, study.dial, study.sureness)
}
