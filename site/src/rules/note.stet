// What the operator is told about one setting of the dial. Nothing here knows what anything costs.
import ./head { Curve }
import ./limits { Machine, average_can, meets_all }
import ./measures { Weight }
import ./target { Study }

pub data LightestHead { number: Int, average: Weight }

// `turn` is how far up the dial goes from where it stood for the samples. Both averages are best
// guesses at `setting`. Other files can't make one, so every note comes from `Note.at`.
pub type Note {
  pub readonly setting: Weight,
  pub readonly turn: Weight,
  pub readonly average: Weight,
  pub readonly lightest: LightestHead?,
}

pub fn Note.at(study: Study, steps: Int) -> Note? {
  claim (result is not none)
    == (study.whole_machine() is some(machine)
      and meets_all(machine, study.limits, study.dial.setting(steps), study.sureness))
  claim if result is some(note) and study.whole_machine() is some(machine) {
    note.setting == study.dial.setting(steps)
      and study.sampled_at + note.turn == note.setting
      and note.average == average_can(machine, note.setting)
      and (note.lightest is none) == (study.heads.size == 1)
      and if note.lightest is some(head) { is_lightest(head, machine, note.setting) }
  }

  // The harm to avoid is handing over a setting that rests on a head which has hardly been weighed.
  claim if result is not none {
    every head in study.heads {
      head.weights.size >= study.min_samples and head.typos.is_empty()
    }
  }

  // Another is an order for a setting that breaks one of her limits, as surely as she chose.
  claim if result is some(note) and study.whole_machine() is some(machine) {
    every limit in study.limits { limit.is_met(machine, note.setting, study.sureness) }
  }

  // A third is an operator who's told that no head runs as light as one does.
  claim if result is some(note) and note.lightest is some(named) {
    every head in study.heads { named.average - note.turn <= measures.average(head.weights) }
  }

  machine = try study.whole_machine()
  setting = study.dial.setting(steps)
  if not meets_all(machine, study.limits, setting, study.sureness) { return none }
  Note {
    setting,
    turn: setting - study.sampled_at,
    average: average_can(machine, setting),
    lightest: if machine.size == 1 { none } else { lightest_head(machine, setting) },
  }
}

// It's one of the heads, with its own average. None is lighter, or as light with a lower number.
spec fn is_lightest(head: LightestHead, machine: Machine, setting: Weight) -> Bool {
  (any curve in machine {
    curve.number == head.number and curve.mean(setting) == head.average
  })
    and every curve in machine {
      head.average < curve.mean(setting)
        or head.average == curve.mean(setting) and head.number <= curve.number
    }
}

fn lightest_head(machine: Machine, setting: Weight) -> LightestHead {
  claim is_lightest(result, machine, setting)

  found = machine.min_by(curve => (curve.offset, curve.number)) else panic("a machine has a head")
  LightestHead { number: found.number, average: found.mean(setting) }
}
