// Finds where to set the filler.
import ./dial { Dial }
import ./head { Head, MinSamples }
import ./limits {
  Limit, Machine, has_falling_tails, meets_all, met_between, moves_one_way, surer_is_stricter,
}
import ./measures { Weight }
import ./sureness { Sureness }

// `sampled_at` is where the dial stood when the samples were filled.
pub data Study {
  label: Weight,
  heads: List<Head>,
  min_samples: MinSamples,
  sampled_at: Weight,
  dial: Dial,
  limits: List<Limit>,
  sureness: Sureness,
}

// The samples are `too_few` if only the best guess has a setting.
pub type Advice = set_to(steps: Int) | too_few | no_setting | weigh_more

// Returns the number of steps above the dial's lowest mark. It tries them all in order, so it
// doesn't rest on how the shares rise or fall as the dial turns.
pub fn lowest_step(machine: Machine, limits: [Limit], dial: Dial, sureness: Sureness) -> Int? {
  claim if result is some(steps) {
    0 <= steps <= dial.last_step and meets_all(machine, limits, dial.setting(steps), sureness)
  }

  claim every lower in 0..(result else (dial.last_step + 1)) {
    not meets_all(machine, limits, dial.setting(lower), sureness)
  }

  for steps in 0..=dial.last_step {
    if meets_all(machine, limits, dial.setting(steps), sureness) { return steps }
  }

  none
}

spec fn is_unknown(head: Head, min_samples: MinSamples) -> Bool {
  head.weights.size < min_samples
    or not head.typos.is_empty()
    or every weight in head.weights { weight == head.weights[0] }
}

pub fn Study.known_heads(self) -> List<Head> {
  // The curves and the provisional figure rest on these.
  claim result == @heads.filter(head => not is_unknown(head, @min_samples))

  @heads.filter(head => head.is_known(@min_samples))
}

pub fn Study.unknown_heads(self) -> List<Head> {
  // The page says that these are what block the advice.
  claim result == @heads.filter(head => is_unknown(head, @min_samples))

  @heads.filter(head => not head.is_known(@min_samples))
}

// The curves of the heads that are known, or none if no head is.
pub fn Study.known_machine(self) -> Machine? {
  Machine.of(@known_heads().map(head => head.curve(@sampled_at)))
}

// The curves of all the heads, or none unless every one is known.
pub fn Study.whole_machine(self) -> Machine? {
  claim (result is none)
    == (@heads.is_empty() or any head in @heads { is_unknown(head, @min_samples) })

  claim if result is some(machine) {
    machine.size == @heads.size
      and every i in 0..@heads.size { identical(machine[i], @heads[i].curve(@sampled_at)) }
  }

  if not @heads.all(head => head.is_known(@min_samples)) { return none }
  Machine.of(@heads.map(head => head.curve(@sampled_at)))
}

pub fn Study.advice(self) -> Advice {
  claim (result is :weigh_more) == (@whole_machine() is none)
  claim if @whole_machine() is some(machine) {
    match lowest_step(machine, @limits, @dial, @sureness) {
      some(steps) => result == :set_to(steps)
      none if lowest_step(machine, @limits, @dial, :best_guess) is none => result == :no_setting
      none => result == :too_few
    }
  }

  // The harm to avoid is a setting that rests on a head which has hardly been weighed.
  claim if result is :set_to(_) {
    every head in @heads { head.weights.size >= @min_samples }
  }

  // Another is one that takes a head to have no scatter, and so puts its average on the label.
  claim if result is :set_to(_) {
    every head in @heads {
      any lighter in head.weights {
        any heavier in head.weights { lighter < heavier }
      }
    }
  }

  machine = @whole_machine() else return :weigh_more
  if lowest_step(machine, @limits, @dial, @sureness) is some(steps) { return :set_to(steps) }
  if @sureness != :best_guess and lowest_step(machine, @limits, @dial, :best_guess) is not none {
    return :too_few
  }

  :no_setting
}

// Asking to be surer never lowers the target, or finds one where a less sure choice has none.
pub proof fn surer_is_never_lower(study: Study, less: Sureness, steps: Int) {
  require study.whole_machine() is some(machine) and has_falling_tails(machine, study.sureness)
  require less.k < study.sureness.k, study.advice() == :set_to(steps)

  claim if Study { ..study, sureness: less }.advice() returns advice {
    advice is :set_to(lower) and lower <= steps
  }

  if study.whole_machine() is some(machine) {
    surer_is_stricter(machine, study.limits, study.dial.setting(steps), less, study.sureness)
  }
}

spec fn is_too_light(machine: Machine, limits: [Limit], setting: Weight) -> Bool {
  any limit in limits {
    limit is not :heavy(_, _) and not limit.is_met(machine, setting, :best_guess)
  }
}

spec fn is_heavy_enough(machine: Machine, limits: [Limit], setting: Weight) -> Bool {
  every limit in limits {
    if limit is not :heavy(_, _) and limit.is_met(machine, setting, :best_guess) returns is_met {
      is_met
    }
  }
}

proof fn stays_heavy_enough(machine: Machine, limits: [Limit], lower: Weight, higher: Weight) {
  require lower <= higher
  require every limit in limits {
    limit is :heavy(_, _) or limit.is_met(machine, lower, :best_guess)
  }

  claim if has_falling_tails(machine, :best_guess) { is_heavy_enough(machine, limits, higher) }

  if has_falling_tails(machine, :best_guess) {
    prove every limit in limits {
      if limit is not :heavy(_, _) and limit.is_met(machine, higher, :best_guess) returns is_met {
        is_met
      }
    } by {
      moves_one_way(limit, machine, lower, higher, :best_guess)
    }
  }
}

// Where the best guess would be with no limit on overfull cans, which explains why it has none.
pub fn heavy_enough_step(machine: Machine, limits: [Limit], dial: Dial) -> Int? {
  claim if result is some(steps) { 0 <= steps <= dial.last_step }

  // The cans aren't heavy enough at any lower step, or if there's none, at any step at all.
  claim every lower in 0..(result else (dial.last_step + 1)) {
    is_too_light(machine, limits, dial.setting(lower))
  }

  // From that step up they are. So if there's no setting, it's for too many overfull cans.
  claim if result is some(steps) and has_falling_tails(machine, :best_guess) {
    every higher in steps..=dial.last_step {
      if dial.setting(higher) returns setting { is_heavy_enough(machine, limits, setting) }
    }
  }

  steps =
    try lowest_step(machine, limits.filter(limit => limit is not :heavy(_, _)), dial, :best_guess)

  prove every higher in steps..=dial.last_step {
    if has_falling_tails(machine, :best_guess) and dial.setting(higher) returns setting {
      is_heavy_enough(machine, limits, setting)
    }
  } by {
    stays_heavy_enough(machine, limits, dial.setting(steps), dial.setting(higher))
  }

  steps
}

pub fn Study.heavy_enough_step(self) -> Int? {
  heavy_enough_step(try @whole_machine(), @limits, @dial)
}

// The first and the last step that meet the limits. Each limit only gets easier, or only harder, as
// the dial turns up, so the steps between them do too.
pub fn steps_meeting(
  machine: Machine,
  limits: [Limit],
  dial: Dial,
  sureness: Sureness,
) -> (Int, Int)? {
  claim result?.0 == lowest_step(machine, limits, dial, sureness)
  claim if result is some((first, last)) {
    first <= last <= dial.last_step
      and meets_all(machine, limits, dial.setting(last), sureness)
      and every higher in last + 1..=dial.last_step {
        not meets_all(machine, limits, dial.setting(higher), sureness)
      }
  }

  // The harm to avoid is a step that's drawn as safe, and breaks a limit.
  claim if result is some((first, last)) and has_falling_tails(machine, sureness) {
    every steps in first..=last {
      if meets_all(machine, limits, dial.setting(steps), sureness) returns is_met { is_met }
    }
  }

  first = try lowest_step(machine, limits, dial, sureness)
  var last = dial.last_step
  while not meets_all(machine, limits, dial.setting(last), sureness) { last -= 1 }
  prove every steps in first..=last {
    if has_falling_tails(machine, sureness)
        and meets_all(machine, limits, dial.setting(steps), sureness) returns is_met {
      is_met
    }
  } by {
    met_between(
      machine,
      limits,
      dial.setting(first),
      dial.setting(steps),
      dial.setting(last),
      sureness,
    )
  }

  (first, last)
}
