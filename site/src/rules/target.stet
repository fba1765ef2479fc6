// Finds where to set the filler.
import ./dial { Dial }
import ./head { Head, MinSamples }
import ./limits { Limit, Machine, meets_all }
import ./measures { Weight }

// `sampled_at` is where the dial stood when the samples were filled.
pub data Study {
  label: Weight,
  heads: List<Head>,
  min_samples: MinSamples,
  sampled_at: Weight,
  dial: Dial,
  limits: List<Limit>,
}

pub type Advice = set_to(steps: Int) | no_setting | weigh_more

// Returns the number of steps above the dial's lowest mark. It tries them all in order, so it
// doesn't rest on how the shares rise or fall as the dial turns.
pub fn lowest_step(machine: Machine, limits: [Limit], dial: Dial) -> Int? {
  claim if result is some(steps) {
    0 <= steps <= dial.last_step and meets_all(machine, limits, dial.setting(steps))
  }

  claim every lower in 0..(result else (dial.last_step + 1)) {
    not meets_all(machine, limits, dial.setting(lower))
  }

  for steps in 0..=dial.last_step {
    if meets_all(machine, limits, dial.setting(steps)) { return steps }
  }

  none
}

pub fn Study.known_heads(self) -> List<Head> { @heads.filter(head => head.is_known(@min_samples)) }

pub fn Study.unknown_heads(self) -> List<Head> {
  @heads.filter(head => not head.is_known(@min_samples))
}

// The curves of the heads that are known, or none if no head is.
pub fn Study.known_machine(self) -> Machine? {
  Machine.of(@known_heads().map(head => head.curve(@sampled_at)))
}

// The curves of all the heads, or none unless every one is known.
pub fn Study.whole_machine(self) -> Machine? {
  claim (result is none)
    == (@heads.is_empty() or any head in @heads {
      head.weights.size < @min_samples or not head.typos.is_empty()
    })

  claim if result is some(machine) {
    machine.size == @heads.size
      and every i in 0..@heads.size { identical(machine[i], @heads[i].curve(@sampled_at)) }
  }

  if not @heads.all(head => head.is_known(@min_samples)) { return none }
  Machine.of(@heads.map(head => head.curve(@sampled_at)))
}

pub fn Study.advice(self) -> Advice {
  claim (result is :weigh_more) == (@whole_machine() is none)
  claim if @whole_machine() is some(machine) {
    match lowest_step(machine, @limits, @dial) {
      some(steps) => result == :set_to(steps)
      none => result == :no_setting
    }
  }

  // The harm to avoid is a setting that rests on a head which has hardly been weighed.
  claim if result is :set_to(_) {
    every head in @heads { head.weights.size >= @min_samples }
  }

  machine = @whole_machine() else return :weigh_more
  :set_to(lowest_step(machine, @limits, @dial) else return :no_setting)
}

// Where the target would be with no limit on overfull cans, which explains why there's no setting.
pub fn Study.heavy_enough_step(self) -> Int? {
  lowest_step(try @whole_machine(), @limits.filter(limit => limit is not :heavy(_, _)), @dial)
}

// The first and the last step that meet the limits. Each limit only gets easier, or only harder, as
// the dial turns up, so the steps between them do too.
pub fn steps_meeting(machine: Machine, limits: [Limit], dial: Dial) -> (Int, Int)? {
  first = try lowest_step(machine, limits, dial)
  var last = dial.last_step
  while not meets_all(machine, limits, dial.setting(last)) { last -= 1 }
  (first, last)
}
