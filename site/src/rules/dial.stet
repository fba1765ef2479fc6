// The filler's dial, which is marked in weight and turns in whole steps from its lowest mark.
import ./measures { Weight }

// Every step is tried in turn, so this keeps the page quick.
pub const max_steps = 2000

pub data Dial { lowest: Weight, step: Weight, last_step: Int }
  where step > 0 and 0 <= last_step <= max_steps

// The dial ends at the last whole step that isn't past `highest`.
pub fn Dial.between(lowest: Weight, highest: Weight, step: Weight) -> Dial? {
  require step > 0, lowest <= highest

  claim (result is none) == (lowest + step * (max_steps + 1) <= highest)
  claim if result is some(dial) {
    dial.lowest == lowest
      and dial.step == step
      and lowest + step * dial.last_step <= highest < lowest + step * (dial.last_step + 1)
  }

  // The harm to avoid is a setting that the dial can't be turned to.
  claim if result is some(dial) {
    dial.setting(0) == lowest and every steps in 1..=dial.last_step {
      dial.setting(steps) - dial.setting(steps - 1) == step and dial.setting(steps) <= highest
    }
  }

  last_step = (highest - lowest).units / step.units
  if last_step > max_steps { return none }
  Dial { lowest, step, last_step }
}

pub fn Dial.setting(self, steps: Int) -> Weight { @lowest + @step * steps }

pub fn Dial.highest(self) -> Weight { @setting(@last_step) }

pub fn Dial.nearest_step(self, setting: Weight) -> Int {
  (F64(setting - @lowest) / F64(@step)).round().to_int_clamped(0, @last_step)
}

expect Dial.between(420.0, 450.0, 0.5)?.nearest_step(421.4) == 3
expect Dial.between(420.0, 450.0, 0.5)?.nearest_step(499.0) == 60
expect Dial.between(420.0, 450.2, 0.5)?.highest() == 450.0
expect Dial.between(420.0, 420.0, 0.5)?.last_step == 0
expect Dial.between(1.0, 201.0, 0.1)?.last_step == max_steps
expect Dial.between(1.0, 201.1, 0.1) is none
