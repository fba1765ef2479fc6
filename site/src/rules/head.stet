// One filling head: the cans that were weighed from it, and the bell curve that they suggest.
import ./measures { Share, Weight, all_cans, average, share_of }
import ./sureness { Estimate, Sureness }

// Two weights give a scatter, but one that means next to nothing.
pub const lowest_min_samples = 3
pub const highest_min_samples = 1000
pub type MinSamples = Int where lowest_min_samples <= it <= highest_min_samples

// `typos` are the entries that couldn't be read as weights.
pub data Head { key number: Int, weights: List<Weight>, typos: List<Text> = [] }

// How many cans a curve rests on. With only two, its cautious tail could rise with the margin.
pub type Cans = Int where it >= 3

// `offset` is how far the head's average can is above the dial's setting. `scatter` is the standard
// deviation of its cans. Turning the dial is taken to change neither.
pub data Curve { key number: Int, offset: Weight, scatter: F64, cans: Cans }

// Why a head is unknown.
pub type Lack = weights | scatter

pub fn Head.lack(self, min_samples: MinSamples) -> Lack? {
  // A typo counts too, since the can that it stands for may be the light one.
  if @weights.size < min_samples or not @typos.is_empty() { return :weights }

  // Every head scatters, so these only show that the scale or the sample missed it.
  if @weighs_all_the_same() { return :scatter }
  none
}

pub fn Head.is_known(self, min_samples: MinSamples) -> Bool { @lack(min_samples) is none }

pub fn Head.weighs_all_the_same(self) -> Bool { @weights.all(weight => weight == @weights[0]) }

// `setting` is where the dial stood when the samples were filled.
pub fn Head.curve(self, setting: Weight) -> Curve {
  require @weights.size >= 3

  // At the setting where it was sampled, the curve is centered on the samples' average.
  claim result.number == @number and result.mean(setting) == average(@weights)
  claim result.cans == @weights.size

  mean = average(@weights)
  squares = @weights.sum(weight => F64(weight - mean).powi(2))
  Curve {
    number: @number,
    offset: mean - setting,
    scatter: (squares / F64(@weights.size - 1)).sqrt(),
    cans: @weights.size,
  }
}

pub fn Curve.mean(self, setting: Weight) -> Weight { setting + @offset }

pub fn Curve.share_under(self, weight: Weight, setting: Weight) -> Share {
  tail(@mean(setting) - weight, @scatter)
}

pub fn Curve.share_over(self, weight: Weight, setting: Weight) -> Share {
  tail(weight - @mean(setting), @scatter)
}

pub fn Curve.estimate_under(self, weight: Weight, setting: Weight, sureness: Sureness) -> Estimate {
  claim result.best == @share_under(weight, setting)
  claim if sureness == :best_guess { result.cautious == result.best }

  @estimate(@mean(setting) - weight, sureness)
}

pub fn Curve.estimate_over(self, weight: Weight, setting: Weight, sureness: Sureness) -> Estimate {
  claim result.best == @share_over(weight, setting)
  claim if sureness == :best_guess { result.cautious == result.best }

  @estimate(weight - @mean(setting), sureness)
}

// The average and the scatter both come from a few cans, so the margin is uncertain on both counts.
fn Curve.estimate(self, margin: Weight, sureness: Sureness) -> Estimate {
  claim result.best == tail(margin, @scatter)
  claim if sureness == :best_guess { result.cautious == result.best }

  // With no scatter there's no z to work out. `tail` says why that's provided for.
  best = tail(margin, @scatter)
  if sureness == :best_guess or @scatter == 0.0 { return Estimate { best, cautious: best } }

  (z, n) = (F64(margin) / @scatter, F64(@cans))
  standard_error = (1.0 / n + z * z / (2.0 * n - 2.0)).sqrt()
  Estimate { best, cautious: share_beyond(z - F64(sureness.k) / 1000.0 * standard_error) }
}

// Whether a wider margin, or a less sure choice, never leaves more cans beyond it, at any choice up
// to `sureness`. That's so of any bell curve, but the prover can't follow `erfc`. So claims that
// rest on it say so, and head.tests tries it.
pub spec fn Curve.has_falling_tail(self, sureness: Sureness) -> Bool {
  every narrow: Weight {
    every wide: Weight {
      every less: Sureness {
        every more: Sureness {
          if narrow <= wide and less.k <= more.k <= sureness.k {
            @estimate(wide, less).cautious <= @estimate(narrow, more).cautious
          }
        }
      }
    }
  }
}

pub proof fn estimates_follow_the_dial(
  curve: Curve,
  weight: Weight,
  from: Weight,
  more: Sureness,
  to: Weight,
  less: Sureness,
) {
  require curve.has_falling_tail(more), less.k <= more.k

  claim if from <= to {
    curve.estimate_under(weight, to, less)
      .is_no_worse_than(curve.estimate_under(weight, from, more))
  }

  claim if to <= from {
    curve.estimate_over(weight, to, less).is_no_worse_than(curve.estimate_over(weight, from, more))
  }

  // The best figure is the cautious one at Best guess, so it falls too.
  prove every margin: Weight {
    curve.estimate(margin, less).best == curve.estimate(margin, :best_guess).cautious
      and curve.estimate(margin, more).best == curve.estimate(margin, :best_guess).cautious
  }
}

// The share of a bell curve that lies more than `margin` to one side of its middle.
fn tail(margin: Weight, scatter: F64) -> Share {
  // A head whose weights are all the same is unknown, so the page should never bring one here. But
  // that the others' scatter is above zero is only tested, and `has_falling_tail` has to be true of
  // every Curve. Without this, a margin of zero would give 0 ÷ 0, which is no share at all.
  if scatter == 0.0 {
    return if margin < 0 { all_cans } else { 0 }
  }

  share_beyond(F64(margin) / scatter)
}

fn share_beyond(scatters: F64) -> Share { share_of((scatters / 2.0.sqrt()).erfc() / 2.0) }
