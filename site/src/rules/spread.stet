// Splits the variation in the cans' weights into the part between heads and the part within them.
import ./limits { Machine, average_can }

// Both are standard deviations. Their squares add up to the variance of all the cans together.
pub data Spread { between: F64, within: F64 }

// The heads are all there are, and not a sample of some larger set, so `between` divides by their
// number. Each head counts the same, however many of its cans were weighed.
pub fn Spread.of(machine: Machine) -> Spread {
  middle = average_can(machine, 0)
  heads = F64(machine.size)
  Spread {
    between: (machine.sum(curve => F64(curve.offset - middle).powi(2)) / heads).sqrt(),
    within: (machine.sum(curve => curve.scatter.powi(2)) / heads).sqrt(),
  }
}

pub fn Spread.total(self) -> F64 { @between.hypot(@within) }

// How much of the variance lies between the heads.
pub fn Spread.percent_between(self) -> Int {
  (100.0 * (@between / @total()).powi(2)).round().to_int()
    else panic("a known head has some scatter")
}

// Even heads that are set alike give samples whose averages differ. This is the `between` that such
// luck would typically show, given how many cans were weighed from each head.
pub fn Spread.between_by_luck(self, sample_sizes: [Int]) -> F64 {
  heads = F64(sample_sizes.size)
  @within * (sample_sizes.sum(size => 1.0 / F64(size)) * (heads - 1.0)).sqrt() / heads
}
