// The geometry of the charts. Each is drawn in a box of 100 by 100, and stretched to fit.
import ./rules/head { Curve }
import ./rules/limits { Machine }
import ./rules/measures { Weight }
import ./rules/spread { Spread }

// A curve is drawn out to this many standard deviations on each side.
const reach = 3.5
const segments = 48

pub data Axis { low: F64, high: F64 }

// Covers the weights, with a margin on each side.
pub fn Axis.around(weights: [F64]) -> Axis {
  low = weights.min() else panic("an axis needs a weight to show")
  high = weights.max() else low
  margin = if high > low { (high - low) * 0.08 } else { 1.0 }
  Axis { low: low - margin, high: high + margin }
}

pub fn Axis.x(self, weight: F64) -> F64 { (100.0 * (weight - @low) / (@high - @low)).round_to(2) }

// Where each can's dot goes, and how many cans are beyond each end of the axis.
pub data Dots { xs: List<F64> = [], lighter: Int = 0, heavier: Int = 0 }

// The axis isn't stretched to reach every can, since one slip such as 43.5 would squash the curves.
pub fn Axis.dots(self, weights: [F64]) -> Dots {
  claim result.lighter + result.xs.size + result.heavier == weights.size

  var dots = Dots {}
  for weight in weights {
    x = @x(weight)
    if x < 0.0 {
      dots.lighter += 1
    } else if x > 100.0 {
      dots.heavier += 1
    } else {
      dots.xs.push(x)
    }
  }

  dots
}

// Round numbers, from three to eight of them.
pub fn Axis.ticks(self) -> List<F64> {
  least_gap = (@high - @low) / 8.0
  power = 10.0.pow(least_gap.log10().floor())
  gap = power * ([1.0, 2.0, 5.0].first_where(factor => power * factor >= least_gap) else 10.0)
  first = (@low / gap).ceil()
  List.filled_by(9, i => ((first + F64(i)) * gap).round_to(9)).filter(tick => tick <= @high)
}

// The two ends of each of the machine's curves.
pub fn extent(machine: Machine, setting: Weight) -> List<F64> {
  machine.flat_map(curve => [-reach, reach].map(z => F64(curve.mean(setting)) + z * curve.scatter))
}

// The scatter of a curve that's drawn at full height. Wider ones are lower, so their areas match.
// One very steady head isn't allowed to flatten all the others.
pub fn tallest_scatter(machine: Machine) -> F64 {
  max(machine.map(curve => curve.scatter).min() else 0.0, Spread.of(machine).within / 2.0)
}

pub data Bell { axis: Axis, mean: F64, scatter: F64, height: F64 }

// A head with next to no scatter is drawn as a thin spike.
pub fn Bell.of(curve: Curve, setting: Weight, axis: Axis, tallest: F64) -> Bell {
  scatter = max(curve.scatter, (axis.high - axis.low) / 600.0)
  height = if curve.scatter <= tallest { 1.0 } else { tallest / curve.scatter }
  Bell { axis, mean: F64(curve.mean(setting)), scatter, height }
}

pub fn Bell.y(self, weight: F64) -> F64 {
  z = (weight - @mean) / @scatter
  (100.0 - 80.0 * @height * (-z * z / 2.0).exp()).round_to(2)
}

// The points of a polygon that fills the curve between two weights.
pub fn Bell.area(self, from: F64 = F64.min_value(), to: F64 = F64.max_value()) -> Text {
  (start, end) = (max(from, @mean - reach * @scatter), min(to, @mean + reach * @scatter))
  if start >= end { return "" }

  var points = "{@axis.x(start)},100"
  for i in 0..=segments {
    weight = start + (end - start) * F64(i) / F64(segments)
    points.add(" {@axis.x(weight)},{@y(weight)}")
  }

  "{points} {@axis.x(end)},100"
}

expect Axis { low: 416.0, high: 448.0 }.ticks() == [420.0, 425.0, 430.0, 435.0, 440.0, 445.0]
expect Axis { low: 14.95, high: 15.65 }.ticks() == [15.0, 15.1, 15.2, 15.3, 15.4, 15.5, 15.6]
expect Axis.around([5.0]).x(5.0) == 50.0

test "a curve peaks at its mean, and twice the scatter makes it half as high" {
  curve = Curve { number: 1, offset: -5.0, scatter: 4.0, cans: 8 }
  bell = Bell.of(curve, 435.0, Axis { low: 400.0, high: 500.0 }, 2.0)
  expect bell.area().split(' ').list()[segments / 2 + 1] == "{30.0},{60.0}"
  expect bell.area(to: 425.0).starts_with("{16.0},100")
    and bell.area(to: 425.0).ends_with("{25.0},100")
  expect bell.area(to: 410.0) == ""
}
