// What a year of overfilling costs.
import ./measures { Weight }

// Cans are weighed in the small unit, and vegetables are bought by the bulk one.
pub table Unit | symbol: Str | bulk_symbol: Str | per_bulk: Int {
  grams        | "g"         | "kg"             | 1000
  ounces       | "oz"        | "lb"             | 16
}

pub type Price = Decimal(4)

// `price` is for a kilogram or a pound.
pub data Costing { cans_a_year: Int, price: Price, unit: Unit }

// A Weight counts in millionths, and a Price in ten-thousandths.
const weight_scale = 1_000_000
const price_scale = 10_000

// To the nearest whole unit of money. It's negative if the average can is short of its label.
pub fn Costing.yearly_cost(self, overfill: Weight) -> Int {
  spec exact = overfill.units * @cans_a_year * @price.units
  spec scale = 10_000_000_000 * @unit.per_bulk
  claim 2 * exact - scale <= 2 * result * scale <= 2 * exact + scale

  total = i128(overfill.units) * @cans_a_year * @price.units
  divide_rounding(total, weight_scale * price_scale * @unit.per_bulk)
}

// To the nearest kilogram or pound.
pub fn Costing.yearly_bulk(self, overfill: Weight) -> Int {
  spec exact = overfill.units * @cans_a_year
  spec scale = 1_000_000 * @unit.per_bulk
  claim 2 * exact - scale <= 2 * result * scale <= 2 * exact + scale

  divide_rounding(i128(overfill.units) * @cans_a_year, weight_scale * @unit.per_bulk)
}

fn divide_rounding(total: i128, by: Int) -> Int {
  require by > 0

  Int((total + if total < 0 { -by / 2 } else { by / 2 }) / by)
}

test "two grams in each of a million cans is two tonnes" {
  costing = Costing { cans_a_year: 1_000_000, price: 1.25, unit: :grams }
  expect costing.yearly_bulk(2.0) == 2000 and costing.yearly_cost(2.0) == 2500
  expect costing.yearly_cost(-2.0) == -2500
  expect costing.yearly_cost(0.0004) == 1 and costing.yearly_cost(0.0003) == 0
}

test "there are sixteen ounces to the pound" {
  costing = Costing { cans_a_year: 3200, price: 0.5, unit: :ounces }
  expect costing.yearly_bulk(0.25) == 50 and costing.yearly_cost(0.25) == 25
}
