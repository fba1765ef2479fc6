// Puts overfill into words: in money for a year if the sheet has prices, and otherwise per can.
import ./rules/adjusting { Run }
import ./rules/cost { Costing, Unit }
import ./rules/measures { Weight }
import ./rules/reading
import ./rules/sheet { Currency, Sheet }
import ./wording

pub data Tally { label: Weight, unit: Unit, currency: Currency, costing: Costing? }

pub fn Tally.of(sheet: Sheet, label: Weight) -> Tally {
  Tally { label, unit: sheet.unit, currency: sheet.currency, costing: reading.costing(sheet) }
}

pub fn Tally.overfill(self, run: Run) -> Weight { run.average - @label }

pub fn Tally.period(self) -> Str {
  if @costing is none { "a can" } else { "a year" }
}

// Cans that are short on average give nothing away.
pub fn Tally.given_away(self, run: Run) -> Text {
  overfill = max(@overfill(run), 0)
  costing = @costing else return wording.measured(F64(overfill), @unit)
  wording.money(costing.yearly_cost(overfill), @currency)
}

// How far apart two runs are. Each cost is rounded first, so the figures on the page add up.
pub fn Tally.gap(self, before: Run, after: Run) -> Text {
  costing = @costing else return wording.measured(F64(before.average - after.average).abs(), @unit)
  saved = costing.yearly_cost(@overfill(before)) - costing.yearly_cost(@overfill(after))
  wording.money(saved.abs(), @currency)
}

// As in "saves $1,200 a year".
pub fn Tally.change(self, before: Run, after: Run) -> Text {
  if after.average == before.average { return "saves nothing" }
  if after.average < before.average {
    "saves {@gap(before, after)} {@period()}"
  } else {
    "takes {@gap(before, after)} more {@period()}"
  }
}
