// The sheet, which is saved in the browser, and all that's worked out from it.
import storage
import ./rules/adjusting { Run }
import ./rules/limits { Machine }
import ./rules/reading
import ./rules/sheet { Currency, Field, Sheet }
import ./rules/cost { Unit }
import ./tally { Tally }

live store = storage.slot("sheet", Sheet.example())

pub live current = @store.value
pub live unit = @current.unit
pub live study = reading.study(@current)
pub live advice = @study?.advice()

// These are none while any head is unknown.
pub live machine = @study?.whole_machine()
pub live as_sampled: Run? = Run.at(try @machine, try @study?.sampled_at)
pub live at_target = run_at_target(try @machine)

pub live services: List<Run?>? =
  adjusting.service_each(try @machine, try @study?.limits, try @study?.dial)

pub live worst = adjusting.worth_adjusting(try @services, @at_target)

pub live tally: Tally? = Tally {
  label: try @study?.label,
  unit: @unit,
  currency: @current.currency,
  costing: reading.costing(@current),
}

pub fn run_at_target(adjusted: Machine) -> Run? {
  found = try @study
  Run.at_target(adjusted, found.limits, found.dial)
}

pub fn set_entry(field: Field, text: Str) { @store.change(it => it.entries[field] = text) }

pub fn set_product(name: Str) { @store.change(it => it.product = name) }

pub fn set_unit(chosen: Unit) { @store.change(it => it.unit = chosen) }

pub fn set_currency(chosen: Currency) { @store.change(it => it.currency = chosen) }

pub fn set_needs_average(is_needed: Bool) { @store.change(it => it.needs_average = is_needed) }

pub fn set_weights(number: Int, text: Str) { @store.change(it => it.set_weights(number, text)) }

// Returns the new head's number.
pub fn add_head() -> Int { @store.change(it => it.add_head()) }

pub fn remove_head(number: Int) {
  @store.change(it => it.heads.retain(head => head.number != number))
}
