// The sheet, which is saved in the browser, and all that's worked out from it.
import storage
import ./rules/reading
import ./rules/sheet { Currency, Field, Sheet }
import ./rules/cost { Unit }

live store = storage.slot("sheet", Sheet.example())

pub live current = @store.value
pub live unit = @current.unit
pub live study = reading.study(@current)
pub live advice = @study?.advice()

pub fn set_entry(field: Field, text: Str) { @store.change(it => it.entries[field] = text) }

pub fn set_product(name: Str) { @store.change(it => it.product = name) }

pub fn set_unit(chosen: Unit) { @store.change(it => it.unit = chosen) }

pub fn set_currency(chosen: Currency) { @store.change(it => it.currency = chosen) }

pub fn set_needs_average(is_needed: Bool) { @store.change(it => it.needs_average = is_needed) }

pub fn set_weights(number: Int, text: Str) { @store.change(it => it.set_weights(number, text)) }

// Returns the new head's number.
pub fn add_head() -> Int { @store.change(it => it.add_head()) }

pub fn remove_head(number: Int) {
  @store.change(it => it.heads.retain(head => head.number != number))
}
