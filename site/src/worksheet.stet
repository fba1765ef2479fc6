// The sheet as it was entered, which is saved in the browser, and the ways to change it.
import storage
import ./history
import ./rules/cost { Unit }
import ./rules/sheet { Currency, Field, HeadEntry, Sheet }
import ./rules/sureness { Sureness }
import ./rules/typing { Typing }

// A change in another tab ends the history, or else Undo would erase what that tab has saved.
live store = storage.slot("sheet", Sheet.example(), on.outside_change: history.forget())

pub live current = @store.value
pub live unit = @current.unit

fn change(make_change: pure fn(edit Sheet), typed: Typing? = none) {
  before = @store.change(it => {
    was = copy it
    make_change(edit it)
    was
  })

  if before != @store.value { history.record(before, typed) }
}

pub fn undo_change() {
  if history.step_back(@current) is some(earlier) { @store.set(earlier) }
}

pub fn redo_change() {
  if history.step_forward(@current) is some(later) { @store.set(later) }
}

pub fn start_over(fresh: Sheet) { change(it => it = fresh) }

pub fn set_entry(field: Field, text: Str) {
  change(it => it.entries[field] = text, typed: Typing(field.name, @current.entry(field), text))
}

pub fn set_product(name: Str) {
  change(it => it.product = name, typed: Typing("product", @current.product, name))
}

pub fn set_unit(chosen: Unit) { change(it => it.unit = chosen) }

pub fn set_currency(chosen: Currency) { change(it => it.currency = chosen) }

pub fn set_sureness(chosen: Sureness) { change(it => it.sureness = chosen) }

pub fn set_needs_average(is_needed: Bool) { change(it => it.needs_average = is_needed) }

pub fn set_weights(number: Int, text: Str) {
  entry = @current.heads.first_where(head => head.number == number) else return
  change(it => it.set_weights(number, text), typed: Typing("head {number}", entry.weights, text))
}

pub fn set_heads(heads: List<HeadEntry>) { change(it => it.heads = heads) }

// Returns the new head's number.
pub fn add_head() -> Int {
  number = @current.free_number()
  change(it => it.add_head())
  number
}

pub fn remove_head(number: Int) { change(it => it.heads.retain(head => head.number != number)) }
