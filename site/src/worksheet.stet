// The sheet, which is saved in the browser, and all that's worked out from it.
import storage
import ./history
import ./rules/adjusting { Run }
import ./rules/cost { Unit }
import ./rules/limits { Machine }
import ./rules/measures { Weight }
import ./rules/reading
import ./rules/sheet { Currency, Field, HeadEntry, Sheet }
import ./rules/sureness { Sureness }
import ./rules/typing { Typing }
import ./rules/weighing
import ./tally { Tally }
import ./wording

// A change in another tab ends the history, or else Undo would erase what that tab has saved.
live store = storage.slot("sheet", Sheet.example(), on.outside_change: history.forget())

pub live current = @store.value
pub live unit = @current.unit
pub live how_sure = @current.sureness
pub live study = reading.study(@current)
pub live advice = @study?.advice()

// These are none while any head is unknown.
pub live machine = @study?.whole_machine()
pub live as_sampled: Run? = Run.at(try @machine, try @study?.sampled_at)
pub live at_target = adjusting.advised_run(try @study)
pub live without_margin = adjusting.without_margin(try @study)
pub live forecasts = weighing.forecasts(try @study)

pub live adjusted_runs: List<Run?>? =
  adjusting.adjust_each(try @machine, try @study?.limits, try @study?.dial, @how_sure)

pub live worst = adjusting.worth_adjusting(try @adjusted_runs, @at_target)

pub live tally: Tally? = Tally {
  label: try @study?.label,
  unit: @unit,
  currency: @current.currency,
  costing: reading.costing(@current),
}

pub fn run_at_target(adjusted: Machine) -> Run? {
  found = try @study
  Run.at_target(adjusted, found.limits, found.dial, found.sureness)
}

// What goes with advice to adjust a head, unless that head clearly differs.
pub fn luck_warning(index: Size) -> Text? {
  whole = try @machine
  curve = try whole.get(index)
  if adjusting.clearly_differs(whole, index) { return none }
  "Head {curve.number}'s difference may be luck. Weigh again first."
}

// Writes a setting as the dial shows it, as in "434.0 g".
pub fn on_dial(setting: Weight) -> Text {
  number = if @study is some(found) {
    wording.setting(setting, found.dial)
  } else {
    wording.exact(setting)
  }

  "{number} {@unit.symbol}"
}

// Says how far to turn the dial and which way, or is none if it stays where it is.
pub fn turning(turn: Weight, from: Weight) -> Text? {
  if turn == 0 { return none }
  direction = if turn < 0 { "down" } else { "up" }
  "That's {on_dial(turn.abs())} {direction} from {on_dial(from)}."
}

fn change(make_change: pure fn(edit Sheet), typed: Typing? = none) {
  before = @store.change(it => {
    was = copy it
    make_change(edit it)
    was
  })

  if before != @store.value { history.record(before, typed) }
}

pub fn undo_change() {
  if history.step_back(@current) is some(earlier) { @store.set(earlier) }
}

pub fn redo_change() {
  if history.step_forward(@current) is some(later) { @store.set(later) }
}

pub fn start_over(fresh: Sheet) { change(it => it = fresh) }

pub fn set_entry(field: Field, text: Str) {
  change(it => it.entries[field] = text, typed: Typing(field.name, @current.entry(field), text))
}

pub fn set_product(name: Str) {
  change(it => it.product = name, typed: Typing("product", @current.product, name))
}

pub fn set_unit(chosen: Unit) { change(it => it.unit = chosen) }

pub fn set_currency(chosen: Currency) { change(it => it.currency = chosen) }

pub fn set_sureness(chosen: Sureness) { change(it => it.sureness = chosen) }

pub fn set_needs_average(is_needed: Bool) { change(it => it.needs_average = is_needed) }

pub fn set_weights(number: Int, text: Str) {
  entry = @current.heads.first_where(head => head.number == number) else return
  change(it => it.set_weights(number, text), typed: Typing("head {number}", entry.weights, text))
}

pub fn set_heads(heads: List<HeadEntry>) { change(it => it.heads = heads) }

// Returns the new head's number.
pub fn add_head() -> Int {
  number = @current.free_number()
  change(it => it.add_head())
  number
}

pub fn remove_head(number: Int) { change(it => it.heads.retain(head => head.number != number)) }
