// Turns a sheet's text into numbers, and says what's wrong where it can't.
import ./cost { Costing, Price }
import ./dial { Dial, max_steps }
import ./head { MinSamples, highest_min_samples, lowest_min_samples }
import ./limits { Limit }
import ./measures { Share, Weight }
import ./numbers { Range, weight_range }
import ./samples { read_head }
import ./sheet { Field, Sheet }
import ./target { Study }

pub type Problem = missing | wrong(Text)

// With seven places, a percentage counts in parts per billion, as a Share does.
type Percent = Decimal(7)

// A bell curve never quite reaches zero, so a share of 0 could never be met.
const share_range = Range<Percent> { top: 100, includes_top: false }

// These keep a year's cost within an Int.
const price_range = Range<Price> { top: 10_000 }
const max_billions_of_cans = 10
const max_cans = max_billions_of_cans * 1_000_000_000

fn is_blank(sheet: Sheet, field: Field) -> Bool { sheet.entry(field).is_blank() }

// Some phones' keypads have only a comma, so it's taken as a point unless it may mark thousands.
fn decimal_text(text: Str) -> Text {
  (whole, some(fraction)) = text.trim().cut(',') else return text.trim()
  if fraction.size == 3 and whole != "0" { text.trim() } else { "{whole}.{fraction}" }
}

fn percent_text(text: Str) -> Text { decimal_text(text.trim().strip_suffix("%") else text) }

// Unlike a can's weight, a limit or a mark is never rounded.
fn weight(sheet: Sheet, field: Field) -> Weight? {
  weight_range.read(decimal_text(sheet.entry(field)))
}

fn share(sheet: Sheet, field: Field) -> Share? {
  (try share_range.read(percent_text(sheet.entry(field)))).units
}

pub fn min_samples(sheet: Sheet) -> MinSamples? {
  MinSamples.of(try sheet.entry(:min_samples).trim().to_int())
}

// Commas have to mark thousands, so that "1,5" isn't taken for 15.
fn cans_a_year(sheet: Sheet) -> Int? {
  text = sheet.entry(:cans_a_year).replace(" ", "")
  cans = try text.replace(",", "").to_int()
  if text.has(',') and text != cans.with_commas() { return none }
  if 0 < cans <= max_cans { cans } else { none }
}

fn price(sheet: Sheet) -> Price? { price_range.read(decimal_text(sheet.entry(:price))) }

// A limit that has two fields needs both once either is filled in.
fn is_needed(sheet: Sheet, field: Field) -> Bool {
  match field {
    :head_share => false
    :floor => not is_blank(sheet, :floor_share)
    :floor_share => not is_blank(sheet, :floor)
    :ceiling => not is_blank(sheet, :ceiling_share)
    :ceiling_share => not is_blank(sheet, :ceiling)
    else => true
  }
}

pub fn problem(sheet: Sheet, field: Field) -> Problem? {
  // A sampled setting that reads well is wrong just when it's outside marks that are right.
  claim if field == :sampled_at
      and not is_blank(sheet, field)
      and weight(sheet, field) is some(setting) {
    (result is not none)
      == (weight(sheet, :lowest) is some(lowest)
        and weight(sheet, :highest) is some(highest)
        and lowest <= highest
        and not (lowest <= setting <= highest))
  }

  if is_blank(sheet, field) {
    return if is_needed(sheet, field) { :missing } else { none }
  }

  :wrong(try (misreading(sheet, field) else conflict(sheet, field)))
}

fn misreading(sheet: Sheet, field: Field) -> Text? {
  // A field gets a reason just when it can't be read.
  claim (result is not none) == match field {
    :light_share | :head_share | :floor_share | :ceiling_share => share(sheet, field) is none
    :min_samples => min_samples(sheet) is none
    :cans_a_year => cans_a_year(sheet) is none
    :price => price(sheet) is none
    else => weight(sheet, field) is none
  }

  text = sheet.entry(field)
  match field {
    :label | :floor | :ceiling | :sampled_at | :step | :lowest | :highest
      if weight(sheet, field) is none =>
        why_unread(decimal_text(text), weight_range, "weight", "12.5")
    :light_share | :head_share | :floor_share | :ceiling_share if share(sheet, field) is none =>
      why_unread(percent_text(text), share_range, "share", "0.5")
    :price if price(sheet) is none => why_unread(decimal_text(text), price_range, "price", "1.15")
    :min_samples if min_samples(sheet) is none =>
      "Enter a whole number from {lowest_min_samples} to {highest_min_samples}.{no_decimals(text)}"
    :cans_a_year if cans_a_year(sheet) is none => "Enter a whole number, from 1 to {number_words[max_billions_of_cans]} billion.{no_decimals(text)}"
    else => none
  }
}

const number_words: List<Text> = [
  "zero", "one", "two", "three", "four", "five", "six", "seven", "eight", "nine", "ten",
]

// The limits in the message come from the same range that refused the text.
fn why_unread<D: Decimal>(text: Str, range: Range<D>, noun: Str, example: Str) -> Text {
  if range.has_too_many_decimals(text) {
    return "That's too many decimals. Only {number_words[D.places]} decimals are allowed."
  }

  top = range.top.to_int(:floor).with_commas()
  if range.includes_top {
    "Enter a {noun} above 0, such as {example}, up to {top}."
  } else {
    "Enter a {noun} above 0 and below {top}, such as {example}."
  }
}

fn no_decimals(text: Str) -> Str {
  if text.has('.') { " No decimals are allowed." } else { "" }
}

// What's wrong with a weight that reads well, but doesn't fit with the others.
fn conflict(sheet: Sheet, field: Field) -> Text? {
  value = try weight(sheet, field)
  match field {
    :floor if value >= (try weight(sheet, :label)) => "This has to be below the label weight."
    :ceiling if value <= (try weight(sheet, :label)) => "This has to be above the label weight."
    :highest if value < (try weight(sheet, :lowest)) => "This can't be below the lowest mark."
    :sampled_at => {
      (lowest, highest) = (try weight(sheet, :lowest), try weight(sheet, :highest))
      if lowest > highest or lowest <= value <= highest { return none }
      "This has to be on the dial, from {sheet.entry(:lowest).trim()} to {sheet.entry(:highest).trim()}."
    }
    :step => {
      (lowest, highest) = (try weight(sheet, :lowest), try weight(sheet, :highest))
      if lowest > highest or Dial.between(lowest, highest, value) is not none { return none }
      "That makes over {max_steps.with_commas()} steps. Bring the dial's marks closer together."
    }
    else => none
  }
}

// The fields that keep a target from being found. It doesn't need those about money.
pub fn blocking_fields(sheet: Sheet) -> List<Field> {
  claim if result.is_empty() {
    weight(sheet, :lowest) is some(lowest)
      and weight(sheet, :highest) is some(highest)
      and weight(sheet, :sampled_at) is some(setting)
      and lowest <= setting <= highest
  }

  Field.all.filter(
    field => field is not :cans_a_year | :price and problem(sheet, field) is not none
  )
}

pub fn study(sheet: Sheet) -> Study? {
  // There's no study just when some field says why.
  claim (result is none) == not blocking_fields(sheet).is_empty()

  // Every head is passed on, in order, with its own number and its own weights.
  claim if result is some(found) {
    found.heads.size == sheet.heads.size and every i, entry in sheet.heads {
      found.heads[i].number == entry.number
        and found.heads[i] == read_head(entry.number, entry.weights)
    }
  }

  // So is every limit, with the weight and the share that she gave it, and there are no others.
  claim if result is some(found) { has_every_kind_begun(sheet, found.limits) }
  claim if result is some(found) {
    every limit in found.limits { is_as_entered(sheet, limit) }
  }

  // Each of the other figures comes from its own field.
  claim if result is some(found) {
    weight(sheet, :label) == found.label
      and sheet.sureness == found.sureness
      and min_samples(sheet) == found.min_samples
      and weight(sheet, :sampled_at) == found.sampled_at
      and weight(sheet, :lowest) == found.dial.lowest
      and weight(sheet, :step) == found.dial.step
      and weight(sheet, :highest) is some(highest)
      and found.dial.highest() <= highest < found.dial.highest() + found.dial.step
  }

  // The harm to avoid is a setting from samples that are said to be taken off the dial.
  claim if result is some(found) {
    weight(sheet, :highest) is some(highest) and found.dial.lowest <= found.sampled_at <= highest
  }

  if not blocking_fields(sheet).is_empty() { return none }
  Study {
    label: try weight(sheet, :label),
    heads: sheet.heads.map(entry => read_head(entry.number, entry.weights)),
    min_samples: try min_samples(sheet),
    sampled_at: try weight(sheet, :sampled_at),
    dial: try Dial.between(
      try weight(sheet, :lowest),
      try weight(sheet, :highest),
      try weight(sheet, :step),
    ),
    limits: try entered_limits(sheet),
    sureness: sheet.sureness,
  }
}

// No limit that she has typed anything for is left out.
spec fn has_every_kind_begun(sheet: Sheet, found: [Limit]) -> Bool {
  found.any(limit => limit is :light(_, _))
    and (is_blank(sheet, :head_share) or found.any(limit => limit is :light_from_one_head(_, _)))
    and (is_blank(sheet, :floor) and is_blank(sheet, :floor_share)
      or found.any(limit => limit is :very_light(_, _)))
    and (is_blank(sheet, :ceiling) and is_blank(sheet, :ceiling_share)
      or found.any(limit => limit is :heavy(_, _)))
    and (not sheet.needs_average or found.any(limit => limit is :average(_)))
}

// Whether the sheet asks for this limit, with just this weight and this share.
spec fn is_as_entered(sheet: Sheet, limit: Limit) -> Bool {
  match limit {
    :average(label) => sheet.needs_average and weight(sheet, :label) == label
    :light(label, allowed) =>
      weight(sheet, :label) == label and share(sheet, :light_share) == allowed
    :light_from_one_head(label, allowed) =>
      weight(sheet, :label) == label and share(sheet, :head_share) == allowed
    :very_light(floor, allowed) =>
      weight(sheet, :floor) == floor and share(sheet, :floor_share) == allowed
    :heavy(ceiling, allowed) =>
      weight(sheet, :ceiling) == ceiling and share(sheet, :ceiling_share) == allowed
  }
}

// Returns none if any limit was begun and can't be read.
fn entered_limits(sheet: Sheet) -> List<Limit>? {
  claim if result is some(found) { has_every_kind_begun(sheet, found) }
  claim if result is some(found) {
    every limit in found { is_as_entered(sheet, limit) }
  }

  label = try weight(sheet, :label)
  var found: List<Limit> = [:light(label, try share(sheet, :light_share))]
  if not is_blank(sheet, :head_share) {
    found.push(:light_from_one_head(label, try share(sheet, :head_share)))
  }

  if not is_blank(sheet, :floor) or not is_blank(sheet, :floor_share) {
    found.push(:very_light(try weight(sheet, :floor), try share(sheet, :floor_share)))
  }

  if not is_blank(sheet, :ceiling) or not is_blank(sheet, :ceiling_share) {
    found.push(:heavy(try weight(sheet, :ceiling), try share(sheet, :ceiling_share)))
  }

  if sheet.needs_average { found.push(:average(label)) }
  found
}

pub fn costing(sheet: Sheet) -> Costing? {
  claim (result is none) == (cans_a_year(sheet) is none or price(sheet) is none)
  claim if result is some(found) {
    cans_a_year(sheet) == found.cans_a_year
      and price(sheet) == found.price
      and found.unit == sheet.unit
  }

  Costing { cans_a_year: try cans_a_year(sheet), price: try price(sheet), unit: sheet.unit }
}
