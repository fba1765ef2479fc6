// How much of the variation lies between the heads and how much within them, head by head.
import fields
import extra/data_table { Query }
import ../rules/cost { Unit }
import ../rules/dial { Dial }
import ../rules/findings { Runs }
import ../rules/head { Head }
import ../rules/limits { Machine, average_can }
import ../rules/spread { Spread }
import ../rules/target { Study }
import ../tally { Tally }
import ../wording

// `machine` has just the heads that are known.
pub view Variation(study: Study, machine: Machine, runs: Runs?, tally: Tally) {
  live split = Spread.of(machine)
  live between = @split.percent_between()
  live sample_sizes = study.known_heads().map(sampled => sampled.weights.size)

  <section class="panel variation">
    <header><h2>"Between the heads, or within them?"</h2></header>
    if machine.size < study.heads.size {
      <p class="warning">"This covers only {machine.size} of the {study.heads.size} heads."</p>
    }
    <div class="split-bar" aria-hidden="true">
      <div class="between" style.width="{@between}%"></div>
      <div class="within" style.width="{100 - @between}%"></div>
    </div>
    <div class="sources">
      <div class="between">
        <h3><b>"{@between}%"</b> " of the variance is between heads"</h3>
        <p>
          "Their averages differ by ±{wording.measured(@split.between, tally.unit)}. "
          "Luck in sampling alone would show about "
          "±{wording.measured(@split.between_by_luck(@sample_sizes), tally.unit)}."
        </p>
      </div>
      <div class="within">
        <h3><b>"{100 - @between}%"</b> " is within each head"</h3>
        <p>
          "One head's cans scatter by ±{wording.measured(@split.within, tally.unit)}. "
          "Recentering can't remove that."
        </p>
      </div>
    </div>
    if runs is some(whole) {
      <PriceOfUnevenness runs={whole} dial={study.dial} tally={tally}/>
    }
    <HeadTable study={study} machine={machine} unit={tally.unit}/>
  </section>
}

view PriceOfUnevenness(runs: Runs, dial: Dial, tally: Tally) {
  uneven = runs.at_target else return
  even = runs.evened else return

  <p class="unevenness">
    if even.average < uneven.average {
      "The unevenness costs " <b>"{tally.gap(uneven, even)} {tally.period()}"</b>
      ". If every head had the same average, the dial could go to "
      "{wording.on_dial(even.setting, dial, tally.unit)}."
    } else {
      "Giving every head the same average wouldn't lower the target."
    }
  </p>
}

// The figures are numbers, so that they sort as numbers. An unknown head has none.
data HeadRow {
  number: Int,
  cans: Int,
  average: F64? = none,
  offset: F64? = none,
  scatter: F64? = none,
  unit: Unit,
}

HeadRow is fields.Fields

fn row_for(sampled: Head, study: Study, machine: Machine, unit: Unit) -> HeadRow {
  row = HeadRow { number: sampled.number, cans: sampled.weights.size, unit }
  curve = machine.first_where(known => known.number == sampled.number) else return row
  mean = curve.mean(study.sampled_at)
  offset = mean - average_can(machine, study.sampled_at)
  HeadRow { ..row, average: F64(mean), offset: F64(offset), scatter: curve.scatter }
}

const columns = [
  data_table.column("number", "Head"),
  data_table.column("cans", "Cans"),
  data_table.column("average", "Average"),
  data_table.column("offset", "Off center"),
  data_table.column("scatter", "Scatter"),
]

view HeadTable(study: Study, machine: Machine, unit: Unit) {
  live rows = study.heads.map(sampled => row_for(sampled, study, machine, unit))
  live table = data_table.table(@rows, row => "{row.number}", columns)

  <h3>"The heads as you sampled them"</h3>
  <div class="head-table" class.paged={@table.page_count > 1}>
    <data_table.Table table={@table} label="Heads" cards={false} cell={Cell}/>
    if @table.page_count > 1 { <data_table.Footer table={@table}/> }
  </div>
  if @table.page_count > 1 {
    <PrintedTable rows={@rows} sort={@table.shown_query.sort}/>
  }
}

// Paper has no button for the next page, so this stands in for a table that has several.
view PrintedTable(rows: List<HeadRow>, sort: Text) {
  live table =
    data_table.table(rows, row => "{row.number}", columns, Query { sort, page_size: rows.size })

  <div class="printed">
    <data_table.Table table={@table} label="Heads" cards={false} cell={Cell}/>
  </div>
}

view Cell(row: HeadRow, field: Text) { {cell_text(row, field) else "Unknown"} }

fn cell_text(row: HeadRow, field: Str) -> Text? {
  match field {
    "number" => "{row.number}"
    "cans" => "{row.cans}"
    "average" => wording.measured(try row.average, row.unit)
    "offset" => wording.signed(try row.offset, row.unit)
    else => wording.measured(try row.scatter, row.unit)
  }
}
