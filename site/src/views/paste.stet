// A dialog that takes every head's weights at once, from a spreadsheet.
import extra/data_table/clipboard_text
import widgets/dialog
import ../rules/pasting { pasted_heads }
import ../rules/pasting/lines { Layout }
import ../rules/pasting/refusal { Refusal }
import ../rules/samples { read_head }
import ../rules/sheet { HeadEntry }
import ../worksheet

type Outcome = found(List<HeadEntry>) | refused(Refusal)

fn outcome_of(pasted: Str, layout: Layout) -> Outcome {
  :found(pasted_heads(clipboard_text.read(pasted), layout) catch why { return :refused(why) })
}

pub view PasteDialog(on.close) {
  var pasted = ""
  var layout = Layout.columns
  live outcome = outcome_of(@pasted, @layout)
  live heads: List<HeadEntry> = if @outcome is :found(found) { found } else { [] }

  fn accept() {
    if @heads.is_empty() { return }
    worksheet.set_heads(@heads)
    on.close()
  }

  <dialog.AlertDialog aria-label="Paste from a spreadsheet" on.close={on.close()}>
    <form class="stack" on.submit={accept()}>
      <h2>"Paste from a spreadsheet"</h2>
      <p class="small-print">
        "These replace all the sample weights. A heading such as “Head 4” gives a head its number. "
        "With no headings, or ones that run “Nozzle 1”, “Nozzle 2”, heads are numbered in order. "
        "Leave out averages, totals and can numbers."
      </p>
      <label>
        "Cells" <textarea autofocus wrap="off" spellcheck="false" value={edit @pasted}></textarea>
      </label>
      <label>
        "Layout"
        <select value={edit @layout}>
          for choice in Layout.all { <option value={choice.name}>{choice.title}</option> }
        </select>
      </label>
      if @outcome is :refused(refusal) {
        <p class="alert danger" role="alert">{explain(refusal, @layout)}</p>
      } else {
        <Preview heads={@heads}/>
      }
      <footer>
        <button type="button" on.click={on.close()}>"Cancel"</button>
        <button class="primary" disabled={@heads.is_empty()}>"Use these weights"</button>
      </footer>
    </form>
  </dialog.AlertDialog>
}

view Preview(heads: List<HeadEntry>) {
  <ul class="preview" aria-label="Heads found">
    for entry in heads {
      found = read_head(entry.number, entry.weights)
      <li class="badge" class.danger={not found.typos.is_empty()}>
        "Head {entry.number}: {found.weights.size.with_noun("can", "cans")}"
        if not found.typos.is_empty() { ", {found.typos.size} unreadable" }
      </li>
    }
  </ul>
}

fn explain(refusal: Refusal, layout: Layout) -> Text {
  noun = layout.line.lower_ascii()
  advice = "Give it the word “Head” and its number, or leave it out if it isn't a head's weights."
  remedy = "Write “Head” and its number for each head, or copy just the heads' weights."
  match refusal {
    :joined_cells(row) => "Row {row} has quotes or ditto marks that join cells. Take them out, and write each weight in full."
    :undivided(cell) => "The {layout.name} weren't found, since {quoted(cell)} is all in one cell. "
      + "Copy the cells from a spreadsheet."
    :misplaced_name(line, cell) =>
      "{layout.line} {line} has {quoted(cell)} among its weights. Check the layout, and begin each "
        + "{noun} with its heading, in a cell of its own."
    :no_heading(line, :names) => "{layout.line} {line} has no heading. {advice}"
    :no_heading(line, :series) =>
      "{layout.line} {line} has no heading, though another does. {remedy}"
    :not_a_head(line, heading) =>
      "{layout.line} {line} begins with {quoted(heading)}, which doesn't name a head. {advice}"
    :repeated_head(line, heading) =>
      "{layout.line} {line} begins with {quoted(heading)}, but that head already has a {noun}."
    :out_of_series(line, heading) => "{layout.line} {line} begins with {quoted(heading)}. The headings have to be alike but for one "
      + "number, which runs 1, 2, 3 from the first. {remedy}"
    :out_of_place(line, heading) =>
      "{layout.line} {line} begins with {quoted(heading)}, but would be head {line}. {remedy}"
    :weight_in_heading(line, heading) =>
      "{layout.line} {line} begins with {quoted(heading)}, which seems to end in a weight. Give "
        + "that a cell of its own, or take it out if it isn't a can's."
    :bare_number(line, cell) =>
      "{layout.line} {line} begins with {quoted(cell)}, which would be counted as a can. Put the "
        + "word “Head” before each head's number, and leave out any can numbers."
  }
}

// A cell may be a whole line of a scale's export, which would push the buttons out of sight.
fn quoted(cell: Str) -> Text {
  start = cell.first_chars(60)
  "“{start}{if start == cell { "" } else { "…" }}”"
}
