// A dialog that takes every head's weights at once, from a spreadsheet.
import extra/data_table/clipboard_text
import widgets/dialog
import ../rules/pasting { Layout, weights_by_head }
import ../rules/samples { read_head }
import ../rules/sheet { numbered_heads }
import ../worksheet

pub view PasteDialog(on.close) {
  var pasted = ""
  var layout = Layout.columns
  live heads = numbered_heads(weights_by_head(clipboard_text.read(@pasted), @layout))

  fn accept() {
    if @heads.is_empty() { return }
    worksheet.set_heads(@heads)
    on.close()
  }

  <dialog.Dialog aria-label="Paste from a spreadsheet" on.close={on.close()}>
    <form class="stack" on.submit={accept()}>
      <h2>"Paste from a spreadsheet"</h2>
      <p class="note">
        "These replace all the sample weights. The heads are numbered in order, from 1."
      </p>
      <label>
        "Cells" <textarea autofocus wrap="off" spellcheck="false" value={edit @pasted}></textarea>
      </label>
      <label>
        "Layout"
        <select value={edit @layout}>
          for choice in Layout.all { <option value={choice.name}>{choice.title}</option> }
        </select>
      </label>
      <ul class="preview" aria-label="Heads found">
        for entry in @heads {
          found = read_head(entry.number, entry.weights)
          <li class="badge" class.danger={not found.typos.is_empty()}>
            "Head {entry.number}: {found.weights.size.with_noun("can", "cans")}"
            if not found.typos.is_empty() { ", {found.typos.size} unreadable" }
          </li>
        }
      </ul>
      <footer>
        <button type="button" on.click={on.close()}>"Cancel"</button>
        <button class="primary" disabled={@heads.is_empty()}>"Use these weights"</button>
      </footer>
    </form>
  </dialog.Dialog>
}
