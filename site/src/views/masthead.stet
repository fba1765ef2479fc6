// The bar along the top. It repeats the target, which is out of sight when the sheet is scrolled.
import icons { Icon }
import widgets/menus
import ../history
import ../rules/sheet { Sheet }
import ../worksheet

pub view Masthead(target: Text?) {
  <header class="masthead">
    <img src="/can.svg" alt="" width="40" height="40"/>
    <hgroup>
      <h1>"Where to Set the Filler"</h1>
      <p>"The lowest setting that keeps light cans rare"</p>
    </hgroup>
    if target is some(setting) {
      <span class="verdict">"Target {setting}"</span>
    } else {
      <span class="verdict none">"No target"</span>
    }
    <div class="tools">
      <button
        class="ghost icon"
        aria-label="Undo"
        data-tip="Undo"
        disabled={not history.can_undo}
        on.click={worksheet.undo_change()}
      >
        <Icon name={icons.undo_2}/>
      </button>
      <button
        class="ghost icon"
        aria-label="Redo"
        data-tip="Redo"
        disabled={not history.can_redo}
        on.click={worksheet.redo_change()}
      >
        <Icon name={icons.redo_2}/>
      </button>
      <button
        class="ghost icon wide-only"
        aria-label="Print"
        data-tip="Print"
        on.click={Window.print()}
      >
        <Icon name={icons.printer}/>
      </button>
      <menus.Menu aria-label="New sheet">
        view label() {
          <Icon name={icons.file_plus}/><span class="wide-only">"New sheet"</span>
        }
        <menus.MenuItem on.click={worksheet.start_over(Sheet.blank())}>
          "Start blank"
        </menus.MenuItem>
        <menus.MenuItem on.click={worksheet.start_over(Sheet.example())}>
          "Load the example"
        </menus.MenuItem>
      </menus.Menu>
    </div>
  </header>
}
