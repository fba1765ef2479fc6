// A few lines to hand to the operator, for the setting that the slider is at.
import icons { Icon }
import unicode
import ../copying { Copier }
import ../rules/cost { Unit }
import ../rules/findings { Findings }
import ../rules/note { Note }
import ../rules/target { Study }
import ../wording

// It's kept here so that the note comes back after a half-typed field has taken the slider away.
var is_open = false

pub view OperatorNote(findings: Findings, steps: Int, product: Str, unit: Unit) {
  fn toggle() {
    @is_open = not @is_open
    Window.scroll_into_view("operator")
  }

  <div class="operator" id="operator">
    <button aria-expanded={@is_open} on.click={toggle()}>
      <Icon name={icons.notepad_text}/>"Note for the operator"
    </button>
    if @is_open {
      if Note.at(findings.study, steps) is some(note) {
        <NoteLines lines={lines_for(note, findings.study, product, unit)}/>
      } else if findings.runs is none {
        <p class="warning">"There's no note until every head is known."</p>
      } else {
        <p class="warning">
          "There's no note, since this setting breaks a limit that's marked above."
        </p>
      }
    }
  </div>
}

view NoteLines(lines: List<Text>) {
  text = lines.join("\n")

  <div class="note">
    for i, line in lines key i { <div>{line}</div> }
  </div>

  // The key starts it over when the note changes, so "Copied" is never said of an earlier note.
  <CopyButton key={text} text={text}/>
}

view CopyButton(text: Text) {
  var is_copied: Bool? = none

  action copy_note() {
    restart if running

    @is_copied = none
    @is_copied = await Copier.put(text) is :copied
  }

  <div class="row">
    <button class="primary" on.click={copy_note()}>
      <Icon name={icons.clipboard_copy}/>"Copy"
    </button>
    <p role="status" class.danger={@is_copied == false}>
      match @is_copied {
        some(true) => "Copied to the clipboard."
        some(false) => "Couldn't copy, since the browser refused. Select the note instead."
        none => {}
      }
    </p>
  </div>
}

fn lines_for(note: Note, study: Study, product: Str, unit: Unit) -> List<Text> {
  name = unicode.trim(product)
  label = "{wording.exact(study.label)} {unit.symbol}"
  var lines: List<Text> = [
    if name.is_empty() { "Label {label}" } else { "{name}, label {label}" },
    "Set the dial to {wording.on_dial(note.setting, study.dial, unit)}.",
    wording.turning(note.turn, study.sampled_at, study.dial, unit)
      else "That's where it stood for the samples.",
    "Expect an average can of {wording.rounded_down(note.average, unit, study.label)}.",
  ]

  if note.lightest is some(head) {
    average = wording.measured(F64(head.average), unit)
    lines.push("Head {head.number} runs lightest, at about {average}.")
  }

  lines
}
