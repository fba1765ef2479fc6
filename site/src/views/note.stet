// A few lines to hand to the operator, for the setting that the slider is at.
import icons { Icon }
import unicode
import ../rules/handover { Handover }
import ../rules/limits { meets_all }
import ../rules/target { Study }
import ../wording
import ../worksheet

// It's kept here so that the note comes back after a half-typed field has taken the slider away.
var is_open = false

pub view OperatorNote(study: Study, steps: Int) {
  <div class="operator">
    <button aria-expanded={@is_open} on.click={@is_open = not @is_open}>
      <Icon name={icons.notepad_text}/>"Note for the operator"
    </button>
    if @is_open {
      if Handover.at(study, steps) is some(told) {
        <Slip lines={lines_for(told, study)}/>
        <Caution study={study} steps={steps}/>
      } else {
        <p class="warning">"There's no note until every head is known."</p>
      }
    }
  </div>
}

view Slip(lines: List<Text>) {
  <div class="slip">
    for i, line in lines key i { <div>{line}</div> }
  </div>
}

// The note doesn't say whether its setting is safe, so this tells whoever hands it over.
view Caution(study: Study, steps: Int) {
  machine = worksheet.machine else return

  if not meets_all(machine, study.limits, study.dial.setting(steps), study.sureness) {
    <p class="warning">"This setting breaks a limit, and the note doesn't say so."</p>
  }
}

fn lines_for(told: Handover, study: Study) -> List<Text> {
  unit = worksheet.unit
  product = unicode.trim(worksheet.current.product)
  label = "{wording.exact(study.label)} {unit.symbol}"
  var lines: List<Text> = [
    if product.is_empty() { "Label {label}" } else { "{product}, label {label}" },
    "Set the dial to {worksheet.on_dial(told.setting)}.",
    worksheet.turning(told.turn, study.sampled_at) else "That's where it stood for the samples.",
    "Expect an average can of {wording.rounded_down(told.average, unit, study.label)}.",
  ]

  if told.lightest is some(head) {
    average = wording.measured(F64(head.average), unit)
    lines.push("Head {head.number} runs lightest, at about {average}.")
  }

  lines
}
