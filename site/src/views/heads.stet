// The sample weights from each filling head.
import icons { Icon }
import ../rules/head { Head, Lack }
import ../rules/reading
import ../rules/samples { read_head, strays }
import ../rules/sheet { HeadEntry }
import ../wording
import ../worksheet
import ./paste { PasteDialog }

pub view HeadFields() {
  var is_pasting = false

  <fieldset id="heads" tabindex="-1">
    <legend>"Sample weights"</legend>
    <p class="small-print">"Net weights in {worksheet.unit.name}, with a space between each."</p>
    for entry in worksheet.current.heads { <HeadField entry={entry}/> }
    <div class="row">
      <button on.click={Window.focus("weights-{worksheet.add_head()}")}>
        <Icon name={icons.plus}/>"Add a head"
      </button>
      <button on.click={@is_pasting = true}>
        <Icon name={icons.clipboard_paste}/>"Paste cells"
      </button>
    </div>
  </fieldset>
  if @is_pasting { <PasteDialog on.close={@is_pasting = false}/> }
}

view HeadField(entry: HeadEntry) {
  live sampled = read_head(entry.number, entry.weights)
  live needed = reading.min_samples(worksheet.current)
  live lack = @sampled.lack(try @needed)
  live is_unknown = @lack is not none

  <div class="head" class.unknown={@is_unknown}>
    <label for="weights-{entry.number}">"Head {entry.number}"</label>
    <span class="count" id="count-{entry.number}">
      if @is_unknown { <span class="badge warning">"Unknown"</span> " " }
      if @needed is some(least) and @sampled.weights.size < least {
        "{@sampled.weights.size} of {least} cans"
      } else {
        {@sampled.weights.size.with_noun("can", "cans")}
      }
    </span>
    <button
      class="ghost icon small"
      aria-label="Remove head {entry.number}"
      on.click={worksheet.remove_head(entry.number)}
    >
      <Icon name={icons.x}/>
    </button>
    <textarea
      id="weights-{entry.number}"
      rows="1"
      spellcheck="false"
      aria-invalid={not @sampled.typos.is_empty()}
      aria-describedby="count-{entry.number} doubts-{entry.number}"
      value={entry.weights}
      on.input={worksheet.set_weights(entry.number, value)}
    ></textarea>
    <div class="doubts" id="doubts-{entry.number}"><Doubts sampled={@sampled} lack={@lack}/></div>
  </div>
}

view Doubts(sampled: Head, lack: Lack?) {
  odd = strays(sampled.weights).map(weight => wording.exact(weight))

  if not sampled.typos.is_empty() {
    <p class="danger">
      "Can't read {wording.series(sampled.typos.map(typo => "“{typo}”"))}."
      if sampled.typos.any(typo => typo.has(',')) {
        " Use a point for decimals, and a space between weights."
      }
    </p>
  }
  if not odd.is_empty() {
    <p class="warning">"Far from the rest, but still counted: {wording.series(odd)}."</p>
  }
  if lack == :scatter {
    <p class="warning">"Its weights are all the same. Weigh more cans, or use a finer scale."</p>
  } else if sampled.weights.size >= 3 and sampled.weighs_all_the_same() {
    <p class="warning">"These are all the same. A finer scale would show their scatter."</p>
  }
}
