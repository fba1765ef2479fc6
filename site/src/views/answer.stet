// The recommendation, or else what stands in its way.
import ../rules/cost { Unit }
import ../rules/findings { Findings, Runs }
import ../rules/sheet { Field }
import ../rules/target { Study }
import ../tally { Tally }
import ../wording
import ./gauge { Gauge }
import ./luck { luck_warning }
import ./margin { Margin }

// There are no findings and no tally while any field is still `to_do`.
pub view Answer(findings: Findings?, tally: Tally?, to_do: List<Field>) {
  <section class="answer" aria-label="Recommendation">
    if findings is some(found) {
      <Gauge study={found.study} runs={found.runs}/>
    }
    <div class="words" role="status">
      if findings is some(found) and tally?.unit is some(unit) {
        match found.advice {
          :set_to(steps) => <Target study={found.study} steps={steps} unit={unit}/>
          :too_few => <TooFew findings={found}/>
          :no_setting => <NoSetting findings={found} unit={unit}/>
          :weigh_more => <WeighMore findings={found} unit={unit}/>
        }
      } else {
        <Unfinished to_do={to_do}/>
      }
    </div>
    if findings is some(found) and found.runs is some(runs) and tally is some(found_tally) {
      <Giveaway runs={runs} tally={found_tally}/>
      <Margin dial={found.study.dial} runs={runs} tally={found_tally}/>
    }
  </section>
}

view Giveaway(runs: Runs, tally: Tally) {
  run = runs.at_target else return
  overfill = max(tally.overfill(run), 0)

  <dl class="giveaway">
    <div>
      <dt>"Given away at this setting"</dt>
      <dd class="figure"><b>{tally.given_away(run)}</b> " {tally.period()}"</dd>
      <dd>
        if tally.costing is some(costing) {
          "{wording.measured(F64(overfill), tally.unit)} a can, or "
          "{costing.yearly_bulk(overfill).with_commas()} {tally.unit.bulk_symbol} in all"
        } else {
          "Fill in “The money” to price it."
        }
      </dd>
    </div>
    if run.setting != runs.as_sampled.setting {
      <div>
        <dt>"Turning the dial"</dt>
        <dd class="saving">{tally.change(runs.as_sampled, run)}</dd>
      </div>
    }
    if runs.worst is some(worst) and runs.adjusted.get(worst) is some(some(after)) {
      <div>
        <dt>"Then adjusting head {after.machine[worst].number}"</dt>
        <dd class="saving">{tally.change(run, after)}</dd>
        if luck_warning(runs.machine, worst) is some(warning) {
          <dd class="aside luck">{warning}</dd>
        }
      </div>
    }
  </dl>
}

view Target(study: Study, steps: Int, unit: Unit) {
  setting = study.dial.setting(steps)
  turn = wording.turning(setting - study.sampled_at, study.sampled_at, study.dial, unit)

  <h2>
    <small>"Set the dial to "</small> <b>{wording.on_dial(setting, study.dial, unit)}</b>
  </h2>
  <p>
    "{turn else "That's where it stood for your samples."} "
    if steps == 0 {
      "It's the dial's lowest mark, and it meets every limit."
    } else {
      "It's the lowest step that meets every limit."
    }
  </p>
  <p class="how-sure">
    if study.sureness == :best_guess {
      "It's a best guess, with no margin for the smallness of your samples."
    } else {
      "It has a margin, to be about {study.sureness.title} sure of each limit."
    }
  </p>
}

view TooFew(findings: Findings) {
  <h2>"The samples are too few to be {findings.study.sureness.title} sure"</h2>
  <p>"No setting meets every limit with that margin."</p>
  <Remedy findings={findings}/>
}

view NoSetting(findings: Findings, unit: Unit) {
  dial = findings.study.dial

  <h2>"No setting meets every limit"</h2>
  <p>
    if findings.heavy_enough_step is some(steps) {
      setting = wording.on_dial(dial.setting(steps), dial, unit)
      if steps == 0 {
        "Too many cans are overfull even at the dial's lowest mark, {setting}."
      } else {
        "The cans aren't heavy enough below {setting}, and from there up too many are overfull."
      }
    } else {
      highest = wording.on_dial(dial.highest(), dial, unit)
      "The cans aren't heavy enough even at the dial's highest step, {highest}."
    }
  </p>
  <Remedy findings={findings}/>
}

view Remedy(findings: Findings) {
  runs = findings.runs else return

  if runs.worst is some(worst) and runs.machine.get(worst) is some(culprit) {
    <p class="aside">"Adjusting head {culprit.number} would make a setting possible."</p>
    if luck_warning(runs.machine, worst) is some(warning) { <p class="aside luck">{warning}</p> }
  }
}

view WeighMore(findings: Findings, unit: Unit) {
  study = findings.study
  unknown = study.unknown_heads()
  numbers = unknown.map(head => "{head.number}")
  without_scatter =
    unknown.filter(head => head.lack(study.min_samples) == :scatter).map(head => "{head.number}")

  <h2>"No final setting yet"</h2>
  <p>
    match numbers.size {
      0 => "Add a head, and enter some weights from it. "
      1 => "Head {numbers[0]} is unknown, and it could be the light one. "
      else => "Heads {wording.series(numbers)} are unknown. "
    }
    if unknown.is_empty() or unknown.any(head => head.lack(study.min_samples) == :weights) {
      "Each head needs at least {study.min_samples} weights, with none that can't be read. "
    }
    match without_scatter.size {
      0 => {}
      1 => "Head {without_scatter[0]}'s weights are all the same. "
      else => "In each of heads {wording.series(without_scatter)}, the weights are all the same. "
    }
    if not without_scatter.is_empty() { "Weigh more cans, or use a finer scale." }
  </p>
  if findings.provisional is some(run) {
    <p class="aside">
      "Provisional: the other heads alone would need "
      <b>{wording.on_dial(run.setting, study.dial, unit)}</b>
      if study.sureness != :best_guess { ", to be about {study.sureness.title} sure" }
      ". Don't set the filler by that."
    </p>
  }
}

view Unfinished(to_do: List<Field>) {
  <h2>"Finish the sheet"</h2>
  <p>"These need to be filled in or corrected before a setting can be found."</p>
  <ul class="to-do">
    for field in to_do {
      <li>
        <button aria-label="Go to {field.title}" on.click={Window.focus("field-{field.name}")}>
          {field.title}
        </button>
      </li>
    }
  </ul>
}
