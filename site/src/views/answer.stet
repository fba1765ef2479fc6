// The recommendation, or else what stands in its way.
import ../rules/adjusting { Run }
import ../rules/reading
import ../rules/target { Study }
import ../tally { Tally }
import ../wording
import ../worksheet
import ./gauge { Gauge }
import ./margin { Margin }

pub view Answer() {
  <section class="answer" aria-label="Recommendation">
    if worksheet.study is some(study) { <Gauge study={study}/> }
    <div class="words" role="status">
      if worksheet.study is some(study) and worksheet.advice is some(advice) {
        match advice {
          :set_to(steps) => <Target study={study} steps={steps}/>
          :too_few => <TooFew study={study}/>
          :no_setting => <NoSetting study={study}/>
          :weigh_more => <WeighMore study={study}/>
        }
      } else {
        <Unfinished/>
      }
    </div>
    if worksheet.tally is some(tally)
        and worksheet.at_target is some(run)
        and worksheet.as_sampled is some(before) {
      <Giveaway tally={tally} run={run} before={before}/>
    }
    if worksheet.study is some(study) and worksheet.tally is some(tally) {
      <Margin study={study} tally={tally}/>
    }
  </section>
}

view Giveaway(tally: Tally, run: Run, before: Run) {
  overfill = max(tally.overfill(run), 0)

  <dl class="giveaway">
    <div>
      <dt>"Given away at this setting"</dt>
      <dd class="figure"><b>{tally.given_away(run)}</b> " {tally.period()}"</dd>
      <dd>
        if tally.costing is some(costing) {
          "{wording.measured(F64(overfill), tally.unit)} a can, or "
          "{costing.yearly_bulk(overfill).with_commas()} {tally.unit.bulk_symbol} in all"
        } else {
          "Fill in “The money” to price it."
        }
      </dd>
    </div>
    if run.setting != before.setting {
      <div>
        <dt>"Turning the dial"</dt>
        <dd class="saving">{tally.change(before, run)}</dd>
      </div>
    }
    if worksheet.worst is some(worst) and worksheet.adjusted_runs?.get(worst) is some(some(after)) {
      <div>
        <dt>"Then adjusting head {after.machine[worst].number}"</dt>
        <dd class="saving">{tally.change(run, after)}</dd>
        if worksheet.luck_warning(worst) is some(warning) { <dd class="aside luck">{warning}</dd> }
      </div>
    }
  </dl>
}

view Target(study: Study, steps: Int) {
  setting = study.dial.setting(steps)
  turn = worksheet.turning(setting - study.sampled_at, study.sampled_at)

  <h2>
    <small>"Set the dial to "</small> <b>{worksheet.on_dial(setting)}</b>
  </h2>
  <p>
    "{turn else "That's where it stood for your samples."} "
    if steps == 0 {
      "It's the dial's lowest mark, and it meets every limit."
    } else {
      "It's the lowest step that meets every limit."
    }
  </p>
  <p class="how-sure">
    if study.sureness == :best_guess {
      "It's a best guess, with no margin for the smallness of your samples."
    } else {
      "It has a margin, to be about {study.sureness.title} sure of each limit."
    }
  </p>
}

view TooFew(study: Study) {
  <h2>"The samples are too few to be {study.sureness.title} sure"</h2>
  <p>"No setting meets every limit with that margin."</p>
  <Remedy study={study}/>
}

view NoSetting(study: Study) {
  <h2>"No setting meets every limit"</h2>
  <p>
    if study.heavy_enough_step() is some(steps) {
      setting = worksheet.on_dial(study.dial.setting(steps))
      if steps == 0 {
        "Too many cans are overfull even at the dial's lowest mark, {setting}."
      } else {
        "The cans aren't heavy enough below {setting}, and from there up too many are overfull."
      }
    } else {
      highest = worksheet.on_dial(study.dial.highest())
      "The cans aren't heavy enough even at the dial's highest step, {highest}."
    }
  </p>
  <Remedy study={study}/>
}

view Remedy(study: Study) {
  if worksheet.worst is some(worst) and study.heads.get(worst) is some(culprit) {
    <p class="aside">"Adjusting head {culprit.number} would make a setting possible."</p>
    if worksheet.luck_warning(worst) is some(warning) { <p class="aside luck">{warning}</p> }
  }
}

view WeighMore(study: Study) {
  unknown = study.unknown_heads()
  numbers = unknown.map(head => "{head.number}")
  without_scatter =
    unknown.filter(head => head.lack(study.min_samples) == :scatter).map(head => "{head.number}")

  <h2>"No final setting yet"</h2>
  <p>
    match numbers.size {
      0 => "Add a head, and enter some weights from it. "
      1 => "Head {numbers[0]} is unknown, and it could be the light one. "
      else => "Heads {wording.series(numbers)} are unknown. "
    }
    if unknown.is_empty() or unknown.any(head => head.lack(study.min_samples) == :weights) {
      "Each head needs at least {study.min_samples} weights, with none that can't be read. "
    }
    match without_scatter.size {
      0 => {}
      1 => "Head {without_scatter[0]}'s weights are all the same. "
      else => "In each of heads {wording.series(without_scatter)}, the weights are all the same. "
    }
    if not without_scatter.is_empty() { "Weigh more cans, or use a finer scale." }
  </p>
  if study.known_machine() is some(machine) and worksheet.run_at_target(machine) is some(run) {
    <p class="aside">
      "Provisional: the other heads alone would need "
      <b>{worksheet.on_dial(run.setting)}</b>
      if study.sureness != :best_guess { ", to be about {study.sureness.title} sure" }
      ". Don't set the filler by that."
    </p>
  }
}

view Unfinished() {
  <h2>"Finish the sheet"</h2>
  <p>"These need to be filled in or corrected before a setting can be found."</p>
  <ul class="to-do">
    for field in reading.blocking_fields(worksheet.current) {
      <li>
        <button aria-label="Go to {field.title}" on.click={Window.focus("field-{field.name}")}>
          {field.title}
        </button>
      </li>
    }
  </ul>
}
