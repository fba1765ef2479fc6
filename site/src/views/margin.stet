// What the margin costs, and where weighing more cans would bring that down.
import ../rules/adjusting { Run }
import ../rules/measures { Weight }
import ../rules/target { Study }
import ../rules/weighing { more_cans }
import ../tally { Tally }
import ../worksheet

pub view Margin(study: Study, tally: Tally) {
  forecasts = worksheet.forecasts else return

  <dl class="margin">
    if worksheet.without_margin is some(best_guess) {
      <div class="best-guess">
        <dt>"Best guess, with no margin"</dt>
        <dd><b>{worksheet.on_dial(best_guess.setting)}</b></dd>
        if worksheet.at_target is some(run) {
          <dd>"The margin costs {tally.gap(run, best_guess)} {tally.period()}"</dd>
        }
      </div>
    }
    if forecasts.one_head is some(head) {
      <Forecast source="head {head.number}" setting={study.dial.setting(head.steps)} tally={tally}/>
    }
    if forecasts.every_head is some(steps) {
      <Forecast source="every head" setting={study.dial.setting(steps)} tally={tally}/>
    }
    if forecasts.one_head is none and forecasts.every_head is none {
      gain = if worksheet.at_target is none { "help" } else { "lower the target" }
      <div class="forecast">
        <dt>"Forecast"</dt>
        <dd>"{more_cans} more cans wouldn't {gain}, from one head or from every head."</dd>
      </div>
    }
  </dl>
}

view Forecast(source: Str, setting: Weight, tally: Tally) {
  <div class="forecast">
    <dt>"Forecast, with {more_cans} more cans from " <span class="source">{source}</span></dt>
    <dd><b>{worksheet.on_dial(setting)}</b></dd>
    if worksheet.at_target is some(run) {
      <dd>"That {tally.change(run, Run.at(run.machine, setting))}"</dd>
    }
  </div>
}
