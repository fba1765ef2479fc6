// What the margin costs, and where weighing more cans would bring that down.
import ../rules/adjusting { Run }
import ../rules/dial { Dial }
import ../rules/findings { Runs }
import ../rules/weighing { more_cans }
import ../tally { Tally }
import ../wording

pub view Margin(dial: Dial, runs: Runs, tally: Tally) {
  forecasts = runs.forecasts else return

  <dl class="margin">
    if runs.without_margin is some(best_guess) {
      <div class="best-guess">
        <dt>"Best guess, with no margin"</dt>
        <dd><b>{wording.on_dial(best_guess.setting, dial, tally.unit)}</b></dd>
        if runs.at_target is some(run) {
          <dd>"The margin costs {tally.gap(run, best_guess)} {tally.period()}"</dd>
        }
      </div>
    }
    if forecasts.one_head is some(head) {
      <Forecast
        source="head {head.number}"
        steps={head.steps}
        dial={dial}
        at_target={runs.at_target}
        tally={tally}
      />
    }
    if forecasts.every_head is some(steps) {
      <Forecast
        source="every head"
        steps={steps}
        dial={dial}
        at_target={runs.at_target}
        tally={tally}
      />
    }
    if forecasts.one_head is none and forecasts.every_head is none {
      gain = if runs.at_target is none { "help" } else { "lower the target" }
      <div class="forecast">
        <dt>"Forecast"</dt>
        <dd>"{more_cans} more cans wouldn't {gain}, from one head or from every head."</dd>
      </div>
    }
  </dl>
}

view Forecast(source: Str, steps: Int, dial: Dial, at_target: Run?, tally: Tally) {
  setting = dial.setting(steps)

  <div class="forecast">
    <dt>"Forecast, with {more_cans} more cans from " <span class="source">{source}</span></dt>
    <dd><b>{wording.on_dial(setting, dial, tally.unit)}</b></dd>
    if at_target is some(run) {
      <dd>"That {tally.change(run, Run.at(run.machine, setting))}"</dd>
    }
  </div>
}
