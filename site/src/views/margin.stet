// What the margin costs.
import ../tally { Tally }
import ../worksheet

pub view Margin(tally: Tally) {
  best_guess = worksheet.without_margin else return

  <dl class="margin">
    <div class="best-guess">
      <dt>"Best guess, with no margin"</dt>
      <dd><b>{worksheet.on_dial(best_guess.setting)}</b></dd>
      if worksheet.at_target is some(run) {
        <dd>"The margin costs {tally.gap(run, best_guess)} {tally.period()}"</dd>
      }
    </div>
  </dl>
}
