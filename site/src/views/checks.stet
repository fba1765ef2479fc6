// Every limit, with the part of the dial where it's met, and how it stands at one setting.
import icons { Icon }
import ../rules/adjusting { Run }
import ../rules/cost { Unit }
import ../rules/dial { Dial }
import ../rules/limits { Limit, Machine }
import ../rules/measures { Weight }
import ../rules/sureness { Sureness }
import ../rules/target { Study, steps_meeting }
import ../tally { Tally }
import ../wording

pub view Checks(study: Study, machine: Machine, steps: Int, tally: Tally) {
  <ul class="checks" aria-label="Limits">
    for i, limit in study.limits key i {
      <Check
        limit={limit}
        machine={machine}
        dial={study.dial}
        steps={steps}
        sureness={study.sureness}
        unit={tally.unit}
      />
    }
  </ul>
  <p class="gauge-row cost">
    <span>"Given away {tally.period()}"</span>
    <span></span>
    <b>{tally.given_away(Run.at(machine, study.dial.setting(steps)))}</b>
  </p>
}

view Check(limit: Limit, machine: Machine, dial: Dial, steps: Int, sureness: Sureness, unit: Unit) {
  live band = steps_meeting(machine, [limit], dial, sureness)
  live setting = dial.setting(steps)
  live is_met = limit.is_met(machine, @setting, sureness)
  live figure = measure(limit, machine, @setting, sureness, unit)

  <li class="gauge-row" class.broken={not @is_met}>
    <span class="rule">{describe(limit, unit)}</span>
    <div class="track" role="img" aria-label={describe_band(@band, dial)}>
      if @band is some((first, last)) {
        <div
          class="band"
          style.left="{along(dial, first)}%"
          style.right="{100.0 - along(dial, last)}%"
        ></div>
      }
      <div class="pointer" style.left="{along(dial, steps)}%"></div>
    </div>
    <span class="standing">
      if sureness == :best_guess {
        {@figure}
      } else {
        <span class="figures">
          <small>"best guess {measure(limit, machine, @setting, :best_guess, unit)}"</small>
          " cautious {@figure}"
        </span>
      }
      <Icon name={if @is_met { icons.circle_check } else { icons.circle_x }}/>
      <span class="sr-only">
        if @is_met { "met" } else { "broken" }
      </span>
    </span>
  </li>
}

// How far along the dial a step is, as a percentage.
fn along(dial: Dial, steps: Int) -> F64 { 100.0 * F64(steps) / F64(max(dial.last_step, 1)) }

fn describe(limit: Limit, unit: Unit) -> Text {
  match limit {
    :average(label) => "Average at least {wording.exact(label)} {unit.symbol}"
    :light(weight, allowed) | :very_light(weight, allowed) =>
      "At most {wording.exact_percent(allowed)} under {wording.exact(weight)} {unit.symbol}"
    :light_from_one_head(_, allowed) =>
      "At most {wording.exact_percent(allowed)} light from one head"
    :heavy(ceiling, allowed) =>
      "At most {wording.exact_percent(allowed)} over {wording.exact(ceiling)} {unit.symbol}"
  }
}

fn describe_band(band: (Int, Int)?, dial: Dial) -> Text {
  (first, last) = band else return "Met at no setting"
  "Met from {wording.setting(dial.setting(first), dial)} to {wording.setting(dial.setting(last), dial)}"
}

// The figure that a limit is about.
fn measure(
  limit: Limit,
  machine: Machine,
  setting: Weight,
  sureness: Sureness,
  unit: Unit,
) -> Text {
  match limit {
    :average(label) =>
      wording.rounded_down(limits.cautious_average(machine, setting, sureness), unit, label)
    :light(weight, allowed) | :very_light(weight, allowed) =>
      wording.percent(limits.cautious_under(machine, weight, setting, sureness), limit: allowed)
    :light_from_one_head(label, allowed) =>
      wording.percent(limits.largest_share_under(machine, label, setting, sureness), limit: allowed)
    :heavy(ceiling, allowed) =>
      wording.percent(limits.cautious_over(machine, ceiling, setting, sureness), limit: allowed)
  }
}
