// Each head's bell curve, drawn against the limits.
import ../plot { Axis, Bell }
import ../rules/cost { Unit }
import ../rules/limits { Limit, Machine }
import ../rules/measures { Share, Weight }
import ../rules/target { Study }
import ../wording

table LineKind | title: Str {
  label        | "Label"
  floor        | "Very light"
  ceiling      | "Overfull"
}

// The line that a limit draws down the chart.
data LimitLine { key kind: LineKind, weight: Weight }

fn line_for(limit: Limit) -> LimitLine? {
  match limit {
    :light(weight, _) => LimitLine { kind: :label, weight }
    :very_light(weight, _) => LimitLine { kind: :floor, weight }
    :heavy(weight, _) => LimitLine { kind: :ceiling, weight }
    :average(_) | :light_from_one_head(_, _) => none
  }
}

// The axis also covers the `home` setting, so it holds still while nearby ones are tried.
pub view Curves(study: Study, machine: Machine, setting: Weight, home: Weight, unit: Unit) {
  live lines = study.limits.filter_map(limit => line_for(limit))
  live axis = Axis.around(
    @lines.map(line => F64(line.weight))
      + plot.extent(machine, home)
      + plot.extent(machine, setting)
  )
  live tallest = plot.tallest_scatter(machine)

  <div class="curves" class.crowded={study.heads.size > 10}>
    <div class="lane">
      <div class="line-titles">
        for line in @lines {
          <span class={line.kind.name} style.left="{@axis.x(F64(line.weight))}%">
            "{line.kind.title} {wording.exact(line.weight)}"
          </span>
        }
      </div>
      <span class="heading">"Light cans"</span>
    </div>
    for sampled in study.heads {
      curve = machine.first_where(known => known.number == sampled.number)
      dots = @axis.dots(sampled.weights.map(weight => F64(weight + setting - study.sampled_at)))
      <div class="lane ridge" data-head={sampled.number}>
        <b>"Head {sampled.number}"</b>
        <svg viewBox="0 0 100 100" preserveAspectRatio="none" aria-hidden="true">
          if curve is some(known) {
            <Hill bell={Bell.of(known, setting, @axis, @tallest)} lines={@lines}/>
          } else {
            <rect class="unknown" x="0" y="30" width="100" height="70"/>
          }
          for line in @lines {
            x = @axis.x(F64(line.weight))
            <line class="limit {line.kind.name}" x1={x} x2={x} y1="0" y2="100"/>
          }
          for i, x in dots.xs key i { <line class="can" x1={x} x2={x} y1="90" y2="90"/> }
        </svg>
        if dots.lighter > 0 {
          <span class="beyond lighter">
            "← {dots.lighter.with_noun("can", "cans")}"
            <span class="sr-only">" too light to draw"</span>
          </span>
        }
        if dots.heavier > 0 {
          <span class="beyond heavier">
            {dots.heavier.with_noun("can", "cans")} <span class="sr-only">
              " too heavy to draw"
            </span>
            " →"
          </span>
        }
        if curve is some(known) {
          share = known.share_under(study.label, setting)
          <span class="share" class.over={is_over(study, share)}>{wording.percent(share)}</span>
        } else {
          <span class="share muted">"Unknown"</span>
        }
      </div>
    }
    <div class="lane"><Ticks axis={@axis}/><span class="heading">{unit.name}</span></div>
  </div>
  <ul class="key">
    <li class="key-can">"A sampled can, moved with the dial"</li>
    <li class="key-beyond">"Cans beyond the edge"</li>
    <li class="key-bad">"Outside a limit"</li>
    <li class="key-given">"From the label to the head's average"</li>
  </ul>
}

// Whether one head makes more than the share of light cans that the whole machine is allowed.
fn is_over(study: Study, share: Share) -> Bool {
  study.limits.any(limit => limit is :light(_, allowed) and share > allowed)
}

view Hill(bell: Bell, lines: List<LimitLine>) {
  <polygon class="hill" points={bell.area()}/>
  for line in lines {
    weight = F64(line.weight)
    match line.kind {
      :label => {
        <polygon class="tail light" points={bell.area(to: weight)}/>
        if bell.mean > weight {
          <line class="given" x1={bell.axis.x(weight)} x2={bell.axis.x(bell.mean)} y1="98" y2="98"/>
        }
      }
      :ceiling => <polygon class="tail heavy" points={bell.area(from: weight)}/>
      :floor => {}
    }
  }
  <line
    class="mean"
    x1={bell.axis.x(bell.mean)}
    x2={bell.axis.x(bell.mean)}
    y1={bell.y(bell.mean)}
    y2="100"
  />
}

pub view Ticks(axis: Axis) {
  <div class="ticks" aria-hidden="true">
    for i, tick in axis.ticks() key i {
      <span style.left="{axis.x(tick)}%">{wording.trimmed(tick.to_fixed(9), 0)}</span>
    }
  </div>
}
