// A picture of the filler's dial, with its needle at the target.
import ../rules/dial { Dial }
import ../rules/findings { Runs }
import ../rules/measures { Weight }
import ../rules/target { Study, steps_meeting }
import ../wording

// The dial's scale runs this many degrees to each side of straight up.
const sweep = 125.0
const most_ticks = 60

fn angle(dial: Dial, setting: Weight) -> F64 {
  if dial.last_step == 0 { return 0.0 }
  sweep * (2.0 * F64(setting - dial.lowest) / F64(dial.highest() - dial.lowest) - 1.0)
}

fn point(degrees: F64, radius: F64) -> Text {
  radians = degrees.to_radians()
  "{(radius * radians.sin()).to_fixed(2)},{(-radius * radians.cos()).to_fixed(2)}"
}

fn arc(from: F64, to: F64, radius: F64) -> Text {
  "M{point(from, radius)} A{radius},{radius} 0 {if to - from > 180.0 { 1 } else { 0 }} 1 {point(to, radius)}"
}

// The recommendation says all of this in words, so a screen reader skips it.
pub view Gauge(study: Study, runs: Runs?) {
  live dial = study.dial
  live stride = max(@dial.last_step.ceil_div(most_ticks), 1)
  live band = steps_meeting((try runs).machine, study.limits, @dial, study.sureness)

  <svg class="gauge" viewBox="-100 -100 200 186" aria-hidden="true">
    <path class="rim" d={arc(-sweep, sweep, 82.0)}/>
    for tick in 0..=@dial.last_step / @stride {
      degrees = angle(@dial, @dial.setting(tick * @stride))
      inner = if tick % 10 == 0 { 60.0 } else { 67.0 }
      <path class="tick" d="M{point(degrees, inner)} L{point(degrees, 73.0)}"/>
    }
    if @dial.lowest <= study.sampled_at <= @dial.highest() {
      <path
        class="was"
        d="M0,-88 l-5,-10 h10 z"
        style.rotate="{angle(@dial, study.sampled_at)}deg"
      />
    }
    if @band is some((first, last)) {
      from = angle(@dial, @dial.setting(first))
      <path class="safe" d={arc(from, angle(@dial, @dial.setting(last)), 82.0)}/>
      <g class="needle" style.rotate="{from}deg">
        <circle class="knob" r="44"/>
        <path d="M-5,0 L0,-80 L5,0 z"/>
        <circle r="8"/>
      </g>
    } else {
      <circle class="knob" r="44"/>
      <text class="doubt" y="15">"?"</text>
    }
    <text class="was-at" y="76">"was {wording.exact(study.sampled_at)}"</text>
    <text x="-62" y="76">{wording.exact(@dial.lowest)}</text>
    <text x="62" y="76">{wording.exact(@dial.highest())}</text>
  </svg>
}
