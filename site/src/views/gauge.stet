// A picture of the filler's dial, with its needle at the target.
import ../rules/dial { Dial }
import ../rules/measures { Weight }
import ../rules/target { Study, steps_meeting }
import ../wording

// The marks run this many degrees to each side of straight up.
const sweep = 125.0
const most_ticks = 60

fn angle(marks: Dial, setting: Weight) -> F64 {
  if marks.last_step == 0 { return 0.0 }
  sweep * (2.0 * F64(setting - marks.lowest) / F64(marks.highest() - marks.lowest) - 1.0)
}

fn point(degrees: F64, radius: F64) -> Text {
  radians = degrees.to_radians()
  "{(radius * radians.sin()).to_fixed(2)},{(-radius * radians.cos()).to_fixed(2)}"
}

fn arc(from: F64, to: F64, radius: F64) -> Text {
  "M{point(from, radius)} A{radius},{radius} 0 {if to - from > 180.0 { 1 } else { 0 }} 1 {point(to, radius)}"
}

// The recommendation says all of this in words, so a screen reader skips it.
pub view Gauge(study: Study) {
  live marks = study.dial
  live stride = max(@marks.last_step.ceil_div(most_ticks), 1)
  live band = steps_meeting(try study.whole_machine(), study.limits, @marks, study.sureness)

  <svg class="gauge" viewBox="-100 -100 200 186" aria-hidden="true">
    <path class="rim" d={arc(-sweep, sweep, 82.0)}/>
    for tick in 0..=@marks.last_step / @stride {
      degrees = angle(@marks, @marks.setting(tick * @stride))
      inner = if tick % 10 == 0 { 60.0 } else { 67.0 }
      <path class="tick" d="M{point(degrees, inner)} L{point(degrees, 73.0)}"/>
    }
    if @marks.lowest <= study.sampled_at <= @marks.highest() {
      <path
        class="was"
        d="M0,-88 l-5,-10 h10 z"
        style.rotate="{angle(@marks, study.sampled_at)}deg"
      />
    }
    if @band is some((first, last)) {
      from = angle(@marks, @marks.setting(first))
      <path class="safe" d={arc(from, angle(@marks, @marks.setting(last)), 82.0)}/>
      <g class="needle" style.rotate="{from}deg">
        <circle class="knob" r="44"/>
        <path d="M-5,0 L0,-80 L5,0 z"/>
        <circle r="8"/>
      </g>
    } else {
      <circle class="knob" r="44"/>
      <text class="doubt" y="15">"?"</text>
    }
    <text class="was-at" y="76">"was {wording.exact(study.sampled_at)}"</text>
    <text x="-62" y="76">{wording.exact(@marks.lowest)}</text>
    <text x="62" y="76">{wording.exact(@marks.highest())}</text>
  </svg>
}
