// What adjusting one head would save. It starts with the worst, and any other can be chosen.
import ../plot { Axis, Bell }
import ../rules/adjusting { Run }
import ../rules/cost { Unit }
import ../rules/findings { Runs, run_at_target }
import ../rules/limits { Machine, meets_all }
import ../rules/measures { Weight }
import ../rules/target { Study }
import ../tally { Tally }
import ../wording
import ./curves { Ticks }
import ./luck { luck_warning }

// One bar of the comparison. It has no run if no setting would meet the limits.
data Course { key name: Text, run: Run?, is_adjusted: Bool = false }

// Both pictures are drawn to one scale, so that they can be compared.
data Scale { axis: Axis, tallest: F64 }

pub view Comparison(study: Study, runs: Runs, tally: Tally) {
  var chosen: Int? = none
  live machine = runs.machine
  live index = @machine.find_where(curve => curve.number == @chosen) else runs.worst else 0
  live number = @machine[@index].number
  live recentered = run_at_target(adjusting.recentered(@machine, @index), study)
  live steadied = runs.adjusted[@index]
  live courses = [
    Course { name: "As you sampled it", run: runs.as_sampled },
    Course { name: "At the target", run: runs.at_target },
    Course { name: "Head {@number} recentered", run: @recentered, is_adjusted: true },
    Course { name: "Head {@number} recentered and steadied", run: @steadied, is_adjusted: true },
  ]
  live would_help = [@recentered, @steadied].any(
    found => found is some(run) and adjusting.is_better(run, runs.at_target)
  )
  live longest =
    @courses.filter_map(course => course.run.map(run => tally.overfill(run))).max() else 0

  // New numbers may have a new worst head, which an earlier choice would hide.
  task forget_choice {
    restart on @machine

    @chosen = none
  }

  <section class="panel comparison">
    <header>
      <h2>"What adjusting head {@number} would save"</h2>
      <select aria-label="Head to adjust" value={@number} on.change={@chosen = value}>
        for i, curve in @machine {
          <option value="{curve.number}">
            "Head {curve.number}{if runs.worst == i { " (worst)" } else { "" }}"
          </option>
        }
      </select>
    </header>
    <p class="summary">
      if runs.worst is none { "No one head is worth adjusting. " }
      <Departure machine={@machine} index={@index} tally={tally}/>
    </p>
    if @would_help and luck_warning(@machine, @index) is some(warning) {
      <p class="warning luck">{warning}</p>
    }
    if runs.at_target is some(before) and @steadied is some(after) {
      axis = Axis.around(
        plot.extent(before.machine, before.setting)
          + plot.extent(after.machine, after.setting)
          + [F64(study.label)]
      )
      scale = Scale { axis, tallest: plot.tallest_scatter(@machine) }
      <div class="pair">
        for (title, run) in [("As it is", before), ("Adjusted", after)] key title {
          <Picture
            title={title}
            run={run}
            number={@number}
            scale={scale}
            study={study}
            unit={tally.unit}
          />
        }
      </div>
      <p class="small-print">
        "Head {@number} is in purple. The shaded band, from the label to the average can, is given away."
      </p>
    }
    <ol class="courses" aria-label="Overfill given away {tally.period()}">
      for course in @courses {
        <Bar
          course={course}
          longest={@longest}
          at_target={runs.at_target}
          study={study}
          tally={tally}
        />
      }
    </ol>
    <p class="small-print">
      "Each bar is what's given away {if tally.costing is none { "in a can" } else { "in a year" }}. "
      "Recentering moves the head's average to that of the others. Steadying also brings its scatter "
      "down to theirs. Savings are counted from the target."
    </p>
  </section>
}

// How one head differs from the others.
view Departure(machine: Machine, index: Size, tally: Tally) {
  curve = machine.get(index) else return
  adjusted = adjusting.recentered_and_steadied(machine, index)[index]
  gap = F64(curve.offset - adjusted.offset)

  if gap == 0.0 {
    "Head {curve.number} has the same average as the others"
  } else {
    direction = if gap < 0.0 { "lighter" } else { "heavier" }
    "Head {curve.number} runs {wording.measured(gap.abs(), tally.unit)} {direction} than the others"
  }
  if curve.scatter > adjusted.scatter {
    ", and scatters by {wording.measured(curve.scatter, tally.unit)} where they scatter by "
    "{wording.measured(adjusted.scatter, tally.unit)}."
  } else {
    ", and scatters no more than they do."
  }
}

// All the heads' curves at once, over the band from the label to the average can.
view Picture(title: Str, run: Run, number: Int, scale: Scale, study: Study, unit: Unit) {
  (axis, tallest) = (scale.axis, scale.tallest)
  (label, average) = (axis.x(F64(study.label)), axis.x(F64(run.average)))

  <figure>
    <figcaption>
      <b>{title}</b> ", set to {wording.on_dial(run.setting, study.dial, unit)}"
    </figcaption>
    <svg viewBox="0 0 100 100" preserveAspectRatio="none" aria-hidden="true">
      <rect class="given" x={label} y="0" width={max(average - label, 0.0)} height="100"/>
      for curve in run.machine.sorted_by(curve => curve.number == number) {
        <polygon
          class.chosen={curve.number == number}
          points={Bell.of(curve, run.setting, axis, tallest).area()}
        />
      }
      <line x1={label} x2={label} y1="0" y2="100"/>
    </svg>
    <Ticks axis={axis}/>
  </figure>
}

view Bar(course: Course, longest: Weight, at_target: Run?, study: Study, tally: Tally) {
  with_margin = if study.sureness == :best_guess { "" } else { " with the margin" }

  <li>
    <div class="name">
      <b>{course.name}</b>
      if course.run is some(run) {
        <small>
          "Dial at {wording.on_dial(run.setting, study.dial, tally.unit)}"
          if not meets_all(run.machine, study.limits, run.setting, study.sureness) {
            <span class="danger">", which breaks a limit{with_margin}"</span>
          }
        </small>
      }
    </div>
    if course.run is some(run) {
      overfill = tally.overfill(run)
      length = if overfill > 0 { 100.0 * F64(overfill) / F64(longest) } else { 0.0 }
      <div class="length"><div style.width="{length.round()}%"></div></div>
      <div class="amount">
        <b>{tally.given_away(run)}</b>
        if course.is_adjusted and at_target is some(before) {
          <small class.success={run.average < before.average}>{tally.change(before, run)}</small>
        }
      </div>
    } else {
      <div class="muted">"No setting meets every limit{with_margin}"</div>
    }
  </li>
}
