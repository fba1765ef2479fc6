// The curves at the target, or at any other step of the dial that someone wants to try.
import ../rules/findings { Findings }
import ../tally { Tally }
import ../wording
import ./checks { Checks }
import ./curves { Curves }
import ./note { OperatorNote }

// The step that's shown until another is tried.
fn home_step(findings: Findings) -> Int {
  study = findings.study
  match findings.advice {
    :set_to(steps) => steps
    :too_few | :no_setting => findings.heavy_enough_step else study.dial.last_step
    :weigh_more => study.dial.nearest_step(study.sampled_at)
  }
}

pub view Explorer(findings: Findings, tally: Tally, product: Str) {
  var tried: Int? = none
  live study = findings.study
  live home = home_step(findings)
  live steps = @tried else @home
  live setting = @study.dial.setting(@steps)
  live shown = wording.on_dial(@setting, @study.dial, tally.unit)

  // A step that was tried on other numbers would hide the new target.
  task forget_trial {
    restart on @study

    @tried = none
  }

  if findings.known_machine is some(machine) {
    <section class="panel explorer" class.cautious={@study.sureness != :best_guess}>
      <header>
        <h2>"Each head at {@shown}"</h2>
        if @steps != @home {
          <button
            class="small"
            on.click={
              @tried = none
              Window.focus("trial")
            }
          >
            "Back to {wording.on_dial(@study.dial.setting(@home), @study.dial, tally.unit)}"
          </button>
        }
      </header>
      <Curves
        study={@study}
        machine={machine}
        setting={@setting}
        home={@study.dial.setting(@home)}
        unit={tally.unit}
      />
      <div class="gauge-row trial">
        <label for="trial">"Try another setting"</label>
        <input
          id="trial"
          type="range"
          min="0"
          max={@study.dial.last_step}
          aria-valuetext={@shown}
          value={@steps}
          on.input={@tried = value}
        />
        <b>{@shown}</b>
      </div>
      if findings.runs is some(runs) {
        <Checks study={@study} machine={runs.machine} steps={@steps} tally={tally}/>
      } else {
        <p class="small-print">"The limits are checked once every head is known."</p>
      }
      <OperatorNote findings={findings} steps={@steps} product={product} unit={tally.unit}/>
    </section>
  }
}
