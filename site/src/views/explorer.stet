// The curves at the target, or at any other step of the dial that someone wants to try.
import ../rules/target { Study }
import ../worksheet
import ./checks { Checks }
import ./curves { Curves }
import ./note { OperatorNote }

// The step that's shown until another is tried.
fn home_step(study: Study) -> Int {
  match study.advice() {
    :set_to(steps) => steps
    :too_few | :no_setting => study.heavy_enough_step() else study.dial.last_step
    :weigh_more => study.dial.nearest_step(study.sampled_at)
  }
}

pub view Explorer(study: Study) {
  var tried: Int? = none
  live home = home_step(study)
  live steps = @tried else @home
  live setting = study.dial.setting(@steps)
  live shown = worksheet.on_dial(@setting)

  // A step that was tried on other numbers would hide the new target.
  task forget_trial {
    restart on study

    @tried = none
  }

  if study.known_machine() is some(machine) {
    <section class="panel explorer" class.cautious={study.sureness != :best_guess}>
      <header>
        <h2>"Each head at {@shown}"</h2>
        if @steps != @home {
          <button
            class="small"
            on.click={
              @tried = none
              Window.focus("trial")
            }
          >
            "Back to {worksheet.on_dial(study.dial.setting(@home))}"
          </button>
        }
      </header>
      <Curves study={study} machine={machine} setting={@setting} home={study.dial.setting(@home)}/>
      <div class="gauge-row trial">
        <label for="trial">"Try another setting"</label>
        <input
          id="trial"
          type="range"
          min="0"
          max={study.dial.last_step}
          aria-valuetext={@shown}
          value={@steps}
          on.input={@tried = value}
        />
        <b>{@shown}</b>
      </div>
      if study.whole_machine() is some(whole) {
        <Checks study={study} machine={whole} steps={@steps}/>
      } else {
        <p class="small-print">"The limits are checked once every head is known."</p>
      }
      <OperatorNote study={study} steps={@steps}/>
    </section>
  }
}
