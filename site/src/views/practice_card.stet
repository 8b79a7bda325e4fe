// Choosing a practice trial, and running one.
import icons { Icon }
import router
import ../rules/practice { Scenario }
import ../rules/trial { Trial }
import ../state
import ../text/figures
import ./request { Request }

table story(scenario: Scenario) -> Str {
  :cold_start => "The machine has just booted, and the new build feels sluggish."
  :hot_laptop => "A refactor should cost nothing, but the fans are getting loud."
  :close_call => "Something may have moved, by about as much as you care about."
}

pub view PracticeMenu() {
  <section class="practice-menu">
    <h2>"No benchmark at hand? Try a simulated machine."</h2>
    <div>
      for scenario in Scenario.all {
        <button
          class="plain card"
          aria-label={scenario.title}
          on.click={router.push("?trial={state.start(scenario.plan(), scenario: scenario)}")}
        >
          <b>{scenario.title} <Icon name={icons.arrow_right}/></b>
          <span class="muted">{story(scenario)}</span>
        </button>
      }
    </div>
  </section>
}

pub view PracticeCard(id: Int, trial: Trial, scenario: Scenario) {
  var is_playing = false

  fn run_pair() {
    state.record(id, trial.pairs.size, :counted(scenario.next_pair(trial)))
  }

  task play {
    run while @is_playing

    loop {
      run_pair()
      await sleep(500ms)
    }
  }

  <section class="card interview">
    <Request trial={trial}/>
    <p>
      "{story(scenario)} The timings are simulated, and you'll learn the truth after the verdict."
    </p>
    for at, measure in trial.plan.measures key at {
      last = trial.pairs.last()?.timings(at) else continue
      of_measure = measure.name.map(name => ": {name}") else ""
      <dl class="halves last-pair">
        <div class="old_build">
          <dt>"Last old run{of_measure}"</dt>
          <dd>"{figures.plain(last.old_time)} {trial.plan.unit.symbol}"</dd>
        </div>
        <div class="new_build">
          <dt>"Last new run{of_measure}"</dt>
          <dd>"{figures.plain(last.new_time)} {trial.plan.unit.symbol}"</dd>
        </div>
      </dl>
    }
    <div class="answers">
      <button class="primary" autofocus data-allow-double-press="" on.click={run_pair()}>
        "Simulate this pair"
      </button>
      <button on.click={@is_playing = not @is_playing}>
        if @is_playing { "Pause" } else { "Keep going" }
      </button>
    </div>
  </section>
}
