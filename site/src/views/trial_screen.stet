// One trial, from its first question to its verdict.
import icons { Icon }
import ../charts/funnel { Funnel }
import ../charts/readings { Readings }
import ../rules/notebook { Entry, Sequel }
import ../text/figures
import ../text/method
import ./drift_question { DriftQuestion }
import ./ledger { Ledger }
import ./method_section { MethodSection }
import ./pair_form { PairForm }
import ./practice_card { PracticeCard }
import ./standing { Standing }
import ./verdict_card { VerdictCard }

pub view TrialScreen(id: Int, entry: Entry, sequel: Sequel) {
  <title>"{entry.trial.plan.title} · Is the slowdown real?"</title>
  <Heading id={id} entry={entry}/>
  <div class="two-up">
    match entry.trial.status() {
      :running if entry.scenario is some(scenario) => <PracticeCard
        id={id}
        trial={entry.trial}
        scenario={scenario}
      />
      :running => <PairForm key={entry.trial.pairs.size} id={id} trial={entry.trial}/>
      :asking(asked) => <DriftQuestion id={id} plan={entry.trial.plan} asked={asked}/>
      :ended(verdict) => <VerdictCard id={id} entry={entry} verdict={verdict}/>
    }
    <Standing trial={entry.trial}/>
  </div>
  for at, measure in entry.trial.plan.measures key at {
    if not entry.trial.pairs.any(it => it.timings(at) is not none) { continue }
    unit = entry.trial.plan.unit.symbol
    if measure.name is some(name) {
      <section class="card charts">
        <h2>"{name} " <small class="muted">"its range, and its readings in {unit}"</small></h2>
        <div>
          <Funnel trial={entry.trial} measure={at}/>
          <Readings trial={entry.trial} measure={at}/>
        </div>
      </section>
    } else {
      <section class="card">
        <h2>"The readings " <small class="muted">"in {unit}"</small></h2>
        <Readings trial={entry.trial} measure={at}/>
      </section>
    }
  }
  <Ledger id={id} entry={entry} sequel={sequel}/>
  <MethodSection paragraphs={method.paragraphs_for(entry.trial.plan)}/>
}

view Heading(id: Int, entry: Entry) {
  live plan = entry.trial.plan

  <header class="heading">
    <hgroup>
      <p class="eyebrow">"Trial {id}"</p>
      <h1>{@plan.title}</h1>
    </hgroup>
    <div class="terms">
      <Icon name={icons.lock}/>
      for at, measure in @plan.measures key at {
        <span>
          if measure.name is some(name) { "{name} threshold " } else { "Threshold " }
          <b>{figures.threshold(measure)}</b>
        </span>
      }
      <span>"Budget " <b>"{@plan.runs} runs"</b></span>
      <span>"Confidence " <b>{@plan.confidence.label}</b></span>
      if figures.tick(@plan.tick) is some(tick) { <span>"Clock tick " <b>{tick}</b></span> }
      <a href="?revise={id}">"Change…"</a>
    </div>
  </header>
}
