// The trials that are saved in this browser, newest first.
import icons { Icon }
import locale
import widgets/dialog
import ../rules/notebook { Entry }
import ../state
import ../text/figures
import ../text/phrases

const what_stays = "Its title, plan, number of pairs and verdict will stay in this browser until the trials linked to it by “Change…” are deleted too. Their records and reports will still list it."

fn what_goes(id: Int) -> Text {
  others = state.sharing_pairs(id).map(it => "trial {it}")
  if others.is_empty() { return "Its timings will be gone for good." }
  "Its timings will be gone for good, except for the pairs that it shares with {phrases.listed(others)}."
}

action ask_to_delete(id: Int) {
  skip if running

  var detail = what_goes(id)
  if state.has_relative(id) { detail += " {what_stays}" }
  if await dialog.confirm(
    "Delete trial {id}?",
    detail: detail,
    accept: "Delete",
    is_destructive: true,
  ) {
    state.delete(id)
  }
}

pub view TrialList() {
  <section class="card trials" id="trials" tabindex="-1">
    <h2>"Your trials"</h2>
    <ul class="list">
      for id in state.entries.keys().reversed() { <TrialRow id={id} entry={state.entries[id]}/> }
    </ul>
  </section>
}

view TrialRow(id: Int, entry: Entry) {
  live trial = entry.trial
  live thresholds = if @trial.plan.measures is [only] {
    "{figures.threshold(only)} threshold"
  } else {
    phrases.thresholds(@trial.plan)
  }

  <li>
    <div>
      <a href="?trial={id}">{@trial.plan.title}</a>
      <small>
        "Trial {id} · {locale.moment_date(@trial.started_at)} · {@thresholds} · "
        "{2 * @trial.pairs.size} of {@trial.plan.runs} runs"
        if figures.tick(@trial.plan.tick) is some(tick) { " · {tick} clock tick" }
      </small>
    </div>
    if @trial.status() is :ended(verdict) {
      <span class="outcome {verdict.name}">{verdict.name}</span>
    } else {
      <span class="outcome">"in progress"</span>
    }
    <button class="ghost icon" aria-label="Delete trial {id}" on.click={ask_to_delete(id)}>
      <Icon name={icons.trash_2}/>
    </button>
  </li>
}
