import ../rules/trial { Trial }

// Says which pair is next, and in which order to run it.
pub view Request(trial: Trial) {
  live order = trial.next_order()

  <hgroup>
    <p class="eyebrow">"Pair {trial.pairs.size + 1} of at most {trial.plan.max_pairs()}"</p>
    <h2>
      "Run the " <span class={@order.first.name}>{@order.first.word}</span> " build, then the "
      <span class={@order.second.name}>{@order.second.word}</span> " one."
    </h2>
  </hgroup>
}
