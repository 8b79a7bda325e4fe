// Every measure's range on one scale, each against its own threshold.
import ../rules/sequential { Finding }
import ../rules/trial { Trial }
import ../text/evidence
import ../text/figures
import ./axis { Axis }

// One range that's vast mustn't shrink the others to nothing. So the axis reaches only this many
// times as far as the largest threshold or change, and such a range runs off its end.
const most_reach = 5.0

fn shared_axis(trial: Trial) -> Axis {
  var marks: List<F64> = [0.0], ends = List<F64>()
  for at, measure in trial.plan.measures {
    marks += [1.5 * measure.threshold_percent(), min(trial.estimate(at) else 0.0, 10_000.0)]
    if trial.interval(at) is some(range) { ends += [range.low, range.high] }
  }

  reach = most_reach * (marks.map(it => it.abs()).max() else panic("zero is marked"))
  axis.covering(marks + ends.map(it => it.clamp(-reach, reach)))
}

table tone(finding: Finding?) -> Literal {
  some(:real)       => "real"
  some(:negligible) => "negligible"
  none              => "unresolved"
}

pub view Ranges(trial: Trial) {
  live x = shared_axis(trial)

  <figure class="ranges">
    <ul>
      for at in 0..trial.plan.measures.size { <RangeRow trial={trial} at={at} x={@x}/> }
    </ul>
    <svg class="scale" aria-hidden="true">
      for tick in @x.ticks(figures.round_change) key tick.label {
        <text class="x-tick" x="{@x.from_left(tick.value)}%" y="13" text-anchor="middle">
          {tick.label}
        </text>
      }
    </svg>
    <figcaption>
      <span class="key-dot hollow">"Measured"</span>
      <span class="key-area">"Not ruled out"</span>
      <span class="key-line">"Its threshold"</span>
    </figcaption>
  </figure>
}

view RangeRow(trial: Trial, at: Int, x: Axis) {
  live found = evidence.summary(trial, at)
  live range = trial.interval(at)
  live threshold = trial.plan.measures[at].threshold_percent()
  live line_at = x.from_left(@threshold)

  <li class={if @range is some(range) { tone(range.finding(@threshold)) } else { "waiting" }}>
    <h3>{@found.name}</h3>
    <b class="side">{@found.side}</b>
    <dl>
      <div><dt>"Change"</dt><dd>{@found.change}</dd></div>
      <div><dt>"Range"</dt><dd>{@found.range}</dd></div>
      <div><dt>"Threshold"</dt><dd>{@found.threshold}</dd></div>
    </dl>
    <svg role="img" aria-label="The range for {@found.name}, against its threshold">
      <rect class="zone negligible" width="{@line_at}%" height="100%"/>
      <rect class="zone real" x="{@line_at}%" width="{100.0 - @line_at}%" height="100%"/>
      for tick in x.ticks(figures.round_change) key tick.label {
        across = x.from_left(tick.value)
        <line class="grid" class.zero={tick.value == 0.0} x1="{across}%" x2="{across}%" y2="100%"/>
      }
      if @range is some(range) {
        <line
          class="range"
          x1="{x.from_left(range.low)}%"
          x2="{x.from_left(range.high)}%"
          y1="50%"
          y2="50%"
        />
      }
      <line class="threshold" x1="{@line_at}%" x2="{@line_at}%" y2="100%"/>
      if trial.estimate(at) is some(change) {
        <circle class="dot" cx="{x.from_left(change)}%" cy="50%" r="3.5"/>
      }
    </svg>
  </li>
}
