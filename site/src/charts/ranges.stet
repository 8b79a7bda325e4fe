// Every measure's range against its own threshold, each on its own scale.
import ../rules/sequential { Finding }
import ../rules/trial { Trial }
import ../text/figures
import ../text/tables
import ./axis { Axis }

// A vast range mustn't squeeze its bottom end against its threshold. So the axis reaches only this
// many times as far as its other marks, and such a range runs off its end.
const most_reach = 5.0

// With any more, long labels would run together on a phone.
const most_steps = 5.0

fn row_axis(trial: Trial, at: Int) -> Axis {
  range = trial.interval(at)
  changes = [trial.estimate(at), range?.low].filter_map(it => min(try it, 10_000.0))
  marks = changes + [0.0, trial.plan.measures[at].threshold_percent()]
  high = range?.high else return axis.covering(marks)
  reach = most_reach * (marks.map(it => it.abs()).max() else panic("zero is marked"))
  axis.covering(marks + [min(high, reach)])
}

table tone(finding: Finding?) -> Literal {
  some(:real)       => "real"
  some(:negligible) => "negligible"
  none              => "unresolved"
}

pub view Ranges(trial: Trial) {
  <figure class="ranges">
    <ul>
      for at in 0..trial.plan.measures.size { <RangeRow trial={trial} at={at}/> }
    </ul>
    <figcaption>
      <span class="key-dot hollow">"Measured"</span>
      <span class="key-area">"Not ruled out"</span>
      <span class="key-line">"Its threshold"</span>
    </figcaption>
  </figure>
}

view RangeRow(trial: Trial, at: Int) {
  live x = row_axis(trial, at)
  live ticks = @x.ticks(figures.round_change, most_steps: most_steps)
  live found = tables.measure_row(trial, at)
  live range = trial.interval(at)
  live threshold = trial.plan.measures[at].threshold_percent()
  live line_at = @x.from_left(@threshold)

  <li class={if @range is some(range) { tone(range.finding(@threshold)) } else { "waiting" }}>
    <h3>{@found.name}</h3>
    <b class="side">{@found.side}</b>
    <dl>
      <div><dt>"Change"</dt><dd>{@found.change}</dd></div>
      <div><dt>"Range"</dt><dd>{@found.range}</dd></div>
      <div><dt>"Threshold"</dt><dd>{@found.threshold}</dd></div>
    </dl>
    <svg role="img" aria-label="The range for {@found.name}, against its threshold">
      <rect class="zone negligible" width="{@line_at}%" height="100%"/>
      <rect class="zone real" x="{@line_at}%" width="{100.0 - @line_at}%" height="100%"/>
      for tick in @ticks key tick.label {
        across = @x.from_left(tick.value)
        <line class="grid" class.zero={tick.value == 0.0} x1="{across}%" x2="{across}%" y2="100%"/>
      }
      if @range is some(range) {
        <line
          class="range"
          x1="{@x.from_left(range.low)}%"
          x2="{@x.from_left(range.high)}%"
          y1="50%"
          y2="50%"
        />
      }
      <line class="threshold" x1="{@line_at}%" x2="{@line_at}%" y2="100%"/>
      if trial.estimate(at) is some(change) {
        <circle class="dot" cx="{@x.from_left(change)}%" cy="50%" r="3.5"/>
      }
    </svg>
    <svg class="scale" aria-hidden="true">
      for tick in @ticks key tick.label {
        <text class="x-tick" x="{@x.from_left(tick.value)}%" y="13" text-anchor="middle">
          {tick.label}
        </text>
      }
    </svg>
  </li>
}
