// The range of slowdowns that's still possible, narrowing pair by pair until it clears the
// threshold.
import ../rules/pair
import ../rules/sequential { Interval }
import ../rules/trial { Trial }
import ../text/figures
import ../text/phrases
import ./axis { Axis }
import ./plot { Plot, Shapes }

fn change_axis(trial: Trial, measure: Int) -> Axis {
  var values: List<F64> = [0.0, 2.0 * trial.plan.measures[measure].threshold_percent()]
  values += pair.counted(trial.pairs, measure).map(it => trial.change_in(it))
  if trial.interval(measure) is some(range) {
    // The latest range gets extra room, to show how the earlier ones narrowed to it.
    roomy = axis.covering([range.low, min(range.high, 10_000.0)])
    values += [roomy.low, roomy.high]
  }

  axis.covering(values)
}

// The funnel's top edge from left to right, and then its bottom edge back again.
fn outline(trial: Trial, measure: Int) -> List<(F64, F64)> {
  anything = Interval { low: -F64.infinity(), high: F64.infinity() }
  counted = pair.timeline(trial.pairs, measure, trial.judged_unit())
  var top = List<(F64, F64)>(), bottom = List<(F64, F64)>()
  for size in 0..=trial.pairs.size {
    so_far = counted[..size].filter_map(it => it)
    range = sequential.interval(so_far, trial.plan.risk_per_range(), trial.plan.tick_seconds())
      else anything
    top.push((F64(size), range.high))
    bottom.push((F64(size), range.low))
  }

  top + bottom.reversed()
}

pub view Funnel(trial: Trial, measure: Int) {
  live x = plot.pair_axis(trial)
  live y = change_axis(trial, measure)
  live line_at = @y.from_top(trial.plan.measures[measure].threshold_percent())
  live in_measure = phrases.naming("in", trial.plan, [measure])

  <figure class="funnel" class.dense={trial.pairs.size > 40}>
    <Plot
      description="The range of possible slowdowns{@in_measure} after each pair, against the threshold"
      x={@x}
      x_ticks={@x.ticks(figures.plain)}
      x_title="Pair"
      y={@y}
      y_ticks={@y.ticks(figures.round_change)}
    >
      <rect class="zone real" width="100%" height="{@line_at}%"/>
      <rect class="zone negligible" y="{@line_at}%" width="100%" height="{100.0 - @line_at}%"/>
      <Shapes>
        <linearGradient id="sides-{measure}" gradientUnits="userSpaceOnUse" x2="0" y2="100">
          <stop class="real" offset="{@line_at}%"/>
          <stop class="negligible" offset="{@line_at}%"/>
        </linearGradient>
        <polygon
          class="band"
          fill="url(#sides-{measure})"
          points={plot.points(outline(trial, measure), @x, @y)}
        />
      </Shapes>
      <line class="threshold" x1="0" x2="100%" y1="{@line_at}%" y2="{@line_at}%"/>
      <text class="tag" x="100%" y="{@line_at}%" dx="-8" dy="-6" text-anchor="end">
        {figures.threshold(trial.plan.measures[measure])}
      </text>
      <text class="tag real" x="100%" y="18" dx="-8" text-anchor="end">"Real"</text>
      <text class="tag negligible" x="100%" y="100%" dx="-8" dy="-9" text-anchor="end">
        "Negligible"
      </text>
      if trial.interval(measure) is some(range) {
        latest = @x.from_left(F64(trial.pairs.size))
        <line
          class="range"
          x1="{latest}%"
          x2="{latest}%"
          y1="{@y.from_top(range.low)}%"
          y2="{max(0.0, @y.from_top(range.high))}%"
        />
      }
      for at, recorded in trial.pairs key at {
        change = trial.change_in(recorded.counted_timings(measure) else continue)
        <circle class="dot" cx="{@x.from_left(F64(at + 1))}%" cy="{@y.from_top(change)}%" r="3.5"/>
      }
    </Plot>
    <figcaption>
      <span class="key-dot">"One pair's change"</span>
      <span class="key-area">"Not ruled out by the pairs that now count"</span>
    </figcaption>
  </figure>
}
