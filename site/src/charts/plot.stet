// The frame that every chart shares.
import ../rules/trial { Trial }
import ./axis { Axis, Tick }

// The children are the marks. `description` says what they show, to someone who can't see them.
pub view Plot(
  description: Str,
  x: Axis,
  x_ticks: [Tick],
  x_title: Str,
  y: Axis,
  y_ticks: [Tick],
  children: view(),
) {
  <div class="plot">
    <svg role="img" aria-label={description}>
      for tick in y_ticks key tick.label {
        <line
          class="grid"
          x1="0"
          x2="100%"
          y1="{y.from_top(tick.value)}%"
          y2="{y.from_top(tick.value)}%"
        />
        <text class="y-tick" x="-8" y="{y.from_top(tick.value)}%" dy="4" text-anchor="end">
          {tick.label}
        </text>
      }
      for tick in x_ticks key tick.label {
        <text class="x-tick" x="{x.from_left(tick.value)}%" y="100%" dy="18" text-anchor="middle">
          {tick.label}
        </text>
      }
      <text x="50%" y="100%" dy="36" text-anchor="middle">{x_title}</text>
      children()
    </svg>
  </div>
}

// A polygon's points can't be percentages, so in here the chart is 100 units each way.
pub view Shapes(children: view()) {
  <svg viewBox="0 0 100 100" preserveAspectRatio="none">children()</svg>
}

pub fn points(places: [(F64, F64)], x: Axis, y: Axis) -> Text {
  places.map(((across, up)) => "{x.from_left(across)},{y.from_top(up)}").join(" ")
}

// The pairs so far, with room on the right for labels.
pub fn pair_axis(trial: Trial) -> Axis {
  Axis { low: 0.5, high: max(8.5, F64(trial.pairs.size) * 1.3) }
}
