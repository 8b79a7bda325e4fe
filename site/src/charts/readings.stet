// Every run in the order that it was made, which is where warm-up and heat can be seen.
import ../rules/pair { Build }
import ../rules/trial { Trial }
import ../text/figures
import ../text/phrases
import ./axis
import ./plot { Plot, Shapes }

// `place` is the pair's number, less a little for its first run and plus a little for its second.
data Run { place: F64, build: Build, time: F64, is_counted: Bool }

fn runs_of(trial: Trial, measure: Int) -> List<Run> {
  var runs = List<Run>()
  for at, recorded in trial.pairs {
    both = recorded.timings(measure) else continue
    for (build, offset) in [(recorded.order.first, -0.15), (recorded.order.second, 0.15)] {
      time = if build == :old_build { both.old_time } else { both.new_time }
      runs.push(Run { place: F64(at + 1) + offset, build, time, is_counted: recorded.is_counted() })
    }
  }

  runs
}

pub view Readings(trial: Trial, measure: Int) {
  live runs = runs_of(trial, measure)
  live x = plot.pair_axis(trial)
  live y = axis.covering(@runs.map(run => run.time))
  live in_measure = phrases.naming("in", trial.plan, [measure])

  <figure class="readings" class.dense={trial.pairs.size > 40}>
    <Plot
      description="Each build's timings{@in_measure}, in the order that they were taken"
      x={@x}
      x_ticks={@x.ticks(figures.plain)}
      x_title="Pair"
      y={@y}
      y_ticks={@y.ticks(figures.plain)}
    >
      if trial.status() is :asking(asked) {
        (left, right) = (@x.from_left(F64(asked.from) + 0.5), @x.from_left(F64(asked.until) + 0.5))
        <rect class="zone unresolved" x="{left}%" width="{right - left}%" height="100%"/>
      }
      <Shapes>
        for build in Build.all key build.name {
          places = @runs
            .filter(run => run.build == build and run.is_counted)
            .map(run => (run.place, run.time))
          <polyline class="trace {build.name}" points={plot.points(places, @x, @y)}/>
        }
      </Shapes>
      for at, run in @runs key at {
        <circle
          class="dot {run.build.name}"
          class.hollow={not run.is_counted}
          cx="{@x.from_left(run.place)}%"
          cy="{@y.from_top(run.time)}%"
          r="3.5"
        />
      }
    </Plot>
    <figcaption>
      <span class="key-dot old_build">"Old build"</span>
      <span class="key-dot new_build">"New build (dashed)"</span>
      <span class="key-dot hollow">"Excluded"</span>
    </figcaption>
  </figure>
}
