// The chance of each verdict, for each size that the true change might have.
import ../rules/forecast { Forecast }
import ../text/figures
import ./axis { Axis }
import ./plot { Plot, Shapes }

const chance = Axis { low: 0.0, high: 100.0 }
const step_count = 60

// The chart goes `reach` percent to each side of the threshold.
pub view OddsChart(forecast: Forecast, threshold: F64, reach: F64) {
  live x = Axis { low: max(threshold - reach, -50.0), high: threshold + reach }
  live changes =
    List.filled_by(step_count + 1, at => @x.low + (@x.high - @x.low) * F64(at) / F64(step_count))
  live curve = @changes.map(change => (change, forecast.odds(change)))
  live floor = [(@x.high, 0.0), (@x.low, 0.0)]

  <figure class="odds">
    <Plot
      description="The chance of each verdict. The nearer the true change is to the threshold, the likelier it is to be unresolved."
      x={@x}
      x_ticks={@x.ticks(figures.round_change)}
      x_title="If the true change is…"
      y={chance}
      y_ticks={chance.ticks(it => "{figures.plain(it)}%")}
    >
      <rect class="zone unresolved" width="100%" height="100%"/>
      <Shapes>
        negligible = @curve.map(((change, odds)) => (change, odds.negligible))
        real = @curve.map(((change, odds)) => (change, odds.real))
        <polygon class="area negligible" points={plot.points(negligible + @floor, @x, chance)}/>
        <polygon class="area real" points={plot.points(real + @floor, @x, chance)}/>
      </Shapes>
      line_at = @x.from_left(threshold)
      <line class="threshold" x1="{line_at}%" x2="{line_at}%" y1="26" y2="100%"/>
      <text class="tag unresolved" x="{line_at}%" y="18" text-anchor="middle">"Unresolved"</text>
      <text class="tag" x="10" y="100%" dy="-10">"Negligible"</text>
      <text class="tag" x="100%" y="100%" dx="-10" dy="-10" text-anchor="end">"Real"</text>
    </Plot>
  </figure>
}
