// A plan as it stands in its form, which may have mistakes in it.
import ../rules/plan { Confidence, Measure, Measures, Name, Plan, Tick, Unit }
import ./figures
import ./typed

pub data TypedMeasure { name: Text = "", threshold: Text }

// Unless it `has_names`, there's one measure, and the form asks only for its threshold.
pub data TypedPlan {
  title: Text,
  has_names: Bool,
  measures: List<TypedMeasure>,
  runs: Text,
  confidence: Confidence,
  unit: Unit,
  tick: Text,
}

pub fn TypedPlan.of(plan: Plan) -> TypedPlan {
  TypedPlan {
    title: plan.title,
    has_names: plan.has_named_measures(),
    measures: plan.measures.map(it => TypedMeasure {
      name: it.label(),
      threshold: figures.plain(it.threshold_percent()),
    }),
    runs: "{plan.runs}",
    confidence: plan.confidence,
    unit: plan.unit,
    tick: plan.tick.map(it => figures.plain(it)) else "",
  }
}

// Returns none if it has any mistake.
pub fn TypedPlan.to_plan(self) -> Plan? {
  var measures = List<Measure>()
  for measure in @measures {
    name: Name? = if @has_names { try typed.name(measure.name) } else { none }
    measures.push(Measure { name, threshold: try typed.threshold(measure.threshold) })
  }

  tick: Tick? = if @tick.is_blank() { none } else { try typed.tick(@tick) }
  Plan {
    title: typed.words(@title) else "Untitled change",
    measures: try Measures.of(measures),
    runs: try typed.runs(@runs),
    confidence: @confidence,
    unit: @unit,
    tick,
  }
}

// The forecast uses no title, tick or names, so this leaves them out and numbers the measures. Then
// a mistake in one doesn't hide the forecast, and typing one doesn't rehearse its trials again.
pub fn TypedPlan.for_forecast(self) -> Plan? {
  measures =
    List.filled_by(@measures.size, at => TypedMeasure { ..@measures[at], name: "{at + 1}" })
  TypedPlan { ..self, title: "", tick: "", has_names: measures.size > 1, measures }.to_plan()
}
