// A pair that hasn't been recorded yet.
import json { Json }
import ../rules/pair { Build, Reading, Timing, TimingOrZero }
import ../rules/plan { Plan }
import ./typed

// The place for one timing. `measure` is a position in the plan's list.
pub data Field { measure: Size, build: Build }

// Every measure of the first of these builds, and then of the next.
pub fn fields(plan: Plan, builds: [Build]) -> List<Field> {
  builds.flat_map(build => List.filled_by(plan.measures.size, measure => Field { measure, build }))
}

// What has been typed so far for the pair at `position`. The first measure's texts are apart from
// the `others`, where an older release looks for them.
pub data Draft is Json {
  position: Int,
  old_text: Text = "",
  new_text: Text = "",
  others: Map<Field, Text> = Map(),
}

pub fn Draft.text_for(self, field: Field) -> Text {
  match (field.measure, field.build) {
    (0, :old_build) => @old_text
    (0, :new_build) => @new_text
    else => @others.get(field) else ""
  }
}

pub fn Draft.with_text(self, field: Field, text: Str) -> Draft {
  var changed = self
  match (field.measure, field.build) {
    (0, :old_build) => changed.old_text = text
    (0, :new_build) => changed.new_text = text
    else => changed.others[field] = text
  }

  changed
}

pub fn Draft.typed_fields(self, plan: Plan) -> List<Field> {
  fields(plan, Build.all).filter(field => not @text_for(field).is_blank())
}

pub fn Draft.timing(self, field: Field, plan: Plan) -> Timing? {
  typed.timing(@text_for(field), plan.unit)
}

pub fn Draft.timing_or_zero(self, field: Field, plan: Plan) -> TimingOrZero? {
  typed.timing_or_zero(@text_for(field), plan.unit)
}

// Whatever can be read, for each measure.
pub fn Draft.readings(self, plan: Plan) -> List<Reading> {
  List.filled_by(plan.measures.size, measure => Reading {
    old_time: @timing_or_zero(Field { measure, build: :old_build }, plan),
    new_time: @timing_or_zero(Field { measure, build: :new_build }, plan),
  })
}
