import ../rules/samples { paint_and_load, plan_of }

test "a plan that's put in the form reads back as it was" {
  plan = each(plan_of(40), Plan { ..paint_and_load(runs: 25), unit: :seconds, tick: 15.625 })
  expect TypedPlan.of(plan).to_plan() == plan
}

test "the title, the tick and the names make no difference to the forecast, even if they're wrong" {
  sound = TypedPlan.of(paint_and_load())
  var mistaken = TypedPlan { ..sound, title: "Another" }
  if each(true, false) { mistaken.tick = "fast" } else { mistaken.measures[1].name = "paint" }
  expect mistaken.to_plan() is none
  expect mistaken.for_forecast() is some(plan) and plan == sound.for_forecast()
}

test "one named measure can't be a plan, but has the forecast of a single threshold" {
  single = TypedPlan.of(plan_of(40))
  named = TypedPlan {
    ..single,
    has_names: true,
    measures: [TypedMeasure { name: "Load", threshold: "2" }],
  }

  expect named.to_plan() is none
  expect named.for_forecast() is some(plan) and plan == single.for_forecast()
}
