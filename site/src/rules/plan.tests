import ./samples { plan_of, plan_with }

fn are_allowed(names: [Str]) -> Bool {
  Measures.of(names.map(it => Measure { name: Name.of(Text(it)), threshold: 2.0 })) is not none
}

test "a plan names two to six measures, or has one with no name" {
  names = ["a", "b", "c", "d", "e", "f", "g"]
  expect List.filled_by(8, size => are_allowed(names[..size]))
    == [false, false, true, true, true, true, true, false]
  expect are_allowed([""]) and not are_allowed(["", "a"]) and not are_allowed(["", ""])
}

test "names differ by more than case, however their accents are typed" {
  (one, other) = each(("Load", "load"), ("Écran", "e\u{301}CRAN"), ("Größe", "GRÖSSE"))
  expect not are_allowed([one, "Paint", other]) and are_allowed([one, "Paint"])
}

test "a name is trimmed, and has 1 to 40 characters" {
  expect Name.of(each("a", "熱", "🔥").repeat(40)) is not none
  expect Name.of(Text(each("", " Load", "Load\u{a0}"))) is none and Name.of("a".repeat(41)) is none
}

test "a saved plan reads back, unless it has been edited to break a rule" {
  plan = plan_with([("Paint", 5.0), ("Load", 2.0)])
  saved = json.encode(plan)
  expect json.try_decode<Plan>(saved) == plan
  (was, now) =
    each(("Paint", "load"), ("Paint", ""), ("5.00", "0"), (`"runs"`, `"threshold":2,"runs"`))
  expect json.try_decode<Plan>(saved.replace(was, now)) is none
}

// This is all that the release before measures asked of a plan's threshold.
data OlderPlan is Json { threshold: Threshold }

test "an older release refuses a plan that names measures, and reads any other" {
  expect json.try_decode<OlderPlan>(json.encode(plan_with([("Paint", 5.0), ("Load", 2.0)]))) is none
  expect json.try_decode<OlderPlan>(json.encode(plan_of(40))) == OlderPlan { threshold: 2.0 }
}
