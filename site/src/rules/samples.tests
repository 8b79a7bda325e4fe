// Plans and timings that several files' tests share. A pair is the old build's time and then the
// new one's. The ranges in these comments were worked out by a separate program, which solved the
// inequality of the paper that sequential.stet cites, by bisection.
import json
import ./pair { Timings }
import ./plan { Measure, Name, Plan, Runs, Threshold }
import ./sequential { Interval }
import ./trial { Trial }

// +9.45%, from +4.24% to +14.92%.
pub const slower: List<(F64, F64)> = [
  (1000.0, 1100.0), (1020.0, 1090.0), (990.0, 1105.0), (1010.0, 1085.0), (1005.0, 1120.0),
]

// +0.10%, from -1.03% to +1.25%.
pub const unchanged: List<(F64, F64)> = [
  (1000.0, 1003.0), (1004.0, 1001.0), (998.0, 1002.0), (1001.0, 1001.0),
]

// -0.16%, from -11.20% to +12.26%.
pub const noisy: List<(F64, F64)> = [
  (1000.0, 1050.0), (1040.0, 980.0), (970.0, 1010.0), (1030.0, 985.0), (995.0, 1002.0),
]

// The first pair took 30% longer than the rest.
pub const cold_start: List<(F64, F64)> = [
  (1350.0, 1270.0), (1000.0, 1020.0), (1010.0, 990.0), (995.0, 1025.0),
]

// The range is above 2%, but the first pair raises a question.
pub const cold_and_slower: List<(F64, F64)> = [
  (1300.0, 1431.0), (1000.0, 1101.0), (1010.0, 1110.0), (995.0, 1096.0),
]

// The first three pairs are slower by exactly the score that raises a question, so rounding
// decides.
pub const borderline_drift: List<(F64, F64)> = [
  (1200.0, 1300.0), (1200.0, 1300.0), (1300.0, 1300.0), (1200.0, 1200.0), (1200.0, 1200.0),
  (1200.0, 1200.0),
]

// The next four are measures of the same five pairs.
pub const paint: List<(F64, F64)> = [
  (401.0, 403.0), (404.0, 401.0), (399.0, 402.0), (402.0, 400.0), (400.0, 401.0),
]

pub const slow_load: List<(F64, F64)> = [
  (1201.0, 1263.0), (1207.0, 1262.0), (1198.0, 1261.0), (1204.0, 1259.0), (1202.0, 1264.0),
]

pub const steady_load: List<(F64, F64)> = [
  (1201.0, 1204.0), (1207.0, 1202.0), (1198.0, 1203.0), (1204.0, 1199.0), (1202.0, 1203.0),
]

pub const noisy_load: List<(F64, F64)> = [
  (1201.0, 1234.0), (1227.0, 1192.0), (1188.0, 1223.0), (1214.0, 1199.0), (1202.0, 1231.0),
]

// Five pairs are from -2.03% to +2.41%, and the sixth makes them negligible.
pub const just_short: List<(F64, F64)> = [
  (1201.0, 1213.0), (1209.0, 1198.0), (1196.0, 1207.0), (1208.0, 1199.0), (1202.0, 1209.0),
  (1205.0, 1203.0), (1199.0, 1204.0),
]

// A second measure of those seven pairs.
pub const blocking: List<(F64, F64)> = [
  (50.1, 50.3), (49.8, 50.2), (50.4, 49.9), (50.2, 50.1), (49.9, 50.3), (50.3, 50.0), (50.1, 49.8),
]

// Five pairs are from +1.47% to +7.01%, and the sixth makes them real.
pub const nearly_real: List<(F64, F64)> = [
  (1201.0, 1263.0), (1207.0, 1240.0), (1198.0, 1261.0), (1204.0, 1243.0), (1202.0, 1258.0),
  (1205.0, 1256.0),
]

pub fn plan_of(runs: Runs) -> Plan {
  Plan {
    title: "Lazy fonts",
    measures: [Measure { threshold: 2.0 }],
    runs,
    confidence: :ninety_five,
    unit: :milliseconds,
  }
}

pub fn plan_with(measures: [(Str, Threshold)], runs: Runs = 40) -> Plan {
  named = measures.map(it => Measure { name: Name.of(Text(it.0)), threshold: it.1 })
  Plan { ..plan_of(runs), measures: named }
}

pub fn paint_and_load(runs: Runs = 40) -> Plan {
  plan_with([("Paint", 5.0), ("Load", 2.0)], runs: runs)
}

pub fn load_and_blocking(runs: Runs = 40) -> Plan {
  plan_with([("Load", 2.0), ("Blocking", 10.0)], runs: runs)
}

// Measures named A, B and so on, each with a threshold of 2%.
pub fn lettered_plan(count: Int) -> Plan {
  plan_with(["A", "B", "C", "D", "E", "F"][..count].map(name => (name, Threshold(2.0))))
}

// `measures` has a list of pairs for each measure, even if there's only one.
pub fn record_each(edit trial: Trial, measures: [List<(F64, F64)>]) {
  for at in 0..measures[0].size {
    timings = measures.map(it => Timings { old_time: it[at].0, new_time: it[at].1 })
    trial.record(trial.pairs.size, :counted(timings), Clock.now())
  }
}

pub fn trial_of(measures: [List<(F64, F64)>], plan: Plan? = none) -> Trial {
  var made = Trial(plan else plan_of(40), 1, Clock.now())
  record_each(edit made, measures)
  made
}

// A trial with no timings yet, as the page saved one under the earlier rule.
pub fn earlier_trial(plan: Plan, seed: u32) -> Trial {
  saved = `{"plan":PLAN,"started_at":"2027-01-01T09:00:00Z","seed":SEED,"pairs":[],"answers":[]}`
  json.decode<Trial>(saved.replace("SEED", "{seed}").replace("PLAN", json.encode(plan)))
}

// The ends may differ by `within` points, and the high ends by `share` of their size as well.
pub fn agree(actual: Interval?, modeled: Interval?, within: F64 = 1e-9, share: F64 = 0.0) -> Bool {
  (some(a), some(b)) = (actual, modeled) else return actual == modeled
  a.low.is_near(b.low, within)
    and (a.high == b.high or a.high.is_near(b.high, within + share * min(a.high, b.high).abs()))
}
