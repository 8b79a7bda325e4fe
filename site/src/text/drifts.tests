// Whatever the page says of a drift has to be true of the timings, for a reader who checks it.
import json
import random
import ../rules/notebook { Entry, Sequel }
import ../rules/pair { Timings }
import ../rules/samples
import ../rules/trial { Trial }
import ./disclosures
import ./draft { Draft }

fn between(text: Str, opening: Str, closing: Str) -> Text {
  (_, some(rest)) = text.cut_text(opening) else panic("“{opening}” isn't in “{text}”")
  Text(rest.cut_text(closing).0)
}

// Reads "s 1 to 3, 5 and 6", which follows the word "pair", as positions.
fn positions_in(text: Str) -> List<Int> {
  listed = (text.strip_prefix("s") else text).replace(" and ", ",")
  listed.split(',').list().flat_map(span => {
    ends = span.split_text(" to ").list().filter_map(it => it.trim().to_int())
    List.filled_by(ends[ends.size - 1] - ends[0] + 1, at => ends[0] + at - 1)
  })
}

fn percent_in(text: Str) -> F64 {
  if text == "changed by 0%" { return 0.0 }
  size = between(text, " ", "%").to_float() else panic("“{text}” has no figure")
  expect size >= 1.0
  if text.ends_with("% quicker") { -size } else { size }
}

fn geometric_mean(times: [F64]) -> F64 { (times.sum(it => it.ln()) / F64(times.size)).exp() }

fn drift_lines(trial: Trial) -> List<Text> {
  disclosures.lines(Entry { trial }, Sequel {}, Draft { position: trial.pairs.size })
    .filter(it => it.starts_with("After pair"))
}

test "each answer names the counted pairs on both sides and each build's change, and never alters" (
  seed: u32,
  has_names: Bool,
) {
  plan = if has_names { samples.lettered_plan(2) } else { samples.plan_of(60) }
  var rng = random.new(seed), trial = Trial(plan, seed, Clock.now())
  var lines = List<Text>(), since = 0, speeds = List.filled(plan.measures.size, (1000.0, 1020.0))
  while not trial.has_ended() {
    at = rng.below(trial.pairs.size + 1)
    if rng.below(5) == 0 and trial.pairs.get(at)?.is_counted() == true {
      trial.exclude(at, "A backup ran")
    } else if trial.status() is :asking(asked) {
      (was, is_yes) = (copy trial.pairs, rng.below(2) == 0)
      trial.answer(asked, is_yes)
      line = drift_lines(trial)[lines.size]
      lines.push(line)
      slow = positions_in(between(line, "n pair", ", compared"))
      steady = positions_in(between(line, "compared with pair", ", the old"))
      counted =
        List.filled_by(was.size, it => it).filter(it => it >= since and was[it].is_counted())
      expect counted == if asked.cause == :warm_up { slow + steady } else { steady + slow }
      expect slow == counted.filter(it => asked.from <= it < asked.until)

      measure = if line.contains("For B ") { 1 } else { 0 }
      [slower, usual] = [slow, steady].map(side => side.filter_map(it => was[it].timings(measure)))
        else panic("there are two")
      old_ratio = geometric_mean(slower.map(it => F64(it.old_time)))
        / geometric_mean(usual.map(it => F64(it.old_time)))
      new_ratio = geometric_mean(slower.map(it => F64(it.new_time)))
        / geometric_mean(usual.map(it => F64(it.new_time)))
      expect percent_in(between(line, "the old build ", " and"))
        == (100.0 * old_ratio - 100.0).round()
      expect percent_in(between(line, "the new build ", ".")) == (100.0 * new_ratio - 100.0).round()
      if not is_yes { since = asked.turning_point() }
    } else {
      // The builds change speed separately.
      for edit speed in speeds {
        if rng.below(6) == 0 {
          speed = (900.0 + 400.0 * rng.float(), 900.0 + 400.0 * rng.float())
        }
      }

      timings = speeds.map(it => Timings {
        old_time: it.0 + 20.0 * rng.normal(),
        new_time: it.1 + 20.0 * rng.normal(),
      })

      trial.record(trial.pairs.size, :counted(timings), Clock.now())
    }

    trial = json.decode<Trial>(json.encode(trial))
    expect drift_lines(trial) == lines
  }
}
