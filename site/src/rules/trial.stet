// A trial is a plan and all that has happened since. Other files can read it, but can change it
// only by the methods here, and every one of those has to keep the claims below the type.
import json { Json }
import random
import ./balance
import ./drift { Drift }
import ./keeping
import ./pair { Order, Outcome, Pair, Reason, Seconds, Timings }
import ./plan { Plan, Runs, Unit }
import ./sequential { Finding, Interval }

// What she said when the page asked about a drift.
pub data Answer { drift: Drift, is_excluded: Bool, after_pair: Int }

pub type Verdict = real | negligible | unresolved

pub type Status = running | asking(Drift) | ended(Verdict)

// How a trial is judged. The earlier rule ignores the unit, so its step for timings in milliseconds
// is never more than one millisecond.
pub type Rule = ignores_unit | in_seconds

// The trial has moved on, so the step no longer applies. A second tab can cause this.
pub data Refused {}

pub type Trial {
  pub readonly plan: Plan,
  pub readonly started_at: Moment,
  pub readonly seed: u32,
  pub readonly pairs: List<Pair>,
  pub readonly answers: List<Answer>,
  pub readonly stop_reason: Reason?,
  // The default is for trials that were saved without one.
  pub readonly rule: Rule = :ignores_unit,
  // The order that the next pair had been asked for in, if there has been an exclusion since.
  pub readonly held_order: Order? = none,
}
  claim 2 * @pairs.size <= @plan.runs
  claim every recorded in @pairs { recorded.outcome.measure_count() == @plan.measures.size }
  claim every given in @answers { given.drift.measure < @plan.measures.size }
  claim every method { identical(@plan, old @plan) }
  claim every method { @rule == old @rule }
  claim every method { @seed == old @seed and @started_at == old @started_at }
  claim every method { keeps_evidence(old @pairs, @pairs) }
  claim every method { keeps_answers(old @answers, @answers) }
  // A pair, an answer or a reason to stop comes only from the step that gives one.
  claim every method except [record] { @pairs.size == old @pairs.size }
  claim every method except [answer] { identical(@answers, old @answers) }
  claim every method except [stop] { @stop_reason == old @stop_reason }
  // She may be running the pair that's asked for, so its order can't change until it's recorded.
  claim every method except [record] {
    if (old self).has_asked() { @next_order() == (old self).next_order() }
  }
  claim every method except [record, stop] {
    if (old self).has_asked() { @has_asked() } else { @held_order is none }
  }
  // A verdict is final, so nobody can go on adding or excluding pairs to get another.
  claim every method {
    if (old self).has_ended() { identical(self, old self) }
  }

pub Trial is Json

// Every pair is still there with both its timings, and all that can have happened to one is that it
// was excluded.
pub spec fn keeps_evidence(was: [Pair], now: [Pair]) -> Bool {
  was.size <= now.size and every at in 0..was.size {
    identical(now[at], was[at]) or is_exclusion(was[at], now[at])
  }
}

spec fn is_exclusion(was: Pair, now: Pair) -> Bool {
  now.outcome is :excluded(timings, _, _)
    and identical(was, Pair { ..now, outcome: :counted(timings) })
}

// Every answer about drift is still there as it was given, in the same order.
pub spec fn keeps_answers(was: [Answer], now: [Answer]) -> Bool {
  was.size <= now.size and every at in 0..was.size { identical(now[at], was[at]) }
}

// The next pair has been asked for, even if a question about drift has come up since.
spec fn Trial.has_asked(self) -> Bool { @status() is :running or @held_order is not none }

pub fn Trial.new(plan: Plan, seed: u32, now: Moment) -> Trial {
  claim identical(result.plan, plan) and result.pairs.is_empty()
  claim result.answers.is_empty() and result.stop_reason is none
  claim result.rule == :in_seconds and result.held_order is none

  Trial {
    plan,
    started_at: now,
    seed,
    pairs: [],
    answers: [],
    stop_reason: none,
    rule: :in_seconds,
  }
}

// A new trial that begins with all of this one's pairs and answers.
pub fn Trial.carried_on(self, plan: Plan, seed: u32, now: Moment) -> Trial {
  claim succeeds == keeping.can_keep(self, plan)
  claim if succeeds {
    identical(result.pairs, @pairs) and identical(result.answers, @answers)
  }

  claim if succeeds { identical(result.plan, plan) and result.rule == :in_seconds }
  claim if succeeds { result.stop_reason is none and result.held_order is none }

  if not keeping.is_offered(self) or not keeping.obstacles(self, plan).is_empty() {
    fail Refused {}
  }

  Trial { ..Trial(plan, seed, now), pairs: @pairs, answers: @answers }
}

// The unit that the statistics take the timings to be in.
pub fn Trial.judged_unit(self) -> Unit {
  match @rule {
    :ignores_unit => :seconds
    :in_seconds => @plan.unit
  }
}

// What a verdict may rest on. The present rule converts the timings, and the earlier one doesn't.
// Here and below, a `measure` is a position in the plan's list.
spec fn Trial.evidence(self, measure: Int) -> [Seconds] {
  pair.evidence(@pairs, measure, if @rule == :in_seconds { @plan.unit } else { :seconds })
}

fn Trial.counted(self, measure: Int) -> List<Seconds> {
  claim if 0 <= measure < @plan.measures.size {
    result.size == @pairs.count(it => it.outcome is :counted(_))
  }

  claim identical(result, @evidence(measure))

  proof pair.counted_is_the_evidence(@pairs, measure, @judged_unit())
  pair.counted(@pairs, measure).map(it => it.in_seconds(@judged_unit()))
}

pub fn Trial.interval(self, measure: Int) -> Interval? {
  claim identical(
    result,
    sequential.interval(@evidence(measure), @plan.risk_per_range(), @plan.tick_seconds()),
  )

  sequential.interval(@counted(measure), @plan.risk_per_range(), @plan.tick_seconds())
}

// This never decides anything. It shows a reader how much the exclusions mattered.
pub fn Trial.interval_without_exclusions(self, measure: Int) -> Interval? {
  spec unit = if @rule == :in_seconds { @plan.unit } else { Unit.seconds }
  claim identical(
    result,
    sequential.interval(
      pair.all_put_back(@pairs, measure, unit),
      @plan.risk_per_range(),
      @plan.tick_seconds(),
    ),
  )

  sequential.interval(@put_back(measure), @plan.risk_per_range(), @plan.tick_seconds())
}

// Every pair that has both of this measure's timings, whether or not it counts.
fn Trial.put_back(self, measure: Int) -> List<Seconds> {
  @pairs.filter_map(it => it.timings(measure)?.in_seconds(@judged_unit()))
}

// How many excluded pairs that leaves out, for lack of a timing.
pub fn Trial.count_not_put_back(self, measure: Int) -> Int {
  claim result == @pairs.size - pair.all_put_back(@pairs, measure, @plan.unit).size

  @pairs.count(it => it.timings(measure) is none)
}

// The present rule's interval, if this trial's own is narrower. It never decides anything either.
pub fn Trial.wider_present_interval(self, measure: Int) -> Interval? {
  present = Trial { ..self, rule: :in_seconds }
  range = try present.interval(measure)
  if sequential.is_widened_more(present.counted(measure), @counted(measure)) { range } else { none }
}

pub fn Trial.estimate(self, measure: Int) -> F64? {
  claim identical(result, sequential.estimate(@evidence(measure)))

  sequential.estimate(@counted(measure))
}

// Where each measure's range lies against its own threshold.
pub fn Trial.findings(self) -> List<Finding?> { findings_under(@plan, @counted_by_measure()) }

pub fn Trial.findings_without_exclusions(self) -> List<Finding?> {
  findings_under(@plan, List.filled_by(@plan.measures.size, at => @put_back(at)))
}

// The lemmas below show that two trials give the same lists here, which is why these have a name.
fn Trial.counted_by_measure(self) -> List<List<Seconds>> {
  List.filled_by(@plan.measures.size, at => @counted(at))
}

fn findings_under(plan: Plan, pairs: [List<Seconds>]) -> List<Finding?> {
  sequential.findings(pairs, plan.measures, plan.risk_per_range(), plan.tick_seconds())
}

// One pair's slowdown, in percent.
pub fn Trial.change_in(self, timings: Timings) -> F64 {
  sequential.percent_of_log(timings.in_seconds(@judged_unit()).log_ratio())
}

pub fn Trial.pairs_left(self) -> Int { @plan.max_pairs() - @pairs.size }

pub fn Trial.has_ended(self) -> Bool {
  // Every claim that a verdict is final rests on this.
  claim result == (@status() is not (:running | :asking(_)))

  @status() is :ended(_)
}

pub fn Trial.status(self) -> Status {
  spec is_above = any at, measure in @plan.measures {
    @interval(at) is some(range) and range.low > measure.threshold_percent()
  }

  spec is_below = every at, measure in @plan.measures {
    @interval(at) is some(range) and range.high < measure.threshold_percent()
  }

  spec is_sound = balance.is_balanced(@pairs) and @open_question() is none and @stop_reason is none
  spec is_out_of_runs = 2 * @pairs.size + 2 > @plan.runs

  claim (result is :ended(:real)) == (is_sound and is_above)
  claim (result is :ended(:negligible)) == (is_sound and is_below and not is_above)
  claim if result is :ended(:unresolved) { is_out_of_runs or @stop_reason is not none }
  claim if is_out_of_runs or @stop_reason is not none { result is not :running }
  claim (result is :asking(_)) == (@open_question() is not none and @stop_reason is none)
  claim if result is :asking(asked) { identical(@open_question(), some(asked)) }
  claim if result is :ended(:real | :negligible) {
    @pairs.count(it => it.outcome is :counted(_)) >= 4
  }

  if @stop_reason is not none { return :ended(:unresolved) }
  if @open_question() is some(found) { return :asking(found) }
  match sequential.overall(@findings()) {
    some(:real) if balance.is_balanced(@pairs) => :ended(:real)
    some(:negligible) if balance.is_balanced(@pairs) => :ended(:negligible)
    else => if @pairs_left() > 0 { :running } else { :ended(:unresolved) }
  }
}

// No slowdown hides behind another measure, or behind a pair that counts for only some of them.
pub proof fn negligible_clears_every_measure(trial: Trial, at: Size) {
  require trial.status() is :ended(:negligible) and at < trial.plan.measures.size

  claim trial.evidence(at).size == trial.pairs.count(it => it.outcome is :counted(_))
  claim sequential.interval(
    trial.evidence(at),
    trial.plan.risk_per_range(),
    trial.plan.tick_seconds(),
  ) is some(range) and range.high < trial.plan.measures[at].threshold_percent()
}

// Running out of runs never passes for evidence. Give a trial any other budget, larger or smaller,
// and the same timings are still called real, or negligible, or neither.
pub proof fn the_budget_is_not_evidence(trial: Trial, runs: Runs) {
  require 2 * trial.pairs.size <= runs

  spec rebudgeted = Trial { ..trial, plan: Plan { ..trial.plan, runs } }
  claim (trial.status() is :ended(:negligible)) == (rebudgeted.status() is :ended(:negligible))
  claim (trial.status() is :ended(:real)) == (rebudgeted.status() is :ended(:real))

  prove identical(rebudgeted.counted_by_measure(), trial.counted_by_measure())
}

// Going on with the same timings neither moves a range nor gets around a question about drift.
// It requires just what `Notebook.revise` claims, of a trial that was under the present rule.
pub proof fn going_on_is_not_evidence(trial: Trial, next: Trial) {
  require trial.rule == :in_seconds and next.rule == :in_seconds
  require keeping.judges_alike(trial.plan, next.plan)
  require identical(next.pairs, trial.pairs) and identical(next.answers, trial.answers)

  claim every measure: Int { identical(next.interval(measure), trial.interval(measure)) }
  claim identical(next.open_question(), trial.open_question())

  prove identical(next.plan.risk_per_range(), trial.plan.risk_per_range())
}

// A pair that doesn't count can't sway a trial. Put any other such pair in its place, with other
// timings or the other order, and the range, the question and the verdict are all the same.
pub proof fn an_excluded_pair_is_not_evidence(trial: Trial, other: Trial) {
  require differ_only_where_uncounted(trial.pairs, other.pairs)
  require identical(other, Trial { ..trial, pairs: other.pairs })

  claim every measure: Int { identical(other.interval(measure), trial.interval(measure)) }
  claim identical(other.open_question(), trial.open_question())
  claim identical(other.status(), trial.status())

  uncounted_pairs_are_ignored(trial.pairs, other.pairs, trial.judged_unit())
  spec (count, unit) = (trial.plan.measures.size, trial.judged_unit())
  prove identical(
    pair.timelines(trial.pairs, count, unit),
    pair.timelines(other.pairs, count, unit),
  )
  prove if trial.counted_by_measure() returns mine {
    if other.counted_by_measure() returns theirs { identical(mine, theirs) }
  }
}

proof fn uncounted_pairs_are_ignored(a: [Pair], b: [Pair], unit: Unit) {
  require differ_only_where_uncounted(a, b)

  claim every measure: Int {
    identical(pair.evidence(a, measure, unit), pair.evidence(b, measure, unit))
  }

  claim every measure: Int {
    identical(pair.timeline(a, measure, unit), pair.timeline(b, measure, unit))
  }

  claim balance.lean(a) == balance.lean(b)

  if a.size > 0 {
    uncounted_pairs_are_ignored(a[..a.size - 1], b[..a.size - 1], unit)
  }
}

pub spec fn differ_only_where_uncounted(a: [Pair], b: [Pair]) -> Bool {
  a.size == b.size and every at in 0..a.size {
    identical(a[at], b[at])
      or (a[at].outcome is not :counted(_) and b[at].outcome is not :counted(_))
  }
}

// There's at most one question after each pair, and none about a change that she chose to keep. An
// answer covers every measure.
pub fn Trial.open_question(self) -> Drift? {
  if @answers.last()?.after_pair == @pairs.size { return none }
  since = @answers.last_where(answer => not answer.is_excluded)?.drift.turning_point() else 0
  measures = pair.timelines(@pairs, @plan.measures.size, @judged_unit())
  drift.find(measures, since)
}

// The toss comes from the seed, so reloading the page can't change the order.
pub fn Trial.next_order(self) -> Order {
  claim if @held_order is none {
    every other: Order {
      balance.count_in_order(@pairs, result) <= balance.count_in_order(@pairs, other)
    }
  }

  if @held_order is some(order) { return order }
  var coin = random.stream(@seed, @pairs.size)
  balance.next_order(@pairs, if coin.below(2) == 0 { :old_first } else { :new_first })
}

// Adds the pair that was asked for at `position`, unless that one has been recorded already.
pub fn Trial.record(edit self, position: Int, outcome: Outcome, now: Moment) {
  spec added = Pair { order: (old self).next_order(), outcome, recorded_at: now }
  spec has_every_measure = outcome.measure_count() == old @plan.measures.size
  claim succeeds
    == ((old self).status() is :running and position == old @pairs.size and has_every_measure)
  claim if succeeds { identical(@pairs, old @pairs + [added]) } else { identical(self, old self) }
  claim if succeeds { @held_order is none }
  claim if balance.is_balanced(old @pairs) and old @held_order is none {
    balance.is_balanced(@pairs)
  }

  if @status() is not :running or position != @pairs.size { fail Refused {} }
  if outcome.measure_count() != @plan.measures.size { fail Refused {} }
  @pairs.push(Pair { order: @next_order(), outcome, recorded_at: now })
  @held_order = none
}

pub fn Trial.exclude(edit self, position: Size, reason: Reason) {
  claim succeeds
    == (not (old self).has_ended() and (old @pairs).get(position)?.is_counted() == true)
  claim if succeeds {
    @pairs[position].outcome is :excluded(_, given, after_pair)
      and given == reason
      and after_pair == @pairs.size
  }

  claim every at in 0..old @pairs.size { at == position or identical(@pairs[at], (old @pairs)[at]) }

  if @has_ended() or @pairs.get(position)?.is_counted() != true { fail Refused {} }
  if @status() is :running { @held_order = @next_order() }
  exclude_range(edit @pairs, position, position + 1, reason)
}

// Answers the question about `asked`, by excluding its slow pairs or by keeping them.
pub fn Trial.answer(edit self, asked: Drift, is_excluded: Bool) {
  spec given = Answer { drift: asked, is_excluded, after_pair: old @pairs.size }
  claim succeeds == ((old self).status() == :asking(asked))
  claim if succeeds {
    identical(@answers, old @answers + [given])
  } else {
    identical(self, old self)
  }

  claim if succeeds { @open_question() is none }
  claim if fails or not is_excluded { identical(@pairs, old @pairs) }
  claim if succeeds and is_excluded {
    every at in 0..@pairs.size {
      if asked.from <= at < asked.until and (old @pairs)[at].outcome is :counted(_) {
        @pairs[at].outcome is :excluded(_, reason, after_pair)
          and reason == asked.cause.reason
          and after_pair == @pairs.size
      } else {
        identical(@pairs[at], (old @pairs)[at])
      }
    }
  }

  if @status() != :asking(asked) { fail Refused {} }
  if is_excluded {
    exclude_range(edit @pairs, asked.from, asked.until, asked.cause.reason)
  }

  @answers.push(Answer { drift: asked, is_excluded, after_pair: @pairs.size })
}

pub fn Trial.stop(edit self, take reason: Reason) {
  claim succeeds == not (old self).has_ended()
  claim if succeeds { @status() is :ended(:unresolved) }

  if @has_ended() { fail Refused {} }
  @stop_reason = reason
}

fn exclude_range(edit pairs: List<Pair>, from: Int, until: Int, reason: Reason) {
  for at in 0..pairs.size {
    if from <= at < until and pairs[at].outcome is :counted(timings) {
      pairs[at].outcome = :excluded(copy timings, reason, pairs.size)
    }
  }
}
