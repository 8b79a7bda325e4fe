// The rows of the two tables that the screen and the report share: the measures, and the pairs.
import fields
import ../rules/pair { Pair }
import ../rules/trial { Trial }
import ./figures

// What the counted pairs say of one measure. `side` is where its range lies against its threshold.
pub data MeasureRow { name: Text, threshold: Text, change: Text, range: Text, side: Text }

pub fn measure_row(trial: Trial, at: Int) -> MeasureRow {
  measure = trial.plan.measures[at]
  range = trial.interval(at)
  MeasureRow {
    name: measure.label(),
    threshold: figures.threshold(measure),
    change: trial.estimate(at).map(it => figures.change(it)) else "–",
    range: range.map(it => figures.range(it, measure)) else "Wide open",
    side: match range.map(it => it.finding(measure.threshold_percent())) {
      some(some(:real)) => "Above its threshold"
      some(some(:negligible)) => "Below its threshold"
      some(none) => "Still open"
      none => "Too few pairs"
    },
  }
}

// One measure of one pair.
pub data Cells { measure: Text, old_time: Text, new_time: Text, change: Text }

pub data PairRow {
  number: Int,
  order: Text,
  measures: List<Cells>,
  recorded_at: Moment,
  standing: Text,
  is_counted: Bool,
}

pub PairRow is fields.Fields

pub fn pair_rows(trial: Trial) -> List<PairRow> {
  List.filled_by(trial.pairs.size, at => pair_row(trial, at + 1, trial.pairs[at]))
}

fn pair_row(trial: Trial, number: Int, pair: Pair) -> PairRow {
  PairRow {
    number,
    order: pair.order.label,
    measures: List.filled_by(trial.plan.measures.size, at => cells_for(trial, pair, at)),
    recorded_at: pair.recorded_at,
    standing: match pair.outcome {
      :counted(_) => "Counted"
      :excluded(_, reason, after_pair) => "Excluded after pair {after_pair}: {reason}"
      :failed(_, reason) => "Excluded as failed: {reason}"
    },
    is_counted: pair.is_counted(),
  }
}

fn cells_for(trial: Trial, pair: Pair, at: Int) -> Cells {
  (old_time, new_time) = match pair.outcome {
    :counted(timings) | :excluded(timings, _, _) =>
      (cell(timings[at].old_time), cell(timings[at].new_time))
    :failed(readings, _) => (cell(readings[at].old_time), cell(readings[at].new_time))
  }

  change = pair.timings(at).map(it => figures.change(trial.change_in(it))) else "–"
  Cells { measure: trial.plan.measures[at].label(), old_time, new_time, change }
}

fn cell(timing: F64?) -> Text { figures.plain(timing else return "–") }
