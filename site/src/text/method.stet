// How the page decides, as the screens and the report explain it.
import ../rules/plan { Plan }

pub const paragraphs: List<Text> = [
  "Each pair gives one ratio of new time to old, so whatever slows both runs cancels out. Among the pairs that count, the order that has been used less goes next, and a coin breaks ties.",
  "The range is a confidence sequence for the mean log ratio, from a sequential t-test (Wang and Ramdas, 2023, with c² = 0.25). Unlike an ordinary confidence interval, it stays valid when it's read after every pair. It needs at least four pairs, and is widened if the timings have too few digits to show their noise. If the plan gives the clock's tick, each side is widened by at least that, as a share of the shortest timing.",
  "The slowdown is real once the whole range is above the threshold, and negligible once it's all below. If the runs end first, it's unresolved.",
  "The confidence assumes that the pairs' log ratios are independent and roughly normal, and that no pair was excluded for its result.",
]

const on_several_measures = "With several measures, each has its own range and threshold, and they split the risk equally. The slowdown is real once any range is all above its threshold, and negligible only when every range is all below its own at once."

pub fn paragraphs_for(plan: Plan) -> List<Text> {
  if plan.has_named_measures() { paragraphs + [on_several_measures] } else { paragraphs }
}
