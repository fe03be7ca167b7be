import pooling { Interval, Scale, Study }

pub fn grams() -> Scale { :mean_difference("g") }

// Makes a study in grams from each estimate and standard error, named by its position.
pub fn in_grams(results: [(F64, F64)]) -> List<Study> {
  List.filled_by(results.size, i => Study.estimate("{i}", grams(), results[i].0, results[i].1))
}

pub fn spans(interval: Interval, low: F64, high: F64) -> Bool {
  interval.low.is_near(low, 1e-8) and interval.high.is_near(high, 1e-8)
}
