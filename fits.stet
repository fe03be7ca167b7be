// Pools a set of effects that are already on one scale.
import ./numerics/distributions { Distribution }
import ./studies { Effect }
import ./weighting { Centered }

pub type Confidence = F64 where 0.0 < it < 1.0

pub data Options { confidence: Confidence = 0.95 }

pub data Interval { low: F64, high: F64 }

// A pooled effect.
pub data Fit {
  study_count: Size,
  estimate: F64,
  standard_error: F64,
  interval: Interval,
  // The two-sided p-value against no effect.
  p_value: F64,
}

// No effect is 0 on every scale, and an interval includes its ends.
pub fn Interval.includes_no_effect(self) -> Bool { @low <= 0.0 <= @high }

pub fn fit(effects: [Effect], options: Options) -> Fit {
  require not effects.is_empty()

  sums = Centered(effects).sums(0.0)
  standard_error = (1.0 / sums.weight).sqrt()
  Fit {
    study_count: effects.size,
    estimate: sums.mean,
    standard_error,
    interval: interval_around(sums.mean, standard_error, :normal, options.confidence),
    p_value: Distribution.normal.two_sided_p(sums.mean / standard_error),
  }
}

// Returns each effect's share of the total weight.
pub fn shares(effects: [Effect]) -> List<F64> {
  claim result.size == effects.size

  weights = effects.map(effect => weighting.weight(effect, 0.0))
  total = weights.sum()
  weights.map(weight => weight / total)
}

fn interval_around(center: F64, error: F64, shape: Distribution, confidence: F64) -> Interval {
  margin = shape.critical_value(confidence) * error
  Interval { low: center - margin, high: center + margin }
}
