// One pooled effect, as every model reports it.
import ./disagreement { Heterogeneity }
import ./numerics/distributions { Degrees, Distribution }
import ./options { Model, Options }

pub type PlannedError = F64 where it >= 0.0

pub data Interval { low: F64, high: F64 }

// A pooled effect.
pub data Fit {
  study_count: Size,
  estimate: F64,
  standard_error: F64,
  interval: Interval,
  // The two-sided p-value against no effect.
  p_value: F64,
  // This is measured under every model, and is none for a single study.
  heterogeneity: Heterogeneity?,
  options: Options,
  // The fraction of each study's recorded correction that a Mantel and Haenszel ratio used, because
  // the counts all point one way. It's none if that ratio used the counts as given, and always
  // for a risk difference and under the other models.
  correction_fraction: F64? = none,
  // How many of this result's studies had their weight cut by the cap.
  capped_count: Size = 0,
  // How many groups with nothing but events had their non-events taken as 0.5 in the variance. Only
  // a Mantel and Haenszel risk ratio of two or more studies does that.
  adjusted_group_count: Size = 0,
  // Whether a corrected Mantel and Haenszel ratio, and its weights, used its fraction of 0.5 in
  // place of each study's recorded amounts. It's false if halves were chosen.
  fell_back_on_halves: Bool = false,
}

// Returns a result with nothing on record, to which a model adds the adjustments that it made.
// `shape` is the distribution of the estimate's error.
pub fn unadjusted(
  estimate: F64,
  standard_error: F64,
  shape: Distribution,
  study_count: Size,
  heterogeneity: Heterogeneity?,
  options: Options,
) -> Fit {
  Fit {
    study_count,
    estimate,
    standard_error,
    interval: interval_around(estimate, standard_error, shape, options.confidence),
    p_value: shape.two_sided_p(estimate / standard_error),
    heterogeneity,
    options,
  }
}

// No effect is 0 on every scale, and an interval includes its ends.
pub fn Interval.includes_no_effect(self) -> Bool { @low <= 0.0 <= @high }

// Returns the range for the next study's true effect. Pass the standard error that the study will
// have to get the range for its estimate instead.
//
// Under random effects this is Higgins, Thompson and Spiegelhalter's interval, which is none for
// fewer than three studies. A fixed effect assumes that the true effect doesn't vary at all.
pub fn Fit.next_study(self, standard_error: PlannedError = 0.0) -> Interval? {
  claim (result is none) == (not @options.model.is_fixed() and @study_count < 3)

  shape: Distribution = match @options.model {
    :fixed | :mantel_haenszel => :normal
    :random | :random_hartung_knapp => :student(try Degrees.of(@study_count - 2))
  }

  between = modeled_variance(@options.model, @heterogeneity).sqrt()
  spread = @standard_error.hypot(between).hypot(standard_error)
  interval_around(@estimate, spread, shape, @options.confidence)
}

// Returns the variance between studies that the weights allow for.
pub fn modeled_variance(model: Model, heterogeneity: Heterogeneity?) -> F64 {
  measured = heterogeneity else return 0.0
  match model {
    :fixed | :mantel_haenszel => 0.0
    :random | :random_hartung_knapp => measured.tau_squared
  }
}

pub fn interval_around(center: F64, error: F64, shape: Distribution, confidence: F64) -> Interval {
  margin = shape.critical_value(confidence) * error
  Interval { low: center - margin, high: center + margin }
}
