// What a study reports, and how that becomes an effect on a common scale or a reason to exclude it.
import ./scales { Scale }

part counts, measurements

// Within these, the square of a weight times the square of a distance still fits in a float.
const largest_magnitude = 1e50
const smallest_error = 1e-50

// The name is only a label, and needn't be unique.
pub data Study { name: Text, evidence: Evidence, subgroup: Text? = none }

pub type Evidence = estimate(Estimate) | counts(Counts) | means(Means) | correlation(Correlation)

// A ratio has to be given as its logarithm, with the standard error of that logarithm.
pub data Estimate { scale: Scale, value: F64, standard_error: F64 }

// A study's evidence, on the scale of the analysis.
pub data Effect {
  value: F64,
  standard_error: F64,
  // This is none unless the study had a count of zero.
  correction: Correction? = none,
  // The study's counts before any correction, or none if it wasn't given as counts.
  counts: Counts? = none,
}

// Why a study gets no weight.
pub type Exclusion =
  | incompatible_scale
  | not_finite
  | error_not_positive
  | impossible_value
  | too_few_subjects
  | no_variation
  | perfect_correlation
  | no_events
  | only_events
  | zero_count
  | out_of_range
  | needs_counts

pub Exclusion is Shown {
  fn text(self) -> Text {
    match self {
      :incompatible_scale => "it can't be put on the scale of the analysis"
      :not_finite => "one of its numbers is infinite or isn't a number"
      :error_not_positive => "its standard error is zero or negative"
      :impossible_value => "one of its numbers is impossible for what it measures"
      :too_few_subjects => "it has too few subjects to give a standard error"
      :no_variation => "both of its standard deviations are zero, apart from rounding"
      :perfect_correlation => "a perfect correlation is infinite as Fisher's z"
      :no_events => "neither group had an event, so there's no ratio"
      :only_events => "every subject had the event, so there's no ratio"
      :zero_count => "it has a count of zero, and corrections are turned off"
      :out_of_range => "its numbers are over 1e50, or its standard error is under 1e-50"
      :needs_counts => "this model needs counts"
    }
  }
}

// A study that reports an estimate and its standard error.
pub fn Study.estimate(name: Str, take scale: Scale, value: F64, standard_error: F64) -> Study {
  Study { name, evidence: :estimate(Estimate { scale, value, standard_error }) }
}

// Returns this study as a member of a subgroup, such as a region or a method.
pub fn Study.in_subgroup(self, subgroup: Str) -> Study { Study { ..self, subgroup } }

// Puts the evidence on this scale, or fails with a reason that no model can weight it there.
// admission.stet has the reasons that depend on the model.
internal fn Evidence.effect_on(
  self,
  scale: Scale,
  zero_counts: ZeroCounts = :proportional,
) -> Effect fails Exclusion {
  claim if not @is_compatible(scale) {
    fails :incompatible_scale
  } else {
    never fails :incompatible_scale
  }

  claim if succeeds { (result.correction is not none) == @has_zero_count() }
  claim if succeeds {
    result.value.abs() <= 1e50 and 1e-50 <= result.standard_error <= 1e50
  }

  // A faulty study is never used, and a reason is never false. A raw summary can also be refused
  // for the size of what it converts to.
  claim if succeeds {
    every reason: Exclusion { not @has_fault(reason, scale, zero_counts) }
  }

  claim if fails reason {
    @has_fault(reason, scale, zero_counts) or (self is not :estimate(_) and reason is :out_of_range)
  }

  // An estimate is used just as it was given.
  claim if succeeds and self is :estimate(given) {
    identical(result.value, given.value) and identical(result.standard_error, given.standard_error)
  }

  // Counts are kept just as they were given, and nothing else has any.
  claim if succeeds {
    if self is :counts(given) { result.counts == given } else { result.counts is none }
  }

  effect = match self {
    :estimate(estimate) => estimate.effect_on(scale)
    :counts(counts) => counts.effect_on(scale, zero_counts)
    :means(means) => means.effect_on(scale)
    :correlation(correlation) => correlation.effect_on(scale)
  }

  if not effect.is_in_range() { fail :out_of_range }
  effect
}

fn Effect.is_in_range(self) -> Bool {
  @value.abs() <= largest_magnitude and smallest_error <= @standard_error <= largest_magnitude
}

fn Estimate.effect_on(self, scale: Scale) -> Effect fails Exclusion {
  if @scale != scale { fail :incompatible_scale }
  if not (@value.is_finite() and @standard_error.is_finite()) { fail :not_finite }

  // This is usually a percentage, which would swamp the studies that gave a fraction.
  if scale is :risk_difference and @value.abs() > 1.0 { fail :impossible_value }
  if @standard_error <= 0.0 { fail :error_not_positive }
  Effect { value: @value, standard_error: @standard_error }
}

// The claims are written in terms of these definitions, which the code doesn't use.

pub spec fn Evidence.is_compatible(self, scale: Scale) -> Bool {
  match self {
    :estimate(estimate) => estimate.scale == scale
    :counts(_) => scale is :log_odds_ratio | :log_risk_ratio | :risk_difference
    :means(means) => scale is :standardized_mean_difference
      or (scale is :mean_difference(unit) and unit == means.unit)
    :correlation(_) => scale is :fisher_z
  }
}

pub spec fn Evidence.has_zero_count(self) -> Bool {
  self is :counts(counts)
    and (counts.treated.events == 0
      or counts.control.events == 0
      or counts.treated.total - counts.treated.events == 0
      or counts.control.total - counts.control.events == 0)
}

// Whether this reason is true of the evidence as it was given. Several may be.
pub spec fn Evidence.has_fault(self, reason: Exclusion, scale: Scale, policy: ZeroCounts) -> Bool {
  if reason is :incompatible_scale { return not @is_compatible(scale) }
  if reason is :zero_count { return policy is :exclude and @has_zero_count() }
  match self {
    :estimate(estimate) => estimate.has_fault(reason)
    :counts(counts) => counts.has_fault(reason, scale)
    :means(means) => means.has_fault(reason)
    :correlation(correlation) => correlation.has_fault(reason)
  }
}

spec fn Estimate.has_fault(self, reason: Exclusion) -> Bool {
  match reason {
    :not_finite => not @value.is_finite() or not @standard_error.is_finite()
    :error_not_positive => @standard_error <= 0.0
    :impossible_value => @scale is :risk_difference and (@value < -1.0 or @value > 1.0)
    :out_of_range => @value.abs() > 1e50 or @standard_error > 1e50 or @standard_error < 1e-50
    else => false
  }
}
