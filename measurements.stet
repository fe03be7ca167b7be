// Converts summaries of measurements: two groups' means, and correlations.
part of studies

// The standard deviation is of the measurements, and isn't the standard error of their mean.
pub data Sample { mean: F64, standard_deviation: F64, size: Int }

// The effect is the treated group's mean less the control group's.
pub data Means { unit: Text, treated: Sample, control: Sample }

// Pearson's correlation among this many pairs.
pub data Correlation { coefficient: F64, pairs: Int }

// A standard deviation up to this fraction of its mean is what rounding makes of equal readings.
const rounding_spread = 1e-14

// A study that compares two means. It can be pooled as a difference in its own unit, or as a
// standardized difference.
pub fn Study.means(name: Str, unit: Str, treated: Sample, control: Sample) -> Study {
  Study { name, evidence: :means(Means { unit, treated, control }) }
}

// A study that reports a correlation. It can be pooled as Fisher's z.
pub fn Study.correlation(name: Str, coefficient: F64, pairs: Int) -> Study {
  Study { name, evidence: :correlation(Correlation { coefficient, pairs }) }
}

fn Means.effect_on(self, scale: Scale) -> Effect fails Exclusion {
  is_standardized = match scale {
    :standardized_mean_difference => true
    :mean_difference(unit) if unit == @unit => false
    else => fail :incompatible_scale
  }

  @treated.validate()
  @control.validate()
  if @treated.is_constant() and @control.is_constant() { fail :no_variation }

  if is_standardized { @hedges_g() } else { @difference() }
}

fn Sample.validate(self) fails Exclusion {
  if not (@mean.is_finite() and @standard_deviation.is_finite()) { fail :not_finite }
  if @standard_deviation < 0.0 { fail :impossible_value }
  if @size < 2 { fail :too_few_subjects }
}

fn Sample.is_constant(self) -> Bool { @standard_deviation <= rounding_spread * @mean.abs() }

fn Sample.standard_error(self) -> F64 { @standard_deviation / F64(@size).sqrt() }

// This doesn't assume that the groups have the same variance.
fn Means.difference(self) -> Effect {
  standard_error = @treated.standard_error().hypot(@control.standard_error())
  Effect { value: @treated.mean - @control.mean, standard_error }
}

fn Means.hedges_g(self) -> Effect {
  treated_size = F64(@treated.size)
  control_size = F64(@control.size)
  degrees = treated_size + control_size - 2.0

  // Everything is measured in the larger spread, so that a tiny unit doesn't round the parts away.
  spread = max(@treated.standard_deviation, @control.standard_deviation)
  treated_part = @treated.standard_deviation / spread * ((treated_size - 1.0) / degrees).sqrt()
  control_part = @control.standard_deviation / spread * ((control_size - 1.0) / degrees).sqrt()
  cohens_d = (@treated.mean - @control.mean) / spread / treated_part.hypot(control_part)

  // Small samples overstate the difference, and this is Hedges' factor to undo that.
  g = cohens_d * (1.0 - 3.0 / (4.0 * degrees - 1.0))
  variance = 1.0 / treated_size + 1.0 / control_size + g * g / (2.0 * (treated_size + control_size))
  Effect { value: g, standard_error: variance.sqrt() }
}

fn Correlation.effect_on(self, scale: Scale) -> Effect fails Exclusion {
  if scale is not :fisher_z { fail :incompatible_scale }
  if not @coefficient.is_finite() { fail :not_finite }
  if @coefficient.abs() > 1.0 { fail :impossible_value }
  if @pairs < 4 { fail :too_few_subjects }
  if @coefficient.abs() == 1.0 { fail :perfect_correlation }
  Effect { value: @coefficient.atanh(), standard_error: 1.0 / F64(@pairs - 3).sqrt() }
}

// The claims are written in terms of these definitions, which the code doesn't use.

spec fn Means.has_fault(self, reason: Exclusion) -> Bool {
  groups = [@treated, @control]
  match reason {
    :not_finite => any group in groups {
      not group.mean.is_finite() or not group.standard_deviation.is_finite()
    }
    :impossible_value => any group in groups { group.standard_deviation < 0.0 }
    :too_few_subjects => any group in groups { group.size <= 1 }
    :no_variation => every group in groups { group.standard_deviation <= 1e-14 * group.mean.abs() }
    else => false
  }
}

spec fn Correlation.has_fault(self, reason: Exclusion) -> Bool {
  match reason {
    :not_finite => not @coefficient.is_finite()
    :impossible_value => @coefficient < -1.0 or @coefficient > 1.0
    :too_few_subjects => @pairs <= 3
    :perfect_correlation => @coefficient == -1.0 or @coefficient == 1.0
    else => false
  }
}
