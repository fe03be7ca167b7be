// The fixed and random models, which weight each effect by its precision, up to any cap.
import ./capping { Cap, Capped }
import ./disagreement { Heterogeneity }
import ./numerics/distributions { Degrees, Distribution }
import ./options { Model, Options }
import ./results { Fit }
import ./studies { Effect }
import ./weighting { Centered, Mean }

pub fn fit(
  effects: [Effect],
  centered: Centered,
  heterogeneity: Heterogeneity?,
  options: Options,
) -> Fit {
  tau_squared = results.modeled_variance(options.model, heterogeneity)
  sums = centered.sums(tau_squared)
  capped = cap_shares(effects, tau_squared, options.cap)
  mean = if capped is some(found) {
    centered.mean_by(found.shares, tau_squared)
  } else {
    Mean { value: sums.mean, variance: 1.0 / sums.weight }
  }

  estimate = weighting.kept_among(mean.value, effects)
  (standard_error, shape) = uncertainty(mean.variance, sums.q, effects.size, options.model)
  Fit {
    ..results.unadjusted(estimate, standard_error, shape, effects.size, heterogeneity, options),
    capped_count: capped?.count else 0,
  }
}

// Returns the share of the total weight that each of this fit's effects has.
pub fn shares(pooled: Fit, effects: [Effect]) -> List<F64> {
  require pooled.options.model is not :mantel_haenszel

  claim result.size == effects.size
  claim if cap_shares(effects, added_variance(pooled), pooled.options.cap) is some(capped) {
    capped.count > 0
      and every share in result { capping.is_within(share, pooled.options.cap, effects.size) }
  } else {
    every index, effect in effects { identical(result[index], share_of(effect, effects, pooled)) }
  }

  tau_squared = results.modeled_variance(pooled.options.model, pooled.heterogeneity)
  cap_shares(effects, tau_squared, pooled.options.cap)?.shares
    else plain_shares(effects, tau_squared)
}

fn plain_shares(effects: [Effect], tau_squared: F64) -> List<F64> {
  claim result.size == effects.size
  claim every index, effect in effects {
    identical(result[index], share_of_precision(effect, effects, tau_squared))
  }

  weights = effects.map(effect => weighting.weight(effect, tau_squared))
  prove identical(weights, effects.map(each => precision(each, tau_squared)))
  total = weights.sum()
  prove identical(total, effects.map(each => precision(each, tau_squared)).sum())

  weights.map(weight => weight / total)
}

// Returns none if no study is capped.
pub fn cap_shares(effects: [Effect], tau_squared: F64, cap: Cap) -> Capped? {
  claim if cap == 1.0 or plain_shares(effects, tau_squared).all(share => share <= cap) {
    result is none
  }

  // No share is above 1, and working them out for every fit would slow the default down.
  if cap == 1.0 { return none }
  capping.apply(plain_shares(effects, tau_squared), cap)
}

// Returns the pooled effect's standard error, and the distribution of its error. Hartung and
// Knapp's factor comes from q, which is by the weights from before any cap.
fn uncertainty(variance: F64, q: F64, study_count: Size, model: Model) -> (F64, Distribution) {
  if model is :random_hartung_knapp and Degrees.of(study_count - 1) is some(degrees) {
    // Without the floor of 1, studies that happened to agree would give an interval of no width.
    inflation = max(q / F64(degrees), 1.0)
    return ((variance * inflation).sqrt(), :student(degrees))
  }

  (variance.sqrt(), :normal)
}

// The claims are written in terms of these definitions, which the code doesn't use.

// An effect's share of the weight before any cap.
pub spec fn share_of(effect: Effect, effects: [Effect], pooled: Fit) -> F64 {
  share_of_precision(effect, effects, added_variance(pooled))
}

// An effect's precision, over the total of all the effects' precisions.
spec fn share_of_precision(effect: Effect, effects: [Effect], between: F64) -> F64 {
  precision(effect, between) / effects.map(each => precision(each, between)).sum()
}

spec fn precision(effect: Effect, between: F64) -> F64 {
  1.0 / (effect.standard_error * effect.standard_error + between)
}

// Both random models add the reported variance between studies to the study's own.
pub spec fn added_variance(pooled: Fit) -> F64 {
  if pooled.options.model is :fixed { 0.0 } else { pooled.heterogeneity?.tau_squared else 0.0 }
}
