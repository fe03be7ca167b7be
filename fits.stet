// Pools a set of effects that are already on one scale.
import ./capping { Cap, Capped }
import ./disagreement
import ./mantel_haenszel
import ./numerics/distributions { Degrees, Distribution }
import ./options { Model, Options }
import ./results { Fit }
import ./scales { Scale }
import ./studies { Effect, ZeroCounts }
import ./weighting { Centered, Mean }

pub fn fit(effects: [Effect], scale: Scale, options: Options) -> Fit {
  require not effects.is_empty()

  claim result.study_count == effects.size and identical(result.options, options)
  claim (result.heterogeneity is none) == (effects.size == 1)
  claim is_among(result.estimate, effects)
    or (options.model is :mantel_haenszel
      and scale is not :risk_difference
      and any effect in effects { effect.correction is not none })

  // A result is corrected exactly when it's a ratio of counts that all point one way.
  claim if options.model is :mantel_haenszel
      and scale is not :risk_difference
      and mantel_haenszel.points_one_way(effects) {
    identical(result.correction_fraction, some(1.0 / F64(effects.size)))
  } else {
    result.correction_fraction is none
  }

  // Every group with nothing but events is on record, wherever the variance allows for it.
  claim if options.model is :mantel_haenszel and scale is :log_risk_ratio and effects.size >= 2 {
    result.adjusted_group_count == mantel_haenszel.full_group_count(effects)
  } else {
    result.adjusted_group_count == 0
  }

  // Only a corrected ratio falls back, under the default correction, and never a lone study's.
  claim if result.fell_back_on_halves {
    result.correction_fraction is not none
      and options.zero_counts is :proportional
      and effects.size >= 2
  }

  // A study is capped only if one is above the cap, and the count comes from this result's effects.
  claim if has_nothing_to_cap(effects, result) { result.capped_count == 0 }

  claim if options.model is not :mantel_haenszel {
    result.capped_count == (cap_shares(effects, added_variance(result), options.cap)?.count else 0)
  }

  centered = Centered(effects)
  heterogeneity = disagreement.measure(centered, options.estimator)
  summary = if options.model is :mantel_haenszel {
    by_counts(effects, scale, options.zero_counts)
  } else {
    by_precision(effects, centered, results.modeled_variance(options.model, heterogeneity), options)
  }

  Summary { estimate, standard_error, shape, .. } = summary
  Fit {
    study_count: effects.size,
    estimate,
    standard_error,
    interval: results.interval_around(estimate, standard_error, shape, options.confidence),
    p_value: shape.two_sided_p(estimate / standard_error),
    heterogeneity,
    options,
    correction_fraction: summary.correction_fraction,
    capped_count: summary.capped_count,
    adjusted_group_count: summary.adjusted_group_count,
    fell_back_on_halves: summary.fell_back_on_halves,
  }
}

// A pooled effect, with the distribution of its error.
type Summary {
  estimate: F64,
  standard_error: F64,
  shape: Distribution,
  correction_fraction: F64? = none,
  capped_count: Size = 0,
  adjusted_group_count: Size = 0,
  fell_back_on_halves: Bool = false,
}

fn by_precision(
  effects: [Effect],
  centered: Centered,
  tau_squared: F64,
  options: Options,
) -> Summary {
  sums = centered.sums(tau_squared)
  capped = cap_shares(effects, tau_squared, options.cap)
  mean = if capped is some(found) {
    centered.mean_by(found.shares, tau_squared)
  } else {
    Mean { value: sums.mean, variance: 1.0 / sums.weight }
  }

  (standard_error, shape) = uncertainty(mean.variance, sums.q, effects.size, options.model)
  Summary {
    estimate: kept_among(mean.value, effects),
    standard_error,
    shape,
    capped_count: capped?.count else 0,
  }
}

fn by_counts(effects: [Effect], scale: Scale, zero_counts: ZeroCounts) -> Summary {
  pooled = mantel_haenszel.pool(effects, scale, zero_counts)

  // Corrections have pulled the studies' own ratios in, so the pooled one can rightly be past them.
  is_free = scale is not :risk_difference and effects.any(effect => effect.correction is not none)
  Summary {
    estimate: if is_free { pooled.estimate } else { kept_among(pooled.estimate, effects) },
    standard_error: pooled.standard_error,
    shape: :normal,
    correction_fraction: pooled.correction_fraction,
    adjusted_group_count: pooled.adjusted_group_count,
    fell_back_on_halves: pooled.fell_back_on_halves,
  }
}

// A weight times a distance can be so small that it rounds up to nearly double, and that can carry
// the mean past every estimate.
fn kept_among(mean: F64, effects: [Effect]) -> F64 {
  values = effects.map(effect => effect.value)
  lowest = values.min() else panic("there's an effect")
  highest = values.max() else panic("there's an effect")
  mean.clamp(lowest, highest)
}

// Returns the share of the total weight that each of this fit's effects has.
pub fn shares(pooled: Fit, effects: [Effect], scale: Scale) -> List<F64> {
  claim result.size == effects.size
  claim if pooled.options.model is not :mantel_haenszel {
    if cap_shares(effects, added_variance(pooled), pooled.options.cap) is some(capped) {
      capped.count > 0
        and every share in result { capping.is_within(share, pooled.options.cap, effects.size) }
    } else {
      every index, effect in effects { identical(result[index], share_of(effect, effects, pooled)) }
    }
  }

  claim if pooled.options.model is :mantel_haenszel {
    identical(result, mantel_haenszel.shares(effects, scale, pooled.fell_back_on_halves))
  }

  if pooled.options.model is :mantel_haenszel {
    return mantel_haenszel.shares(effects, scale, pooled.fell_back_on_halves)
  }

  tau_squared = results.modeled_variance(pooled.options.model, pooled.heterogeneity)
  prove identical(tau_squared, added_variance(pooled))
  cap_shares(effects, tau_squared, pooled.options.cap)?.shares
    else plain_shares(effects, tau_squared)
}

fn plain_shares(effects: [Effect], tau_squared: F64) -> List<F64> {
  claim result.size == effects.size
  claim every index, effect in effects {
    identical(result[index], share_of_precision(effect, effects, tau_squared))
  }

  weights = effects.map(effect => weighting.weight(effect, tau_squared))
  prove identical(weights, effects.map(each => precision(each, tau_squared)))
  total = weights.sum()
  prove identical(total, effects.map(each => precision(each, tau_squared)).sum())

  weights.map(weight => weight / total)
}

// Returns none if no study is capped.
fn cap_shares(effects: [Effect], tau_squared: F64, cap: Cap) -> Capped? {
  claim if cap == 1.0 or plain_shares(effects, tau_squared).all(share => share <= cap) {
    result is none
  }

  // No share is above 1, and working them out for every fit would slow the default down.
  if cap == 1.0 { return none }
  capping.apply(plain_shares(effects, tau_squared), cap)
}

// Returns the pooled effect's standard error, and the distribution of its error. Hartung and
// Knapp's factor comes from q, which is by the weights from before any cap.
fn uncertainty(variance: F64, q: F64, study_count: Size, model: Model) -> (F64, Distribution) {
  if model is :random_hartung_knapp and Degrees.of(study_count - 1) is some(degrees) {
    // Without the floor of 1, studies that happened to agree would give an interval of no width.
    inflation = max(q / F64(degrees), 1.0)
    return ((variance * inflation).sqrt(), :student(degrees))
  }

  (variance.sqrt(), :normal)
}

// The claims are written in terms of these definitions, which the code doesn't use.

// Whether the estimate is neither below all of the effects nor above them all. A NaN is neither.
pub spec fn is_among(estimate: F64, effects: [Effect]) -> Bool {
  (any effect in effects { not (estimate < effect.value) })
    and any effect in effects { not (estimate > effect.value) }
}

pub spec fn has_nothing_to_cap(effects: [Effect], pooled: Fit) -> Bool {
  pooled.options.model is :mantel_haenszel
    or pooled.options.cap == 1.0
    or every effect in effects { share_of(effect, effects, pooled) <= pooled.options.cap }
}

// An effect's share of the weight before any cap.
pub spec fn share_of(effect: Effect, effects: [Effect], pooled: Fit) -> F64 {
  share_of_precision(effect, effects, added_variance(pooled))
}

// An effect's precision, over the total of all the effects' precisions.
spec fn share_of_precision(effect: Effect, effects: [Effect], between: F64) -> F64 {
  precision(effect, between) / effects.map(each => precision(each, between)).sum()
}

spec fn precision(effect: Effect, between: F64) -> F64 {
  1.0 / (effect.standard_error * effect.standard_error + between)
}

// Both random models add the reported variance between studies to the study's own.
spec fn added_variance(pooled: Fit) -> F64 {
  if pooled.options.model is :fixed { 0.0 } else { pooled.heterogeneity?.tau_squared else 0.0 }
}
