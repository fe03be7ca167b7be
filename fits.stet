// Pools a set of effects that are already on one scale, by the method that the model calls for.
import ./disagreement
import ./inverse_variance { added_variance, cap_shares, share_of }
import ./mantel_haenszel
import ./options { Options }
import ./results { Fit }
import ./scales { Scale }
import ./studies { Effect }
import ./weighting { Centered }

pub fn fit(effects: [Effect], scale: Scale, options: Options) -> Fit {
  require not effects.is_empty()

  claim result.study_count == effects.size and identical(result.options, options)
  claim (result.heterogeneity is none) == (effects.size == 1)
  claim is_among(result.estimate, effects)
    or (options.model is :mantel_haenszel
      and scale is not :risk_difference
      and any effect in effects { effect.correction is not none })

  // A result is corrected exactly when it's a ratio of counts that all point one way.
  claim if options.model is :mantel_haenszel
      and scale is not :risk_difference
      and mantel_haenszel.points_one_way(effects) {
    identical(result.correction_fraction, some(1.0 / F64(effects.size)))
  } else {
    result.correction_fraction is none
  }

  // Every group with nothing but events is on record, wherever the variance allows for it.
  claim if options.model is :mantel_haenszel and scale is :log_risk_ratio and effects.size >= 2 {
    result.adjusted_group_count == mantel_haenszel.full_group_count(effects)
  } else {
    result.adjusted_group_count == 0
  }

  // Only a corrected ratio falls back, under the default correction, and never a lone study's.
  claim if result.fell_back_on_halves {
    result.correction_fraction is not none
      and options.zero_counts is :proportional
      and effects.size >= 2
  }

  // A study is capped only if one is above the cap, and the count comes from this result's effects.
  claim if has_nothing_to_cap(effects, result) { result.capped_count == 0 }

  claim if options.model is not :mantel_haenszel {
    result.capped_count == (cap_shares(effects, added_variance(result), options.cap)?.count else 0)
  }

  centered = Centered(effects)
  heterogeneity = disagreement.measure(centered, options.estimator)
  if options.model is :mantel_haenszel {
    mantel_haenszel.fit(effects, scale, heterogeneity, options)
  } else {
    inverse_variance.fit(effects, centered, heterogeneity, options)
  }
}

// Returns the share of the total weight that each of this fit's effects has.
pub fn shares(pooled: Fit, effects: [Effect], scale: Scale) -> List<F64> {
  claim result.size == effects.size

  if pooled.options.model is :mantel_haenszel {
    mantel_haenszel.shares(pooled, effects, scale)
  } else {
    inverse_variance.shares(pooled, effects)
  }
}

// The claims are written in terms of these definitions, which the code doesn't use.

// Whether the estimate is neither below all of the effects nor above them all. A NaN is neither.
pub spec fn is_among(estimate: F64, effects: [Effect]) -> Bool {
  (any effect in effects { not (estimate < effect.value) })
    and any effect in effects { not (estimate > effect.value) }
}

pub spec fn has_nothing_to_cap(effects: [Effect], pooled: Fit) -> Bool {
  pooled.options.model is :mantel_haenszel
    or pooled.options.cap == 1.0
    or every effect in effects { share_of(effect, effects, pooled) <= pooled.options.cap }
}
