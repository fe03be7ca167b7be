// Numbers at and past the ends of the accepted range.
import pooling { Analysis, Estimator, Options, Scale, Study, pool }
import ./helpers {
  ForEstimates, Wild, five_labs, from_wild, grams, heterogeneity, in_grams, models_for_estimates,
  with_and_without_cap,
}

// Whether the reported weights are the ones behind the pooled effect. The last term allows for the
// smallest float over the smallest weight, which is what a product that underflows can lose.
fn is_weighted_mean(analysis: Analysis) -> Bool {
  mean = analysis.weighted.sum(study => study.weight * study.effect.value)
  magnitude = analysis.weighted.sum(study => study.weight * study.effect.value.abs())
  analysis.pooled.estimate.is_near(mean, 1e-12 * magnitude + 1e-222)
}

fn expect_sound_result(given: [Study], scale: Scale, options: Options) {
  analysis = pool(given, scale, options) catch failure {
    expect failure.excluded.size == given.size
    return
  }

  pooled = analysis.pooled
  expect analysis.weighted.size + analysis.excluded.size == given.size

  // A Mantel and Haenszel ratio isn't a mean of the estimates, and a zero can take it past them.
  is_ratio_of_sums = options.model is :mantel_haenszel and scale is not :risk_difference
  if not (is_ratio_of_sums
      and analysis.weighted.any(study => study.effect.correction is not none)) {
    expect analysis.weighted.any(study => study.effect.value <= pooled.estimate)
    expect analysis.weighted.any(study => study.effect.value >= pooled.estimate)
  }

  expect analysis.weighted.all(study => 0.0 < study.weight <= 1.0)
  expect analysis.weighted.sum(study => study.weight).is_near(1.0, 1e-12)
  expect is_ratio_of_sums or is_weighted_mean(analysis)
  expect pooled.interval.low <= pooled.estimate <= pooled.interval.high
  expect (pooled.interval.high - pooled.interval.low).is_finite()
  expect pooled.standard_error > 0.0 and 0.0 <= pooled.p_value <= 1.0
  if pooled.heterogeneity is some(measured) {
    expect measured.tau_squared.is_finite() and measured.tau_squared >= 0.0
    expect 0.0 <= measured.i_squared <= 1.0 and 0.0 <= measured.q_test.p_value <= 1.0
  }

  if analysis.between_subgroups is some(between) { expect 0.0 <= between.p_value <= 1.0 }
}

test "any floats give a sound result" (results: List<(F64, F64)>, options: ForEstimates) {
  expect_sound_result(in_grams(results), grams(), with_and_without_cap(options))
}

test "any raw summaries give a sound result" (given: List<Study>, options: Options) {
  scale: Scale = each(
    :log_odds_ratio, :log_risk_ratio, :risk_difference, :standardized_mean_difference, :fisher_z,
  )
  expect_sound_result(given, scale, with_and_without_cap(options))
}

test "any mix of magnitudes gives a sound result" (drawn: List<Wild>, options: ForEstimates) {
  expect_sound_result(from_wild(drawn), grams(), with_and_without_cap(options))
}

test "the corners of the accepted range give a sound result" {
  options = Options {
    model: each(models_for_estimates),
    estimator: each(Estimator.all),
    cap: each(1.0, 0.5, 0.4, 5e-324),
  }

  results = [(1e50, each(1e-50, 1e50)), (each(-1e50, 1e50), each(1e-50, 1e50)), (0.0, 1e-50)]
  expect pool(in_grams(results), grams(), options).excluded.is_empty()
  expect_sound_result(in_grams(results), grams(), options)
}

test "rounding among the smallest floats doesn't carry the pooled effect past the estimates" {
  (size, standard_error) = each((2.6e-224, 1e50), (5e-324, 1.3))
  value = size * each(1.0, -1.0)
  given = in_grams([(0.0, standard_error)] + List.filled(12, (value, standard_error)))
  expect_sound_result(given, grams(), Options { model: each(models_for_estimates) })
}

test "a study with nearly all the weight doesn't turn rounding into disagreement" {
  options = Options { estimator: each(Estimator.all) }
  analysis = pool(in_grams([(5.1, 1.0), (0.1, 3e-20)]), grams(), options)
  expect heterogeneity(analysis).q_test.q.is_near(25.0, 1e-12)
  expect heterogeneity(analysis).tau_squared.is_near(12.0, 1e-12)
}

// The likelihood's slope is all but 0 here for every variance from 1e-100 to 1e-16.
test "a likelihood that's flat for a long way still gives its peak" {
  analysis = pool(in_grams([(0.0, 1e-50), (1.0, 1.0)]), grams())
  expect heterogeneity(analysis).tau_squared.is_near(0.0, 1e-12)
}

test "the unit of measurement doesn't change the answer" {
  options = Options { estimator: each(Estimator.all) }
  factor = each(1e-40, -1.0, 1e40)
  plain = pool(five_labs(), grams(), options)
  results = plain.weighted.map(study => {
    (study.effect.value * factor, study.effect.standard_error * factor.abs())
  })

  scaled = pool(in_grams(results), grams(), options).pooled
  expect (scaled.estimate / factor).is_near(plain.pooled.estimate, 1e-12)
  expect scaled.p_value.is_near(plain.pooled.p_value, 1e-12)
}
