// What has to hold of every cap, whatever the formula is.
import pooling { Analysis, Cap, Fit, Options, Scale, Study, pool }
import ./helpers {
  Everyday, ForEstimates, Wild, bcg_trials, dealt, from_everyday, from_wild, grams, in_grams,
  models_for_estimates, weights,
}

type Percent = Int where 1 <= it <= 100

fn expect_harmless_fit(got: Fit, plain: Fit) {
  expect got.heterogeneity == plain.heterogeneity and got.capped_count < got.study_count
  expect got.estimate.is_finite() and got.standard_error.is_finite()
  expect got.standard_error >= plain.standard_error * (1.0 - 1e-13)
  if got.capped_count == 0 { expect Fit { ..got, options: plain.options } == plain }
}

fn expect_fair_weights(got: Analysis, plain: Analysis, cap: Cap) {
  shares = weights(got)
  limit = max(cap, 1.0 / F64(shares.size))
  expect shares.sum().is_near(1.0, 1e-12)
  expect shares.all(weight => 0.0 < weight <= limit + 1e-13)
  expect shares.count(weight => weight == limit) >= got.pooled.capped_count
  if plain.weighted.all(study => study.weight <= cap) {
    expect got.pooled.capped_count == 0 and shares == weights(plain)
  }

  for first in got.weighted {
    for second in got.weighted {
      expect first.effect.standard_error > second.effect.standard_error
        or first.weight >= second.weight
    }
  }
}

// Deals the studies into two subgroups, and compares each result with the one that has no cap.
fn expect_harmless(studies: [Study], scale: Scale, options: Options) {
  given = dealt(studies, 2)
  plain = pool(given, scale, Options { ..options, cap: 1.0 }) catch _ { return }
  got = pool(given, scale, options)
  expect got.excluded == plain.excluded
  expect_fair_weights(got, plain, options.cap)
  expect_harmless_fit(got.pooled, plain.pooled)
  for i, study in got.weighted {
    expect study.effect == plain.weighted[i].effect
    if study.without is some(rest) and plain.weighted[i].without is some(plain_rest) {
      expect_harmless_fit(rest, plain_rest)
    }
  }

  for i, group in got.subgroups { expect_harmless_fit(group.pooled, plain.subgroups[i].pooled) }
}

test "a cap does everyday studies no harm" (
  drawn: List<Everyday>,
  options: ForEstimates,
  percent: Percent,
) {
  cap = each(options.cap, F64(percent) / 100.0)
  expect_harmless(from_everyday(drawn), grams(), Options { ..options, cap })
}

test "a cap does no harm to any mix of magnitudes" (
  drawn: List<Wild>,
  options: ForEstimates,
  percent: Percent,
) {
  cap = each(options.cap, F64(percent) / 100.0)
  expect_harmless(from_wild(drawn), grams(), Options { ..options, cap })
}

test "a cap does counts no harm" {
  options = Options { model: each(models_for_estimates), cap: each(0.5, 0.2, 0.09, 0.01) }
  expect_harmless(bcg_trials(), each(:log_odds_ratio, :risk_difference), options)
}

// The heavy studies can then leave the light ones a share that's no larger than a rounding error.
test "a cap within rounding of the heavy studies' share does no harm" {
  heavy_count = each(1, 2, 3, 7, 10)
  light: List<(F64, F64)> = [(-1e50, 1e50), (0.0, 1.0)]
  given = in_grams(List.filled(heavy_count, (1e50, 1e-50)) + light[..each(0..=2)])
  for steps in -200..=200 {
    cap = Cap.of((1.0 + F64(steps) * F64.epsilon() / 2.0) / F64(heavy_count)) else continue
    expect_harmless(given, grams(), Options { model: :fixed, estimator: :der_simonian_laird, cap })
  }
}
