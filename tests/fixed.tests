// Weights and intervals under a fixed effect.
import pooling { Excluded, Interval, Options, Study, pool }
import ./helpers { fixed, grams, in_grams, rounded, rounded_weights, spans, weights }

test "studies are weighted by their precision" {
  analysis = pool(in_grams([(1.0, 1.0), (6.0, 0.5)]), grams(), fixed)
  expect weights(analysis) == [0.2, 0.8]
  expect analysis.pooled.study_count == 2
  expect analysis.pooled.estimate == 5.0
  expect analysis.pooled.standard_error == 0.2.sqrt()
  expect spans(analysis.pooled.interval, 4.123477459, 5.876522541)
}

test "correlations are pooled with an estimate that's already Fisher's z" {
  given = [
    Study.correlation("small", 0.5, 28),
    Study.correlation("large", 0.3, 103),
    Study.estimate("published", :fisher_z, 0.2, 0.1),
    Study.correlation("perfect", 1.0, 50),
  ]

  analysis = pool(given, :fisher_z, fixed)
  expect analysis.excluded
    == [Excluded { position: 3, name: "perfect", reason: :perfect_correlation }]
  expect rounded_weights(analysis) == [0.11111, 0.44444, 0.44444]
  expect rounded(analysis.pooled.estimate) == 0.28749
  expect rounded(analysis.pooled.standard_error) == 0.06667
  expect rounded(analysis.scale.back_transform(analysis.pooled.estimate)) == 0.27982
}

test "the interval has the confidence that was asked for" {
  pooled = pool(in_grams([(2.0, 1.0)]), grams(), Options { ..fixed, confidence: 0.99 }).pooled
  expect spans(pooled.interval, -0.575829304, 4.575829304)
  expect pooled.p_value.is_near(0.045500264, 1e-9)
}

test "a tiny confidence gives an interval that's narrow, and not one of no width" {
  pooled = pool(in_grams([(1e-18, 1.0)]), grams(), Options { ..fixed, confidence: 1e-17 }).pooled
  expect pooled.interval.high.is_near(1e-18 + 1.2533141373e-17, 1e-26)
  expect pooled.interval.includes_no_effect()
}

test "an interval that only touches no effect includes it" {
  expect Interval { low: 0.0, high: 1.0 }.includes_no_effect()
  expect Interval { low: -1.0, high: -0.0 }.includes_no_effect()
  expect not Interval { low: 1e-300, high: 1.0 }.includes_no_effect()
  expect not Interval { low: -2.0, high: -1.0 }.includes_no_effect()
}
