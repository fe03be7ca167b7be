// Disagreement, the variance between studies and the two random models.
import pooling { Estimator, Options, Study, pool }
import ./helpers {
  Everyday, five_labs, from_everyday, grams, heterogeneity, in_grams, spans, weights,
}

fn tau_squared(results: [(F64, F64)], estimator: Estimator) -> F64 {
  heterogeneity(pool(in_grams(results), grams(), Options { estimator })).tau_squared
}

test "disagreement is measured under fixed and random effects alike" {
  measured = heterogeneity(pool(five_labs(), grams(), Options { model: each(:fixed, :random) }))
  expect measured.q_test.q.is_near(18.032604982, 1e-8)
  expect measured.q_test.degrees_of_freedom == 4
  expect measured.q_test.p_value.is_near(0.0012161216292, 1e-12)
  expect measured.i_squared.is_near(0.7781795806, 1e-9)
  expect measured.tau_squared.is_near(0.24006912683, 1e-10)
}

test "a fixed effect leaves the disagreement out of the weights" {
  pooled = pool(five_labs(), grams(), Options { model: :fixed }).pooled
  expect pooled.estimate.is_near(0.41701067616, 1e-10)
}

test "the default is random effects by restricted maximum likelihood" {
  analysis = pool(five_labs(), grams())
  expect analysis.pooled.estimate.is_near(0.47873017361, 1e-10)
  expect spans(analysis.pooled.interval, -0.012110281189, 0.9695706284)

  expected = [0.22393360943, 0.19001138053, 0.2507982143, 0.12797559982, 0.20728119593]
  for i, study in analysis.weighted { expect study.weight.is_near(expected[i], 1e-10) }
}

test "Hartung and Knapp's interval leaves the weights as they are" {
  options = Options { estimator: each(Estimator.all) }
  plain = pool(five_labs(), grams(), options)
  wide = pool(five_labs(), grams(), Options { ..options, model: :random_hartung_knapp })
  expect weights(wide) == weights(plain)
}

test "DerSimonian and Laird's estimator" {
  analysis = pool(five_labs(), grams(), Options { estimator: :der_simonian_laird })
  expect heterogeneity(analysis).tau_squared.is_near(0.16409056861, 1e-10)
  expect spans(analysis.pooled.interval, 0.060909959733, 0.90812380709)
}

test "Paule and Mandel's estimator" {
  analysis = pool(five_labs(), grams(), Options { estimator: :paule_mandel })
  expect heterogeneity(analysis).tau_squared.is_near(0.27614661919, 1e-10)
  expect spans(analysis.pooled.interval, -0.043250122686, 0.99543793234)
}

test "studies that agree have no variance between them" {
  estimator = each(Estimator.all)
  expect tau_squared([(1.0, 1.0), (1.1, 2.0), (0.9, 1.0)], estimator) == 0.0
  expect tau_squared([(3.0, 1.0), (3.0, 2.0)], estimator) == 0.0
}

test "a single study has no disagreement to measure" {
  pooled = pool(in_grams([(2.0, 0.5)]), grams()).pooled
  expect pooled.heterogeneity is none
  expect pooled.estimate == 2.0 and pooled.standard_error == 0.5
}

test "for two studies, every estimator has the same closed form" {
  expect tau_squared([(0.0, 1.0), (5.0, 2.0)], each(Estimator.all)).is_near(10.0, 1e-12)
}

test "of two peaks in the likelihood, the higher one is chosen" {
  // The peaks are at 0 and 3.0095, and then at 0 and 7.3029.
  expect tau_squared([(0.0, 0.01), (0.0, 0.01), (3.5, 1.0)], :reml) == 0.0
  expect tau_squared([(0.0, 0.01), (0.0, 0.01), (5.0, 1.0)], :reml).is_near(7.3029105676, 1e-9)
}

// The restricted log likelihood, as a textbook writes it.
fn likelihood(effects: [pooling.Effect], between: F64) -> F64 {
  weights = effects.map(effect => 1.0 / (effect.standard_error.powi(2) + between))
  mean = List.filled_by(effects.size, i => weights[i] * effects[i].value).sum() / weights.sum()
  squares = List.filled_by(effects.size, i => weights[i] * (effects[i].value - mean).powi(2))
  (weights.sum(weight => weight.ln()) - weights.sum().ln() - squares.sum()) / 2.0
}

fn expect_most_likely(given: [Study]) {
  analysis = pool(given, grams())
  effects = analysis.weighted.map(study => study.effect)
  best = likelihood(effects, heterogeneity(analysis).tau_squared)
  for step in 0..200 {
    expect likelihood(effects, 1e-4 * (1.1.powi(step) - 1.0)) <= best + 1e-9
  }
}

test "no other variance is more likely than the one that's found" (drawn: List<Everyday>) {
  if drawn.size < 2 { return }
  expect_most_likely(from_everyday(drawn))
}

test "a peak just past a dip in the likelihood isn't stepped over" {
  // The likelihood falls from 0, turns at 0.029, and has a slightly higher peak at 0.125.
  expect tau_squared([(0.0, 0.52), (0.0, 0.52), (2.067, 1.0)], :reml).is_near(0.1249643477, 1e-9)
}

test "the highest peak is found all along the line where a second one appears" {
  (count, error, start) = each((2, 0.52, 2.05), (3, 0.57, 2.57), (3, 0.58, 2.55), (4, 0.62, 2.91))
  outlier = start + F64(each(0..80)) * 0.0005
  expect_most_likely(in_grams(List.filled(count, (0.0, error)) + [(outlier, 1.0)]))
}

test "Hartung and Knapp's interval" {
  pooled = pool(five_labs(), grams(), Options { model: :random_hartung_knapp }).pooled
  expect pooled.estimate.is_near(0.47873017361, 1e-10)
  expect pooled.standard_error.is_near(0.26298753514, 1e-10)
  expect spans(pooled.interval, -0.25144028106, 1.2089006283)
  expect pooled.p_value.is_near(0.1428185019, 1e-9)
}

test "Hartung and Knapp's interval is never narrower than the plain one" (drawn: List<Everyday>) {
  if drawn.is_empty() { return }
  plain = pool(from_everyday(drawn), grams()).pooled.interval
  wide =
    pool(from_everyday(drawn), grams(), Options { model: :random_hartung_knapp }).pooled.interval
  expect wide.low <= plain.low and plain.high <= wide.high
}
