// Small tables that can be worked out by hand. tests/rare_events.tests has whole analyses.
import ./studies { Arm, Study }

// Takes each study's a, b, c and d.
fn effects_on(scale: Scale, cells: [(Int, Int, Int, Int)]) -> List<Effect> {
  cells.map(((a, b, c, d)) => {
    study = Study.counts("", Arm { events: a, total: a + b }, Arm { events: c, total: c + d })
    study.evidence.effect_on(scale)
  })
}

// These tests don't look at disagreement.
fn fit_of(effects: [Effect], scale: Scale) -> Fit {
  fit(effects, scale, none, Options { model: :mantel_haenszel })
}

fn Fit.is_about(self, estimate: F64, variance: F64) -> Bool {
  @estimate.is_near(estimate, 1e-12) and @standard_error.powi(2).is_near(variance, 1e-12)
}

test "an odds ratio uses the uncorrected counts, and a study with no bottom still has a weight" {
  // The tops are 1 and 0.4, and the bottoms are 0 and 0.9.
  effects = effects_on(:log_odds_ratio, [(2, 3, 0, 5), (2, 3, 3, 2)])
  pooled = fit_of(effects, :log_odds_ratio)
  expect pooled.is_about((1.4 / 0.9).ln(), 0.86 / 3.92 + 0.9 / 2.52 + 0.54 / 1.62)
  expect pooled.correction_fraction is none
  expect shares(pooled, effects, :log_odds_ratio)[0].is_near(0.5 / 1.4, 1e-12)
}

test "a risk ratio has its own tops, bottoms and variance" {
  // The tops are 1 and 1, and the bottoms are 0 and 1.5.
  effects = effects_on(:log_risk_ratio, [(2, 3, 0, 5), (2, 3, 3, 2)])
  pooled = fit_of(effects, :log_risk_ratio)
  expect pooled.is_about((2.0 / 1.5).ln(), (0.5 + 0.65) / 3.0)
  expect shares(pooled, effects, :log_risk_ratio) == [0.25, 0.75]
}

test "counts that all point one way split one correction, wherever their zeros are" {
  // Each count gets a quarter, so the products are 2.25 by 5.25, and 0.25 by 3.25.
  (cells, sign) = each(([(2, 3, 0, 5), (5, 0, 3, 2)], 1.0), ([(0, 5, 2, 3), (3, 2, 5, 0)], -1.0))
  pooled = fit_of(effects_on(:log_odds_ratio, cells), :log_odds_ratio)
  expect pooled.correction_fraction == 0.5
  expect pooled.estimate.is_near(sign * (2.25 * 5.25 / (0.25 * 3.25)).ln(), 1e-12)
}

test "zeros that point both ways need no correction" {
  scale: Scale = each(:log_odds_ratio, :log_risk_ratio)
  pooled = fit_of(effects_on(scale, [(2, 3, 0, 5), (0, 5, 1, 4)]), scale)
  expect pooled.correction_fraction is none and pooled.estimate.is_near(2.0.ln(), 1e-12)
}

test "risk differences are weighted by the sizes of their groups, and never corrected" {
  // The weights are 1 and 3, and the differences are 0.5 and 0.25.
  effects = effects_on(:risk_difference, [(1, 1, 0, 2), (1, 3, 0, 12)])
  variance = (effects[0].standard_error.powi(2) + 9.0 * effects[1].standard_error.powi(2)) / 16.0
  pooled = fit_of(effects, :risk_difference)
  expect pooled.is_about(0.3125, variance) and pooled.correction_fraction is none
  expect shares(pooled, effects, :risk_difference) == [0.25, 0.75]
}
