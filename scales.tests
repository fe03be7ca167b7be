expect Scale.log_odds_ratio.back_transform(0.0) == 1.0
expect Scale.log_risk_ratio.back_transform(2.0.ln()).is_near(2.0, 1e-15)
expect Scale.fisher_z.back_transform(0.5.atanh()).is_near(0.5, 1e-15)
expect Scale.mean_difference("kg").back_transform(-3.0) == -3.0
expect "{Scale.mean_difference("kg")}" == "mean difference in kg"
expect Scale.fisher_z.back_transform(-(0.5.atanh())).is_near(-0.5, 1e-15)

test "a scale that isn't a ratio or a correlation is quoted as it is" {
  scale: Scale = each(:standardized_mean_difference, :risk_difference, :other("log hazard ratio"))
  expect scale.back_transform(-0.25) == -0.25
}

test "each scale has its own name" {
  expect "{Scale.standardized_mean_difference}" == "standardized mean difference"
  expect "{Scale.log_odds_ratio}" == "log odds ratio"
  expect "{Scale.log_risk_ratio}" == "log risk ratio"
  expect "{Scale.risk_difference}" == "risk difference"
  expect "{Scale.fisher_z}" == "Fisher's z"
  expect "{Scale.other("slope")}" == "slope"
}
