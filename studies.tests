fn estimate_on(scale: Scale, value: F64, standard_error: F64) -> Effect {
  Study.estimate("a", scale, value, standard_error).evidence.effect_on(scale)
}

test "an estimate is used as it was given" {
  expect estimate_on(:log_odds_ratio, -1.5, 0.25) == Effect { value: -1.5, standard_error: 0.25 }
}

test "an estimate is refused on any other scale, or in another unit" {
  evidence = Study.estimate("a", :mean_difference("mW"), 1.0, 1.0).evidence
  scale: Scale = each(:mean_difference("MW"), :other("mW"), :standardized_mean_difference)
  expect evidence.effect_on(scale) fails :incompatible_scale
}

test "an estimate that can't be weighted says why" {
  expect estimate_on(:fisher_z, F64.nan(), 1.0) fails :not_finite
  expect estimate_on(:fisher_z, 1.0, F64.infinity()) fails :not_finite
  expect estimate_on(:fisher_z, 1.0, 0.0) fails :error_not_positive
  expect estimate_on(:fisher_z, 1.0, -1.0) fails :error_not_positive
  expect estimate_on(:risk_difference, -12.0, 3.0) fails :impossible_value
  expect estimate_on(:fisher_z, -1e51, 1.0) fails :out_of_range
  expect estimate_on(:fisher_z, 1.0, 1e-51) fails :out_of_range
  expect estimate_on(:fisher_z, 1.0, 1e51) fails :out_of_range
}
