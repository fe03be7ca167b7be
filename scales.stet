// The scales on which effects are pooled.

// On every scale, 0 means no effect. Two scales are compatible only if they're equal, and that
// includes their units, letter for letter, since "mW" isn't "MW".
pub type Scale =
  | mean_difference(Text)         // A difference in this unit.
  | standardized_mean_difference  // A difference in standard deviations, as Hedges' g.
  | log_odds_ratio
  | log_risk_ratio
  | risk_difference
  | fisher_z     // The inverse hyperbolic tangent of a correlation.
  | other(Text)  // Any other scale, by a name of the caller's, such as "log hazard ratio".

pub Scale is Shown {
  fn text(self) -> Text {
    match self {
      :mean_difference(unit) => "mean difference in {unit}"
      :standardized_mean_difference => "standardized mean difference"
      :log_odds_ratio => "log odds ratio"
      :log_risk_ratio => "log risk ratio"
      :risk_difference => "risk difference"
      :fisher_z => "Fisher's z"
      :other(name) => name
    }
  }
}

// Turns an estimate or the end of an interval into the number that people quote: a ratio for a log
// ratio, and a correlation for Fisher's z. Don't use it on a standard error.
pub fn Scale.back_transform(self, value: F64) -> F64 {
  match self {
    :log_odds_ratio | :log_risk_ratio => value.exp()
    :fisher_z => value.tanh()
    :mean_difference(_) | :standardized_mean_difference | :risk_difference | :other(_) => value
  }
}
