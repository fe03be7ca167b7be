// Measures how much studies disagree, and estimates how much the true effect varies between them.
import ./numerics/distributions { Degrees, chi_squared_p }
import ./numerics/search
import ./weighting { Centered }

// Each step of the search for the likelihood's peaks multiplies the smallest total variance by
// this.
const scan_growth = 1.5

// A way to estimate the variance between studies. `reml` is restricted maximum likelihood.
pub type Estimator = reml | der_simonian_laird | paule_mandel

// Cochran's test of whether estimates differ by more than their standard errors explain.
pub data QTest { q: F64, degrees_of_freedom: Degrees, p_value: F64 }

pub data Heterogeneity {
  q_test: QTest,
  // The share of Q that's beyond what chance would give, from 0 to 1.
  i_squared: F64,
  // The variance of the true effect between studies.
  tau_squared: F64,
}

// Returns none for a single study, which has nothing to disagree with.
pub fn q_test(effects: Centered) -> QTest? {
  degrees_of_freedom = try Degrees.of(effects.points.size - 1)
  q = effects.sums(0.0).q
  QTest { q, degrees_of_freedom, p_value: chi_squared_p(q, degrees_of_freedom) }
}

pub fn measure(effects: Centered, estimator: Estimator) -> Heterogeneity? {
  cochran = try q_test(effects)
  degrees = F64(cochran.degrees_of_freedom)
  excess = max(cochran.q - degrees, 0.0)
  tau_squared = match estimator {
    :reml => reml(effects)
    :der_simonian_laird => excess / effects.sums(0.0).spare_weight
    :paule_mandel => if excess > 0.0 { paule_mandel(effects, degrees) } else { 0.0 }
  }

  i_squared = if excess > 0.0 { excess / cochran.q } else { 0.0 }
  Heterogeneity { q_test: cochran, i_squared, tau_squared }
}

// Finds the variance at which Q falls to its expected value.
fn paule_mandel(effects: Centered, degrees: F64) -> F64 {
  search.crossing(0.0, ceiling(effects), tau_squared => effects.sums(tau_squared).q <= degrees)
}

// The likelihood can have several peaks when precisions differ widely, and climbing from a guess
// may stop at a lower one or never settle. So this scans the whole range, and compares the peaks.
fn reml(effects: Centered) -> F64 {
  smallest = effects.points.map(point => point.variance).min() else panic("there's a study")
  span = (ceiling(effects) / smallest).log1p() / scan_growth.ln()
  steps = span.ceil().to_int() else panic("effects that are in range have a finite span")

  var previous = 0.0, was_rising = likelihood_rises(effects, 0.0)
  var peaks: List<F64> = if was_rising { [] } else { [0.0] }
  for step in 1..=steps {
    next = smallest * (scan_growth.powi(step) - 1.0)
    is_rising = likelihood_rises(effects, next)
    if was_rising and not is_rising {
      peaks.push(search.crossing(previous, next, at => not likelihood_rises(effects, at)))
    }

    previous = next
    was_rising = is_rising
  }

  peaks.min_by(peak => deviance(effects, peak)) else panic("the likelihood falls at the ceiling")
}

fn likelihood_rises(effects: Centered, tau_squared: F64) -> Bool {
  sums = effects.sums(tau_squared)
  sums.q_decline > sums.spare_weight
}

// Returns -2 times the restricted log likelihood, apart from a constant.
fn deviance(effects: Centered, tau_squared: F64) -> F64 {
  sums = effects.sums(tau_squared)
  effects.points.sum(point => (point.variance + tau_squared).ln()) + sums.weight.ln() + sums.q
}

// Returns a variance above either search's answer. With s the estimates' standard deviation, Q is
// below its degrees of freedom from s * s on, and the likelihood falls from s * (s + the largest
// standard error) on. That's doubled to stay clear of rounding.
fn ceiling(effects: Centered) -> F64 {
  count = F64(effects.points.size)
  mean = effects.points.sum(point => point.offset) / count
  spread = (effects.points.sum(point => (point.offset - mean).powi(2)) / (count - 1.0)).sqrt()
  largest = effects.points.map(point => point.variance).max() else panic("there's a study")
  2.0 * spread * (spread + largest.sqrt())
}
