// Measures how much studies disagree, and estimates how much the true effect varies between them.
import ./numerics/distributions { Degrees, chi_squared_p }
import ./numerics/search
import ./weighting { Centered }

// Each step of the search for the likelihood's peaks multiplies a total variance by at most 1.5.
const scan_step = 0.4

// That leaves steps of 0.16%. A peak so close to a dip is hardly more likely than the dip is.
const max_halvings = 8

// The most that a probe's rise can bend, as its second derivative by position. Its two sums are
// of terms a / (b + exp(position))^n, with no a or b negative, for n of 2 and of 1. The logarithm
// of such a sum bends by between -n / 4 and n * n / 4, so the difference is within 1 + 1 / 4.
const max_bend = 1.25

// A way to estimate the variance between studies. `reml` is restricted maximum likelihood.
pub type Estimator = reml | der_simonian_laird | paule_mandel

// Cochran's test of whether estimates differ by more than their standard errors explain.
pub data QTest { q: F64, degrees_of_freedom: Degrees, p_value: F64 }

pub data Heterogeneity {
  q_test: QTest,
  // The share of Q that's beyond what chance would give, from 0 to 1.
  i_squared: F64,
  // The variance of the true effect between studies.
  tau_squared: F64,
}

// Returns none for a single study, which has nothing to disagree with.
pub fn q_test(effects: Centered) -> QTest? {
  degrees_of_freedom = try Degrees.of(effects.points.size - 1)
  q = effects.sums(0.0).q
  QTest { q, degrees_of_freedom, p_value: chi_squared_p(q, degrees_of_freedom) }
}

pub fn measure(effects: Centered, estimator: Estimator) -> Heterogeneity? {
  cochran = try q_test(effects)
  degrees = F64(cochran.degrees_of_freedom)
  excess = max(cochran.q - degrees, 0.0)
  tau_squared = match estimator {
    :reml => reml(effects)
    :der_simonian_laird => excess / effects.sums(0.0).spare_weight
    :paule_mandel => if excess > 0.0 { paule_mandel(effects, degrees) } else { 0.0 }
  }

  i_squared = if excess > 0.0 { excess / cochran.q } else { 0.0 }
  Heterogeneity { q_test: cochran, i_squared, tau_squared }
}

// Finds the variance at which Q falls to its expected value.
fn paule_mandel(effects: Centered, degrees: F64) -> F64 {
  search.crossing(0.0, ceiling(effects), tau_squared => effects.sums(tau_squared).q <= degrees)
}

// The likelihood can have several peaks when precisions differ widely, and climbing from a guess
// may stop at a lower one or never settle. So this scans the whole range, and compares the peaks.
fn reml(effects: Centered) -> F64 {
  unit = scan_unit(effects)
  span = (ceiling(effects) / unit).log1p() / scan_step
  steps = span.ceil().to_int() else panic("effects that are in range have a finite span")

  var previous = probe(effects, unit, 0.0)
  var peaks: List<F64> = if previous.is_rising() { [] } else { [0.0] }
  for step in 1..=steps {
    next = probe(effects, unit, F64(step) * scan_step)
    peaks.append(peaks_between(effects, unit, previous, next, max_halvings))
    previous = next
  }

  peaks.min_by(peak => deviance(effects, peak)) else panic("the likelihood falls at the ceiling")
}

// A point of the scan. Its position is ln(1 + tau_squared / unit), and its rise is positive where
// the likelihood rises.
type Probe { position: F64, tau_squared: F64, rise: F64 }

fn Probe.is_rising(self) -> Bool { @rise > 0.0 }

fn probe(effects: Centered, unit: F64, position: F64) -> Probe {
  tau_squared = unit * position.expm1()
  sums = effects.sums(tau_squared)
  Probe { position, tau_squared, rise: (sums.q_decline / sums.spare_weight).ln() }
}

// The likelihood is that of independent contrasts between the studies, and `max_bend` needs a unit
// that's no larger than any contrast's variance. Both of these are, and the larger saves steps.
fn scan_unit(effects: Centered) -> F64 {
  smallest = effects.points.map(point => point.variance).min() else panic("there's a study")
  max(smallest, 1.0 / effects.sums(0.0).spare_weight)
}

// A dip and a peak can both lie within one step, so a step is halved until that's ruled out.
fn peaks_between(
  effects: Centered,
  unit: F64,
  low: Probe,
  high: Probe,
  halvings: Size,
) -> List<F64> {
  decreases halvings

  if halvings > 0 and not turns_at_most_once(low, high) {
    middle = probe(effects, unit, (low.position + high.position) / 2.0)

    // allow(deep-input): it goes no deeper than max_halvings.
    return peaks_between(effects, unit, low, middle, halvings - 1)
      + peaks_between(effects, unit, middle, high, halvings - 1)
  }

  if high.is_rising() or not low.is_rising() { return [] }
  [search.crossing(low.tau_squared, high.tau_squared, at => not likelihood_rises(effects, at))]
}

// Whether the rise would have to bend more than it can to cross 0 twice between these points.
fn turns_at_most_once(low: Probe, high: Probe) -> Bool {
  bend = max_bend * (high.position - low.position).powi(2)
  is_monotonic = (high.rise - low.rise).abs() > bend / 2.0
  stays_clear =
    low.is_rising() == high.is_rising() and min(low.rise.abs(), high.rise.abs()) > bend / 8.0
  is_monotonic or stays_clear
}

fn likelihood_rises(effects: Centered, tau_squared: F64) -> Bool {
  sums = effects.sums(tau_squared)
  sums.q_decline > sums.spare_weight
}

// Returns -2 times the restricted log likelihood, apart from a constant.
fn deviance(effects: Centered, tau_squared: F64) -> F64 {
  sums = effects.sums(tau_squared)
  effects.points.sum(point => (point.variance + tau_squared).ln()) + sums.weight.ln() + sums.q
}

// Returns a variance above either search's answer. With s the estimates' standard deviation, Q is
// below its degrees of freedom from s * s on, and the likelihood falls from s * (s + the largest
// standard error) on. That's doubled to stay clear of rounding.
fn ceiling(effects: Centered) -> F64 {
  count = F64(effects.points.size)
  mean = effects.points.sum(point => point.offset) / count
  spread = (effects.points.sum(point => (point.offset - mean).powi(2)) / (count - 1.0)).sqrt()
  largest = effects.points.map(point => point.variance).max() else panic("there's a study")
  2.0 * spread * (spread + largest.sqrt())
}
