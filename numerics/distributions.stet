// The tails of the normal, Student's t, chi-squared and F distributions.
import ./search

pub type Degrees = Int where it >= 1

// The distribution of an estimate's error, measured in standard errors.
pub type Distribution = normal | student(Degrees)

// The widest critical value is 6e15, for one degree of freedom and the last float below 1.
const beyond_any_critical_value = 1e17

// The continued fraction settles in under 100 steps for Student's t, for any count of studies that
// fits in memory. For F it takes more as both degrees of freedom grow: under 1,000 for a million.
const max_fraction_steps = 10_000

// The shares of a distribution that lie within some distance of 0, and beyond it. They add up to 1,
// but both are kept, since a tiny one can't be found by subtracting the other.
type Split { inside: F64, outside: F64 }

// Returns the chance of a value at least this far from 0, in either direction.
pub fn Distribution.two_sided_p(self, statistic: F64) -> F64 { @split_at(statistic.abs()).outside }

// Returns the distance from 0 within which this share of the distribution lies.
pub fn Distribution.critical_value(self, confidence: F64) -> F64 {
  search.crossing(0.0, beyond_any_critical_value, distance => {
    split = @split_at(distance)
    if confidence < 0.5 { split.inside >= confidence } else { split.outside <= 1.0 - confidence }
  })
}

fn Distribution.split_at(self, distance: F64) -> Split {
  match self {
    :normal => normal_split(distance)
    :student(degrees) => student_split(distance, F64(degrees))
  }
}

// Returns the chance of a value at least this large. For whole degrees of freedom that's a finite
// sum of positive terms, so even a tiny tail keeps its digits.
pub fn chi_squared_p(statistic: F64, degrees: Degrees) -> F64 {
  half = statistic / 2.0
  if half <= 0.0 { return 1.0 }

  is_odd = degrees % 2 == 1
  ln_half = half.ln()
  var tail = if is_odd { half.sqrt().erfc() } else { 0.0 }
  for term in 0..degrees / 2 {
    power = F64(term) + if is_odd { 0.5 } else { 0.0 }
    tail += (power * ln_half - half - (power + 1.0).ln_gamma()).exp()
  }

  min(tail, 1.0)  // Rounding can carry the sum just past 1.
}

// Returns the chance of a ratio of variances at least this large, given the degrees of freedom of
// its top and its bottom. That's the incomplete beta function I(x; bottom / 2, top / 2).
pub fn f_p(ratio: F64, top: Degrees, bottom: Degrees) -> F64 {
  if ratio <= 0.0 { return 1.0 }

  a = F64(bottom) / 2.0
  b = F64(top) / 2.0
  odds = ratio * b / a  // This is (1 - x) / x.
  front = (-a * odds.log1p() - b * (1.0 / odds).log1p() - ln_beta(a, b)).exp()
  beta_split(1.0 / (1.0 + odds), odds / (1.0 + odds), a, b, front).outside
}

fn normal_split(distance: F64) -> Split {
  x = distance / 2.0.sqrt()
  Split { inside: x.erf(), outside: x.erfc() }
}

// The share outside is the regularized incomplete beta function I(x; degrees / 2, 1 / 2).
fn student_split(distance: F64, degrees: F64) -> Split {
  square = distance * distance
  x = degrees / (degrees + square)
  rest = square / (degrees + square)                   // This is 1 - x, without the cancellation.
  root_of_rest = distance / (degrees + square).sqrt()  // This survives if the square underflows.
  a = degrees / 2.0
  b = 0.5
  front = root_of_rest * (-a * (square / degrees).log1p() - ln_beta(a, b)).exp()
  beta_split(x, rest, a, b, front)
}

fn ln_beta(a: F64, b: F64) -> F64 { a.ln_gamma() + b.ln_gamma() - (a + b).ln_gamma() }

// The share outside is I(x; a, b). `rest` is 1 - x, and `front` is x^a * rest^b / beta(a, b).
fn beta_split(x: F64, rest: F64, a: F64, b: F64, front: F64) -> Split {
  // The fraction only settles quickly on one side of the distribution's peak.
  if x < (a + 1.0) / (a + b + 2.0) {
    outside = front * beta_fraction(x, a, b) / a
    Split { inside: 1.0 - outside, outside }
  } else {
    inside = front * beta_fraction(rest, b, a) / b
    Split { inside, outside: 1.0 - inside }
  }
}

// Evaluates the continued fraction of DLMF 8.17.22 by Lentz's method.
fn beta_fraction(x: F64, a: F64, b: F64) -> F64 {
  var upper = 1.0, lower = 1.0 / (1.0 - (a + b) * x / (a + 1.0))
  var fraction = lower
  for step in 1..=max_fraction_steps {
    m = F64(step)
    even = m * (b - m) * x / ((a + 2.0 * m - 1.0) * (a + 2.0 * m))
    odd = -(a + m) * (a + b + m) * x / ((a + 2.0 * m) * (a + 2.0 * m + 1.0))
    for term in [even, odd] {
      upper = 1.0 + term / upper
      lower = 1.0 / (1.0 + term * lower)
      fraction *= upper * lower
    }

    if (upper * lower).is_near(1.0, 1e-14) { return fraction }
  }

  panic("the incomplete beta function's continued fraction always settles")
}
