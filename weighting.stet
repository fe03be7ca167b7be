// Inverse-variance weights, and the sums that every model is built from.
import ./studies { Effect }

// Effects that are ready to be weighted many times. Each value is kept as its distance from the
// most precise one. Otherwise that study's huge weight could multiply a rounding error in the mean.
pub type Centered { center: F64, pub readonly points: List<Point> }

pub data Point { offset: F64, variance: F64 }

// What the weights give, for one value of the variance between studies.
pub data Sums {
  mean: F64,
  weight: F64,
  // The weighted sum of squared distances from the mean.
  q: F64,
  // How fast q falls as the variance between studies grows.
  q_decline: F64,
  // The total weight, less what's spent on estimating the mean: sum(w) - sum(w * w) / sum(w).
  spare_weight: F64,
}

pub data Mean { value: F64, variance: F64 }

pub fn weight(effect: Effect, tau_squared: F64) -> F64 {
  1.0 / (effect.standard_error * effect.standard_error + tau_squared)
}

// A weight times a distance can be so small that it rounds up to nearly double, and that can carry
// the mean past every estimate.
pub fn kept_among(mean: F64, effects: [Effect]) -> F64 {
  values = effects.map(effect => effect.value)
  lowest = values.min() else panic("there's an effect")
  highest = values.max() else panic("there's an effect")
  mean.clamp(lowest, highest)
}

pub fn Centered.new(effects: [Effect]) -> Centered {
  require not effects.is_empty()

  most_precise = effects.min_by(effect => effect.standard_error) else panic("there's an effect")
  center = most_precise.value
  points = effects.map(effect => Point {
    offset: effect.value - center,
    variance: effect.standard_error * effect.standard_error,
  })

  Centered { center, points }
}

pub fn Centered.sums(self, tau_squared: F64) -> Sums {
  // The spare weight is added up over pairs of studies. Its usual formula subtracts, and loses
  // every digit when one study has nearly all the weight.
  var total = 0.0, weighted_offsets = 0.0, pairs = 0.0
  for point in @points {
    point_weight = 1.0 / (point.variance + tau_squared)
    pairs += point_weight * total
    total += point_weight
    weighted_offsets += point_weight * point.offset
  }

  mean_offset = weighted_offsets / total
  var q = 0.0, q_decline = 0.0
  for point in @points {
    distance = point.offset - mean_offset
    pull = distance / (point.variance + tau_squared)
    q += pull * distance
    q_decline += pull * pull
  }

  spare_weight = 2.0 * pairs / total
  Sums { mean: @center + mean_offset, weight: total, q, q_decline, spare_weight }
}

// Returns the mean by any shares of the weight that add up to 1.
pub fn Centered.mean_by(self, shares: [F64], tau_squared: F64) -> Mean {
  var offset = 0.0, variance = 0.0
  for index, point in @points {
    share = shares[index]
    offset += share * point.offset
    variance += share * share * (point.variance + tau_squared)
  }

  Mean { value: @center + offset, variance }
}
