// Finds where a condition on a number starts to hold.

// Returns the float in low..=high at which `is_past` turns from false to true. It should be false
// at low and true at high, and neither end is tried.
//
// This halves the count of floats that are left, and not the distance, so it's exact to the last
// bit within 64 steps, whatever the unit of measurement. There's no tolerance to choose.
pub fn crossing(low: F64, high: F64, is_past: fn(F64) -> Bool) -> F64 {
  var before = low.ordered_bits(), after = high.ordered_bits()
  while before < after and after - before > 1 {
    decreases after - before

    middle = before + (after - before) / 2
    if is_past(F64.from_ordered_bits(middle)) { after = middle } else { before = middle }
  }

  F64.from_ordered_bits(after)
}
