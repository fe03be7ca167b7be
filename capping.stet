// Limits the share of the weight that one study may have.

pub type Cap = F64 where 0.0 < it <= 1.0

// Every study's share after capping, and how many of them were capped.
pub data Capped { shares: List<F64>, count: Size }

// Takes positive shares that add up to 1. Returns none if no study has to be capped.
pub fn apply(shares: [F64], cap: Cap) -> Capped? {
  require not shares.is_empty()

  claim if shares.all(share => share <= cap) { result is none }
  claim if result is some(capped) {
    capped.shares.size == shares.size
      and 0 < capped.count <= shares.size
      and every share in capped.shares { is_within(share, cap, shares.size) }
  }

  // Under a cap that's below an equal share, the weights couldn't add up to 1.
  limit = max(cap, 1.0 / F64(shares.size))

  // Rounding can put a study that's exactly at the limit this far over it. Capping it would be a
  // miscount, and if it was the last, would leave no study to take the excess.
  slack = 4.0 * F64(shares.size) * F64.epsilon() * limit
  prove slack >= 0.0
  prove every share in shares {
    if share <= cap { not (share * 1.0 - limit > slack) }
  }

  // The excess is handed out in proportion, so every uncapped share grows by the same factor.
  var growth = 1.0, count: Size = 0
  loop {
    invariant if shares.all(share => share <= cap) { count == 0 and identical(growth, 1.0) }
    decreases shares.size - count

    above = shares.count(share => share * growth - limit > slack)
    if above <= count { break }
    uncapped = shares.sum(share => if share * growth - limit > slack { 0.0 } else { share })
    count = above
    growth = (1.0 - F64(count) * limit) / uncapped
  }

  if count == 0 { return none }
  Capped { shares: shares.map(share => min(share * growth, limit)), count }
}

// The claims are written in terms of this definition, which the code doesn't use.

// Whether the share isn't above both the cap and an equal share. A NaN is above neither.
pub spec fn is_within(share: F64, cap: Cap, study_count: Int) -> Bool {
  not (share > cap and share > 1.0 / F64(study_count))
}
