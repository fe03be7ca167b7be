type Weight = Int where 1 <= it <= 1000
type Weights = List<Weight> where 1 <= it.size <= 30
type Percent = Int where 1 <= it <= 100

fn as_shares(weights: [F64]) -> List<F64> {
  total = weights.sum()
  weights.map(weight => weight / total)
}

// Caps one study at a time, in whole numbers, so that a tie with the cap is exact.
fn exactly_capped(weights: [Weight], percent: Percent) -> Capped {
  (cap, whole) = if percent * weights.size < 100 { (1, weights.size) } else { (Int(percent), 100) }
  var open = List.filled_by(weights.size, i => i), left: Int = whole
  while open.find_where(i => left * weights[i] > cap * open.sum(j => weights[j])) is some(at) {
    open.remove(at)
    left -= cap
  }

  var shares = List.filled(weights.size, F64(cap) / F64(whole))
  for i in open {
    shares[i] = F64(left * weights[i]) / F64(whole * open.sum(j => weights[j]))
  }

  Capped { shares, count: weights.size - open.size }
}

fn expect_exact(weights: [Weight], percent: Percent) {
  wanted = exactly_capped(weights, percent)
  got = apply(as_shares(weights.map(weight => F64(weight))), F64(percent) / 100.0) else {
    expect wanted.count == 0
    return
  }

  expect got.count == wanted.count and got.count > 0
  expect got.shares.count(share => share == wanted.shares.max()) >= got.count
  expect got.shares.max() == wanted.shares.max()
  for i, share in got.shares { expect share.is_near(wanted.shares[i], 1e-14) }
}

test "any weights are capped as whole numbers would be" (weights: Weights, percent: Percent) {
  expect_exact(weights, percent)
}

// Many of these put a study exactly at the cap, at first or after it has taken some excess.
test "small weights are capped as whole numbers would be, under every cap" {
  weights: List<Weight> = [each(1, 2, 3), each(4, 9, 40), each(1..=6), each(1, 3, 20)]
  for percent in 1..=100 { expect_exact(weights, percent) }
}

test "a study that's only just above the cap is capped" {
  expect apply([0.5, 0.25, 0.25], 0.5) is none
  expect apply([0.5, 0.25, 0.25], 0.5 - 1e-14)?.count == 1
}

test "equal shares are never capped" {
  count = each(1..=100)
  expect apply(as_shares(List.filled(count, 0.1)), each(5e-324, 1.0 / F64(count))) is none
}

test "a cap that's too low gives equal shares, however far apart they start" {
  count = each(2, 3, 49, 1000)
  weights = List.filled_by(count, i => 10.0.pow(200.0 * F64(i) / F64(count - 1)))
  got = apply(as_shares(weights), each(5e-324, 1.0 / F64(count))) else panic("the shares differ")
  expect got.count == count - 1
  expect got.shares.all(share => share.is_near(1.0 / F64(count), 1e-15))
}
