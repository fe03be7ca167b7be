// The range for the next study.
import pooling { Fit, Interval, Options, pool }
import ./helpers { Everyday, ForEstimates, five_labs, from_everyday, grams, in_grams, spans }

fn range(pooled: Fit, standard_error: F64) -> Interval {
  pooled.next_study(standard_error) else panic("there are enough studies")
}

test "the range for the next study's true effect, and for its estimate" {
  pooled = pool(five_labs(), grams()).pooled
  expect pooled.next_study() is some(truth) and spans(truth, -1.2724425849, 2.2299029321)
  expect spans(range(pooled, 0.3), -1.515793036, 2.4732533832)
}

test "random effects need three studies for a range" {
  options = Options { model: each(:random, :random_hartung_knapp) }
  count = each(1..=3)
  pooled = pool(five_labs()[..count], grams(), options).pooled
  expect (pooled.next_study() is none) == (count < 3)
}

test "under a fixed effect, only the next study's own error widens the range" {
  pooled = pool(in_grams([(1.0, 3.0)]), grams(), Options { model: :fixed }).pooled
  expect pooled.next_study() == pooled.interval
  expect spans(range(pooled, 4.0), -8.799819923, 10.799819923)
}

test "the range always covers the pooled effect's interval" (
  drawn: List<Everyday>,
  options: ForEstimates,
) {
  if drawn.size < 3 { return }
  pooled = pool(from_everyday(drawn), grams(), options).pooled
  next = range(pooled, 0.0)
  expect next.low <= pooled.interval.low and pooled.interval.high <= next.high
}
