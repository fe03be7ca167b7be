// What has to hold of every comparison of subgroups, whatever the formula is.
import pooling { Estimator, Model, Options, Study, pool }
import random
import ./helpers {
  Everyday, ForEstimates, Wild, dealt, from_everyday, from_wild, grams, in_grams,
  models_for_estimates, with_and_without_cap,
}

fn expect_sound_comparisons(given: [Study], options: Options) {
  analysis = pool(given, grams(), options) catch _ { return }
  between = analysis.between_subgroups else return
  expect between.q.is_finite() and between.q >= 0.0 and 0.0 <= between.p_value <= 1.0
  for first in analysis.subgroups {
    for second in analysis.subgroups.filter(group => group.name != first.name) {
      got = analysis.difference(first.name, second.name) else panic("there's a test")
      expect got.standard_error >= first.pooled.standard_error.hypot(second.pooled.standard_error)
      expect got.interval.low <= got.estimate <= got.interval.high
      expect (got.interval.high - got.interval.low).is_finite() and 0.0 <= got.p_value <= 1.0

      // The last term allows for the few digits that the smallest floats have.
      if analysis.subgroups.size == 2 {
        expect got.p_value.is_near(between.p_value, 1e-10 * between.p_value + 1e-320)
      }
    }
  }
}

test "everyday studies give sound comparisons" (drawn: List<Everyday>, options: ForEstimates) {
  expect_sound_comparisons(dealt(from_everyday(drawn), each(2, 4)), with_and_without_cap(options))
}

test "any mix of magnitudes gives sound comparisons" (drawn: List<Wild>, options: ForEstimates) {
  expect_sound_comparisons(dealt(from_wild(drawn), each(2, 4)), with_and_without_cap(options))
}

test "the corners of the accepted range give sound comparisons" {
  options = Options { model: each(models_for_estimates), estimator: each(Estimator.all) }
  results = [(1e50, each(1e-50, 1e50)), (each(-1e50, 1e50), 1e-50), (each(0.0, 1e50), 1e-50)]
  given = dealt(in_grams(results), 2)
  expect pool(given, grams(), options).between_subgroups is not none
  expect_sound_comparisons(given, options)
}

test "excluded and unlabeled studies have no say" (
  drawn: List<Everyday>,
  unlabeled: List<Wild>,
  chosen: ForEstimates,
) {
  options = with_and_without_cap(chosen)
  members = dealt(from_everyday(drawn), 3)
  if members.is_empty() { return }
  excluded = dealt(in_grams(List.filled(4, (9.0, 0.0))), 4).reversed()
  others = excluded + from_wild(unlabeled)
  plain = pool(members, grams(), options)
  mixed = pool(others + members[..1] + others + members[1..], grams(), options)
  expect mixed.within_subgroups == plain.within_subgroups
  expect mixed.between_subgroups == plain.between_subgroups
  for (first, second) in [("0", "1"), ("1", "2"), ("2", "0"), ("3", "0")] {
    expect mixed.difference(first, second) == plain.difference(first, second)
  }
}

// Returns how often p is under 0.05, for subgroups of these sizes that don't really differ. Each
// study has a standard error of 0.1, and the true effects have a spread of 0.3.
fn false_alarm_rate(sizes: [Int], model: Model) -> F64 {
  var rng = random.new(1), alarms = 0
  trials = 1000
  for _ in 0..trials {
    var given = List<Study>()
    for group, size in sizes {
      for _ in 0..size {
        value = 0.3 * rng.normal() + 0.1 * rng.normal()
        given.push(Study.estimate("", grams(), value, 0.1).in_subgroup("{group}"))
      }
    }

    between = pool(given, grams(), Options { model }).between_subgroups
      else panic("there are studies to spare")
    if between.p_value < 0.05 { alarms += 1 }
  }

  F64(alarms) / F64(trials)
}

// The conventional chi-squared test gives over 30% in both settings.
test "small subgroups that don't differ are seldom said to" {
  model: Model = each(:random, :random_hartung_knapp)
  expect 0.02 <= false_alarm_rate([1, 5], model) <= 0.07
  expect 0.02 <= false_alarm_rate([3, 3, 3, 3, 3], model) <= 0.07
}
