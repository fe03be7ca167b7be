// How counts become effects, and how zeros are corrected.
import pooling { Added, Arm, Correction, Effect, Model, Options, Scale, Study, ZeroCounts, pool }
import ./helpers {
  bcg_trials, each_count_scale, each_ratio, from_cells, heterogeneity, rounded, trial,
}

const nothing = Added { treated: 0.0, control: 0.0 }
const halves = Added { treated: 0.5, control: 0.5 }

// Fails with the reason if the study is excluded.
fn effect(
  study: Study,
  scale: Scale,
  zero_counts: ZeroCounts = :proportional,
  model: Model = :random,
) -> Effect {
  analysis = pool([study], scale, Options { zero_counts, model }) catch e {
    fail e.excluded[0].reason
  }

  analysis.weighted[0].effect
}

fn is_about(got: Effect, value: F64, variance: F64) -> Bool {
  got.value.is_near(value, 1e-6) and got.standard_error.powi(2).is_near(variance, 1e-6)
}

test "counts without a zero go on each of their scales unchanged" {
  study = trial((5, 100), (10, 100))
  policy = each(ZeroCounts.all)
  expect is_about(effect(study, :log_odds_ratio, policy), -0.747214, 0.321637)
  expect is_about(effect(study, :log_risk_ratio, policy), -0.693147, 0.28)
  expect is_about(effect(study, :risk_difference, policy), -0.05, 0.001375)
  expect effect(study, :log_odds_ratio, policy).correction is none
}

test "equal groups with a zero get a half added to each count, and that's recorded" {
  got = effect(trial((0, 10), (4, 10)), :log_odds_ratio, each(:half, :proportional))
  expect is_about(got, (0.5 * 6.5 / (10.5 * 4.5)).ln(), 2.471306)
  expect got.correction == Correction { for_estimate: halves, for_standard_error: halves }
}

test "unequal groups get their proportions of the subjects added" {
  proportions = Added { treated: 0.25, control: 0.75 }
  got = effect(trial((0, 10), (4, 30)), :log_odds_ratio)
  expect is_about(got, (0.25 * 26.75 / (10.25 * 4.75)).ln(), 4.345470)
  expect got.correction == Correction { for_estimate: proportions, for_standard_error: proportions }
}

test "an effect keeps the counts as they were before any correction" {
  got = effect(trial((0, 10), (4, 30)), each_count_scale())
  expect got.counts?.treated == Arm { events: 0, total: 10 }
  expect got.counts?.control == Arm { events: 4, total: 30 }
  expect effect(Study.estimate("a", :log_odds_ratio, 0.4, 0.2), :log_odds_ratio).counts is none
}

test "a small group with no events isn't made to look harmed, unless halves are asked for" {
  study = trial((0, 10), (1, 1000))
  expect effect(study, :log_odds_ratio).value < 0.0
  expect effect(study, :log_odds_ratio, :half).value.exp().is_near(31.73, 0.01)
}

test "a small group with nothing but events doesn't pass for a precise one" {
  study = trial((3, 3), (500, 1000))
  got = effect(study, :log_risk_ratio)
  expect got.standard_error == effect(study, :log_risk_ratio, :half).standard_error
  expect got.correction?.for_standard_error == halves
}

test "the default correction can give a smaller pooled standard error than halves" {
  (zero_counts, ratio, pooled_error, own_error): (ZeroCounts, F64, F64, F64) =
    each((:proportional, 1.49911, 0.09037, 10.05504), (:half, 0.36187, 1.69816, 1.44887))

  given = [trial((600, 1000), (500, 1000)), trial((0, 10), (500, 1000))]
  analysis = pool(given, :log_odds_ratio, Options { zero_counts })
  expect rounded(analysis.pooled.estimate.exp()) == ratio
  expect rounded(analysis.pooled.standard_error) == pooled_error
  expect rounded(analysis.weighted[1].effect.standard_error) == own_error
}

test "a zero changes only the standard error of a risk difference" {
  got = effect(trial((0, 9), (0, 19)), :risk_difference, each(:half, :proportional))
  expect is_about(got, 0.0, 0.05 * 0.95 / 10.0 + 0.025 * 0.975 / 20.0)
  expect got.correction == Correction { for_estimate: nothing, for_standard_error: halves }
}

test "counts that can't be weighted say why" {
  ratio = each_ratio()
  expect effect(trial((1, 9), (2, 9)), :fisher_z) fails :incompatible_scale
  expect effect(trial((0, 9), (0, 5)), ratio) fails :no_events
  expect effect(trial((9, 9), (5, 5)), ratio) fails :only_events
  expect effect(trial((0, 9), (2, 9)), ratio, :exclude) fails :zero_count
  expect effect(trial((10, 9), (2, 9)), ratio) fails :impossible_value
  expect effect(trial((1, 9), (each(-1, Int.min_value()), 9)), ratio) fails :impossible_value
  expect effect(trial((1, 9), (0, 0)), ratio) fails :too_few_subjects
}

test "a group that's empty or negative doesn't pass for one with nothing but events" {
  ratio = each_ratio()
  model = each(Model.all)
  expect effect(trial((9, 9), (0, 0)), ratio, :half, model) fails :too_few_subjects
  expect effect(trial((-1, -1), (9, 9)), ratio, :half, model) fails :impossible_value
}

test "the largest counts still give an effect" {
  most = Int.max_value()
  scale = each_count_scale()
  expect effect(trial((most, most), (each(0, 1), each(2, most))), scale).value > 0.0
}

test "more subjects in the same proportions only shrink the variance" {
  factor = 10.pow(each(1..=17))
  scale = each_count_scale()
  few = effect(trial((1, 4), (7, 9)), scale)
  many = effect(trial((factor, 4 * factor), (7 * factor, 9 * factor)), scale)
  expect is_about(few, many.value, many.standard_error.powi(2) * F64(factor))
}

test "a zero is corrected in groups of any size" {
  study = trial((0, 10.pow(each(0..=18))), (1, 10.pow(each(0..=18))))
  expect effect(study, each_count_scale(), each(:half, :proportional)).correction is not none
}

test "the default correction never turns an effect around" (a: u8, b: u8, c: u16, d: u16) {
  ahead = Int(a) * Int(d) - Int(b) * Int(c)
  if ahead == 0 { return }
  study = from_cells(a, b, c, d)
  scale = each_count_scale()
  expect (effect(study, scale).value > 0.0) == (ahead > 0)
}

// A table's events and non-events, for the treated group and then for the control group.
data Table { a: Int, b: Int, c: Int, d: Int }

// Returns the effect and its variance as a textbook writes them, with this much added to the table.
fn textbook(counts: Table, added: Added, scale: Scale) -> (F64, F64) {
  (a, b) = (F64(counts.a) + added.treated, F64(counts.b) + added.treated)
  (c, d) = (F64(counts.c) + added.control, F64(counts.d) + added.control)
  (n, m) = (a + b, c + d)
  match scale {
    :log_odds_ratio => ((a * d / (b * c)).ln(), 1.0 / a + 1.0 / b + 1.0 / c + 1.0 / d)
    :log_risk_ratio => ((a * m / (c * n)).ln(), 1.0 / a - 1.0 / n + 1.0 / c - 1.0 / m)
    else => (a / n - c / m, a * b / n.powi(3) + c * d / m.powi(3))
  }
}

fn expect_recorded_correction(counts: Table, scale: Scale, policy: ZeroCounts) {
  Table { a, b, c, d } = counts
  study = from_cells(a, b, c, d)
  has_zero = [a, b, c, d].has(0)
  is_ratio = scale is not :risk_difference
  model: Model = each(:random, :mantel_haenszel)
  needs_a_non_event = scale is :log_odds_ratio or (is_ratio and model is not :mantel_haenszel)
  if a + b == 0
      or c + d == 0
      or (is_ratio and a + c == 0)
      or (needs_a_non_event and b + d == 0)
      or (has_zero and policy is :exclude) {
    expect effect(study, scale, policy, model) fails _
    return
  }

  // The record alone is enough to work the effect out again.
  got = effect(study, scale, policy, model)
  for_estimate = got.correction?.for_estimate else nothing
  for_error = got.correction?.for_standard_error else nothing
  variance = textbook(counts, for_error, scale).1
  expect got.value.is_near(textbook(counts, for_estimate, scale).0, 1e-12)
  expect got.standard_error.powi(2).is_near(variance, 1e-9 * variance)
  expect (got.correction is not none) == has_zero
  if not has_zero { return }

  // And its amounts are those that the option promises.
  subjects = F64(a + b + c + d)
  proportions = Added { treated: F64(a + b) / subjects, control: F64(c + d) / subjects }
  if is_ratio and policy is :proportional {
    expect for_estimate == proportions and (for_error == proportions or for_error == halves)
    expect got.standard_error >= effect(study, scale, :half, model).standard_error
    expect variance >= textbook(counts, proportions, scale).1 * (1.0 - 1e-9)
  } else {
    expect for_estimate == if is_ratio { halves } else { nothing }
    expect for_error == halves
  }
}

fn each_count() -> Int { each(0, 1, 3, 500) }

test "wherever the zeros are, the correction on record is the one that was made" {
  counts = Table { a: each_count(), b: each_count(), c: each_count(), d: each_count() }
  expect_recorded_correction(counts, each_count_scale(), each(ZeroCounts.all))
}

test "any counts agree with their record" (a: u8, b: u16, c: u16, d: u8, policy: ZeroCounts) {
  expect_recorded_correction(Table { a, b, c, d }, each_count_scale(), policy)
}

// These are the results that R's metafor is known for.
test "the trials of the BCG vaccine give the published results" {
  (options, estimate, low, high) = each(
    (Options { model: :fixed }, -0.4303, -0.5097, -0.3509),
    (Options {}, -0.7145, -1.0669, -0.3622),
    (Options { estimator: :der_simonian_laird }, -0.7141, -1.0644, -0.3638),
    (Options { model: :random_hartung_knapp }, -0.7145, -1.1084, -0.3206),
  )

  analysis = pool(bcg_trials(), :log_risk_ratio, options)
  expect analysis.pooled.estimate.round_to(4) == estimate
  expect analysis.pooled.interval.low.round_to(4) == low
  expect analysis.pooled.interval.high.round_to(4) == high
  expect heterogeneity(analysis).q_test.q.round_to(4) == 152.233
}
