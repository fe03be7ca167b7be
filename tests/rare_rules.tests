// What has to hold of Mantel and Haenszel's model for any counts, whatever the formulas are.
import pooling { Effect, Fit, Options, Scale, Study, pool }
import random
import ./helpers {
  by_counts, dealt, each_count_scale, each_ratio, from_cells, trial, weights, with_halves,
}

// A count is from 0 to 4e18, so that a group's two counts still fit in an Int.
type Digit = Int where 0 <= it <= 4
type Places = Int where 0 <= it <= 18
data Count { digit: Digit, places: Places }
data WildTable { a: Count, b: Count, c: Count, d: Count }

fn Count.value(self) -> Int { @digit * 10.pow(@places) }

fn WildTable.study(self) -> Study { from_cells(@a.value(), @b.value(), @c.value(), @d.value()) }

fn in_two_subgroups(tables: [WildTable]) -> List<Study> {
  dealt(tables.map(table => table.study()), 2)
}

fn each_corner() -> Study {
  most = Int.max_value()
  arms = [(0, 1), (1, 1), (1, 2), (0, most), (1, most), (most - 1, most), (most, most)]
  trial(each(arms), each(arms))
}

fn expect_sound_fit(pooled: Fit, effects: [Effect], scale: Scale) {
  expect pooled.estimate.is_finite() and pooled.standard_error.is_finite()
  expect pooled.standard_error > 0.0 and 0.0 <= pooled.p_value <= 1.0
  expect pooled.interval.low <= pooled.estimate <= pooled.interval.high
  if scale is :risk_difference or effects.all(effect => effect.correction is none) {
    expect pooled.correction_fraction is none
    expect effects.any(effect => effect.value <= pooled.estimate)
    expect effects.any(effect => effect.value >= pooled.estimate)
  }
}

fn expect_sound(given: [Study], scale: Scale, options: Options) {
  analysis = pool(given, scale, options) catch _ { return }
  effects = analysis.weighted.map(study => study.effect)
  expect_sound_fit(analysis.pooled, effects, scale)
  expect analysis.weighted.all(study => 0.0 < study.weight <= 1.0)
  expect analysis.weighted.sum(study => study.weight).is_near(1.0, 1e-12)
  for i, study in analysis.weighted {
    if study.without is some(rest) {
      expect_sound_fit(rest, effects[..i] + effects[i + 1..], scale)
    }
  }

  first = analysis.subgroups.first() else return
  between = analysis.between_subgroups else return
  second = analysis.subgroups[1]
  got = analysis.difference(first.name, second.name) else panic("there's a test")
  expect got.standard_error >= first.pooled.standard_error.hypot(second.pooled.standard_error)
  expect got.p_value.is_near(between.p_value, 1e-10 * between.p_value + 1e-320)
}

test "counts of any size give a sound result" (drawn: List<WildTable>) {
  expect_sound(
    in_two_subgroups(drawn.first_items(12)),
    each_count_scale(),
    each(by_counts, with_halves),
  )
}

test "the smallest and largest counts give a sound result, in any pair" {
  given = [each_corner().in_subgroup("first"), each_corner().in_subgroup("second")]
  expect_sound(given, each_count_scale(), by_counts)
}

fn expect_same_unless_corrected(first: Fit, second: Fit) {
  expect first.correction_fraction == second.correction_fraction
  if first.correction_fraction is none {
    expect first.estimate == second.estimate and first.interval == second.interval
  }
}

test "a ratio that isn't corrected is the same under both corrections" (drawn: List<WildTable>) {
  given = in_two_subgroups(drawn.first_items(12))
  scale = each_ratio()
  first = pool(given, scale, by_counts) catch _ { return }
  second = pool(given, scale, with_halves)
  expect_same_unless_corrected(first.pooled, second.pooled)
  expect first.pooled.correction_fraction is not none or weights(first) == weights(second)
  for i, study in first.weighted {
    if study.without is some(rest) and second.weighted[i].without is some(other) {
      expect_same_unless_corrected(rest, other)
    }
  }

  for i, group in first.subgroups {
    expect_same_unless_corrected(group.pooled, second.subgroups[i].pooled)
  }
}

// An estimate near 0 is the difference of two nearly equal numbers, so it can lose more than its
// last digits. That has to be tiny beside its standard error too.
fn expect_own_result(study: Study, scale: Scale, options: Options) {
  analysis = pool([study], scale, options) catch _ { return }
  Effect { value, standard_error, .. } = analysis.weighted[0].effect
  rounding = 1e-12 * value.abs() + min(1e-13, 1e-5 * standard_error)
  expect analysis.pooled.estimate.is_near(value, rounding)
  expect analysis.pooled.standard_error.is_near(standard_error, 1e-12 * standard_error)
  expect weights(analysis) == [1.0]
}

test "a lone study's result is its own" (drawn: WildTable) {
  expect_own_result(drawn.study(), each_count_scale(), each(by_counts, with_halves))
}

test "a lone study's result is its own, for the smallest and largest counts" {
  expect_own_result(each_corner(), each_count_scale(), each(by_counts, with_halves))
}

test "a risk ratio that's within rounding of 1 keeps its effect" {
  size = 10.pow(18)
  given = List.filled(each(1, 3), trial((size, size), (size - 50, size)))
  pooled = pool(given, :log_risk_ratio, by_counts).pooled
  expect pooled.estimate.is_near(5e-17, 1e-25) and pooled.interval.low > 0.0
}

// Trials whose counts all point above 1.
fn without_control_events(drawn: [WildTable]) -> List<Study> {
  drawn.map(study => from_cells(study.a.digit + 1, study.b.value(), 0, study.d.value() + 1))
}

test "a result that falls back has just what choosing halves gives" (drawn: List<WildTable>) {
  given = without_control_events(drawn.first_items(12))
  scale = each_ratio()
  analysis = pool(given, scale, by_counts) catch _ { return }
  if not analysis.pooled.fell_back_on_halves { return }

  chosen = pool(given, scale, with_halves)
  heterogeneity = analysis.pooled.heterogeneity
  expect analysis.pooled
    == Fit { ..chosen.pooled, options: by_counts, heterogeneity, fell_back_on_halves: true }
  expect weights(analysis) == weights(chosen)
}

test "the default correction never turns studies that agree around" (drawn: List<WildTable>) {
  given = without_control_events(drawn)
  if given.is_empty() { return }
  pooled = pool(given, each_ratio(), by_counts).pooled
  expect pooled.correction_fraction == 1.0 / F64(given.size) and pooled.estimate > 0.0
}

// Takes each trial's two groups, which `is_swapped` exchanges.
fn trials(groups: [((Int, Int), (Int, Int))], is_swapped: Bool) -> List<Study> {
  groups.map(((one, other)) => if is_swapped { trial(other, one) } else { trial(one, other) })
}

type Few = Int where 1 <= it <= 5
type Percent = Int where 10 <= it <= 99
data Streak { extra_subjects: u8, trial_count: Few, chance: Percent }

// Every subject in a few small groups has the event. The groups that they're compared with have a
// risk so high that this would happen by chance at least one time in ten.
test "a streak that chance explains never looks certain" (drawn: Streak, is_swapped: Bool) {
  subjects = Int(drawn.extra_subjects) + 1
  risk = (F64(drawn.chance) / 100.0).pow(1.0 / F64(subjects * drawn.trial_count))
  events = (risk * 1e6).ceil().to_int() else panic("it's at most a million")
  streak = List.filled(drawn.trial_count, ((subjects, subjects), (events, 1_000_000)))
  contrary = List.filled(each(0, 1), ((0, 5), (1, 1000)))
  given = trials(streak + contrary, is_swapped)
  if given.size == 1 { return }  // A lone study has to keep its own result.

  expect pool(given, each_ratio(), each(by_counts, with_halves)).pooled.p_value > 0.001
}

type Odds = Int where 0 <= it <= 60
data Drought { extra_subjects: u16, extra_events: u16, others_per_event: Odds }
type Droughts = List<Drought> where 1 <= it.size <= 6

// One group of each trial has no events. The trials are repeated until those groups would have had
// twenty, if each trial's events fell on its subjects alike.
test "no event in twenty expected is never missed" (drawn: Droughts, is_swapped: Bool) {
  var groups = List<((Int, Int), (Int, Int))>(), expected = 0.0
  while groups.size < 2 or expected < 20.0 {
    Drought { extra_subjects, extra_events, others_per_event } = drawn[groups.size % drawn.size]
    (subjects, events) = (Int(extra_subjects) + 10, Int(extra_events) + 1)
    compared = events * (1 + others_per_event)
    groups.push(((0, subjects), (events, compared)))
    expected += F64(subjects) * F64(events) / F64(subjects + compared)
  }

  pooled = pool(trials(groups, is_swapped), each_ratio(), by_counts).pooled
  expect if is_swapped { pooled.interval.low > 0.0 } else { pooled.interval.high < 0.0 }
}

// Thirty trials, each of 600 treated subjects and 200 controls, whose risk is 0.5%. Here the plain
// fixed effect turns an odds ratio of 2 into 1.45, and 25% of its risk differences are false
// alarms.
fn rare_trials(edit rng: random.Rng, odds_ratio: F64) -> List<Study> {
  odds = odds_ratio * 0.005 / 0.995
  List.filled_by(30, _ => trial(arm(edit rng, odds / (1.0 + odds), 600), arm(edit rng, 0.005, 200)))
}

fn arm(edit rng: random.Rng, risk: F64, size: Int) -> (Int, Int) {
  var events = 0
  for _ in 0..size {
    if rng.float() < risk { events += 1 }
  }

  (events, size)
}

test "with rare events, a true odds ratio of 2 comes out near 2" {
  var rng = random.new(1), total = 0.0
  for _ in 0..300 {
    total += pool(rare_trials(edit rng, 2.0), :log_odds_ratio, by_counts).pooled.estimate
  }

  expect 1.9 <= (total / 300.0).exp() <= 2.15
}

// The true rate is 3.5%, and it takes this many runs to measure that to within 1%.
test "with rare events and no true effect, a risk difference seldom shows one" {
  set_time_limit(120s)
  var rng = random.new(1), alarms = 0
  for _ in 0..2000 {
    if pool(rare_trials(edit rng, 1.0), :risk_difference, by_counts).pooled.p_value < 0.05 {
      alarms += 1
    }
  }

  expect F64(alarms) / 2000.0 <= 0.05
}

// README.md advises this model here, where the default shows an effect in over a third of runs. The
// true rates are about 4%.
test "with few events or few non-events in unequal groups, an effect is seldom shown by chance" {
  set_time_limit(120s)
  (risk, scale) = (each(0.05, 0.95), each_count_scale())
  var rng = random.new(1), alarms = 0
  for _ in 0..500 {
    given = List.filled_by(20, _ => trial(arm(edit rng, risk, 20), arm(edit rng, risk, 200)))
    if pool(given, scale, by_counts).pooled.p_value < 0.05 { alarms += 1 }
  }

  expect F64(alarms) / 500.0 <= 0.07
}
