// Checks Mantel and Haenszel's model against its formulas, written out apart from the package's.
//
// This file works out the exclusions, estimates, variances, weights and recorded adjustments. It
// takes two things from the package, which other files check:
// - Each trial's own effect and correction, which counts.tests checks.
// - What the plain fixed effect makes of estimates, which textbook.tests checks. Disagreement,
//   intervals, p-values and comparisons of subgroups have to match that.
import pooling {
  Added, Analysis, Effect, Excluded, Exclusion, Fit, Options, Scale, Study, ZeroCounts, pool,
}
import ./helpers { dealt, each_count_scale, from_cells, shows_effect }

// Small counts, so that zeros and counts that all point one way are common.
type Count = Int where 0 <= it <= 3
data SparseTable { a: Count, b: Count, c: Count, d: Count, extra_treated: u8?, extra_controls: u8? }
type Several = List<SparseTable> where 1 <= it.size <= 8

// The events and non-events of the treated group, and then of the controls: a, b, c and d.
type Cells = (Int, Int, Int, Int)

// A study's counts as they were drawn, and the effect that it has alone.
data Row {
  a: F64,
  b: F64,
  c: F64,
  d: F64,
  is_treated_full: Bool,
  is_control_full: Bool,
  own: Effect,
  subgroup: Text?,
}

data Expected {
  estimate: F64,
  variance: F64,
  weights: List<F64>,
  fraction: F64?,
  adjusted_groups: Int = 0,
  fell_back: Bool = false,
}

fn agrees(got: F64, expected: F64) -> Bool { got.is_near(expected, 1e-10 * (1.0 + expected.abs())) }

fn exclusion(cells: Cells, scale: Scale, policy: ZeroCounts) -> Exclusion? {
  (a, b, c, d) = cells
  if a + b == 0 or c + d == 0 { return :too_few_subjects }
  if a + c == 0 and scale is not :risk_difference { return :no_events }
  if b + d == 0 and scale is :log_odds_ratio { return :only_events }
  if [a, b, c, d].has(0) and policy is :exclude { :zero_count } else { none }
}

fn Row.new(cells: Cells, study: Study, scale: Scale, options: Options) -> Row {
  (a, b, c, d) = cells
  Row {
    a: F64(a),
    b: F64(b),
    c: F64(c),
    d: F64(d),
    is_treated_full: b == 0,
    is_control_full: d == 0,
    own: pool([study], scale, options).weighted[0].effect,
    subgroup: study.subgroup,
  }
}

fn Row.plus(self, added: Added?, count: Int) -> Row {
  Added { treated, control } = added else panic("a correction is on record")
  (x, y) = (treated / F64(count), control / F64(count))
  Row { ..self, a: @a + x, b: @b + x, c: @c + y, d: @d + y }
}

fn Row.n(self) -> F64 { @a + @b }
fn Row.m(self) -> F64 { @c + @d }
fn Row.all(self) -> F64 { @n() + @m() }

fn Row.top(self, is_odds: Bool) -> F64 {
  @a * (if is_odds { @d } else { @m() }) / @all()
}

fn Row.bottom(self, is_odds: Bool) -> F64 {
  @c * (if is_odds { @b } else { @n() }) / @all()
}

fn ratio(rows: [Row], is_odds: Bool) -> Expected {
  r = rows.sum(row => row.top(is_odds))
  s = rows.sum(row => row.bottom(is_odds))
  adjusts = not is_odds and rows.size >= 2
  variance = rows.sum(row => {
    Row { a, b, c, d, .. } = row
    if not is_odds {
      taken_b = if adjusts and row.is_treated_full { 0.5 } else { b }
      taken_d = if adjusts and row.is_control_full { 0.5 } else { d }
      return (a * row.n() * taken_d + c * row.m() * taken_b) / row.all().powi(2) / (r * s)
    }

    (p, q) = ((a + d) / row.all(), (b + c) / row.all())
    (top, bottom) = (row.top(true), row.bottom(true))
    p * top / (2.0 * r * r) + (p * bottom + q * top) / (2.0 * r * s) + q * bottom / (2.0 * s * s)
  })

  weights = rows.map(row => 0.5 * row.top(is_odds) / r + 0.5 * row.bottom(is_odds) / s)
  full_groups = rows.count(row => row.is_treated_full) + rows.count(row => row.is_control_full)
  adjusted_groups = if adjusts { full_groups } else { 0 }
  Expected { estimate: (r / s).ln(), variance, weights, fraction: none, adjusted_groups }
}

fn difference(rows: [Row]) -> Expected {
  total = rows.sum(row => row.n() * row.m() / row.all())
  Expected {
    estimate: rows.sum(row => (row.a * row.m() - row.c * row.n()) / row.all()) / total,
    variance: rows.sum(row => (row.n() * row.m() / row.all() * row.own.standard_error).powi(2))
      / total.powi(2),
    weights: rows.map(row => row.n() * row.m() / row.all() / total),
    fraction: none,
  }
}

fn textbook(rows: [Row], scale: Scale, policy: ZeroCounts) -> Expected {
  if scale is :risk_difference { return difference(rows) }
  is_odds = scale is :log_odds_ratio
  (ad, bc) = (rows.sum(row => row.a * row.d), rows.sum(row => row.b * row.c))
  if ad > 0.0 and bc > 0.0 { return ratio(rows, is_odds) }

  for_estimate = rows.map(row => row.plus(row.own.correction?.for_estimate, rows.size))
  for_error = rows.map(row => row.plus(row.own.correction?.for_standard_error, rows.size))
  recorded = Expected {
    ..ratio(for_estimate, is_odds),
    variance: ratio(for_error, is_odds).variance,
    fraction: 1.0 / F64(rows.size),
  }

  halved =
    ratio(rows.map(row => row.plus(Added { treated: 0.5, control: 0.5 }, rows.size)), is_odds)
  falls_back = policy is :proportional
    and rows.size >= 2
    and halved.estimate * (ad - bc) > 0.0
    and halved.variance < recorded.variance
    and halved.estimate.powi(2) / halved.variance > recorded.estimate.powi(2) / recorded.variance
  if falls_back {
    Expected { ..halved, fraction: recorded.fraction, fell_back: true }
  } else {
    recorded
  }
}

fn expect_fit(got: Fit, rows: [Row], scale: Scale, options: Options) {
  expected = textbook(rows, scale, options.zero_counts)
  expect agrees(got.estimate, expected.estimate) and got.correction_fraction == expected.fraction
  expect agrees(got.standard_error.powi(2) / expected.variance, 1.0)
  expect got.adjusted_group_count == expected.adjusted_groups
  expect got.fell_back_on_halves == expected.fell_back
  expect got.study_count == rows.size

  estimates = rows.map(row => Study.estimate("", scale, row.own.value, row.own.standard_error))
  expect got.heterogeneity == pool(estimates, scale, as_fixed(options)).pooled.heterogeneity

  alone = pool([as_estimate("", got)], :fisher_z, as_fixed(options)).pooled
  expect agrees(got.interval.low, alone.interval.low) and agrees(got.p_value, alone.p_value)
  expect agrees(got.interval.high, alone.interval.high) and got.next_study() == got.interval
  expect got.next_study(0.7) is some(next)
    and alone.next_study(0.7) is some(wanted)
    and agrees(next.high, wanted.high)
}

fn as_fixed(options: Options) -> Options { Options { ..options, model: :fixed } }

fn as_estimate(name: Str, pooled: Fit) -> Study {
  Study.estimate(name, :fisher_z, pooled.estimate, pooled.standard_error).in_subgroup(name)
}

fn effect_or_reason(study: Study, scale: Scale, options: Options) -> (Effect?, Exclusion?) {
  alone = pool([study], scale, options) catch failure { return (none, failure.excluded[0].reason) }
  (alone.weighted[0].effect, none)
}

// The two models treat a trial alike, except in a risk ratio where everybody had the event.
fn expect_same_admission(cells: Cells, scale: Scale, options: Options) {
  (a, b, c, d) = cells
  study = from_cells(a, b, c, d)
  under_fixed = effect_or_reason(study, scale, as_fixed(options))
  if scale is :log_risk_ratio and a > 0 and c > 0 and b + d == 0 {
    expect under_fixed.1 == :only_events
  } else {
    expect under_fixed == effect_or_reason(study, scale, options)
  }
}

// Deals the tables into three subgroups, pools them and checks all of the result.
fn expect_textbook(tables: [Cells], scale: Scale, chosen: Options) {
  given = dealt(tables.map(((a, b, c, d)) => from_cells(a, b, c, d)), 3)
  options = Options { ..chosen, model: :mantel_haenszel }
  var rows = List<Row>(), excluded = List<Excluded>()
  for position, cells in tables {
    expect_same_admission(cells, scale, options)
    if exclusion(cells, scale, options.zero_counts) is some(reason) {
      excluded.push(Excluded { position, name: given[position].name, reason })
    } else {
      rows.push(Row(cells, given[position], scale, options))
    }
  }

  if rows.is_empty() {
    expect pool(given, scale, options) fails failure and failure.excluded == excluded
    return
  }

  analysis = pool(given, scale, options)
  expect analysis.excluded == excluded
  expect_fit(analysis.pooled, rows, scale, options)
  expect_studies(analysis, rows, scale, options)
  expect_subgroups(analysis, rows, scale, options)
  expect_comparisons(analysis, options)
}

fn expect_studies(analysis: Analysis, rows: [Row], scale: Scale, options: Options) {
  expect analysis.weighted.map(study => study.effect) == rows.map(row => row.own)

  weights = textbook(rows, scale, options.zero_counts).weights
  for i, study in analysis.weighted {
    expect agrees(study.weight, weights[i])
    expect study.is_decisive == (shows_effect(study.without) != shows_effect(analysis.pooled))
    expect (study.without is none) == (rows.size == 1)
    if study.without is some(rest) { expect_fit(rest, rows[..i] + rows[i + 1..], scale, options) }
  }
}

fn expect_subgroups(analysis: Analysis, rows: [Row], scale: Scale, options: Options) {
  expect analysis.subgroups.map(group => group.name)
    == Set.of(rows.filter_map(row => row.subgroup)).keys()
  for group in analysis.subgroups {
    expect_fit(group.pooled, rows.filter(row => row.subgroup == group.name), scale, options)
  }
}

// They have to be those that a fixed effect makes of the subgroups' results.
fn expect_comparisons(analysis: Analysis, options: Options) {
  results = analysis.subgroups.map(group => as_estimate(group.name, group.pooled))
  across = pool(results, :fisher_z, as_fixed(options))
  expect analysis.within_subgroups is none
  expect (analysis.between_subgroups is none) == (results.size < 2)
  if analysis.between_subgroups is some(got) and across.between_subgroups is some(wanted) {
    expect agrees(got.q, wanted.q) and agrees(got.p_value, wanted.p_value)
  }

  wanted = across.difference("0", "1") else return
  got = analysis.difference("0", "1") else panic("both are subgroups")
  expect agrees(got.standard_error, wanted.standard_error) and agrees(got.p_value, wanted.p_value)
  expect agrees(got.interval.low, wanted.interval.low)
}

test "any counts agree with the textbook" (drawn: Several, options: Options) {
  tables = drawn.map(study => {
    more_b = Int(study.extra_treated else 0)
    more_d = Int(study.extra_controls else 0)
    (Int(study.a), study.b + more_b, Int(study.c), study.d + more_d)
  })

  expect_textbook(tables, each_count_scale(), options)
}

// The third and fourth have one correction on record for the estimate, and another for its error.
const with_zeros: List<Cells> = [
  (6, 294, 0, 100),
  (0, 10, 4, 996),
  (3, 0, 500, 500),
  (1, 9, 0, 1000),
  (40, 60, 7, 0),
  (5, 0, 0, 2),
  (9, 591, 1, 199),
  (10, 0, 30, 0),
]

test "wherever two studies' zeros are, they agree with the textbook" {
  options = Options { zero_counts: each(:proportional, :half) }
  expect_textbook([each(with_zeros), each(with_zeros)], each_count_scale(), options)
}

test "forty studies agree with the textbook, with one control event or none" {
  last = (2, 98, each(0, 1), 50)
  tables = List.filled_by(39, i => (i % 4, 100 + 7 * i, 0, 400 - 9 * i)) + [last]
  expect_textbook(tables, each_count_scale(), Options { confidence: 0.9 })
}
