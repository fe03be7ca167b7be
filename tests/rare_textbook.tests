// Checks Mantel and Haenszel's model against its formulas, written out apart from the package's.
import pooling { Added, Effect, Fit, Options, Scale, Study, ZeroCounts, pool }
import ./helpers { dealt, each_count_scale, from_cells, shows_effect, trial }

// Small counts, so that zeros and counts that all point one way are common.
type Count = Int where 0 <= it <= 3
data SparseTable { a: Count, b: Count, c: Count, d: Count, extra_treated: u8?, extra_controls: u8? }
type Several = List<SparseTable> where 1 <= it.size <= 8

// A study's counts as they were drawn, and what the plain fixed effect makes of them.
data Row {
  a: F64,
  b: F64,
  c: F64,
  d: F64,
  is_treated_full: Bool,
  is_control_full: Bool,
  own: Effect,
  subgroup: Text?,
}

data Expected {
  estimate: F64,
  variance: F64,
  weights: List<F64>,
  fraction: F64?,
  adjusted_groups: Int = 0,
  fell_back: Bool = false,
}

fn agrees(got: F64, expected: F64) -> Bool { got.is_near(expected, 1e-10 * (1.0 + expected.abs())) }

fn Row.plus(self, added: Added?, count: Int) -> Row {
  Added { treated, control } = added else panic("a correction is on record")
  (x, y) = (treated / F64(count), control / F64(count))
  Row { ..self, a: @a + x, b: @b + x, c: @c + y, d: @d + y }
}

fn Row.n(self) -> F64 { @a + @b }
fn Row.m(self) -> F64 { @c + @d }
fn Row.all(self) -> F64 { @n() + @m() }

fn Row.top(self, is_odds: Bool) -> F64 {
  @a * (if is_odds { @d } else { @m() }) / @all()
}

fn Row.bottom(self, is_odds: Bool) -> F64 {
  @c * (if is_odds { @b } else { @n() }) / @all()
}

fn ratio(rows: [Row], is_odds: Bool) -> Expected {
  r = rows.sum(row => row.top(is_odds))
  s = rows.sum(row => row.bottom(is_odds))
  adjusts = not is_odds and rows.size >= 2
  variance = rows.sum(row => {
    Row { a, b, c, d, .. } = row
    if not is_odds {
      taken_b = if adjusts and row.is_treated_full { 0.5 } else { b }
      taken_d = if adjusts and row.is_control_full { 0.5 } else { d }
      return (a * row.n() * taken_d + c * row.m() * taken_b) / row.all().powi(2) / (r * s)
    }

    (p, q) = ((a + d) / row.all(), (b + c) / row.all())
    (top, bottom) = (row.top(true), row.bottom(true))
    p * top / (2.0 * r * r) + (p * bottom + q * top) / (2.0 * r * s) + q * bottom / (2.0 * s * s)
  })

  weights = rows.map(row => 0.5 * row.top(is_odds) / r + 0.5 * row.bottom(is_odds) / s)
  full_groups = rows.count(row => row.is_treated_full) + rows.count(row => row.is_control_full)
  adjusted_groups = if adjusts { full_groups } else { 0 }
  Expected { estimate: (r / s).ln(), variance, weights, fraction: none, adjusted_groups }
}

fn difference(rows: [Row]) -> Expected {
  total = rows.sum(row => row.n() * row.m() / row.all())
  Expected {
    estimate: rows.sum(row => (row.a * row.m() - row.c * row.n()) / row.all()) / total,
    variance: rows.sum(row => (row.n() * row.m() / row.all() * row.own.standard_error).powi(2))
      / total.powi(2),
    weights: rows.map(row => row.n() * row.m() / row.all() / total),
    fraction: none,
  }
}

fn textbook(rows: [Row], scale: Scale, policy: ZeroCounts) -> Expected {
  if scale is :risk_difference { return difference(rows) }
  is_odds = scale is :log_odds_ratio
  (ad, bc) = (rows.sum(row => row.a * row.d), rows.sum(row => row.b * row.c))
  if ad > 0.0 and bc > 0.0 { return ratio(rows, is_odds) }

  for_estimate = rows.map(row => row.plus(row.own.correction?.for_estimate, rows.size))
  for_error = rows.map(row => row.plus(row.own.correction?.for_standard_error, rows.size))
  recorded = Expected {
    ..ratio(for_estimate, is_odds),
    variance: ratio(for_error, is_odds).variance,
    fraction: 1.0 / F64(rows.size),
  }

  halved =
    ratio(rows.map(row => row.plus(Added { treated: 0.5, control: 0.5 }, rows.size)), is_odds)
  falls_back = policy is :proportional
    and rows.size >= 2
    and halved.estimate * (ad - bc) > 0.0
    and halved.variance < recorded.variance
    and halved.estimate.powi(2) / halved.variance > recorded.estimate.powi(2) / recorded.variance
  if falls_back {
    Expected { ..halved, fraction: recorded.fraction, fell_back: true }
  } else {
    recorded
  }
}

// All else has to be what the plain fixed effect gives.
fn expect_fit(got: Fit, plain: Fit, rows: [Row], scale: Scale) {
  expected = textbook(rows, scale, plain.options.zero_counts)
  expect agrees(got.estimate, expected.estimate) and got.correction_fraction == expected.fraction
  expect agrees(got.standard_error.powi(2) / expected.variance, 1.0)
  expect got.adjusted_group_count == expected.adjusted_groups
  expect got.fell_back_on_halves == expected.fell_back
  expect got.study_count == rows.size and got.heterogeneity == plain.heterogeneity

  alone = pool([as_estimate("", got)], :fisher_z, plain.options).pooled
  expect agrees(got.interval.low, alone.interval.low) and agrees(got.p_value, alone.p_value)
  expect agrees(got.interval.high, alone.interval.high) and got.next_study() == got.interval
  expect got.next_study(0.7) is some(next)
    and alone.next_study(0.7) is some(wanted)
    and agrees(next.high, wanted.high)
}

fn as_estimate(name: Str, pooled: Fit) -> Study {
  Study.estimate(name, :fisher_z, pooled.estimate, pooled.standard_error).in_subgroup(name)
}

// The plain fixed effect refuses a risk ratio where everybody had the event, so it's given that
// trial's own effect, which tests/counts.tests checks. If zero counts are excluded, it's given
// another trial with a zero.
fn stand_in(study: Study, scale: Scale, options: Options) -> Study {
  :counts(counts) = study.evidence else panic("it's a trial")
  is_full = [counts.treated, counts.control].all(arm => arm.total > 0 and arm.events == arm.total)
  if not (is_full and scale is :log_risk_ratio) { return study }
  if options.zero_counts is :exclude {
    return Study { ..study, evidence: trial((1, 1), (1, 2)).evidence }
  }

  own = own_effect(study, scale, options)
  Study { ..study, evidence: Study.estimate("", scale, own.value, own.standard_error).evidence }
}

fn own_effect(study: Study, scale: Scale, options: Options) -> Effect {
  pool([study], scale, options).weighted[0].effect
}

// Deals the tables into three subgroups, pools them and checks all of the result.
fn expect_textbook(tables: [(Int, Int, Int, Int)], scale: Scale, chosen: Options) {
  given = dealt(tables.map(((a, b, c, d)) => from_cells(a, b, c, d)), 3)
  options = Options { ..chosen, model: :mantel_haenszel }
  fixed = Options { ..chosen, model: :fixed }
  plain = pool(given.map(study => stand_in(study, scale, options)), scale, fixed) catch failure {
    expect pool(given, scale, options) fails pooling.NothingToPool { excluded: failure.excluded }
    return
  }

  rows = plain.weighted.map(study => {
    (a, b, c, d) = tables[study.position]
    is_stand_in = study.effect.counts is none
    Row {
      a: F64(a),
      b: F64(b),
      c: F64(c),
      d: F64(d),
      is_treated_full: b == 0,
      is_control_full: d == 0,
      own: if is_stand_in {
        own_effect(given[study.position], scale, options)
      } else {
        study.effect
      },
      subgroup: study.subgroup,
    }
  })

  analysis = pool(given, scale, options)
  expect analysis.excluded == plain.excluded
  expect_fit(analysis.pooled, plain.pooled, rows, scale)

  weights = textbook(rows, scale, chosen.zero_counts).weights
  for i, study in analysis.weighted {
    expect study.effect == rows[i].own and agrees(study.weight, weights[i])
    expect study.is_decisive == (shows_effect(study.without) != shows_effect(analysis.pooled))
    expect (study.without is none) == (rows.size == 1)
    if study.without is some(rest) and plain.weighted[i].without is some(plain_rest) {
      expect_fit(rest, plain_rest, rows[..i] + rows[i + 1..], scale)
    }
  }

  expect analysis.subgroups.size == plain.subgroups.size
  for i, group in analysis.subgroups {
    members = rows.filter(row => row.subgroup == group.name)
    expect_fit(group.pooled, plain.subgroups[i].pooled, members, scale)
  }

  expect_comparisons(analysis, fixed)
}

// They have to be those that a fixed effect makes of the subgroups' results.
fn expect_comparisons(analysis: pooling.Analysis, fixed: Options) {
  results = analysis.subgroups.map(group => as_estimate(group.name, group.pooled))
  across = pool(results, :fisher_z, fixed)
  expect analysis.within_subgroups is none
  expect (analysis.between_subgroups is none) == (results.size < 2)
  if analysis.between_subgroups is some(got) and across.between_subgroups is some(wanted) {
    expect agrees(got.q, wanted.q) and agrees(got.p_value, wanted.p_value)
  }

  wanted = across.difference("0", "1") else return
  got = analysis.difference("0", "1") else panic("both are subgroups")
  expect agrees(got.standard_error, wanted.standard_error) and agrees(got.p_value, wanted.p_value)
  expect agrees(got.interval.low, wanted.interval.low)
}

test "any counts agree with the textbook" (drawn: Several, options: Options) {
  tables = drawn.map(study => {
    more_b = Int(study.extra_treated else 0)
    more_d = Int(study.extra_controls else 0)
    (Int(study.a), study.b + more_b, Int(study.c), study.d + more_d)
  })

  expect_textbook(tables, each_count_scale(), options)
}

// The third and fourth have one correction on record for the estimate, and another for its error.
const with_zeros: List<(Int, Int, Int, Int)> = [
  (6, 294, 0, 100),
  (0, 10, 4, 996),
  (3, 0, 500, 500),
  (1, 9, 0, 1000),
  (40, 60, 7, 0),
  (5, 0, 0, 2),
  (9, 591, 1, 199),
  (10, 0, 30, 0),
]

test "wherever two studies' zeros are, they agree with the textbook" {
  options = Options { zero_counts: each(:proportional, :half) }
  expect_textbook([each(with_zeros), each(with_zeros)], each_count_scale(), options)
}

test "forty studies agree with the textbook, with one control event or none" {
  last = (2, 98, each(0, 1), 50)
  tables = List.filled_by(39, i => (i % 4, 100 + 7 * i, 0, 400 - 9 * i)) + [last]
  expect_textbook(tables, each_count_scale(), Options { confidence: 0.9 })
}
