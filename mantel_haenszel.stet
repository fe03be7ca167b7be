// Mantel and Haenszel's estimates, which come from the counts themselves. With rare events, weights
// from each study's own standard error follow its luck and its correction, and bend the answer.
import ./disagreement { Heterogeneity }
import ./numerics/distributions { Distribution }
import ./options { Options }
import ./results { Fit }
import ./scales { Scale }
import ./studies { Added, Arm, Correction, Counts, Effect, ZeroCounts, halves }
import ./weighting { Mean }

// A pooled ratio of odds or risks. The standard error is that of the logarithm.
pub data Ratio { logarithm: F64, standard_error: F64 }

// A study's counts as they were given, and after any correction. The treated group has a events and
// b non-events, and the controls have c and d.
type Table { given: Counts, a: F64, b: F64, c: F64, d: F64 }

// What a study adds to each side of the pooled ratio.
type Terms { top: F64, bottom: F64 }

// Every effect has to have its counts. The scale is one of the three that counts can be put on.
pub fn fit(
  effects: [Effect],
  scale: Scale,
  heterogeneity: Heterogeneity?,
  options: Options,
) -> Fit {
  if scale is :risk_difference {
    Mean { value, variance } = pool_differences(effects)
    mean = weighting.kept_among(value, effects)
    return results.unadjusted(mean, variance.sqrt(), :normal, effects.size, heterogeneity, options)
  }

  fraction = correction_fraction(effects)
  recorded = pool_ratios(effects, fraction, scale)
  halved = fallback(recorded, effects, fraction, scale, options.zero_counts)
  Ratio { logarithm, standard_error } = (halved else recorded)

  // Corrections have pulled the studies' own ratios in, so the pooled one can rightly be past them.
  has_zero = effects.any(effect => effect.correction is not none)
  estimate = if has_zero { logarithm } else { weighting.kept_among(logarithm, effects) }
  Fit {
    ..results.unadjusted(estimate, standard_error, :normal, effects.size, heterogeneity, options),
    correction_fraction: fraction,
    adjusted_group_count: adjusted_group_count(effects, scale),
    fell_back_on_halves: halved is not none,
  }
}

// Returns the share of the total weight that each of this fit's effects has.
pub fn shares(pooled: Fit, effects: [Effect], scale: Scale) -> List<F64> {
  claim result.size == effects.size

  if scale is :risk_difference { return difference_shares(effects) }
  tables = tables_of(effects, pooled.correction_fraction, correction => {
    if pooled.fell_back_on_halves { halves } else { correction.for_estimate }
  })

  total = totals(tables, scale)
  tables.map(table => table.terms(scale).share_of(total))
}

// Returns the ratio that halves give, if it should replace the one from the recorded corrections.
fn fallback(
  recorded: Ratio,
  effects: [Effect],
  fraction: F64?,
  scale: Scale,
  zero_counts: ZeroCounts,
) -> Ratio? {
  // A lone study has to keep its own result.
  if zero_counts is not :proportional or fraction is none or effects.size == 1 { return none }

  // Small groups can get so little of the correction that its variance hides any effect, however
  // many studies show it. Halves avoid that, but can turn a ratio around.
  tables = tables_of(effects, fraction, _ => halves)
  halved = Ratio(tables, tables, scale)
  is_better = follows_counts(halved.logarithm, effects) and halved.is_sharper_than(recorded)
  if is_better { halved } else { none }
}

// Whether the logarithm is on the side that these counts, which all point one way, point to.
fn follows_counts(estimate: F64, effects: [Effect]) -> Bool {
  (estimate > 0.0 and effects.any(effect => can_rise(counts_of(effect))))
    or (estimate < 0.0 and effects.any(effect => can_fall(counts_of(effect))))
}

// Whether both the standard error and the p-value are smaller. Two p-values can round to the same
// float, as all tiny ones do to 0, and then their distances from no effect tell them apart.
fn Ratio.is_sharper_than(self, other: Ratio) -> Bool {
  distance = @logarithm / @standard_error
  other_distance = other.logarithm / other.standard_error
  @standard_error < other.standard_error
    and Distribution.normal.two_sided_p(distance) <= Distribution.normal.two_sided_p(other_distance)
    and distance.abs() > other_distance.abs()
}

// Pools odds or risks, using no correction but those that the effects have on record.
pub fn pool_ratios(effects: [Effect], fraction: F64?, scale: Scale) -> Ratio {
  for_estimate = tables_of(effects, fraction, correction => correction.for_estimate)
  if fraction is none { return Ratio(for_estimate, for_estimate, scale) }

  for_error = tables_of(effects, fraction, correction => correction.for_standard_error)
  Ratio(for_estimate, for_error, scale)
}

fn Ratio.new(for_estimate: [Table], for_error: [Table], scale: Scale) -> Ratio {
  is_odds = scale is :log_odds_ratio
  variance = if is_odds { log_odds_variance(for_error) } else { log_risk_variance(for_error) }
  Ratio { logarithm: log_ratio(for_estimate, scale), standard_error: variance.sqrt() }
}

fn counts_of(effect: Effect) -> Counts {
  effect.counts else panic("a study without counts is excluded from this model")
}

// If the counts all point one way, a ratio of them can be 0 or infinite. Each of k studies then
// gets 1/k of its correction, since a whole one each would pull the ratio in more as studies are
// added.
fn correction_fraction(effects: [Effect]) -> F64? {
  claim (result is not none) == points_one_way(effects)

  is_one_way = effects.all(effect => not can_rise(counts_of(effect)))
    or effects.all(effect => not can_fall(counts_of(effect)))
  if is_one_way { 1.0 / F64(effects.size) } else { none }
}

// Whether the group's non-events are taken as 0.5 in a risk ratio's variance. With nothing but
// events, it would otherwise add little or nothing, as if its risk were known exactly. A lone study
// has to keep its own standard error.
fn is_adjusted(group: Arm, study_count: Size) -> Bool {
  study_count > 1 and group.has_only_events()
}

fn adjusted_group_count(effects: [Effect], scale: Scale) -> Size {
  claim if scale is :log_risk_ratio and effects.size >= 2 { result == full_group_count(effects) }

  if scale is not :log_risk_ratio { return 0 }
  effects.count(effect => is_adjusted(counts_of(effect).treated, effects.size))
    + effects.count(effect => is_adjusted(counts_of(effect).control, effects.size))
}

// Whether ad is above 0.
fn can_rise(counts: Counts) -> Bool {
  counts.treated.events > 0 and counts.control.events < counts.control.total
}

// Whether bc is above 0.
fn can_fall(counts: Counts) -> Bool {
  counts.control.events > 0 and counts.treated.events < counts.treated.total
}

// Returns each study's counts, with this fraction of the chosen part of its correction added.
fn tables_of(effects: [Effect], fraction: F64?, chosen: fn(Correction) -> Added) -> List<Table> {
  factor = fraction else return effects.map(effect => Table(counts_of(effect), 0.0, 0.0))
  effects.map(effect => {
    added = chosen(effect.correction else panic("counts that all point one way each have a zero"))
    Table(counts_of(effect), factor * added.treated, factor * added.control)
  })
}

fn Table.new(counts: Counts, to_treated: F64, to_control: F64) -> Table {
  treated = counts.treated.cells(to_treated)
  control = counts.control.cells(to_control)
  Table {
    given: counts,
    a: treated.events,
    b: treated.others,
    c: control.events,
    d: control.others,
  }
}

fn Table.subjects(self) -> F64 { @a + @b + @c + @d }

fn Table.terms(self, scale: Scale) -> Terms {
  if scale is :log_odds_ratio {
    Terms { top: @a * @d / @subjects(), bottom: @b * @c / @subjects() }
  } else {
    Terms { top: @a * (@c + @d) / @subjects(), bottom: @c * (@a + @b) / @subjects() }
  }
}

// Returns a study's share of the weight. Going by the bottoms alone could give 0 to a study that
// does move the ratio.
fn Terms.share_of(self, total: Terms) -> F64 { (@top / total.top + @bottom / total.bottom) / 2.0 }

fn totals(tables: [Table], scale: Scale) -> Terms {
  Terms {
    top: tables.sum(table => table.terms(scale).top),
    bottom: tables.sum(table => table.terms(scale).bottom),
  }
}

// Dividing the totals would round a risk ratio that's very near 1 by more than its standard error.
// So this starts from the tops less the bottoms, which is the same for odds and for risks.
fn log_ratio(tables: [Table], scale: Scale) -> F64 {
  total = totals(tables, scale)
  lead = tables.sum(table => (table.a * table.d - table.b * table.c) / table.subjects())
  if lead >= 0.0 { (lead / total.bottom).log1p() } else { -(-lead / total.top).log1p() }
}

// These are the three sums of Robins, Breslow and Greenland (1986), factored.
fn log_odds_variance(tables: [Table]) -> F64 {
  total = totals(tables, :log_odds_ratio)
  tables.sum(table => {
    Table { a, b, c, d, .. } = table
    spread = ((a + d) / total.top + (b + c) / total.bottom) / table.subjects()
    table.terms(:log_odds_ratio).share_of(total) * spread
  })
}

fn log_risk_variance(tables: [Table]) -> F64 {
  total = totals(tables, :log_risk_ratio)
  tables.sum(table => {
    Table { given, a, b, c, d } = table
    taken_b = if is_adjusted(given.treated, tables.size) { 0.5 } else { b }
    taken_d = if is_adjusted(given.control, tables.size) { 0.5 } else { d }
    spread = a * (a + b) * taken_d + c * (c + d) * taken_b
    spread / table.subjects().powi(2) / (total.top * total.bottom)
  })
}

fn pool_differences(effects: [Effect]) -> Mean {
  var estimate = 0.0, variance = 0.0
  for index, share in difference_shares(effects) {
    estimate += share * effects[index].value
    variance += (share * effects[index].standard_error).powi(2)
  }

  Mean { value: estimate, variance }
}

fn difference_shares(effects: [Effect]) -> List<F64> {
  weights = effects.map(effect => {
    counts = counts_of(effect)
    (treated, control) = (F64(counts.treated.total), F64(counts.control.total))
    treated * control / (treated + control)
  })

  total = weights.sum()
  weights.map(weight => weight / total)
}

// The claims are written in terms of these definitions, which the code doesn't use.

// Whether ad is 0 in every study, or bc is. No accepted count is negative.
pub spec fn points_one_way(effects: [Effect]) -> Bool {
  (every effect in effects {
    effect.counts is some(Counts { treated, control })
      and (treated.events <= 0 or control.total - control.events <= 0)
  })
    or every effect in effects {
      effect.counts is some(Counts { treated, control })
        and (treated.total - treated.events <= 0 or control.events <= 0)
    }
}

// How many groups have nothing but events.
pub spec fn full_group_count(effects: [Effect]) -> Int {
  effects.count(
    effect => effect.counts is some(Counts { treated, .. }) and treated.events == treated.total
  )
    + effects.count(
      effect => effect.counts is some(Counts { control, .. }) and control.events == control.total
    )
}

// Whether the counts' top and bottom are both 0.
pub spec fn adds_nothing(counts: Counts, scale: Scale) -> Bool {
  (a, n) = (counts.treated.events, counts.treated.total)
  (c, m) = (counts.control.events, counts.control.total)
  if scale is :log_odds_ratio {
    a * (m - c) == 0 and (n - a) * c == 0
  } else {
    a * m == 0 and c * n == 0
  }
}
