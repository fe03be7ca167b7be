// Proves that the choice of correction only matters to a ratio that's corrected.
part of pooling

// A Mantel and Haenszel ratio that isn't corrected is the same whichever correction is chosen. That
// both choices weight the same studies is only tested, since it rests on their range as floats.
pub proof fn uncorrected_ignores_the_choice(
  given: [Study],
  scale: Scale,
  options: Options,
  first: Analysis,
  second: Analysis,
) {
  require options.model is :mantel_haenszel and scale is :log_odds_ratio | :log_risk_ratio
  require pool(given, scale, Options { ..options, zero_counts: :proportional }) returns found
    and identical(found, first)
  require pool(given, scale, Options { ..options, zero_counts: :half }) returns other
    and identical(other, second)
  require first.weighted.map(study => study.position)
    == second.weighted.map(study => study.position)
  require first.pooled.correction_fraction is none or second.pooled.correction_fraction is none

  claim first.pooled.correction_fraction is none and second.pooled.correction_fraction is none
  claim identical(first.pooled.estimate, second.pooled.estimate)
  claim identical(first.pooled.interval, second.pooled.interval)
  claim identical(
    first.weighted.map(study => study.weight),
    second.weighted.map(study => study.weight),
  )

  spec proportional = Options { ..options, zero_counts: :proportional }
  spec halved = Options { ..options, zero_counts: :half }
  spec ones = first.weighted.map(study => study.effect)
  spec others = second.weighted.map(study => study.effect)
  prove ones.size == others.size
  prove every index in 0..ones.size {
    first.weighted[index].position == second.weighted[index].position
  }

  // Study by study, the two choices give the same counts, and differ only where there's a zero.
  prove every index in 0..ones.size { differ_only_by_correction(ones[index], others[index]) } by {
    spec position = first.weighted[index].position
    converts_alike(given, position, ones[index], others[index], scale, proportional, halved)
  }

  prove have_same_counts(ones, others)
  prove mantel_haenszel.points_one_way(ones) == mantel_haenszel.points_one_way(others)
  counts_decide_weights(ones, others, scale, first.pooled, second.pooled)
  corrections_are_unused(ones, others, scale, proportional, halved)
}

proof fn converts_alike(
  given: [Study],
  position: Size,
  one: Effect,
  other: Effect,
  scale: Scale,
  first: Options,
  second: Options,
) {
  require gives(given, position, one, scale, first) and gives(given, position, other, scale, second)

  claim differ_only_by_correction(one, other)
}

// A ratio that isn't corrected takes no notice of how the studies' own estimates were.
pub proof fn corrections_are_unused(
  first: [Effect],
  second: [Effect],
  scale: Scale,
  options: Options,
  other: Options,
) {
  require options.model is :mantel_haenszel and other.model is :mantel_haenszel
  require identical(options.confidence, other.confidence)
  require scale is not :risk_difference and not first.is_empty()
  require have_same_counts(first, second) and not mantel_haenszel.points_one_way(first)
  require every index in 0..first.size { differ_only_by_correction(first[index], second[index]) }

  claim if fits.fit(first, scale, options) returns a and fits.fit(second, scale, other) returns b {
    identical(a.estimate, b.estimate)
      and identical(a.standard_error, b.standard_error)
      and identical(a.interval, b.interval)
      and a.adjusted_group_count == b.adjusted_group_count
  }

  counts_decide(first, second, scale)
  prove identical(first, second)
    or (first.any(effect => effect.correction is not none)
      and second.any(effect => effect.correction is not none))
}

// A ratio that isn't corrected depends on nothing but the counts.
pub proof fn counts_decide(first: [Effect], second: [Effect], scale: Scale) {
  require scale is not :risk_difference and have_same_counts(first, second)
  require not mantel_haenszel.points_one_way(first)

  claim not mantel_haenszel.points_one_way(second)
  claim mantel_haenszel.full_group_count(first) == mantel_haenszel.full_group_count(second)
  claim if mantel_haenszel.pool_ratios(first, none, scale) returns one
      and mantel_haenszel.pool_ratios(second, none, scale) returns other {
    identical(one, other)
  }
}

// The weights of a ratio that isn't corrected depend on nothing but the counts.
pub proof fn counts_decide_weights(
  first: [Effect],
  second: [Effect],
  scale: Scale,
  a: Fit,
  b: Fit,
) {
  require scale is not :risk_difference and have_same_counts(first, second)
  require a.correction_fraction is none and b.correction_fraction is none

  claim if mantel_haenszel.shares(a, first, scale) returns one
      and mantel_haenszel.shares(b, second, scale) returns other {
    identical(one, other)
  }
}

spec fn differ_only_by_correction(one: Effect, other: Effect) -> Bool {
  one.counts == other.counts
    and (identical(one, other) or (one.correction is not none and other.correction is not none))
}

spec fn have_same_counts(first: [Effect], second: [Effect]) -> Bool {
  first.size == second.size
    and every index in 0..first.size { first[index].counts == second[index].counts }
}
