// Rules that compare two calls of `pool`. Nothing here runs.
part of pooling

// The result without a study is what `pool` gives for the other studies, and it's none exactly when
// that call would fail.
pub proof fn leaving_out_is_a_rerun(
  given: [Study],
  rest: [Study],
  scale: Scale,
  options: Options,
  analysis: Analysis,
  index: Size,
) {
  require pool(given, scale, options) returns first and identical(first, analysis)
  require index < analysis.weighted.size
  require leaves_out(given, analysis.weighted[index].position, rest)

  claim if pool(rest, scale, options) returns rerun {
    identical(analysis.weighted[index].without, some(rerun.pooled))
  }

  claim if pool(rest, scale, options) fails _ { analysis.weighted[index].without is none }

  spec position = analysis.weighted[index].position
  spec effects = usable(given, scale, options)
  usable_around(given, position, scale, options)
  prove identical(analysis.weighted.map(study => study.effect), effects)
  prove index == usable(given[..position], scale, options).size
  prove usable(given[..position + 1], scale, options).size == index + 1
  prove identical(usable(rest, scale, options), effects[..index] + effects[index + 1..])
}

// An excluded study has no say in the pooled result, whatever its numbers are.
pub proof fn excluded_changes_nothing(
  given: [Study],
  rest: [Study],
  scale: Scale,
  options: Options,
  analysis: Analysis,
  index: Size,
) {
  require pool(given, scale, options) returns first and identical(first, analysis)
  require index < analysis.excluded.size
  require leaves_out(given, analysis.excluded[index].position, rest)

  claim if pool(rest, scale, options) returns rerun { identical(rerun.pooled, analysis.pooled) }

  spec position = analysis.excluded[index].position
  usable_around(given, position, scale, options)
  prove explains(given, analysis.excluded[index], scale, options)
  prove identical(usable(rest, scale, options), usable(given, scale, options))
}

// A study that's excluded, or has no subgroup, has no say in any comparison.
pub proof fn outsider_changes_no_comparison(
  given: [Study],
  rest: [Study],
  position: Size,
  scale: Scale,
  options: Options,
  first: Str,
  second: Str,
) {
  require leaves_out(given, position, rest)
  require given[position].subgroup is none
    or admit(given[position].evidence, scale, options) fails _

  claim if pool(given, scale, options) returns analysis
      and pool(rest, scale, options) returns rerun {
    identical(rerun.subgroups, analysis.subgroups)
      and identical(rerun.within_subgroups, analysis.within_subgroups)
      and identical(rerun.between_subgroups, analysis.between_subgroups)
      and identical(rerun.difference(first, second), analysis.difference(first, second))
  }

  labeled_join(given[..position + 1], given[position + 1..], scale, options)
  labeled_join(given[..position], [given[position]], scale, options)
  labeled_join(given[..position], given[position + 1..], scale, options)

  // This study adds nothing between the two halves.
  prove labeled([given[position]], scale, options).is_empty()
  prove identical(labeled(rest, scale, options), labeled(given, scale, options))
}

// A Mantel and Haenszel ratio that isn't corrected is the same whichever correction is chosen. That
// both choices weight the same studies is only tested, since it rests on their range as floats.
pub proof fn uncorrected_ignores_the_choice(
  given: [Study],
  scale: Scale,
  options: Options,
  first: Analysis,
  second: Analysis,
) {
  require options.model is :mantel_haenszel and scale is :log_odds_ratio | :log_risk_ratio
  require pool(given, scale, Options { ..options, zero_counts: :proportional }) returns found
    and identical(found, first)
  require pool(given, scale, Options { ..options, zero_counts: :half }) returns other
    and identical(other, second)
  require first.weighted.map(study => study.position)
    == second.weighted.map(study => study.position)
  require first.pooled.correction_fraction is none or second.pooled.correction_fraction is none

  claim first.pooled.correction_fraction is none and second.pooled.correction_fraction is none
  claim identical(first.pooled.estimate, second.pooled.estimate)
  claim identical(first.pooled.interval, second.pooled.interval)
  claim identical(
    first.weighted.map(study => study.weight),
    second.weighted.map(study => study.weight),
  )

  spec shared = Options { ..options, zero_counts: :proportional }
  spec halved = Options { ..options, zero_counts: :half }
  spec ones = first.weighted.map(study => study.effect)
  spec others = second.weighted.map(study => study.effect)
  prove ones.size == others.size
  prove every index in 0..ones.size {
    first.weighted[index].position == second.weighted[index].position
  }

  // Study by study, the two choices give the same counts, and differ only where there's a zero.
  prove every index in 0..ones.size {
    fits.differ_only_by_correction(ones[index], others[index])
  } by {
    spec position = first.weighted[index].position
    prove gives(given, position, ones[index], scale, shared)
    prove gives(given, position, others[index], scale, halved)
    converts_alike(given, position, ones[index], others[index], scale, shared, halved)
  }

  prove mantel_haenszel.have_same_counts(ones, others)
  prove mantel_haenszel.points_one_way(ones) == mantel_haenszel.points_one_way(others)
  prove not mantel_haenszel.points_one_way(ones)
  mantel_haenszel.counts_decide(ones, others, scale, :proportional, :half)
  fits.corrections_are_unused(ones, others, scale, shared, halved)
}

proof fn converts_alike(
  given: [Study],
  position: Size,
  one: Effect,
  other: Effect,
  scale: Scale,
  first: Options,
  second: Options,
) {
  require gives(given, position, one, scale, first) and gives(given, position, other, scale, second)

  claim fits.differ_only_by_correction(one, other)
}

spec fn leaves_out(given: [Study], position: Size, rest: [Study]) -> Bool {
  position < given.size and identical(rest, given[..position] + given[position + 1..])
}

// Splits the usable effects at a study, with that study and without it.
proof fn usable_around(given: [Study], position: Size, scale: Scale, options: Options) {
  require position < given.size

  spec before = given[..position]
  spec after = given[position + 1..]
  spec own = usable([given[position]], scale, options)
  claim identical(
    usable(given, scale, options),
    usable(before, scale, options) + own + usable(after, scale, options),
  )
  claim identical(
    usable(before + after, scale, options),
    usable(before, scale, options) + usable(after, scale, options),
  )

  // Each study converts by itself, so the list can be cut on either side of this one.
  usable_join(given[..position + 1], after, scale, options)
  usable_join(before, [given[position]], scale, options)

  // The two sides are then joined without it.
  usable_join(before, after, scale, options)
}

proof fn usable_join(first: [Study], second: [Study], scale: Scale, options: Options) {
  claim identical(
    usable(first + second, scale, options),
    usable(first, scale, options) + usable(second, scale, options),
  )
}

proof fn labeled_join(first: [Study], second: [Study], scale: Scale, options: Options) {
  claim identical(
    usable_with_labels(first + second, scale, options),
    usable_with_labels(first, scale, options) + usable_with_labels(second, scale, options),
  )
}
