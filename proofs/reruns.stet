// Proves what happens when `pool` is run again without a study.
part of pooling

// The result without a study is what `pool` gives for the other studies, and it's none exactly when
// that call would fail.
pub proof fn leaving_out_is_a_rerun(
  given: [Study],
  rest: [Study],
  scale: Scale,
  options: Options,
  analysis: Analysis,
  index: Size,
) {
  require pool(given, scale, options) returns first and identical(first, analysis)
  require index < analysis.weighted.size
  require leaves_out(given, analysis.weighted[index].position, rest)

  claim if pool(rest, scale, options) returns rerun {
    identical(analysis.weighted[index].without, some(rerun.pooled))
  }

  claim if pool(rest, scale, options) fails _ { analysis.weighted[index].without is none }

  spec position = analysis.weighted[index].position
  spec effects = usable_effects(given, scale, options)
  usable_effects_around(given, position, scale, options)
  prove identical(analysis.weighted.map(study => study.effect), effects)
  prove index == usable_effects(given[..position], scale, options).size
  prove usable_effects(given[..position + 1], scale, options).size == index + 1
  prove identical(usable_effects(rest, scale, options), effects[..index] + effects[index + 1..])
}

// An excluded study has no say in the pooled result, whatever its numbers are.
pub proof fn excluded_changes_nothing(
  given: [Study],
  rest: [Study],
  scale: Scale,
  options: Options,
  analysis: Analysis,
  index: Size,
) {
  require pool(given, scale, options) returns first and identical(first, analysis)
  require index < analysis.excluded.size
  require leaves_out(given, analysis.excluded[index].position, rest)

  claim if pool(rest, scale, options) returns rerun { identical(rerun.pooled, analysis.pooled) }

  spec position = analysis.excluded[index].position
  usable_effects_around(given, position, scale, options)
  prove explains(given, analysis.excluded[index], scale, options)
  prove identical(usable_effects(rest, scale, options), usable_effects(given, scale, options))
}

// A study that's excluded, or has no subgroup, has no say in any comparison.
pub proof fn outsider_changes_no_comparison(
  given: [Study],
  rest: [Study],
  position: Size,
  scale: Scale,
  options: Options,
  first: Str,
  second: Str,
) {
  require leaves_out(given, position, rest)
  require given[position].subgroup is none
    or admit(given[position].evidence, scale, options) fails _

  claim if pool(given, scale, options) returns analysis
      and pool(rest, scale, options) returns rerun {
    identical(rerun.subgroups, analysis.subgroups)
      and identical(rerun.within_subgroups, analysis.within_subgroups)
      and identical(rerun.between_subgroups, analysis.between_subgroups)
      and identical(rerun.difference(first, second), analysis.difference(first, second))
  }

  usable_members_join(given[..position + 1], given[position + 1..], scale, options)
  usable_members_join(given[..position], given[position + 1..], scale, options)

  // This study adds nothing between the two halves.
  prove usable_members([given[position]], scale, options).is_empty()
  prove identical(usable_members(rest, scale, options), usable_members(given, scale, options))
}

spec fn leaves_out(given: [Study], position: Size, rest: [Study]) -> Bool {
  position < given.size and identical(rest, given[..position] + given[position + 1..])
}

// Splits the usable effects at a study, with that study and without it.
proof fn usable_effects_around(given: [Study], position: Size, scale: Scale, options: Options) {
  require position < given.size

  spec before = given[..position]
  spec after = given[position + 1..]
  spec own = usable_effects([given[position]], scale, options)
  claim identical(
    usable_effects(given, scale, options),
    usable_effects(before, scale, options) + own + usable_effects(after, scale, options),
  )
  claim identical(
    usable_effects(before + after, scale, options),
    usable_effects(before, scale, options) + usable_effects(after, scale, options),
  )

  // Each study converts by itself, so the list can be cut just after this one.
  usable_effects_join(given[..position + 1], after, scale, options)

  // The two sides are then joined without it.
  usable_effects_join(before, after, scale, options)
}

proof fn usable_effects_join(first: [Study], second: [Study], scale: Scale, options: Options) {
  claim identical(
    usable_effects(first + second, scale, options),
    usable_effects(first, scale, options) + usable_effects(second, scale, options),
  )
}

proof fn usable_members_join(first: [Study], second: [Study], scale: Scale, options: Options) {
  claim identical(
    usable_members(first + second, scale, options),
    usable_members(first, scale, options) + usable_members(second, scale, options),
  )
}
