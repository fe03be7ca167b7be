// What `pool` claims of its answer. The code doesn't use these definitions.
part of pooling

// A failure lists every study in its own place, with its own reason.
spec fn explains_every_study(
  failure: NothingToPool,
  given: [Study],
  scale: Scale,
  options: Options,
) -> Bool {
  failure.excluded.size == given.size and every position, study in failure.excluded {
    study.position == position and explains(given, study, scale, options)
  }
}

// Every study is either weighted or excluded, only once, and in the order that it was given.
spec fn lists_each_study_once(analysis: Analysis, given: [Study]) -> Bool {
  Analysis { weighted, excluded, .. } = analysis
  weighted.size + excluded.size == given.size
    and is_rising(weighted.map(study => study.position))
    and is_rising(excluded.map(study => study.position))
    and every position in 0..given.size {
      weighted.count(study => study.position == position)
          + excluded.count(study => study.position == position)
        == 1
    }
}

// The scale is the one that was asked for. Each study has its own labels and effect, or its own
// name and reason.
spec fn keeps_what_was_given(
  analysis: Analysis,
  given: [Study],
  scale: Scale,
  options: Options,
) -> Bool {
  analysis.scale == scale
    and (every study in analysis.excluded { explains(given, study, scale, options) })
    and every study in analysis.weighted {
      gives(given, study.position, study.effect, scale, options)
        and study.name == given[study.position].name
        and study.subgroup == given[study.position].subgroup
    }
}

// A study is weighted only on a scale that it's compatible with, and has a correction on record
// exactly when it has a count of zero. Mantel and Haenszel's model weights only counts, and has
// them as they were given.
spec fn converts_soundly(
  analysis: Analysis,
  given: [Study],
  scale: Scale,
  options: Options,
) -> Bool {
  every study in analysis.weighted {
    evidence = given[study.position].evidence
    evidence.is_compatible(scale)
      and (study.effect.correction is not none) == evidence.has_zero_count()
      and (options.model is not :mantel_haenszel
        or (evidence is :counts(counts) and study.effect.counts == counts))
  }
}

// The weighted effects depend on nothing but the usable studies. proofs/reruns.stet builds on this.
spec fn weights_the_usable_studies(
  analysis: Analysis,
  given: [Study],
  scale: Scale,
  options: Options,
) -> Bool {
  identical(weighted_effects(analysis), usable_effects(given, scale, options))
    and every index, study in analysis.weighted {
      index == usable_effects(given[..study.position], scale, options).size
    }
}

// Only the weighted studies are pooled. The pooled effect is outside their estimates only for a
// Mantel and Haenszel ratio, where a study has a zero.
spec fn pools_the_weighted_studies(
  analysis: Analysis,
  given: [Study],
  scale: Scale,
  options: Options,
) -> Bool {
  may_lie_outside = options.model is :mantel_haenszel
    and scale is :log_odds_ratio | :log_risk_ratio
    and any study in analysis.weighted { given[study.position].evidence.has_zero_count() }
  identical(analysis.pooled, fits.fit(weighted_effects(analysis), scale, options))
    and (fits.is_among(analysis.pooled.estimate, weighted_effects(analysis)) or may_lie_outside)
}

// Unless a study is capped, each has the share of the weight that its model gives it.
spec fn shares_out_the_weight(analysis: Analysis, scale: Scale, options: Options) -> Bool {
  Analysis { pooled, weighted, .. } = analysis
  effects = weighted_effects(analysis)
  if options.model is :mantel_haenszel {
    identical(weighted.map(study => study.weight), mantel_haenszel.shares(pooled, effects, scale))
  } else {
    pooled.capped_count > 0 or every study in weighted {
      identical(study.weight, inverse_variance.share_of(study.effect, effects, pooled))
    }
  }
}

// Studies are capped only if one is above the cap. None is then left above it, unless an equal
// share would be.
spec fn respects_the_cap(analysis: Analysis, options: Options) -> Bool {
  Analysis { pooled, weighted, .. } = analysis
  if pooled.capped_count == 0 { return true }
  not fits.has_nothing_to_cap(weighted_effects(analysis), pooled)
    and every study in weighted { capping.is_within(study.weight, options.cap, weighted.size) }
}

// Each repeat leaves out just its own study, which is decisive if that changes the conclusion.
spec fn leaves_each_study_out(analysis: Analysis, scale: Scale, options: Options) -> Bool {
  every index, study in analysis.weighted {
    identical(
      study.without,
      influence.fit_without(weighted_effects(analysis), index, scale, options),
    )
      and study.is_decisive
        == (influence.shows_effect(study.without) != influence.shows_effect(analysis.pooled))
  }
}

// The subgroups depend on nothing but the usable studies that have one. Each is listed once, and is
// the same model fitted to just its own weighted studies.
spec fn fits_each_subgroup(
  analysis: Analysis,
  given: [Study],
  scale: Scale,
  options: Options,
) -> Bool {
  groups = analysis.subgroups
  identical(groups, subgroups.fit_each(usable_members(given, scale, options), scale, options))
    and (every study in analysis.weighted {
      if study.subgroup is some(name) { groups.count(group => group.name == name) == 1 }
    })
    and every group in groups {
      effects = effects_in_subgroup(analysis.weighted, group.name)
      not effects.is_empty() and identical(group.pooled, fits.fit(effects, scale, options))
    }
}

// The comparisons come from the subgroups alone. Only a random model has a spare count, and it
// can't compare subgroups if that's 0.
spec fn compares_the_subgroups(analysis: Analysis, model: Model) -> Bool {
  Analysis { weighted, subgroups: groups, within_subgroups, between_subgroups, .. } = analysis
  spare_count = weighted.count(study => study.subgroup is not none) - groups.size
  identical(between_subgroups, subgroups.compare(groups, model))
    and identical(within_subgroups, subgroups.scatter_within(groups, model))
    and (between_subgroups is not none)
      == (groups.size >= 2 and (model.is_fixed() or spare_count > 0))
    and if within_subgroups is some(within) {
      not model.is_fixed() and within.spare_count == spare_count
    } else {
      model.is_fixed() or spare_count == 0
    }
}

spec fn weighted_effects(analysis: Analysis) -> [Effect] {
  analysis.weighted.map(study => study.effect)
}

spec fn effects_in_subgroup(weighted: [Weighted], subgroup: Str) -> [Effect] {
  weighted.filter(study => study.subgroup == subgroup).map(study => study.effect)
}
