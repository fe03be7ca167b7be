// Combines separate studies' estimates of one effect. Start with `pool`.

pub module

import ./admission { admit }
import ./capping
import ./disagreement
import ./fits
import ./influence
import ./inverse_variance
import ./mantel_haenszel
import ./numerics/distributions
import ./scales
import ./studies
import ./subgroups
import ./options
import ./results

part proofs/cap, proofs/corrections, proofs/fallback, proofs/reruns

pub type Scale = scales.Scale

pub type Study = studies.Study
pub type Evidence = studies.Evidence
pub type Estimate = studies.Estimate
pub type Counts = studies.Counts
pub type Arm = studies.Arm
pub type Means = studies.Means
pub type Sample = studies.Sample
pub type Correlation = studies.Correlation
pub type Effect = studies.Effect
pub type Correction = studies.Correction
pub type Added = studies.Added
pub type Exclusion = studies.Exclusion

pub type Options = options.Options
pub type Model = options.Model
pub type Estimator = disagreement.Estimator
pub type ZeroCounts = studies.ZeroCounts
pub type Confidence = options.Confidence
pub type Cap = capping.Cap

pub type Fit = results.Fit
pub type PlannedError = results.PlannedError
pub type Interval = results.Interval
pub type Subgroup = subgroups.Subgroup
pub type Scatter = subgroups.Scatter
pub type Difference = subgroups.Difference
pub type Heterogeneity = disagreement.Heterogeneity
pub type QTest = disagreement.QTest
pub type Degrees = distributions.Degrees

// Every number is on the analysis's scale. Studies are listed in the order that they were given.
pub data Analysis {
  scale: Scale,
  pooled: Fit,
  weighted: List<Weighted>,
  excluded: List<Excluded>,
  // Those that have a weighted study, in order of appearance.
  subgroups: List<Subgroup>,
  // The spare count and the common variance. It's none under a fixed effect, or if that count is 0.
  within_subgroups: Scatter?,
  // The test of whether the subgroups differ, or none if there are fewer than two. Under random
  // effects its p-value is from the F distribution, and it's none if the spare count is 0.
  between_subgroups: QTest?,
}

// A study that counts toward the pooled effect.
pub data Weighted {
  // Its index in the list that was passed to `pool`.
  position: Size,
  name: Text,
  subgroup: Text?,
  effect: Effect,
  // Its share of the total weight after any cap, from 0 to 1.
  weight: F64,
  // The analysis repeated without this study, or none if it's the only one.
  without: Fit?,
  // Whether leaving it out changes whether the interval includes no effect.
  is_decisive: Bool,
}

pub data Excluded { position: Size, name: Text, reason: Exclusion }

// There were no studies, or all of them were excluded.
pub data NothingToPool { excluded: List<Excluded> }

pub NothingToPool is Shown {
  fn text(self) -> Text {
    first = @excluded.first() else return "there are no studies to pool"
    "every study was excluded, the first because {first.reason}"
  }
}

// A study that will be weighted, once the model has been fitted.
type Accepted { position: Size, effect: Effect }

// Puts each study on `scale`, and pools those that can be. It fails only if none can.
// The model is fitted again without each study, so the time grows with the square of their count.
pub fn pool(given: [Study], scale: Scale, options: Options = Options {}) -> Analysis
    fails NothingToPool {
  claim terminates

  // Every study is either weighted or excluded, and only once.
  claim if succeeds { result.weighted.size + result.excluded.size == given.size }
  claim if succeeds {
    every position in 0..given.size {
      result.weighted.count(study => study.position == position)
          + result.excluded.count(study => study.position == position)
        == 1
    }
  }

  // Each has its own effect or its own reason, and one usable study is enough.
  claim if succeeds {
    (every study in result.weighted { gives(given, study.position, study.effect, scale, options) })
      and every study in result.excluded { explains(given, study, scale, options) }
  }

  claim every study in given {
    if admit(study.evidence, scale, options) succeeds { succeeds }
  }

  // A failure lists every study in its own place, with its own reason.
  claim if fails failure {
    failure.excluded.size == given.size and every position, study in failure.excluded {
      study.position == position and explains(given, study, scale, options)
    }
  }

  // The result keeps the scale, the labels and the order that it was given.
  claim if succeeds { result.scale == scale }
  claim if succeeds {
    every study in result.weighted {
      study.name == given[study.position].name and study.subgroup == given[study.position].subgroup
    }
  }

  claim if succeeds {
    is_rising(result.weighted.map(study => study.position))
      and is_rising(result.excluded.map(study => study.position))
  }

  // A study is weighted only on a scale that it's compatible with, and has a correction on record
  // exactly when it has a count of zero.
  claim if succeeds {
    every study in result.weighted {
      given[study.position].evidence.is_compatible(scale)
        and (study.effect.correction is not none) == given[study.position].evidence.has_zero_count()
    }
  }

  // Mantel and Haenszel's model weights only counts, and has them as they were given.
  claim if succeeds and options.model is :mantel_haenszel {
    every study in result.weighted {
      given[study.position].evidence is :counts(counts) and study.effect.counts == counts
    }
  }

  // The weighted effects depend on nothing but the usable studies. reruns.stet builds on this.
  claim if succeeds {
    identical(result.weighted.map(study => study.effect), usable(given, scale, options))
  }

  claim if succeeds {
    every index, study in result.weighted {
      index == usable(given[..study.position], scale, options).size
    }
  }

  claim fails == usable(given, scale, options).is_empty()

  // Only the weighted studies are pooled, and each repeat leaves out just its own study.
  claim if succeeds {
    identical(result.pooled, fits.fit(result.weighted.map(study => study.effect), scale, options))
  }

  claim if succeeds {
    every index, study in result.weighted {
      identical(
        study.without,
        influence.fit_without(result.weighted.map(each => each.effect), index, scale, options),
      )
    }
  }

  claim if succeeds {
    every study in result.weighted {
      study.is_decisive
        == (influence.shows_effect(study.without) != influence.shows_effect(result.pooled))
    }
  }

  // Studies are capped only if one is above the cap. None is then left above it, unless an equal
  // share would be.
  claim if succeeds
      and fits.has_nothing_to_cap(result.weighted.map(study => study.effect), result.pooled) {
    result.pooled.capped_count == 0
  }

  claim if succeeds and result.pooled.capped_count > 0 {
    every study in result.weighted {
      capping.is_within(study.weight, options.cap, result.weighted.size)
    }
  }

  // With none capped, each study has its own share of the weight.
  claim if succeeds and options.model is not :mantel_haenszel and result.pooled.capped_count == 0 {
    every study in result.weighted {
      identical(
        study.weight,
        inverse_variance.share_of(
          study.effect,
          result.weighted.map(each => each.effect),
          result.pooled,
        ),
      )
    }
  }

  claim if succeeds and options.model is :mantel_haenszel {
    identical(
      result.weighted.map(study => study.weight),
      mantel_haenszel.shares(result.pooled, result.weighted.map(study => study.effect), scale),
    )
  }

  // The pooled effect is outside the estimates only for a ratio of that model, where a study has a
  // zero.
  claim if succeeds {
    fits.is_among(result.pooled.estimate, result.weighted.map(study => study.effect))
      or (options.model is :mantel_haenszel
        and scale is :log_odds_ratio | :log_risk_ratio
        and any study in result.weighted { given[study.position].evidence.has_zero_count() })
  }

  // Each subgroup is listed once, and is the same model fitted to just its own weighted studies.
  claim if succeeds {
    every study in result.weighted {
      if study.subgroup is some(name) { result.subgroups.count(group => group.name == name) == 1 }
    }
  }

  claim if succeeds {
    every group in result.subgroups {
      not members_of(result.weighted, group.name).is_empty()
        and identical(
          group.pooled,
          fits.fit(members_of(result.weighted, group.name), scale, options),
        )
    }
  }

  // The subgroups depend on nothing but the usable studies that have one.
  claim if succeeds {
    identical(result.subgroups, subgroups.fit_each(labeled(given, scale, options), scale, options))
  }

  claim if succeeds {
    identical(result.between_subgroups, subgroups.compare(result.subgroups, options.model))
  }

  claim if succeeds {
    identical(result.within_subgroups, subgroups.scatter_within(result.subgroups, options.model))
  }

  // Only a random model has a spare count, and it can't compare subgroups if that's 0.
  claim if succeeds {
    if result.within_subgroups is some(within) {
      not options.model.is_fixed() and within.spare_count == spare_count(result)
    } else {
      options.model.is_fixed() or spare_count(result) == 0
    }
  }

  claim if succeeds {
    (result.between_subgroups is not none)
      == (result.subgroups.size >= 2 and (options.model.is_fixed() or spare_count(result) > 0))
  }

  (accepted, excluded) = screen(given, scale, options)
  if accepted.is_empty() { fail NothingToPool { excluded } }

  effects = accepted.map(study => study.effect)
  pooled = fits.fit(effects, scale, options)
  shares = fits.shares(pooled, effects, scale)
  weighted = List.filled_by(accepted.size, index => {
    position = accepted[index].position
    without = influence.fit_without(effects, index, scale, options)
    Weighted {
      position,
      name: given[position].name,
      subgroup: given[position].subgroup,
      effect: effects[index],
      weight: shares[index],
      without,
      is_decisive: influence.is_decisive(pooled, without),
    }
  })

  prove identical(
    weighted.map(study => (study.subgroup, study.effect)),
    with_labels(given, accepted),
  )
  groups = subgroups.fit_each(labeled_effects(weighted), scale, options)
  Analysis {
    scale,
    pooled,
    weighted,
    excluded,
    subgroups: groups,
    within_subgroups: subgroups.scatter_within(groups, options.model),
    between_subgroups: subgroups.compare(groups, options.model),
  }
}

// Returns the studies that each decide the conclusion.
pub fn Analysis.decisive(self) -> List<Weighted> {
  claim identical(result, @weighted.filter(study => study.is_decisive))

  @weighted.filter(study => study.is_decisive)
}

// Returns the first subgroup's effect less the second's, or none unless these name two different
// subgroups of this analysis. Under random effects it's also none if the spare count is 0. It isn't
// adjusted for how many pairs you compare.
pub fn Analysis.difference(self, first: Str, second: Str) -> Difference? {
  claim (result is not none)
    == (first != second
      and @subgroups.any(group => group.name == first)
      and @subgroups.any(group => group.name == second)
      and (@pooled.options.model.is_fixed() or @within_subgroups is not none))
  claim if result is some(found) {
    any a in @subgroups {
      any b in @subgroups {
        a.name == first
          and b.name == second
          and identical(found.estimate, a.pooled.estimate - b.pooled.estimate)
      }
    }
  }

  if first == second { return none }
  first_group = try @subgroups.first_where(group => group.name == first)
  second_group = try @subgroups.first_where(group => group.name == second)
  subgroups.difference(first_group.pooled, second_group.pooled, @within_subgroups, @pooled.options)
}

fn labeled_effects(weighted: [Weighted]) -> List<(Text, Effect)> {
  claim every study in weighted {
    if study.subgroup is some(name) {
      any member in result { member.0 == name }
    }
  }

  claim every name: Text {
    identical(subgroups.effects_of(result, name), members_of(weighted, name))
  }

  claim identical(result, only_labeled(weighted.map(study => (study.subgroup, study.effect))))
  claim result.size == weighted.count(study => study.subgroup is not none)

  weighted.filter_map(study => study.subgroup.map(name => (copy name, study.effect)))
}

fn screen(given: [Study], scale: Scale, options: Options) -> (List<Accepted>, List<Excluded>) {
  claim result.0.size + result.1.size == given.size
  claim every study in result.0 { gives(given, study.position, study.effect, scale, options) }

  claim every study in result.1 { explains(given, study, scale, options) }
  claim every position in 0..given.size { listings(result.0, result.1, position) == 1 }
  claim is_rising(result.0.map(study => study.position))
  claim is_rising(result.1.map(study => study.position))
  claim if result.0.is_empty() {
    every position, study in result.1 { study.position == position }
  }

  claim identical(result.0.map(study => study.effect), usable(given, scale, options))
  claim every index, study in result.0 {
    index == usable(given[..study.position], scale, options).size
  }

  claim identical(with_labels(given, result.0), usable_with_labels(given, scale, options))

  var accepted = List<Accepted>(), excluded = List<Excluded>()
  for position, study in given {
    invariant every each in accepted { each.position < position }
    invariant every each in excluded { each.position < position }
    invariant every earlier in 0..position { listings(accepted, excluded, earlier) == 1 }
    invariant identical(
      accepted.map(each => each.effect),
      usable(given[..position], scale, options),
    )

    invariant identical(
      with_labels(given, accepted),
      usable_with_labels(given[..position], scale, options),
    )

    effect = admit(study.evidence, scale, options) catch reason {
      excluded.push(Excluded { position, name: study.name, reason })
      continue
    }

    accepted.push(Accepted { position, effect })
  }

  (accepted, excluded)
}

// The claims are written in terms of these definitions, which the code doesn't use.

spec fn listings(accepted: [Accepted], excluded: [Excluded], position: Int) -> Int {
  accepted.count(study => study.position == position)
    + excluded.count(study => study.position == position)
}

spec fn is_rising(positions: [Size]) -> Bool {
  every index in 1..positions.size { positions[index - 1] < positions[index] }
}

// The effects of the studies that can be put on this scale, in order.
spec fn usable(given: [Study], scale: Scale, options: Options) -> [Effect] {
  last = given.last() else return []
  earlier = usable(given[..given.size - 1], scale, options)
  if admit(last.evidence, scale, options) returns effect { earlier + [effect] } else { earlier }
}

// The same effects, each with its study's subgroup.
spec fn usable_with_labels(given: [Study], scale: Scale, options: Options) -> [(Text?, Effect)] {
  claim result.size <= given.size

  last = given.last() else return []
  earlier = usable_with_labels(given[..given.size - 1], scale, options)
  if admit(last.evidence, scale, options) returns effect {
    earlier + [(last.subgroup, effect)]
  } else {
    earlier
  }
}

spec fn with_labels(given: [Study], accepted: [Accepted]) -> [(Text?, Effect)] {
  accepted.map(study => (given.get(study.position)?.subgroup, study.effect))
}

spec fn only_labeled(effects: [(Text?, Effect)]) -> [(Text, Effect)] {
  effects.filter_map(each => each.0.map(name => (copy name, each.1)))
}

// The subgroup and effect of each usable study that has a subgroup, in order.
spec fn labeled(given: [Study], scale: Scale, options: Options) -> [(Text, Effect)] {
  only_labeled(usable_with_labels(given, scale, options))
}

spec fn members_of(weighted: [Weighted], subgroup: Str) -> [Effect] {
  weighted.filter(study => study.subgroup == subgroup).map(study => study.effect)
}

spec fn spare_count(analysis: Analysis) -> Int {
  analysis.weighted.count(study => study.subgroup is not none) - analysis.subgroups.size
}

// Whether the study at this position converts to this effect.
spec fn gives(
  given: [Study],
  position: Size,
  effect: Effect,
  scale: Scale,
  options: Options,
) -> Bool {
  position < given.size
    and admit(given[position].evidence, scale, options) returns converted
    and identical(converted, effect)
}

// Whether the entry has the name of the study at its position, and the reason that it doesn't
// convert.
spec fn explains(given: [Study], entry: Excluded, scale: Scale, options: Options) -> Bool {
  entry.position < given.size
    and entry.name == given[entry.position].name
    and admit(given[entry.position].evidence, scale, options) fails reason
    and reason == entry.reason
}
