// Combines separate studies' estimates of one effect. Start with `pool`.

pub module

import ./admission { admit }
import ./capping
import ./disagreement
import ./fits
import ./influence
import ./inverse_variance
import ./mantel_haenszel
import ./numerics/distributions
import ./options
import ./results
import ./scales
import ./screening { Screened, explains, gives, is_rising, screen, usable_effects, usable_members }
import ./studies
import ./subgroups { Member }

part proofs/cap, proofs/corrections, proofs/fallback, proofs/members, proofs/reruns

pub type Scale = scales.Scale

pub type Study = studies.Study
pub type Evidence = studies.Evidence
pub type Estimate = studies.Estimate
pub type Counts = studies.Counts
pub type Arm = studies.Arm
pub type Means = studies.Means
pub type Sample = studies.Sample
pub type Correlation = studies.Correlation
pub type Effect = studies.Effect
pub type Correction = studies.Correction
pub type Added = studies.Added
pub type Exclusion = studies.Exclusion

pub type Excluded = screening.Excluded

pub type Options = options.Options
pub type Model = options.Model
pub type Estimator = disagreement.Estimator
pub type ZeroCounts = studies.ZeroCounts
pub type Confidence = options.Confidence
pub type Cap = capping.Cap

pub type Fit = results.Fit
pub type PlannedError = results.PlannedError
pub type Interval = results.Interval
pub type Subgroup = subgroups.Subgroup
pub type Scatter = subgroups.Scatter
pub type Difference = subgroups.Difference
pub type Heterogeneity = disagreement.Heterogeneity
pub type QTest = disagreement.QTest
pub type Degrees = distributions.Degrees

// Every number is on the analysis's scale. Studies are listed in the order that they were given.
pub data Analysis {
  scale: Scale,
  pooled: Fit,
  weighted: List<Weighted>,
  excluded: List<Excluded>,
  // Those that have a weighted study, in order of appearance.
  subgroups: List<Subgroup>,
  // The spare count and the common variance. It's none under a fixed effect, or if that count is 0.
  within_subgroups: Scatter?,
  // The test of whether the subgroups differ, or none if there are fewer than two. Under random
  // effects its p-value is from the F distribution, and it's none if the spare count is 0.
  between_subgroups: QTest?,
}

// A study that counts toward the pooled effect.
pub data Weighted {
  // Its index in the list that was passed to `pool`.
  position: Size,
  name: Text,
  subgroup: Text?,
  effect: Effect,
  // Its share of the total weight after any cap, from 0 to 1.
  weight: F64,
  // The analysis repeated without this study, or none if it's the only one.
  without: Fit?,
  // Whether leaving it out changes whether the interval includes no effect.
  is_decisive: Bool,
}

// There were no studies, or all of them were excluded.
pub data NothingToPool { excluded: List<Excluded> }

pub NothingToPool is Shown {
  fn text(self) -> Text {
    first = @excluded.first() else return "there are no studies to pool"
    "every study was excluded, the first because {first.reason}"
  }
}

// Puts each study on `scale`, and pools those that can be. It fails only if none can.
// The model is fitted again without each study, so the time grows with the square of their count.
pub fn pool(given: [Study], scale: Scale, options: Options = Options {}) -> Analysis
    fails NothingToPool {
  claim terminates

  // Every study is either weighted or excluded, and only once.
  claim if succeeds { result.weighted.size + result.excluded.size == given.size }
  claim if succeeds {
    every position in 0..given.size {
      result.weighted.count(study => study.position == position)
          + result.excluded.count(study => study.position == position)
        == 1
    }
  }

  // Each has its own effect or its own reason, and one usable study is enough.
  claim if succeeds {
    (every study in result.weighted { gives(given, study.position, study.effect, scale, options) })
      and every study in result.excluded { explains(given, study, scale, options) }
  }

  claim every study in given {
    if admit(study.evidence, scale, options) succeeds { succeeds }
  }

  // A failure lists every study in its own place, with its own reason.
  claim if fails failure {
    failure.excluded.size == given.size and every position, study in failure.excluded {
      study.position == position and explains(given, study, scale, options)
    }
  }

  // The result keeps the scale, the labels and the order that it was given.
  claim if succeeds { result.scale == scale }
  claim if succeeds {
    every study in result.weighted {
      study.name == given[study.position].name and study.subgroup == given[study.position].subgroup
    }
  }

  claim if succeeds {
    is_rising(result.weighted.map(study => study.position))
      and is_rising(result.excluded.map(study => study.position))
  }

  // A study is weighted only on a scale that it's compatible with, and has a correction on record
  // exactly when it has a count of zero.
  claim if succeeds {
    every study in result.weighted {
      given[study.position].evidence.is_compatible(scale)
        and (study.effect.correction is not none) == given[study.position].evidence.has_zero_count()
    }
  }

  // Mantel and Haenszel's model weights only counts, and has them as they were given.
  claim if succeeds and options.model is :mantel_haenszel {
    every study in result.weighted {
      given[study.position].evidence is :counts(counts) and study.effect.counts == counts
    }
  }

  // The weighted effects depend on nothing but the usable studies. reruns.stet builds on this.
  claim if succeeds {
    identical(result.weighted.map(study => study.effect), usable_effects(given, scale, options))
  }

  claim if succeeds {
    every index, study in result.weighted {
      index == usable_effects(given[..study.position], scale, options).size
    }
  }

  claim fails == usable_effects(given, scale, options).is_empty()

  // Only the weighted studies are pooled, and each repeat leaves out just its own study.
  claim if succeeds {
    identical(result.pooled, fits.fit(result.weighted.map(study => study.effect), scale, options))
  }

  claim if succeeds {
    every index, study in result.weighted {
      identical(
        study.without,
        influence.fit_without(result.weighted.map(each => each.effect), index, scale, options),
      )
    }
  }

  claim if succeeds {
    every study in result.weighted {
      study.is_decisive
        == (influence.shows_effect(study.without) != influence.shows_effect(result.pooled))
    }
  }

  // Studies are capped only if one is above the cap. None is then left above it, unless an equal
  // share would be.
  claim if succeeds
      and fits.has_nothing_to_cap(result.weighted.map(study => study.effect), result.pooled) {
    result.pooled.capped_count == 0
  }

  claim if succeeds and result.pooled.capped_count > 0 {
    every study in result.weighted {
      capping.is_within(study.weight, options.cap, result.weighted.size)
    }
  }

  // With none capped, each study has its own share of the weight.
  claim if succeeds and options.model is not :mantel_haenszel and result.pooled.capped_count == 0 {
    every study in result.weighted {
      identical(
        study.weight,
        inverse_variance.share_of(
          study.effect,
          result.weighted.map(each => each.effect),
          result.pooled,
        ),
      )
    }
  }

  claim if succeeds and options.model is :mantel_haenszel {
    identical(
      result.weighted.map(study => study.weight),
      mantel_haenszel.shares(result.pooled, result.weighted.map(study => study.effect), scale),
    )
  }

  // The pooled effect is outside the estimates only for a ratio of that model, where a study has a
  // zero.
  claim if succeeds {
    fits.is_among(result.pooled.estimate, result.weighted.map(study => study.effect))
      or (options.model is :mantel_haenszel
        and scale is :log_odds_ratio | :log_risk_ratio
        and any study in result.weighted { given[study.position].evidence.has_zero_count() })
  }

  // Each subgroup is listed once, and is the same model fitted to just its own weighted studies.
  claim if succeeds {
    every study in result.weighted {
      if study.subgroup is some(name) { result.subgroups.count(group => group.name == name) == 1 }
    }
  }

  claim if succeeds {
    every group in result.subgroups {
      not effects_in_subgroup(result.weighted, group.name).is_empty()
        and identical(
          group.pooled,
          fits.fit(effects_in_subgroup(result.weighted, group.name), scale, options),
        )
    }
  }

  // The subgroups depend on nothing but the usable studies that have one.
  claim if succeeds {
    identical(
      result.subgroups,
      subgroups.fit_each(usable_members(given, scale, options), scale, options),
    )
  }

  claim if succeeds {
    identical(result.between_subgroups, subgroups.compare(result.subgroups, options.model))
  }

  claim if succeeds {
    identical(result.within_subgroups, subgroups.scatter_within(result.subgroups, options.model))
  }

  // Only a random model has a spare count, and it can't compare subgroups if that's 0.
  claim if succeeds {
    if result.within_subgroups is some(within) {
      not options.model.is_fixed() and within.spare_count == spare_count(result)
    } else {
      options.model.is_fixed() or spare_count(result) == 0
    }
  }

  claim if succeeds {
    (result.between_subgroups is not none)
      == (result.subgroups.size >= 2 and (options.model.is_fixed() or spare_count(result) > 0))
  }

  Screened { accepted, excluded } = screen(given, scale, options)
  if accepted.is_empty() { fail NothingToPool { excluded } }

  effects = accepted.map(study => study.effect)
  pooled = fits.fit(effects, scale, options)
  shares = fits.shares(pooled, effects, scale)
  weighted = List.filled_by(accepted.size, index => {
    position = accepted[index].position
    without = influence.fit_without(effects, index, scale, options)
    Weighted {
      position,
      name: given[position].name,
      subgroup: given[position].subgroup,
      effect: effects[index],
      weight: shares[index],
      without,
      is_decisive: influence.is_decisive(pooled, without),
    }
  })

  proof weighting_keeps_members(given, accepted, weighted)
  groups = subgroups.fit_each(weighted_members(weighted), scale, options)
  Analysis {
    scale,
    pooled,
    weighted,
    excluded,
    subgroups: groups,
    within_subgroups: subgroups.scatter_within(groups, options.model),
    between_subgroups: subgroups.compare(groups, options.model),
  }
}

// Returns the studies that each decide the conclusion.
pub fn Analysis.decisive(self) -> List<Weighted> {
  claim identical(result, @weighted.filter(study => study.is_decisive))

  @weighted.filter(study => study.is_decisive)
}

// Returns the first subgroup's effect less the second's, or none unless these name two different
// subgroups of this analysis. Under random effects it's also none if the spare count is 0. It isn't
// adjusted for how many pairs you compare.
pub fn Analysis.difference(self, first: Str, second: Str) -> Difference? {
  claim (result is not none)
    == (first != second
      and @subgroups.any(group => group.name == first)
      and @subgroups.any(group => group.name == second)
      and (@pooled.options.model.is_fixed() or @within_subgroups is not none))
  claim if result is some(found) {
    any a in @subgroups {
      any b in @subgroups {
        a.name == first
          and b.name == second
          and identical(found.estimate, a.pooled.estimate - b.pooled.estimate)
      }
    }
  }

  if first == second { return none }
  first_group = try @subgroups.first_where(group => group.name == first)
  second_group = try @subgroups.first_where(group => group.name == second)
  subgroups.difference(first_group.pooled, second_group.pooled, @within_subgroups, @pooled.options)
}

fn weighted_members(weighted: [Weighted]) -> List<Member> {
  claim every study in weighted {
    if study.subgroup is some(name) {
      any member in result { member.subgroup == name }
    }
  }

  claim every name: Text {
    identical(subgroups.effects_of(result, name), effects_in_subgroup(weighted, name))
  }

  claim result.size == weighted.count(study => study.subgroup is not none)

  weighted.filter_map(study => study.subgroup.map(subgroup => Member {
    subgroup,
    effect: study.effect,
  }))
}

// The claims are written in terms of these definitions, which the code doesn't use.

spec fn effects_in_subgroup(weighted: [Weighted], subgroup: Str) -> [Effect] {
  weighted.filter(study => study.subgroup == subgroup).map(study => study.effect)
}

spec fn spare_count(analysis: Analysis) -> Int {
  analysis.weighted.count(study => study.subgroup is not none) - analysis.subgroups.size
}
