// Combines separate studies' estimates of one effect. Start with `pool`.

pub module

import ./admission { admit }
import ./capping
import ./disagreement
import ./fits
import ./influence
import ./inverse_variance
import ./mantel_haenszel
import ./numerics/distributions
import ./options
import ./results
import ./scales
import ./screening { Screened, explains, gives, is_rising, screen, usable_effects, usable_members }
import ./studies
import ./subgroups { Member }

part promises, proofs/cap, proofs/corrections, proofs/fallback, proofs/members, proofs/reruns

pub type Scale = scales.Scale

pub type Study = studies.Study
pub type Evidence = studies.Evidence
pub type Estimate = studies.Estimate
pub type Counts = studies.Counts
pub type Arm = studies.Arm
pub type Means = studies.Means
pub type Sample = studies.Sample
pub type Correlation = studies.Correlation
pub type Effect = studies.Effect
pub type Correction = studies.Correction
pub type Added = studies.Added
pub type Exclusion = studies.Exclusion

pub type Excluded = screening.Excluded

pub type Options = options.Options
pub type Model = options.Model
pub type Estimator = disagreement.Estimator
pub type ZeroCounts = studies.ZeroCounts
pub type Confidence = options.Confidence
pub type Cap = capping.Cap

pub type Fit = results.Fit
pub type PlannedError = results.PlannedError
pub type Interval = results.Interval
pub type Subgroup = subgroups.Subgroup
pub type Scatter = subgroups.Scatter
pub type Difference = subgroups.Difference
pub type Heterogeneity = disagreement.Heterogeneity
pub type QTest = disagreement.QTest
pub type Degrees = distributions.Degrees

// Every number is on the analysis's scale. Studies are listed in the order that they were given.
pub data Analysis {
  scale: Scale,
  pooled: Fit,
  weighted: List<Weighted>,
  excluded: List<Excluded>,
  // Those that have a weighted study, in order of appearance.
  subgroups: List<Subgroup>,
  // The spare count and the common variance. It's none under a fixed effect, or if that count is 0.
  within_subgroups: Scatter?,
  // The test of whether the subgroups differ, or none if there are fewer than two. Under random
  // effects its p-value is from the F distribution, and it's none if the spare count is 0.
  between_subgroups: QTest?,
}

// A study that counts toward the pooled effect.
pub data Weighted {
  // Its index in the list that was passed to `pool`.
  position: Size,
  name: Text,
  subgroup: Text?,
  effect: Effect,
  // Its share of the total weight after any cap, from 0 to 1.
  weight: F64,
  // The analysis repeated without this study, or none if it's the only one.
  without: Fit?,
  // Whether leaving it out changes whether the interval includes no effect.
  is_decisive: Bool,
}

// There were no studies, or all of them were excluded.
pub data NothingToPool { excluded: List<Excluded> }

pub NothingToPool is Shown {
  fn text(self) -> Text {
    first = @excluded.first() else return "there are no studies to pool"
    "every study was excluded, the first because {first.reason}"
  }
}

// Puts each study on `scale`, and pools those that can be. It fails only if none can.
// The model is fitted again without each study, so the time grows with the square of their count.
pub fn pool(given: [Study], scale: Scale, options: Options = Options {}) -> Analysis
    fails NothingToPool {
  claim terminates
  claim fails == usable_effects(given, scale, options).is_empty()
  claim if fails failure { explains_every_study(failure, given, scale, options) }

  // promises.stet spells each of these out.
  claim if succeeds { lists_each_study_once(result, given) }
  claim if succeeds { keeps_what_was_given(result, given, scale, options) }
  claim if succeeds { converts_soundly(result, given, scale, options) }
  claim if succeeds { weights_the_usable_studies(result, given, scale, options) }
  claim if succeeds { pools_the_weighted_studies(result, given, scale, options) }
  claim if succeeds { shares_out_the_weight(result, scale, options) }
  claim if succeeds { respects_the_cap(result, options) }
  claim if succeeds { leaves_each_study_out(result, scale, options) }
  claim if succeeds { fits_each_subgroup(result, given, scale, options) }
  claim if succeeds { compares_the_subgroups(result, options.model) }

  Screened { accepted, excluded } = screen(given, scale, options)
  if accepted.is_empty() { fail NothingToPool { excluded } }

  effects = accepted.map(study => study.effect)
  pooled = fits.fit(effects, scale, options)
  shares = fits.shares(pooled, effects, scale)
  weighted = List.filled_by(accepted.size, index => {
    position = accepted[index].position
    without = influence.fit_without(effects, index, scale, options)
    Weighted {
      position,
      name: given[position].name,
      subgroup: given[position].subgroup,
      effect: effects[index],
      weight: shares[index],
      without,
      is_decisive: influence.is_decisive(pooled, without),
    }
  })

  proof weighting_keeps_members(given, accepted, weighted)
  groups = subgroups.fit_each(weighted_members(weighted), scale, options)
  Analysis {
    scale,
    pooled,
    weighted,
    excluded,
    subgroups: groups,
    within_subgroups: subgroups.scatter_within(groups, options.model),
    between_subgroups: subgroups.compare(groups, options.model),
  }
}

// Returns the studies that each decide the conclusion.
pub fn Analysis.decisive(self) -> List<Weighted> {
  claim identical(result, @weighted.filter(study => study.is_decisive))

  @weighted.filter(study => study.is_decisive)
}

// Returns the first subgroup's effect less the second's, or none unless these name two different
// subgroups of this analysis. Under random effects it's also none if the spare count is 0. It isn't
// adjusted for how many pairs you compare.
pub fn Analysis.difference(self, first: Str, second: Str) -> Difference? {
  claim (result is not none)
    == (first != second
      and @subgroups.any(group => group.name == first)
      and @subgroups.any(group => group.name == second)
      and (@pooled.options.model.is_fixed() or @within_subgroups is not none))
  claim if result is some(found) {
    any a in @subgroups {
      any b in @subgroups {
        a.name == first
          and b.name == second
          and identical(found.estimate, a.pooled.estimate - b.pooled.estimate)
      }
    }
  }

  if first == second { return none }
  first_group = try @subgroups.first_where(group => group.name == first)
  second_group = try @subgroups.first_where(group => group.name == second)
  subgroups.difference(first_group.pooled, second_group.pooled, @within_subgroups, @pooled.options)
}

fn weighted_members(weighted: [Weighted]) -> List<Member> {
  claim every study in weighted {
    if study.subgroup is some(name) {
      any member in result { member.subgroup == name }
    }
  }

  claim every name: Text {
    identical(subgroups.effects_of(result, name), effects_in_subgroup(weighted, name))
  }

  claim result.size == weighted.count(study => study.subgroup is not none)

  weighted.filter_map(study => study.subgroup.map(subgroup => Member {
    subgroup,
    effect: study.effect,
  }))
}
