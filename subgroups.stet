// Pools each subgroup by itself, and compares them.
import ./disagreement { QTest }
import ./fits { Fit, Interval, Model, Options }
import ./numerics/distributions { Degrees, Distribution }
import ./studies { Effect }
import ./weighting { Centered }

// Under random effects, each subgroup has its own variance between studies.
pub data Subgroup { name: Text, pooled: Fit }

// How much the true effect varies within subgroups, judged from all of them together.
pub data Scatter {
  // The number of weighted studies that have a subgroup, less the number of subgroups.
  spare_count: Degrees,
  // The mean of the subgroups' own variances, each weighted by its number of studies less one.
  common_variance: F64,
}

// One subgroup's pooled effect less another's.
pub data Difference { estimate: F64, standard_error: F64, interval: Interval, p_value: F64 }

// Takes each effect with its subgroup's name, and returns the subgroups in order of appearance.
pub fn fit_each(members: [(Text, Effect)], options: Options) -> List<Subgroup> {
  claim every member in members { result.count(group => group.name == member.0) == 1 }
  claim every group in result {
    not effects_of(members, group.name).is_empty()
      and identical(group.pooled, fits.fit(effects_of(members, group.name), options))
  }

  groups = members.group_by(member => member.0)
  groups.map((name, group) => Subgroup {
    name,
    pooled: fits.fit(group.map(member => member.1), options),
  })
}

// Returns none under a fixed effect, where nothing varies, or if no subgroup has a second study.
pub fn scatter_within(groups: [Subgroup], model: Model) -> Scatter? {
  if model is :fixed { return none }
  spare_count = try Degrees.of(groups.sum(group => group.pooled.study_count - 1))
  total = groups.sum(group => F64(group.pooled.study_count - 1) * own_variance(group.pooled))
  Scatter { spare_count, common_variance: total / F64(spare_count) }
}

fn own_variance(pooled: Fit) -> F64 { pooled.heterogeneity?.tau_squared else 0.0 }

// Tests whether the subgroups' effects differ. Returns none if there are fewer than two.
pub fn compare(groups: [Subgroup]) -> QTest? {
  claim (result is none) == (groups.size < 2)
  claim if result is some(between) { between.degrees_of_freedom == groups.size - 1 }

  if groups.is_empty() { return none }
  effects = groups.map(group => Effect {
    value: group.pooled.estimate,
    standard_error: group.pooled.standard_error,
  })

  disagreement.q_test(Centered(effects))
}

// The two fits mustn't share a study, since their errors are taken to be independent.
pub fn difference(first: Fit, second: Fit) -> Difference {
  estimate = first.estimate - second.estimate
  standard_error = first.standard_error.hypot(second.standard_error)
  Difference {
    estimate,
    standard_error,
    interval: fits.interval_around(estimate, standard_error, :normal, first.options.confidence),
    p_value: Distribution.normal.two_sided_p(estimate / standard_error),
  }
}

// The claims are written in terms of this definition, which the code doesn't use.

pub spec fn effects_of(members: [(Text, Effect)], name: Str) -> [Effect] {
  members.filter(member => member.0 == name).map(member => member.1)
}
