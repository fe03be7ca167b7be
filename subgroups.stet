// Pools each subgroup by itself, and compares them.
import ./disagreement { QTest }
import ./fits
import ./numerics/distributions { Degrees, Distribution, f_p }
import ./options { Model, Options }
import ./results { Fit, Interval }
import ./scales { Scale }
import ./studies { Effect }
import ./weighting { Centered }

// The effect of a study that has a subgroup.
pub data Member { subgroup: Text, effect: Effect }

// Under random effects, each subgroup has its own variance between studies.
pub data Subgroup { name: Text, pooled: Fit }

// How much the true effect varies within subgroups, judged from all of them together.
pub data Scatter {
  // The number of weighted studies that have a subgroup, less the number of subgroups.
  spare_count: Degrees,
  // The mean of the subgroups' own variances, each weighted by its number of studies less one.
  common_variance: F64,
}

// One subgroup's pooled effect less another's.
pub data Difference { estimate: F64, standard_error: F64, interval: Interval, p_value: F64 }

// Returns the subgroups in order of appearance.
pub fn fit_each(members: [Member], scale: Scale, options: Options) -> List<Subgroup> {
  claim every member in members { result.count(group => group.name == member.subgroup) == 1 }
  claim every group in result {
    not effects_of(members, group.name).is_empty()
      and identical(group.pooled, fits.fit(effects_of(members, group.name), scale, options))
  }

  claim result.sum(group => group.pooled.study_count) == members.size
  claim result.size <= members.size

  groups = members.group_by(member => member.subgroup)
  proof sum_by_groups(members, member => member.subgroup, groups, _ => 1)
  groups.map((name, group) => Subgroup {
    name,
    pooled: fits.fit(group.map(member => member.effect), scale, options),
  })
}

// Returns none under a fixed effect, where nothing varies, or if no subgroup has a second study.
pub fn scatter_within(groups: [Subgroup], model: Model) -> Scatter? {
  spec spare = groups.sum(group => group.pooled.study_count) - groups.size
  claim (result is none) == (model.is_fixed() or spare <= 0)
  claim if result is some(scatter) { scatter.spare_count == spare }

  if model.is_fixed() { return none }
  spare_count = try Degrees.of(groups.sum(group => group.pooled.study_count - 1))
  total = groups.sum(group => F64(group.pooled.study_count - 1) * own_variance(group.pooled))
  Scatter { spare_count, common_variance: total / F64(spare_count) }
}

fn own_variance(pooled: Fit) -> F64 { pooled.heterogeneity?.tau_squared else 0.0 }

// Tests whether the subgroups' effects differ. Returns none if there are fewer than two, or if a
// random model has no study to spare, since chance can't then be told from a real difference.
pub fn compare(groups: [Subgroup], model: Model) -> QTest? {
  claim (result is none)
    == (groups.size < 2 or (not model.is_fixed() and scatter_within(groups, model) is none))
  claim if result is some(between) { between.degrees_of_freedom == groups.size - 1 }

  if groups.is_empty() { return none }
  if model.is_fixed() { return q_test(groups, 0.0) }

  scatter = try scatter_within(groups, model)
  QTest { q, degrees_of_freedom, .. } = try q_test(groups, scatter.common_variance)
  p_value = f_p(q / F64(degrees_of_freedom), degrees_of_freedom, scatter.spare_count)
  QTest { q, degrees_of_freedom, p_value }
}

fn q_test(groups: [Subgroup], common_variance: F64) -> QTest? {
  effects = groups.map(group => Effect {
    value: group.pooled.estimate,
    standard_error: group.pooled.standard_error.hypot(allowance(group.pooled, common_variance)),
  })

  disagreement.q_test(Centered(effects))
}

// The two fits mustn't share a study, since their errors are taken to be independent. The scatter
// is that of all the analysis's subgroups, and a random model has no difference without one.
pub fn difference(first: Fit, second: Fit, scatter: Scatter?, options: Options) -> Difference? {
  (common_variance, shape) = if options.model.is_fixed() {
    (0.0, Distribution.normal)
  } else {
    within = try scatter
    (within.common_variance, Distribution.student(within.spare_count))
  }

  // The allowances go in last, so that rounding can't leave less than the reported errors give.
  reported = first.standard_error.hypot(second.standard_error)
  added = allowance(first, common_variance).hypot(allowance(second, common_variance))
  standard_error = reported.hypot(added)
  estimate = first.estimate - second.estimate
  Difference {
    estimate,
    standard_error,
    interval: results.interval_around(estimate, standard_error, shape, options.confidence),
    p_value: shape.two_sided_p(estimate / standard_error),
  }
}

// Returns the error that a subgroup's own standard error leaves out, if its true effects really
// vary by the common variance. One that varies more than that is taken at its word.
fn allowance(pooled: Fit, common_variance: F64) -> F64 {
  shortfall = max(common_variance - own_variance(pooled), 0.0)
  (shortfall / F64(pooled.study_count)).sqrt()
}

// The claims are written in terms of this definition, which the code doesn't use.

pub spec fn effects_of(members: [Member], name: Str) -> [Effect] {
  members.filter(member => member.subgroup == name).map(member => member.effect)
}
