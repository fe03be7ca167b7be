// Pools each subgroup by itself, and compares them.
import ./disagreement { QTest }
import ./fits { Fit, Interval, Options }
import ./numerics/distributions { Distribution }
import ./studies { Effect }
import ./weighting { Centered }

// Under random effects, each subgroup has its own variance between studies.
pub data Subgroup { name: Text, pooled: Fit }

// One subgroup's pooled effect less another's.
pub data Difference { estimate: F64, standard_error: F64, interval: Interval, p_value: F64 }

// Takes each effect with its subgroup's name, and returns the subgroups in order of appearance.
pub fn fit_each(members: [(Text, Effect)], options: Options) -> List<Subgroup> {
  var groups = Map<Text, List<Effect>>()
  for (name, effect) in members { groups.get_or_insert(name, []).push(effect) }
  groups.map((name, effects) => Subgroup { name, pooled: fits.fit(effects, options) })
}

// Tests whether the subgroups' effects differ. Returns none if there are fewer than two.
pub fn compare(groups: [Subgroup]) -> QTest? {
  if groups.is_empty() { return none }
  effects = groups.map(group => Effect {
    value: group.pooled.estimate,
    standard_error: group.pooled.standard_error,
  })

  disagreement.q_test(Centered(effects))
}

// The two fits mustn't share a study, since their errors are taken to be independent.
pub fn difference(first: Fit, second: Fit) -> Difference {
  estimate = first.estimate - second.estimate
  standard_error = first.standard_error.hypot(second.standard_error)
  Difference {
    estimate,
    standard_error,
    interval: fits.interval_around(estimate, standard_error, :normal, first.options.confidence),
    p_value: Distribution.normal.two_sided_p(estimate / standard_error),
  }
}
