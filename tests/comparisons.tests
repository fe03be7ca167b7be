// How subgroups are compared under random effects, where a small one shows little of its variance.
import pooling { Analysis, Difference, Options, QTest, Study, pool }
import ./helpers { grams, in_grams, models_for_estimates, rounded, rounded_ends }

// Makes a study of each value, with a standard error of 0.1.
fn subgroup(name: Str, values: [F64]) -> List<Study> {
  values.map(value => Study.estimate(name, grams(), value, 0.1).in_subgroup(name))
}

fn one_and_five() -> List<Study> {
  subgroup("north", [0.8]) + subgroup("south", [-0.3, 0.0, 0.1, 0.2, 0.5])
}

fn east() -> List<Study> { subgroup("east", [0.4, 0.5, 0.6]) }

fn between(analysis: Analysis) -> QTest {
  analysis.between_subgroups else panic("the subgroups can be compared")
}

fn less_south(analysis: Analysis, name: Str) -> Difference {
  analysis.difference(name, "south") else panic("the subgroups can be compared")
}

test "the common variance weights each subgroup by its studies less one" {
  (given, spare_count, common_variance) = each(
    (one_and_five(), 4, 0.075),
    (one_and_five() + east(), 6, 0.05),
    (subgroup("north", [0.5, 0.5]) + subgroup("south", [0.1, 0.1]), 2, 0.0),
    (one_and_five()[1..] + [Study.estimate("unlabeled", grams(), 5.0, 0.1)], 4, 0.075),
  )

  within = pool(given, grams()).within_subgroups else panic("there's a study to spare")
  expect within.spare_count == spare_count and rounded(within.common_variance) == common_variance
}

test "there's no common variance under a fixed effect, or with no study to spare" {
  expect pool(one_and_five(), grams(), Options { model: :fixed }).within_subgroups is none
  lone = subgroup("north", [0.8]) + subgroup("south", [0.1])
  expect pool(lone, grams(), Options { model: each(models_for_estimates) }).within_subgroups is none
}

test "a subgroup of one is compared as if it varied like the rest" {
  analysis = pool(one_and_five(), grams())
  [north, south] = analysis.subgroups else panic("there are two subgroups")
  expect rounded(north.pooled.standard_error) == 0.1
  expect rounded(south.pooled.estimate) == 0.1 and rounded(south.pooled.standard_error) == 0.13038
  expect south.pooled.heterogeneity is some(own) and rounded(own.tau_squared) == 0.075

  QTest { q, degrees_of_freedom, p_value } = between(analysis)
  expect rounded(q) == 4.80392 and degrees_of_freedom == 1 and rounded(p_value) == 0.09351

  difference = less_south(analysis, "north")
  expect rounded(difference.estimate) == 0.7 and rounded(difference.standard_error) == 0.31937
  expect rounded_ends(difference.interval) == (-0.18673, 1.58673)
    and rounded(difference.p_value) == 0.09351
}

test "an unlabeled study and an excluded one change no comparison" {
  others = [
    Study.estimate("unlabeled", grams(), 5.0, 0.1),
    Study.estimate("excluded", grams(), 0.8, 0.0).in_subgroup("north"),
  ]

  analysis = pool(one_and_five() + others, grams())
  plain = pool(one_and_five(), grams())
  expect analysis.weighted.size == 7 and analysis.excluded.size == 1
  expect between(analysis) == between(plain)
  expect less_south(analysis, "north") == less_south(plain, "north")
}

test "a fixed effect compares the reported standard errors" {
  analysis = pool(one_and_five(), grams(), Options { model: :fixed })
  expect rounded(between(analysis).q) == 40.83333
  expect between(analysis).p_value.is_near(1.658e-10, 5e-14)
  expect rounded_ends(less_south(analysis, "north").interval) == (0.4853, 0.9147)
}

test "a third subgroup has a say in the difference of the other two" {
  analysis = pool(one_and_five() + east(), grams())
  QTest { q, degrees_of_freedom, p_value } = between(analysis)
  expect rounded(q) == 8.17578 and degrees_of_freedom == 2 and rounded(p_value) == 0.07583

  from_north = less_south(analysis, "north")
  expect rounded(from_north.standard_error) == 0.27749 and rounded(from_north.p_value) == 0.04513

  from_east = less_south(analysis, "east")
  expect rounded(from_east.estimate) == 0.4 and rounded(from_east.standard_error) == 0.19235
  expect rounded_ends(from_east.interval) == (-0.07067, 0.87067)
}

test "one noisy subgroup can hide a difference between two others" {
  steady =
    subgroup("north", [0.9, 1.0, 1.0, 1.0, 1.1]) + subgroup("south", [-0.1, 0.0, 0.0, 0.0, 0.1])
  plain = pool(steady, grams())
  clear = less_south(plain, "north")
  expect rounded(clear.estimate) == 1.0 and rounded(clear.standard_error) == 0.06325
  expect rounded(between(plain).q) == 250.0

  noisy = in_grams([(-3.0, 1.0), (3.0, 1.0)]).map(study => study.in_subgroup("east"))
  analysis = pool(steady + noisy, grams())
  within = analysis.within_subgroups else panic("there are studies to spare")
  expect within.spare_count == 9 and rounded(within.common_variance) == 1.88889

  hidden = less_south(analysis, "north")
  expect rounded(hidden.estimate) == 1.0 and rounded(hidden.standard_error) == 0.87152
  expect rounded(hidden.p_value) == 0.2808
  expect rounded(between(analysis).q) == 1.34376 and rounded(between(analysis).p_value) == 0.53461
}

test "subgroups that don't vary are still compared by F and t" {
  analysis = pool(subgroup("north", [0.5, 0.5]) + subgroup("south", [0.1, 0.1]), grams())
  expect rounded(between(analysis).q) == 16.0 and rounded(between(analysis).p_value) == 0.05719

  difference = less_south(analysis, "north")
  expect rounded(difference.estimate) == 0.4 and rounded(difference.standard_error) == 0.1
  expect rounded_ends(difference.interval) == (-0.03027, 0.83027)
}

test "with no study to spare, only a fixed effect compares subgroups" {
  given = subgroup("north", [0.8]) + subgroup("south", [0.1])
  analysis = pool(given, grams(), Options { model: each(:random, :random_hartung_knapp) })
  expect analysis.subgroups.map(group => group.name) == ["north", "south"]
  expect analysis.between_subgroups is none and analysis.difference("north", "south") is none
  expect rounded(between(pool(given, grams(), Options { model: :fixed })).q) == 24.5
}

test "a comparison adds the common variance's shortfall to Hartung and Knapp's standard errors" {
  north = in_grams([(0.9, 0.2), (0.7, 0.1)])
  south = in_grams([(-0.4, 0.3), (0.1, 0.05), (0.2, 0.05), (0.9, 0.3)])
  given =
    north.map(study => study.in_subgroup("north")) + south.map(study => study.in_subgroup("south"))
  options = Options {
    model: :random_hartung_knapp,
    estimator: :der_simonian_laird,
    confidence: 0.9,
  }

  analysis = pool(given, grams(), options)
  expect rounded(between(analysis).q) == 8.11854 and rounded(between(analysis).p_value) == 0.04643

  difference = less_south(analysis, "north")
  expect rounded(difference.estimate) == 0.57308 and rounded(difference.standard_error) == 0.20113
  expect rounded_ends(difference.interval) == (0.1443, 1.00185)
}

test "pooling the subgroups' results under a fixed effect gives the conventional test" {
  analysis = pool(one_and_five(), grams())
  results = analysis.subgroups.map(group => {
    Study.estimate(group.name, analysis.scale, group.pooled.estimate, group.pooled.standard_error)
  })

  across = pool(results, analysis.scale, Options { model: :fixed })
  conventional = across.pooled.heterogeneity?.q_test else panic("there are two subgroups")
  expect conventional.q.is_near(0.49 / 0.027, 1e-9) and conventional.degrees_of_freedom == 1
  expect rounded(conventional.p_value) == 0.00002
}
