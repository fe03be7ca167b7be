// Worked examples of the cap on one study's share of the weight.
import pooling { Analysis, Cap, Fit, Options, Study, pool }
import sim
import tasks
import ./helpers {
  bcg_trials, decisive_names, grams, heterogeneity, in_grams, models_for_estimates, rounded,
  rounded_ends, rounded_weights,
}

fn six_labs() -> List<Study> {
  [
    Study.estimate("A", grams(), 0.02, 0.02).in_subgroup("north"),
    Study.estimate("B", grams(), 0.3, 0.06).in_subgroup("south"),
    Study.estimate("C", grams(), 0.25, 0.12).in_subgroup("north"),
    Study.estimate("D", grams(), 0.4, 0.15).in_subgroup("south"),
    Study.estimate("E", grams(), 0.1, 0.2).in_subgroup("north"),
    Study.estimate("F", grams(), 0.35, 0.2).in_subgroup("south"),
  ]
}

fn under_cap(given: [Study], cap: Cap) -> Analysis {
  pool(given, grams(), Options { model: :fixed, cap })
}

// Returns how many studies were capped, the effect and its standard error.
fn outcome(pooled: Fit) -> (Int, F64, F64) {
  (pooled.capped_count, rounded(pooled.estimate), rounded(pooled.standard_error))
}

fn without(analysis: Analysis, index: Size) -> Fit {
  analysis.weighted[index].without else panic("there are other studies")
}

test "by default, one lab can have most of the weight" {
  analysis = pool(six_labs(), grams(), Options { model: :fixed })
  expect rounded_weights(analysis)[0] == 0.84986
  expect analysis.pooled.capped_count == 0 and rounded(analysis.pooled.estimate) == 0.0611
  expect decisive_names(analysis) == ["B"]
  expect rounded(heterogeneity(analysis).q_test.q) == 29.78369
}

test "a capped lab's excess goes to the others in proportion" {
  analysis = under_cap(six_labs(), 0.7)
  expect rounded_weights(analysis) == [0.7, 0.18868, 0.04717, 0.03019, 0.01698, 0.01698]
  expect outcome(analysis.pooled) == (1, 0.10211, 0.01999)
  expect analysis.decisive().is_empty()
  expect rounded(heterogeneity(analysis).q_test.q) == 29.78369

  rest = without(analysis, 0)
  expect rest.capped_count == 0 and rounded(rest.estimate) == 0.29371
}

test "one lab's excess can take another above the cap" {
  analysis = under_cap(six_labs(), 0.3)
  expect rounded_weights(analysis) == [0.3, 0.3, 0.16949, 0.10847, 0.06102, 0.06102]
  expect outcome(analysis.pooled) == (2, 0.20922, 0.03656)
  expect rounded_ends(analysis.pooled.interval) == (0.13757, 0.28087)
  expect outcome(without(analysis, 0)) == (1, 0.28814, 0.05757)
  expect rounded_weights(under_cap(six_labs()[1..], 0.3))[0] == 0.3
}

test "random effects can bring every lab under the cap" {
  analysis = pool(six_labs(), grams(), Options { cap: 0.3 })
  expect Fit { ..analysis.pooled, options: Options {} } == pool(six_labs(), grams()).pooled
  expect rounded_weights(analysis)[0] == 0.28237 and rounded(analysis.pooled.estimate) == 0.21213
}

test "under random effects, a cap leaves the variance between studies alone" {
  analysis = pool(six_labs(), grams(), Options { cap: 0.25 })
  expect outcome(analysis.pooled) == (2, 0.22075, 0.0734)
    and rounded_weights(analysis)[2] == 0.17071
  expect rounded(heterogeneity(analysis).tau_squared) == 0.01858
  expect analysis.pooled.next_study() is some(range) and rounded_ends(range) == (-0.20911, 0.65062)
}

test "Hartung and Knapp's factor comes from before the cap" {
  given = six_labs() + [Study.estimate("G", grams(), 1.2, 0.3)]
  pooled = pool(given, grams(), Options { model: :random_hartung_knapp, cap: 0.19 }).pooled
  expect outcome(pooled) == (2, 0.30234, 0.11618)
  expect rounded_ends(pooled.interval) == (0.01807, 0.58662) and rounded(pooled.p_value) == 0.04053
  expect outcome(pool(given, grams(), Options { cap: 0.19 }).pooled) == (2, 0.30234, 0.09903)
}

test "each subgroup is capped from its own studies, and compared by that result" {
  analysis = under_cap(six_labs(), 0.5)
  expect analysis.pooled.capped_count == 1 and rounded(analysis.pooled.estimate) == 0.15686
  expect analysis.subgroups.map(group => outcome(group.pooled))
    == [(1, 0.11515, 0.05241), (1, 0.341, 0.06708)]

  between = analysis.between_subgroups else panic("there are two subgroups")
  expect rounded(between.q) == 7.03866 and rounded(between.p_value) == 0.00798

  difference = analysis.difference("north", "south") else panic("both are subgroups")
  expect rounded(difference.estimate) == -0.22585
  expect rounded(difference.standard_error) == 0.08513
}

test "a study that's exactly at the cap isn't capped" {
  analysis = under_cap(in_grams([(1.0, 1.0), (2.0, 2.0), (3.0, 2.0), (4.0, 2.0), (5.0, 2.0)]), 0.5)
  expect analysis.weighted[0].weight == 0.5
  expect analysis.pooled.capped_count == 0 and analysis.pooled.estimate == 2.25
  expect outcome(without(analysis, 1)) == (1, 2.5, 0.76376)
}

test "a study at the cap isn't capped in any unit, whichever way its weight rounds" {
  error = F64(each(1..=100)) / 100.0
  given = in_grams([(1.0, error)] + List.filled(4, (2.0, 2.0 * error)))
  expect under_cap(given, 0.5).pooled.capped_count == 0
}

test "Mantel and Haenszel's model takes no notice of the cap" {
  plain = pool(bcg_trials(), :log_odds_ratio, Options { model: :mantel_haenszel })
  analysis = pool(bcg_trials(), :log_odds_ratio, Options { model: :mantel_haenszel, cap: 0.2 })
  expect analysis.pooled.capped_count == 0 and rounded(analysis.pooled.estimate.exp()) == 0.62287
  expect rounded_weights(analysis) == rounded_weights(plain)
    and rounded_weights(analysis).any(weight => weight > 0.2)
}

test "a cap that's out of range is refused, as a bad confidence is" {
  bad = each(0.0, -0.1, 1.5, F64.nan())
  expect Cap.of(bad) is none

  sim.allow_panics(2)
  expect tasks.isolated(() => Options { cap: bad }) fails _
  expect tasks.isolated(() => Options { confidence: bad }) fails _
}

test "a subgroup that's too small to meet the cap weights its studies equally" {
  north = under_cap(six_labs(), 0.3).subgroups[0].pooled
  expect outcome(north) == (2, 0.12333, 0.07803)
}

test "a lone study keeps all of the weight, and its own result" {
  options = Options { model: each(models_for_estimates), cap: 0.3 }
  expect rounded_weights(pool(six_labs()[..1], grams(), options)) == [1.0]

  pair = pool(six_labs()[..2], grams(), options)
  expect rounded_weights(pair) == [0.5, 0.5] and pair.pooled.capped_count == 1
  expect outcome(without(pair, 0)) == (0, 0.3, 0.06)
}

test "a cap can hand weight to a study that knows almost nothing" {
  given = in_grams(List.filled(3, (0.5, 0.1)) + [(-20.0, 50.0)])
  plain = under_cap(given, 1.0)
  expect outcome(plain.pooled) == (0, 0.49997, 0.05773) and plain.decisive().is_empty()

  capped = under_cap(given, 0.3)
  expect outcome(capped.pooled) == (3, -1.55, 5.00027) and rounded(capped.weighted[3].weight) == 0.1
  expect decisive_names(capped) == ["3"]
}

test "a cap can make studies decisive just by how many are left" {
  given = in_grams(List.filled(4, (0.5, 0.1)) + [(0.5, 50.0)])
  plain = under_cap(given, 1.0)
  expect outcome(plain.pooled) == (0, 0.5, 0.05) and plain.decisive().is_empty()

  capped = under_cap(given, 0.3)
  expect outcome(capped.pooled) == (0, 0.5, 0.05)
  expect decisive_names(capped) == ["0", "1", "2", "3"]
  expect outcome(without(capped, each(0..4))) == (3, 0.5, 5.00027)
}
