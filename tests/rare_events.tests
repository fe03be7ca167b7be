// Worked examples of Mantel and Haenszel's model.
import pooling { Added, Analysis, Fit, Model, Options, Sample, Scale, Study, ZeroCounts, pool }
import ./helpers {
  bcg_trials, by_counts, decisive_names, heterogeneity, models_for_estimates, rounded,
  rounded_weights, trial, with_halves,
}

fn named(name: Str, treated: (Int, Int), control: (Int, Int)) -> Study {
  Study { ..trial(treated, control), name }
}

fn six_trials() -> List<Study> {
  [
    named("A", (6, 300), (0, 100)),
    named("B", (9, 600), (1, 200)),
    named("C", (4, 200), (1, 200)),
    named("D", (0, 150), (1, 150)),
    named("E", (7, 400), (0, 400)),
    named("F", (0, 100), (0, 100)),
  ]
}

fn three_trials() -> List<Study> {
  [named("G", (0, 100), (4, 300)), named("H", (0, 200), (5, 200)), named("J", (1, 100), (3, 100))]
}

fn is_ratio(pooled: Fit, ratio: F64, standard_error: F64) -> Bool {
  rounded(pooled.estimate.exp()) == ratio and rounded(pooled.standard_error) == standard_error
}

// Returns the ratio, and the ends of its interval.
fn ratios(pooled: Fit) -> List<F64> {
  [pooled.estimate, pooled.interval.low, pooled.interval.high].map(value => rounded(value.exp()))
}

fn reasons(analysis: Analysis) -> List<Text> {
  analysis.excluded.map(study => "{study.name} {study.reason.name}")
}

test "an uncorrected odds ratio is the same with proportional amounts and with halves" {
  analysis = pool(six_trials(), :log_odds_ratio, each(by_counts, with_halves))
  expect reasons(analysis) == ["F no_events"]
  expect is_ratio(analysis.pooled, 5.33839, 0.62349) and analysis.pooled.correction_fraction is none
  expect ratios(analysis.pooled) == [5.33839, 1.57288, 18.11869]
  expect rounded(analysis.pooled.p_value) == 0.00722
  expect rounded_weights(analysis) == [0.08127, 0.33496, 0.24954, 0.14461, 0.18962]
  expect decisive_names(analysis) == ["E"]
  expect analysis.weighted[4].without is some(rest) and ratios(rest) == [3.31381, 0.91954, 11.94217]
}

test "each study's own estimate, and their disagreement, follow the correction" {
  (options, logarithm, added, q) = each(
    (by_counts, 2.21738, Added { treated: 0.75, control: 0.25 }, 3.3487),
    (with_halves, 1.48983, Added { treated: 0.5, control: 0.5 }, 3.1485),
  )

  analysis = pool(six_trials(), :log_odds_ratio, options)
  expect rounded(analysis.weighted[0].effect.value) == logarithm
  expect analysis.weighted[0].effect.correction?.for_estimate == added
  expect rounded(heterogeneity(analysis).q_test.q) == q
}

test "the plain fixed effect pools the corrected estimates" {
  pooled = pool(six_trials(), :log_odds_ratio, Options { model: :fixed }).pooled
  expect ratios(pooled)[0] == 3.53798 and pooled.correction_fraction is none
}

test "trials with rare events are pooled as a risk ratio" {
  analysis = pool(six_trials(), :log_risk_ratio, by_counts)
  expect is_ratio(analysis.pooled, 5.28571, 0.62031) and rounded_weights(analysis)[0] == 0.08108
}

test "a risk difference weights every trial, even one with no events" {
  analysis = pool(six_trials(), :risk_difference, by_counts)
  expect analysis.weighted.size == 6 and rounded_weights(analysis)[5] == 0.07692
  expect analysis.pooled.estimate.round_to(7) == 0.0115385
  expect analysis.pooled.standard_error.round_to(7) == 0.003673
  expect decisive_names(analysis).is_empty()
}

test "studies without counts, and zeros with corrections off, each get their own reason" {
  others = [
    Study.estimate("published", :log_odds_ratio, 0.4, 0.2),
    Study.estimate("exact", :log_odds_ratio, 0.4, 0.0),
    Study.correlation("correlation", 0.5, 100),
  ]

  options = Options { ..by_counts, zero_counts: :exclude }
  analysis = pool(six_trials() + others, :log_odds_ratio, options)
  expect reasons(analysis) == [
    "A zero_count",
    "D zero_count",
    "E zero_count",
    "F no_events",
    "published needs_counts",
    "exact needs_counts",
    "correlation incompatible_scale",
  ]

  expect is_ratio(analysis.pooled, 3.44151, 0.77563)
}

test "on a scale that counts can't be put on, there's nothing to pool" {
  sample = Sample { mean: 1.0, standard_deviation: 1.0, size: each(1, 9) }
  (study, scale): (Study, Scale) = each(
    (Study.correlation("", 0.5, 100), :fisher_z),
    (Study.means("", "g", sample, sample), :mean_difference("g")),
  )

  _ = pool([study, trial((1, 9), (2, 9))], scale, by_counts) catch failure {
    expect failure.excluded.map(entry => entry.reason) == [:needs_counts, :incompatible_scale]
    expect "{failure}" == "every study was excluded, the first because this model needs counts"
    return
  }

  panic("a study without counts was pooled")
}

test "a result without a study settles for itself whether it's corrected" {
  analysis = pool(three_trials(), :log_odds_ratio, by_counts)
  expect ratios(analysis.pooled) == [0.09729, 0.0118, 0.80187]
  expect analysis.pooled.correction_fraction is none
  expect decisive_names(analysis) == ["H", "J"]

  rest = analysis.weighted[2].without else panic("two studies are left")
  expect rest.correction_fraction == 0.5 and is_ratio(rest, 0.08317, 1.43733)
  expect rest.fell_back_on_halves and not analysis.pooled.fell_back_on_halves
  expect rest == pool(three_trials()[..2], :log_odds_ratio, by_counts).pooled
}

test "with zeros, the pooled ratio can lie past every study's own" {
  analysis = pool(three_trials()[..2], :log_odds_ratio, by_counts)
  expect is_ratio(analysis.pooled, 0.08317, 1.43733)
    and rounded_weights(analysis) == [0.44557, 0.55443]
  expect analysis.weighted.map(study => rounded(study.effect.value.exp())) == [0.15579, 0.08864]
  expect is_ratio(pool(three_trials()[..2], :log_odds_ratio, with_halves).pooled, 0.08317, 1.43733)
}

test "a lone study with a zero gets all of its correction" {
  analysis = pool([trial((3, 3), (500, 1000))], :log_risk_ratio, by_counts)
  expect analysis.pooled.correction_fraction == 1.0 and is_ratio(analysis.pooled, 1.99801, 0.19161)

  own = analysis.weighted[0].effect
  expect rounded(own.value.exp()) == 1.99801 and rounded(own.standard_error) == 0.19161
}

test "each subgroup settles its own correction, and they're compared as fixed effects" {
  given = six_trials().map(study => {
    study.in_subgroup(if "AEF".contains(study.name) { "north" } else { "south" })
  })

  analysis = pool(given, :log_odds_ratio, by_counts)
  expect analysis.pooled == pool(six_trials(), :log_odds_ratio, by_counts).pooled

  [north, south] = analysis.subgroups else panic("there are two subgroups")
  expect north.pooled.correction_fraction == 0.5 and is_ratio(north.pooled, 16.93499, 1.42794)
  expect south.pooled.correction_fraction is none and is_ratio(south.pooled, 2.44613, 0.66778)
  expect north.pooled.fell_back_on_halves and not south.pooled.fell_back_on_halves

  between = analysis.between_subgroups else panic("two subgroups can be compared")
  expect rounded(between.q) == 1.50657 and rounded(between.p_value) == 0.21966

  difference = analysis.difference("north", "south") else panic("both are subgroups")
  expect rounded(difference.estimate) == 1.93487
  expect rounded(difference.standard_error) == 1.57637
  expect analysis.within_subgroups is none
}

test "the trials of the BCG vaccine are pooled on all three scales" {
  expect ratios(pool(bcg_trials(), :log_odds_ratio, by_counts).pooled) == [0.62287, 0.57477, 0.675]
  expect ratios(pool(bcg_trials(), :log_risk_ratio, by_counts).pooled)
    == [0.63527, 0.58813, 0.68618]

  difference = pool(bcg_trials(), :risk_difference, by_counts).pooled
  expect difference.estimate.round_to(7) == -0.0032882
  expect difference.standard_error.round_to(7) == 0.0002845
}

test "a trial that says almost nothing doesn't make 5 of 5 look certain" {
  given = [trial((5, 5), (700, 1000)), trial((0, 5), (1, 1000))]
  analysis = pool(given, :log_risk_ratio, each(by_counts, with_halves))
  expect is_ratio(analysis.pooled, 1.42653, 0.14382) and analysis.pooled.correction_fraction is none
  expect ratios(analysis.pooled) == [1.42653, 1.07612, 1.89105]
  expect rounded(analysis.pooled.p_value) == 0.01351 and analysis.pooled.adjusted_group_count == 1

  alone = analysis.weighted[1].without else panic("one study is left")
  expect rounded(alone.standard_error) == 0.12482 and alone.adjusted_group_count == 0
}

test "a fraction of a correction doesn't make 5 of 5 look certain" {
  pooled = pool(List.filled(2, trial((5, 5), (700, 1000))), :log_risk_ratio, by_counts).pooled
  expect is_ratio(pooled, 1.42827, 0.09419) and pooled.correction_fraction == 0.5
  expect pooled.adjusted_group_count == 2 and not pooled.fell_back_on_halves
}

fn ten_trials(last_events: Int) -> List<Study> {
  List.filled(9, trial((0, 100), (20, 1000))) + [trial((last_events, 100), (20, 1000))]
}

test "no event where twenty were expected shows an effect" {
  analysis = pool(ten_trials(0), :log_odds_ratio, by_counts)
  expect is_ratio(analysis.pooled, 0.02443, 1.41636) and analysis.pooled.correction_fraction == 0.1
  expect ratios(analysis.pooled) == [0.02443, 0.00152, 0.39219]
  expect rounded(analysis.pooled.p_value) == 0.00877 and analysis.pooled.fell_back_on_halves
  expect analysis.weighted.all(study => rounded(study.effect.value.exp()) == 0.04261)
  expect is_ratio(pool(ten_trials(0), :log_risk_ratio, by_counts).pooled, 0.02492, 1.41559)

  chosen = pool(ten_trials(0), :log_odds_ratio, with_halves).pooled
  expect is_ratio(chosen, 0.02443, 1.41636) and not chosen.fell_back_on_halves
}

test "among ten trials, the only one with a treated event isn't decisive" {
  analysis = pool(ten_trials(1), :log_odds_ratio, by_counts)
  expect ratios(analysis.pooled)[0] == 0.04905 and decisive_names(analysis).is_empty()

  rest = analysis.weighted[9].without else panic("nine studies are left")
  expect ratios(rest)[0] == 0.02713 and rest.fell_back_on_halves
}

test "a result doesn't fall back on halves that would turn it around" {
  given = List.filled(2, trial((0, 10), (1, 1000)))
  pooled = pool(given, :log_odds_ratio, by_counts).pooled
  expect ratios(pooled)[0] == 0.33079 and not pooled.fell_back_on_halves
  expect ratios(pool(given, :log_odds_ratio, with_halves).pooled)[0] == 19.49756
}

test "a result doesn't fall back on halves that give the same standard error" {
  given = List.filled(2, trial((0, 1000), (1, 100)))
  pooled = pool(given, :log_odds_ratio, by_counts).pooled
  expect is_ratio(pooled, 0.04304, 1.55098) and not pooled.fell_back_on_halves
  expect pool(given, :log_odds_ratio, with_halves).pooled.standard_error == pooled.standard_error
}

test "a lone study doesn't fall back on halves" {
  pooled = pool([trial((0, 100), (20, 1000))], :log_odds_ratio, by_counts).pooled
  expect is_ratio(pooled, 0.04261, 3.32548) and not pooled.fell_back_on_halves
}

test "a result falls back on halves even when both p-values are too small for a float" {
  given = [trial((1000, 1000), (10, 100)), trial((1000, 1000), (1000, 10_000))]
  pooled = pool(given, :log_risk_ratio, by_counts).pooled
  expect pooled.p_value == 0.0 and pooled.fell_back_on_halves and ratios(pooled)[0] == 9.97757
}

fn cured_and_mixed() -> List<Study> {
  [named("cured", (1000, 1000), (1000, 1000)), named("mixed", (10, 20), (18, 20))]
}

test "a trial in which everybody was cured counts toward a risk ratio" {
  analysis = pool(cured_and_mixed(), :log_risk_ratio, by_counts)
  expect rounded_weights(analysis) == [0.98621, 0.01379] and decisive_names(analysis) == ["mixed"]
  expect ratios(analysis.pooled) == [0.99214, 0.9858, 0.99852]
  expect analysis.pooled.correction_fraction is none and analysis.pooled.adjusted_group_count == 2

  own = analysis.weighted[0].effect
  expect own.value == 0.0 and rounded(own.standard_error) == 0.001 and own.correction is not none

  options = Options { ..by_counts, zero_counts: :exclude }
  expect reasons(pool(cured_and_mixed(), :log_risk_ratio, options)) == ["cured zero_count"]
}

test "a trial in which everybody was cured is left out of odds, and of risks by precision" {
  (scale, model): (Scale, Model) =
    each((:log_odds_ratio, each(Model.all)), (:log_risk_ratio, each(models_for_estimates)))

  options = Options { model, zero_counts: each(ZeroCounts.all) }
  expect reasons(pool(cured_and_mixed(), scale, options)) == ["cured only_events"]
}

test "trials in which everybody was cured give a risk ratio of 1" {
  first = trial((10, 10), (30, 30))
  alone = pool([first], :log_risk_ratio, by_counts).pooled
  expect is_ratio(alone, 1.0, 0.0697) and alone.correction_fraction == 1.0

  both = pool([first, trial((20, 20), (20, 20))], :log_risk_ratio, by_counts)
  expect is_ratio(both.pooled, 1.0, 0.04177) and both.pooled.correction_fraction == 0.5
  expect rounded_weights(both) == [0.42857, 0.57143]
  expect both.pooled.adjusted_group_count == 4 and not both.pooled.fell_back_on_halves
}

test "as risks, a lone small group with nothing but events can look certain" {
  (options, fraction): (Options, F64?) = each((Options {}, none), (by_counts, 1.0))
  pooled = pool([trial((1, 1), (100, 1000))], :log_risk_ratio, options).pooled
  expect is_ratio(pooled, 9.91098, 0.41907) and pooled.p_value.round_to(9) == 4.4e-8
  expect pooled.correction_fraction == fraction
  expect pooled.adjusted_group_count == 0 and not pooled.fell_back_on_halves
}

test "the whole, a result without a study and a subgroup each record their own adjustments" {
  given = [
    named("A", (30, 30), (60, 60)).in_subgroup("north"),
    named("B", (0, 50), (6, 400)).in_subgroup("south"),
    named("C", (0, 80), (9, 500)).in_subgroup("south"),
    named("D", (12, 40), (20, 40)).in_subgroup("north"),
  ]

  analysis = pool(given, :log_risk_ratio, Options { ..by_counts, cap: each(1.0, 0.3) })
  expect rounded_weights(analysis) == [0.69802, 0.01045, 0.01945, 0.27208]
  expect is_ratio(analysis.pooled, 0.81484, 0.09147) and decisive_names(analysis) == ["C", "D"]
  expect analysis.pooled.correction_fraction is none and analysis.pooled.adjusted_group_count == 2

  rest = analysis.weighted[3].without else panic("three studies are left")
  expect ratios(rest)[0] == 0.91349 and rest.correction_fraction == 1.0 / 3.0
  expect rest.adjusted_group_count == 2 and not rest.fell_back_on_halves

  [north, south] = analysis.subgroups else panic("there are two subgroups")
  expect ratios(north.pooled)[0] == 0.86667
  expect ratios(south.pooled)[0] == 0.22073 and south.pooled.correction_fraction == 0.5
  expect south.pooled.adjusted_group_count == 0 and south.pooled.fell_back_on_halves

  difference = analysis.difference("north", "south") else panic("both are subgroups")
  expect rounded(difference.estimate) == 1.36771 and rounded(difference.standard_error) == 1.43261
}
