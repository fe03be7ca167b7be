# pooling
This package combines the results of labs, stores or trials that have each measured the same effect. You give it their estimates or their raw summaries, and it returns one pooled effect with a confidence interval. It also measures how much the studies disagree, gives a range for the next study, compares subgroups, and shows whether any single study decides the conclusion.

## Pooling some studies
In your Stet program's folder, run `stet add PATH/TO/pooling stats/pooling`. Then make a list of studies, and pass it to `pool` with the scale that you want the answer on. Here, four labs have each measured how much weight a treatment adds:

```stet
import stats/pooling { Sample, Scale, Study }

fn main() {
  grams: Scale = :mean_difference("g")
  treated = Sample { mean: 21.4, standard_deviation: 2.0, size: 30 }
  control = Sample { mean: 20.9, standard_deviation: 2.2, size: 30 }
  studies = [
    Study.estimate("Oslo", grams, 0.9, 0.3),
    Study.estimate("Lima", grams, 0.3, 0.4),
    Study.means("Pune", "g", treated, control),
    Study.estimate("Reno", :mean_difference("oz"), 0.03, 0.01),
  ]

  analysis = pooling.pool(studies, grams)
  interval = analysis.pooled.interval
  Console.print("{interval.low.to_fixed(2)} to {interval.high.to_fixed(2)} g")
  for study in analysis.decisive() { Console.print("{study.name} decides it") }
  for study in analysis.excluded { Console.print("{study.name} is out: {study.reason}") }
}
```

Save that as src/main.stet, and `stet run` prints:

```text
0.22 to 1.09 g
Oslo decides it
Reno is out: it can't be put on the scale of the analysis
```

The first line is the pooled effect's 95% interval, which shows an effect because it doesn't include 0. A study is *decisive* if leaving it out changes that, and without Oslo the interval would include 0. Reno is excluded because it measured in ounces. demo/main.stet is a longer program, with counts and subgroups.

## Choosing a model
To choose a model, call `pooling.pool(studies, scale, pooling.Options { model: :fixed })`.
- **Keep the default, `:random`,** if the true effect may differ from one study to the next. It estimates how much, and gives the mean of those effects.
- **Choose `:random_hartung_knapp`** if the effect may differ and you have few studies. It has the same weights, and a wider interval that's safer.
- **Choose `:fixed`** only if every study measures the same true effect. Disagreement doesn't widen its interval.
- **Choose `:mantel_haenszel`** if you have counts, and groups have few events or few non-events, above all if their sizes differ. It also assumes one true effect, so wherever this page says "a fixed effect", that includes this model.

**With counts, the default model can show an effect that isn't there.** Take 20 trials of 20 treated subjects against 200 controls, with no true effect. In simulations at a risk of 5% or 95%, the default showed one in over a third of runs, and on some scales in over half. Mantel and Haenszel's model showed one in about 5%. See [Rare events](#rare-events).

## How far to trust it
The bookkeeping is proved for every input. Each study is either weighted or excluded with a reason, incompatible scales are never pooled, a weighted study with a zero count has a correction on record, and a study is called decisive exactly when leaving it out changes whether the interval includes no effect. The arithmetic is only tested, against separately written formulas and published results. [What's proved](#whats-proved) and [What's only tested](#whats-only-tested) have the details.

Even a correct answer can mislead, so read the [limits](#limits) before you rely on one.

## Studies
A study can report an estimate, counts of events, two means or a correlation.

| Make one with | It can be pooled as |
|-|-|
| `Study.estimate(name, scale, value, standard_error)` | That same scale. Give a ratio as its logarithm. For a scale of your own, use `:other("its name")` |
| `Study.counts(name, treated, control)`, each an `Arm { events, total }` | `:log_odds_ratio`, `:log_risk_ratio` or `:risk_difference` |
| `Study.means(name, unit, treated, control)`, each a `Sample` | `:mean_difference(unit)` or `:standardized_mean_difference` (Hedges' g) |
| `Study.correlation(name, coefficient, pairs)` | `:fisher_z` |

`study.in_subgroup("north")` labels one. Effects are treated against control, and 0 means no effect on every scale. Units have to match letter for letter, and aren't converted. An estimate or a standard error over 1e50, or a standard error under 1e-50, is excluded, since the sums might not fit in a float.

On both scales for means, a study is excluded as `:no_variation` when each group's standard deviation is at most 1e-14 of the size of its own mean, since rounding can make that much of equal readings. **Larger rounding is missed,** and such a study can take all the weight. It can come from single precision, from the formula that subtracts sums of squares, or from a long sum: 1,000 readings of 0.1 can give 1.4e-15. So pass 0 for a group whose readings are all equal.

## Options
Pass them as in `pooling.pool(studies, scale, pooling.Options { model: :fixed })`. The default is listed first.

| Option | Values |
|-|-|
| `model` | `:random`, `:fixed`, `:random_hartung_knapp`, whose wider interval is safer with few studies, or `:mantel_haenszel`, for counts with few events or few non-events |
| `estimator` | `:reml`, `:der_simonian_laird` or `:paule_mandel`, for the variance between studies |
| `confidence` | 0.95, or any number between 0 and 1 |
| `zero_counts` | `:proportional` adds each group's proportion of the subjects to its counts, and never gives a study a smaller standard error than `:half`, which adds 0.5. `:exclude` leaves the study out |
| `cap` | 1, or any smaller number above 0. It's the largest share of the weight that one study may have |

To match programs that always add 0.5, choose `:half`. It differs from the default only for groups of unequal size, where it can reverse a study's direction. The default's cost is that a small group with a zero counts for very little. As odds, 0 of 10 against 500 of 1,000 has a logarithm of -6.9 with a standard error of 10, where halves give -3.0 and 1.4.

## Results
`pool` fails, with each study's reason, only if no study can be weighted. Its numbers are on the analysis's scale, and `scale.back_transform(value)` gives the ratio or the correlation.

| In the `Analysis` | What it holds |
|-|-|
| `pooled` | The `estimate`, `standard_error`, `interval` and `p_value` |
| `pooled.correction_fraction` | The fraction of each study's correction that a Mantel and Haenszel ratio used. It's none if that ratio wasn't corrected, and for every other result |
| `pooled.fell_back_on_halves` | Whether that ratio used its fraction of 0.5, in place of each study's recorded amounts. It's false if you chose `:half` |
| `pooled.adjusted_group_count` | How many groups with nothing but events had their non-events taken as 0.5, in the variance of a Mantel and Haenszel risk ratio |
| `pooled.capped_count` | How many studies had their weight cut by the `cap` |
| `pooled.heterogeneity` | Cochran's `q_test`, `i_squared` (from Q) and `tau_squared`. It's none for one study |
| `pooled.next_study()` | The range for the next study's true effect, or with `next_study(standard_error)`, for its estimate. Random effects need three studies. A fixed effect assumes that the true effect never varies |
| `weighted` | Each study's `effect`, with any `effect.counts` and `effect.correction`, its `weight`, the result `without` it, and `is_decisive` |
| `decisive()` | Just the decisive studies |
| `excluded` | Each other study, with its `reason` |
| `subgroups`, `between_subgroups`, `difference(a, b)` | Each subgroup's own result, the test of whether they differ, and one less another |
| `within_subgroups` | The `spare_count` and the `common_variance` that those comparisons use. It's none under a fixed effect, or if the spare count is 0 |

The model is fitted again without each study, so the time grows with the square of their count. With the defaults, 1,000 studies took 0.2 seconds, and 10,000 took 22.

## Limits
In these examples, ± gives a standard error.

### Intervals
- **Standard errors and standard deviations are taken as exact.** In simulations, ten labs that each compare three readings with three show a false effect in 28% of runs under `:fixed`, and in 9% under the default.
- **A 95% interval or range can cover less than that.** With three studies that vary much, the default interval covers the true mean about 85% of the time. With ten that vary little, the range for the next study covers its true effect about 87% of the time.

### Decisive studies
- **A study that reverses the conclusion isn't decisive.** Under `:fixed`, one study at 1 ± 0.01 and two at -1 ± 0.1 give 0.94 to 0.98. Without the first, they give -1.14 to -0.86. Neither interval includes no effect, so to find a reversal, read each study's `without`.
- **Two studies that agree can both be decisive under Hartung and Knapp's model.** One study keeps its own interval, which can be narrower than that of two. So two at 3 ± 1 include no effect together, though neither does alone.

### Zero counts
- **The default correction can give a smaller pooled standard error than halves.** As odds, 600 of 1,000 and 0 of 10, each against 500 of 1,000, give a logarithm of 0.40 ± 0.09. With `:half`, they give -1.02 ± 1.70.
- **As risks, a lone small group with nothing but events can look certain,** since a lone study keeps its own result. 1 of 1 against 100 of 1,000 has a p of 4e-8, though chance gives it one time in ten.

### Caps
- **A cap can hand weight to a study that knows almost nothing.** Under `:fixed`, three labs at 0.5 ± 0.1 and one at -20 ± 50 give 0.50 ± 0.06. With a cap of 0.3, the last gets a tenth of the weight, and they give -1.55 ± 5.00.
- **A cap can make studies decisive just by how many are left.** Of four labs at 0.5 ± 0.1 and one at 0.5 ± 50, none is decisive. With a cap of 0.3, the first four are, since three of them can't hold all the weight.
- **A cap doesn't mend an understated error.** That error still goes into the pooled one, so the interval can still be too narrow. If the error is honest, a cap [costs precision](#capping-a-studys-weight).

### Subgroups
- **One noisy subgroup can hide a difference between two others.** Under random effects, two steady subgroups of five that differ by 1 ± 0.06 differ by 1 ± 0.87 once you add a third with -3 ± 1 and 3 ± 1.
- **A small subgroup that varies much more than the rest is said to differ too often.** [Comparing subgroups](#comparing-subgroups) gives the rates.

## What's proved
The proofs say which studies and options go into each result. They don't say that its arithmetic is right, that its numbers are never NaN, or that `pool` never panics. Those are only tested.

A *result* here is one pooled effect, with its interval: `pooled`, a study's `without` or a subgroup's own. It isn't the whole `Analysis`.

**Which studies count**
- Every study is either weighted or excluded, exactly once, with its own name and in the order given. A weighted one keeps its own subgroup, and an excluded one has no say in the pooled result.
- The analysis has the scale that was asked for. A study is weighted only if it can be put on that scale, in that unit, and an estimate is used just as it was given.
- A study with a fault that `Exclusion` lists, such as more events than subjects or no variation beyond rounding, is never weighted. Having nothing but events isn't a fault in Mantel and Haenszel's risk ratios.
- The reason for excluding a study is true of it. One case is only tested: that counts, means or a correlation refused as `:out_of_range` really are.
- Mantel and Haenszel's model weights only counts, and keeps them as they were given. Any other study is excluded as `:needs_counts`, unless its scale is incompatible. Counts get the same effect or the same reason as under the other models, except in a risk ratio where everybody had the event. Such a trial is excluded as `:zero_count` under `:exclude`, and is otherwise weighted unless it's `:out_of_range`. That it never is out of range is only tested.
- That model excludes counts for having no ratio only if their top and bottom are both 0.
- `pool` fails exactly when no study is left to weight, and the failure gives each study its own reason. It never loops forever.

**Zero counts.** These rules are about what's recorded. That the recorded amounts are the ones that were added is only tested.
- A weighted study has a correction on record exactly when one of its groups has no events, or nothing but events. Under `:exclude`, no such study is weighted.
- A result has a `correction_fraction` exactly when it's a Mantel and Haenszel ratio whose counts all point one way. For k studies, it's 1/k.
- A Mantel and Haenszel ratio with no such fraction has exactly the same estimate, interval and weights under `:proportional` and `:half`, provided that both weight the same studies. That they do is only tested.
- `adjusted_group_count` is the number of groups with nothing but events in a Mantel and Haenszel risk ratio of two or more studies, and is 0 in every other result.
- Only a corrected ratio of two or more studies falls back on halves, and only under `:proportional`. It's then on the side of 1 that its counts point to, with a smaller standard error and no higher a p-value than it would have had. That's because each is checked before it falls back. That it falls back whenever it should, and then has the estimate, interval and weights of `:half`, is only tested.

**Weights and the pooled effect**
- Under `:fixed` and both random models, if no study is capped, each weight is the study's share of the total precision. Precision is 1 over the variance, which under the random models includes the reported variance between studies. Mantel and Haenszel's weights are only tested.
- The pooled effect is never below the smallest estimate or above the largest, except in a Mantel and Haenszel ratio where a weighted study has a zero count. That holds because it's clamped to them. That it's the right weighted mean is only tested.

**The cap**
- No study is capped under the default cap, under Mantel and Haenszel's model, or in a result where none is above the cap.
- A result that caps none is exactly what it would be with no cap, apart from its `options`. Even if `pooled` caps none, the other results may, so the decisive studies and the comparisons of subgroups can still change.
- If `pooled` caps any of its k studies, no weight is above the cap, or above 1/k if that's larger. That a study above the cap does get capped, the number capped and how the excess is shared are only tested.

**Leaving a study out**
- The result without a study is what `pool` gives for the other studies, and is none if that call fails.
- A study is marked decisive exactly when leaving it out changes whether the interval includes no effect. A lone study is decisive exactly when the pooled interval excludes no effect. `decisive()` lists all of those studies, and no others.

**Subgroups and the next study**
- Each subgroup that has a weighted study is listed once, and its result comes from just its own weighted studies, with the analysis's options.
- The spare count is the number of weighted studies that have a subgroup, less the number of subgroups, and is reported exactly when the model is random and the count isn't 0.
- A random model with a spare count of 0 has no test between subgroups, and no differences. Otherwise there's a test exactly when there are two or more subgroups, and `difference(a, b)` answers exactly when those name two different ones. Its estimate is a's less b's.
- Leaving out a study that's excluded, or that has no subgroup, changes no subgroup, test or difference, nor the spare count or the common variance.
- `next_study` is none exactly when a random model has fewer than three studies.

## What's only tested
The arithmetic is only tested: conversions, the sizes of corrections, the variance between studies, the pooled effect, intervals, p-values, the range for the next study, the common variance and the comparisons of subgroups. So are the order of the subgroups, and that `Study.estimate` and its like keep what they're given.
- tests/textbook.tests checks the numbers of an analysis against separately written formulas, for generated studies under `:fixed` and both random models, with every estimator, at confidences from 1% to 99.9%, with and without a cap. tests/counts.tests and studies.tests do the same for conversions, and work each corrected effect out again from its record.
- tests/rare_textbook.tests checks Mantel and Haenszel's exclusions, estimates, standard errors, weights and adjustments in the same way, on generated counts. It checks that model's disagreement, intervals, p-values and comparisons against `:fixed`. For counts up to the largest Int, tests/rare_rules.tests checks that its effect and standard error are finite, that its weights are above 0 and add up to 1, and that a lone study's result is its own. Seeded simulations test its bias and its false alarms. For two or more generated trials, it also checks that groups with nothing but events never give a p below 0.001 where chance would produce them one time in ten, and that no event in twenty expected always shows an effect.
- studies.tests checks that up to 100 equal readings, summarized by the plain formulas, are excluded for having no variation.
- capping.tests checks capped weights and their count against whole-number arithmetic. On generated studies from 1e-50 to 1e50, tests/cap_rules.tests checks that a cap never leaves a more precise study with less weight than a less precise one, and never makes a pooled effect's standard error smaller, apart from rounding.
- That the test and the difference of two subgroups give the same p-value, and that a difference's standard error is never below what the reported ones give, are tested on generated studies from 1e-50 to 1e50. A seeded simulation tests how often small subgroups that vary alike are wrongly said to differ.
- Critical values are tested at confidences from 1e-300 to the last float below 1. Counts and correlations are tested with up to 1e18 subjects, and Hedges' g in units from the smallest float to 1e301.
- Other tests compare with values worked out in high precision, and with the well-known results for the BCG vaccine trials.
- Generated studies, from 1e-52 to 1e52 and with invalid numbers, test that `pool` doesn't panic, and that the weights add up to 1 and give the pooled effect.
- That `:reml` finds the likelihood's highest peak is tested against a grid of variances. Its search rests on a bound that's argued in disagreement.stet and isn't proved, and it can't see a peak that's within 0.16% of a dip, in total variance.

## What's checked at run time
A confidence that isn't between 0 and 1 is a panic. So is a cap that isn't above 0 and at most 1, and a negative or NaN standard error for `next_study`. The searches for a variance and for a t or F probability check that they found an answer, and panic if they didn't. Mantel and Haenszel's model checks that each study has its counts, and a correction where one is needed. No input is known to cause that.

## Capping a study's weight
One lab that understates its error can take nearly all the weight. `Options { cap: 0.3 }` limits its say without leaving it out:
1. A study above the cap gets exactly the cap, and its excess goes to the uncapped studies in proportion to their weights. If that takes another above the cap, it's capped too. A study that's at the cap, apart from rounding, isn't capped.
2. The pooled effect is the mean by these weights. Its variance is the sum of each squared weight times that study's variance, which under random effects includes the variance between studies.
3. Each study's own `effect`, the `heterogeneity`, and Hartung and Knapp's factor are from before the cap.
4. Each result `without` a study, and each subgroup, is capped from its own studies, and has its own `capped_count`. Intervals, p-values, decisive studies, the range for the next study and comparisons of subgroups follow from the capped results.

**A cap costs precision if the heavy study's error is honest.** The uncapped weights give the smallest standard error, so a cap can only raise it. For six labs with standard errors of 0.02, 0.06, 0.12, 0.15, 0.2 and 0.2, under a fixed effect:

| Cap | The first lab's weight | Labs capped | Standard error |
|-|-:|-:|-:|
| 1 | 0.85 | 0 | 0.018 |
| 0.7 | 0.70 | 1 | 0.020 |
| 0.3 | 0.30 | 2 | 0.037 |

**A result with too few studies to meet the cap weights them equally,** since the weights have to add up to 1. For k studies, a cap below 1/k acts as 1/k, so under a cap of 0.3, a subgroup of two gives each study half. All but the least precise count as capped, and a lone study keeps its own result.

Mantel and Haenszel's model takes no notice of the cap.

## Rare events
Choose `Options { model: :mantel_haenszel }` when you have counts, and groups have few events or few non-events. The other models weight each study's corrected estimate, which then bends the answer. In 5,000 simulations of 30 trials, each of 600 treated subjects and 200 controls whose risk is 0.5%:

| | `:mantel_haenszel` | `:fixed` |
|-|-:|-:|
| A true odds ratio of 2 comes out as | 2.03 | 1.45 |
| Risk differences that show an effect when there's none | 3% | 25% |

**It assumes one true effect.** Disagreement is still measured, from the studies' own estimates, but it doesn't widen the interval.

It pools odds ratios, risk ratios and risk differences. A study that isn't given as counts is excluded with `:needs_counts`, unless it's on an incompatible scale. Counts are excluded as under the other models, so `zero_counts: :exclude` still leaves out a study with a zero. Each study's own `effect` is the same too.

The one exception is a trial in which everybody had the event. This model's risk ratios treat it like any other with a zero count. Odds exclude it as `:only_events`, and so do the other models' risk ratios, which it would pull too near 1.

Say that a of n treated subjects had the event and b didn't, c of m controls had it and d didn't, and N is n + m. A ratio is the sum of the studies' tops over the sum of their bottoms, from the uncorrected counts:

| Ratio | Top | Bottom | The variance of its logarithm |
|-|-|-|-|
| Odds | ad/N | bc/N | Robins, Breslow and Greenland's |
| Risks | am/N | cn/N | The sum of (a·n·d + c·m·b)/N², over the product of the two sums |

Where a study has a zero count, the pooled ratio may lie outside the studies' own estimates, since corrections have pulled those in.

**Five rules differ from other programs.** The whole, each result `without` a study and each subgroup settle them from their own studies.
- **A study's weight** in a ratio is the mean of its share of the tops and its share of the bottoms. Others show only the second, which can be 0.
- **When the counts all point one way,** so that ad is 0 in every study or bc is, either ratio is corrected. Each of the k studies gets 1/k of its recorded correction, and `correction_fraction` is 1/k. The estimate and weights use the amounts recorded for the estimate, and the standard error uses its own. A ratio that isn't corrected is the same under `:proportional` and `:half`.
- **A corrected ratio can fall back on halves,** since a small group can get so little of the default correction that its variance hides any effect. Under `:proportional`, a corrected ratio of two or more studies takes the result and weights that `:half` would give, if that ratio is on the side of 1 that the counts point to, and its standard error and p-value are both smaller. If ad and bc are both 0 in every study, there's no such side. `fell_back_on_halves` is then true, and the fraction, each study's own `effect` and the `heterogeneity` stay as they were.

  This doesn't help a lone study, which keeps its own result. As odds, 0 of 100 against 20 of 1,000 has a standard error of 3.3, where ten such trials fall back and have 1.4.
- **A group with nothing but events** has its b or d taken as 0.5 in a·n·d + c·m·b, in any risk ratio of two or more studies, corrected or not. Otherwise its risk would pass for one that's known exactly. No other number in the variance changes, nor do the estimate and weights, and `adjusted_group_count` counts those groups.

  This is cautious when most groups have nothing but events. For ten trials of 20 against 20, with a risk of 99% and no true effect, none of 5,000 simulations showed an effect, where a 95% interval allows 5%. So a real one is harder to find too.
- **A risk difference's variance** is the sum of each squared share of the weight times that study's own squared standard error. The difference is the mean of the studies' own, weighted by nm/N, and is never corrected.

## Comparing subgroups
Under a fixed effect, the test is chi-squared and a difference is normal, from the standard errors that the subgroups report.

Under both random models, a small subgroup shows little of how much its true effect varies, and a subgroup of one shows nothing. So comparisons follow this rule, which leaves each subgroup's own result alone:
1. The **spare count** is the number of weighted studies that have a subgroup, less the number of subgroups. If it's 0, chance can't be told from a real difference, so there's no test and no difference.
2. The **common variance** is the mean of the subgroups' own variances between studies, each weighted by its number of studies less one.
3. Where a subgroup's own variance is below the common one, the shortfall is divided by its number of studies, and added to the square of its standard error.
4. Q comes from those standard errors. Its p-value is that of Q over its degrees of freedom, in the F distribution with those degrees of freedom and the spare count.
5. A difference uses the same standard errors, and Student's t with the spare count. The common variance and the spare count come from all the subgroups, not only those two.

**A small subgroup that varies much more than the rest is still said to differ too often.** In simulations with no real difference and standard errors of 0.1, p should be under 0.05 in 5% of comparisons:

| Subgroups, and the spread of their true effects | This rule | Chi-squared |
|-|-:|-:|
| One study and five, all 0.3 | 5% | 35% |
| Five subgroups of three, all 0.3 | 3% | 31% |
| Three studies at 0.5, and ten at 0.1 | 13% | 18% |
| One study at 0.5, and ten at 0.1 | 52% | 67% |

To match programs that use the conventional chi-squared test, pool the subgroups' results as estimates under a fixed effect:

```stet
results = analysis.subgroups.map(group => {
  Study.estimate(group.name, analysis.scale, group.pooled.estimate, group.pooled.standard_error)
})

across = pooling.pool(results, analysis.scale, pooling.Options { model: :fixed })
conventional = across.pooled.heterogeneity?.q_test
```
