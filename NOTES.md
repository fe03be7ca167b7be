# Notes

## Open questions
- Should a lone small group with nothing but events get a wider interval? As risks, 1 of 1 against 100 of 1,000 has a p of 4e-8, though it happens by chance one time in ten. It's left so, since a lone study has to keep its own result (rule 12).

## Rules that must always hold
1. Every study that I pass is either weighted or excluded with a reason. None is lost, and none is counted twice.
2. Studies on incompatible scales, or in different units, are never pooled.
3. If my counts were corrected for a zero, the result says so, and by how much. That goes for every adjustment for a zero count, whether to a study or to a pooled result. Counts without a zero are never changed.
4. A study is called decisive exactly when leaving it out changes whether the interval includes no effect.
5. The result without a study is the one that I'd get by running the analysis again without it.
6. Bad numbers in one study never spoil the rest: the pooled effect is a finite number between the smallest and largest estimates, and the weights add up to 1. The one exception is a Mantel and Haenszel ratio of studies of which one has a zero count. That may lie outside their own estimates, and isn't moved.
7. With exactly two subgroups, the test and their difference give the same p-value, apart from rounding.
8. A difference's standard error is never below what the two subgroups' reported standard errors would give.
9. Excluded studies, and studies with no subgroup, have no say in any comparison.
10. A Mantel and Haenszel ratio that isn't reported as corrected has the same estimate, interval and weights whichever of the two corrections I choose.
11. Under Mantel and Haenszel's model, for any counts that are accepted, the pooled effect and its standard error are finite, and every weight is above 0.
12. Under that model, a lone study's result is its own estimate and standard error, apart from rounding.
13. A result in which no study is above the cap is exactly what it would be with no cap.
14. A cap never leaves a more precise study with less weight than a less precise one.
15. A cap never makes a pooled effect's standard error smaller, apart from rounding.
16. Falling back on halves never turns a ratio against its counts, or raises its p-value.

## Other rules
- Names are only labels. Two studies with the same name are both weighted, and are told apart by position.
- Weighted and excluded studies are listed in the order that they were given, and subgroups in the order of their first weighted study.
- A study with several faults gets one reason. If it's on an incompatible scale, that's the one. Next, under Mantel and Haenszel's model, is that it isn't given as counts.
- A study on another scale doesn't stop the analysis. The caller names the scale, and a study that can't be put on it is excluded with that reason.
- A lone study is decisive exactly when its own interval excludes no effect, since with no studies nothing rules out "no effect".
- If the restricted likelihood has several peaks, the highest is used, so a program that climbs from a guess may report another.
- Hartung and Knapp's interval needs two studies. For one, whether alone, left over or in a subgroup, the interval is that study's own. That's narrower than the interval of two, so two studies that agree can both be decisive.
- Hartung and Knapp's standard error is never below the plain one, so where studies agree closely, the interval is wider than in programs that have no such floor.
- The range for the next study is given both for its true effect and for what it will measure. The second needs the standard error that it will have.
- The range for the next study uses Student's t with two degrees of freedom fewer than there are studies, under both random models.
- Hedges' g uses the factor 1 - 3 / (4 df - 1), and the variance 1/n1 + 1/n2 + g² / (2 (n1 + n2)).
- A study needs at least two subjects in each group for means, and four pairs for a correlation. A correlation of exactly 1 or -1 is excluded.
- On both scales for means, a study is excluded for having no variation when each group's standard deviation is at most 1e-14 of the size of its own mean. A standard error that's given with an estimate is taken at its word.
- The default correction for a zero count adds each group's share of the subjects, because adding 0.5 can turn an effect around when the groups differ in size. Its cost is that a small group with a zero counts for very little: 0 of 10 against 500 of 1,000 has a log odds ratio of -6.9 with a standard error of 10, where `:half` gives -3.0 and 1.4.
- A study in which nobody had the event, or everybody did, is excluded from a ratio, but counts toward a risk difference, unless `zero_counts` is `:exclude`. The one exception is in Mantel and Haenszel's risk ratios, where a study in which everybody had the event is like any other with a zero count.
- An estimate of a risk difference is excluded if it's beyond 1 or -1. Intervals aren't cut off there.
- A risk difference is never corrected itself. With a zero count, only its standard error is, by adding 0.5.
- A study with no subgroup counts toward the pooled effect. Subgroups' names are compared letter for letter.
- Each subgroup has its own variance between studies, which is 0 for a subgroup of one. Its own result uses no other.
- Under a fixed effect, comparisons use the subgroups' reported standard errors with the normal and chi-squared distributions.
- Under both random models, with every estimator, comparisons allow for how little a small subgroup shows of its variance:
  - The spare count is the number of weighted studies that have a subgroup, less the number of subgroups. The common variance is the mean of the subgroups' own variances, each weighted by its number of studies less one. Both come from all the subgroups, and the caller can read them.
  - Where a subgroup's own variance is below the common one, the shortfall over its number of studies is added to the square of its standard error.
  - The test's p-value is that of Q over its degrees of freedom, in the F distribution with those and the spare count. A difference uses Student's t with the spare count.
  - If the spare count is 0, there's no test and no difference, but the subgroups are still listed.
- Mantel and Haenszel's model is a fixed effect for odds ratios, risk ratios and risk differences. Say that a of n treated subjects had the event and b didn't, c of m controls had it and d didn't, and N is n + m:
  - Counts are excluded as under the other models, except that a risk ratio keeps a study in which everybody had the event. Each study's own estimate, standard error and correction are the same too, and disagreement is measured from those.
  - A ratio is the sum of tops over the sum of bottoms, from the uncorrected counts. They're ad/N and bc/N for odds, and am/N and cn/N for risks. Its logarithm's variance is Robins, Breslow and Greenland's for odds. For risks it's the sum of (a·n·d + c·m·b)/N², over the product of the two sums.
  - In a risk ratio of two or more studies, corrected or not, a group with nothing but events has its b or d taken as 0.5 in a·n·d + c·m·b, and nowhere else. Each result counts those groups, even one whose b or d is multiplied by 0.
  - A study's weight in a ratio is the mean of its share of the tops and its share of the bottoms.
  - If ad is 0 in each of a result's k studies, or bc is, either ratio gives each study 1/k of its recorded correction, and says so. The estimate and weights use the amounts recorded for the estimate, and the standard error uses its own. The whole, each result without a study and each subgroup settle that from their own studies.
  - Under the default correction, a corrected ratio of two or more studies falls back on the result and weights that halves would give, and says so, when that ratio is on the side of 1 that the counts point to, and its standard error and p-value are both smaller. If ad and bc are both 0 in every study, there's no such side. The fraction, each study's own estimate and record, and disagreement don't change.
  - For that rule, two p-values that round to the same float, as all tiny ones do to 0, are told apart by how many standard errors each estimate is from no effect.
  - A risk difference is the mean of the studies' own, weighted by nm/N, and is never corrected. Its variance is the sum of each squared share times that study's own squared standard error.
  - Intervals, p-values, decisive studies, the range for the next study and comparisons of subgroups are as under a fixed effect.
- The cap is the largest share of the weight that one study may have. It's above 0 and at most 1, which is the default. Mantel and Haenszel's model takes no notice of it, and caps none. Under the others:
  - A study above the cap gets exactly the cap, and its excess goes to the uncapped studies in proportion to their weights, until none is above it.
  - A study exactly at the cap isn't capped, even if rounding puts it just over. Among k studies, that allows for 4k times the float's epsilon, as a fraction of the cap.
  - The pooled effect is the mean by those weights. Its variance is the sum of each squared weight times that study's variance, including any that the model allows between studies. Disagreement and Hartung and Knapp's factor come from before the cap.
  - The whole, each result without a study and each subgroup are capped from their own studies, and each says how many it capped. Subgroups aren't capped against each other when they're compared.
  - A cap below 1/k acts as 1/k. The least precise studies then end exactly at it, so they don't count as capped. A lone study, or studies that are equally precise, are never capped.
