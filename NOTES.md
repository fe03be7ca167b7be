# Notes

## Rules that must always hold
1. Every study that I pass is either weighted or excluded with a reason. None is lost, and none is counted twice.
2. Studies on incompatible scales, or in different units, are never pooled.
3. Every adjustment for a zero count, whether to a study or to a pooled result, is on record with its amount. Counts without a zero are never changed.
4. The result without a study is the one that I'd get by running the analysis again without it. The study is called decisive exactly when that changes whether the interval includes no effect.
5. Bad numbers in one study never spoil the rest. The pooled effect is finite, and the weights add up to 1. Under Mantel and Haenszel's model, for any counts that are accepted, the standard error is finite too, and every weight is above 0.
6. The pooled effect is between the smallest and largest estimates. The one exception is a Mantel and Haenszel ratio of studies of which one has a zero count. That may lie outside their own estimates, and isn't moved.
7. With exactly two subgroups, the test and their difference give the same p-value, apart from rounding.
8. A difference's standard error is never below what the two subgroups' reported standard errors would give.
9. Excluded studies, and studies with no subgroup, have no say in any comparison.
10. A Mantel and Haenszel ratio that isn't reported as corrected has the same estimate, interval and weights whichever of the two corrections I choose.
11. Under that model, a lone study's result is its own estimate and standard error, apart from rounding.
12. Falling back on halves never turns a ratio against its counts, or raises its p-value.
13. A result in which no study is above the cap is exactly what it would be with no cap.
14. A cap never leaves a more precise study with less weight than a less precise one.
15. A cap never makes a pooled effect's standard error smaller, apart from rounding.

## Other rules
These are the ones that neither SPEC.md nor README.md gives.

### Studies
- Names are only labels. Two studies with the same name are both weighted, and are told apart by position.
- A study with several faults gets one reason. If it's on an incompatible scale, that's the one. Next, under Mantel and Haenszel's model, is that it isn't given as counts.
- A study needs at least two subjects in each group for means, and four pairs for a correlation. A correlation of exactly 1 or -1 is excluded.
- Hedges' g uses the factor 1 - 3 / (4 df - 1), and the variance 1/n1 + 1/n2 + g² / (2 (n1 + n2)).
- A trial in which nobody had the event is excluded from a ratio. Such a trial counts toward a risk difference, as does one in which everybody had it, unless `zero_counts` is `:exclude`.
- A study's risk difference is never corrected itself. With a zero count, only its standard error is, by adding 0.5.
- An estimate of a risk difference is excluded if it's beyond 1 or -1. Intervals aren't cut off there.

### Random effects
- If the restricted likelihood has several peaks, the highest is used, so a program that climbs from a guess may report another.
- Hartung and Knapp's standard error is never below the plain one, so where studies agree closely, the interval is wider than in programs that have no such floor.
- The range for the next study uses Student's t with two degrees of freedom fewer than there are studies, under both random models.

### Subgroups
- Subgroups' names are compared letter for letter, and subgroups are listed in the order of their first weighted study.
- A study with no subgroup counts toward the pooled effect.
- Each subgroup has its own variance between studies, which is 0 for a subgroup of one. Its own result uses no other.
- Subgroups aren't capped against each other when they're compared.

### Mantel and Haenszel's model
- `adjusted_group_count` includes a group whose b or d is multiplied by 0 in the variance.
- In deciding whether to fall back on halves, two p-values that round to the same float, as all tiny ones do to 0, are told apart by how many standard errors each estimate is from no effect.

### The cap
- Among k studies, one counts as being at the cap if it's over by no more than 4k times the float's epsilon, as a fraction of the cap.
