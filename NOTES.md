# Notes

## Open questions
- **How should small subgroups be compared under random effects?** Each has its own variance between studies, which is 0 for a subgroup of one, and the test takes those as known. So it finds differences that aren't there. In a simulation with no real difference (standard errors of 0.1, true effects with a spread of 0.3), p was under 0.05 in 35% of comparisons of one study with five, 11% of three with three, and 6% of ten with ten. Hartung and Knapp's model was no better. The alternative is one variance shared by all subgroups, with an F test.
- **Under Hartung and Knapp's model, should one study keep its own interval?** It does, and that's narrower than the interval of two. So two studies that each report 3 with a standard error of 1 include no effect together, and both are called decisive. The alternative is to give one study no interval under that model.
- **Is a lone study decisive?** Leaving it out leaves no interval at all. With no studies, nothing rules out "no effect", so a lone study is called decisive exactly when its own interval excludes no effect.
- **Does a study on another scale stop the analysis?** It doesn't. The caller names the scale, and a study that can't be put on it is excluded with that reason.
- **Is the range for the next study about its true effect, or about what it will measure?** Both are given. The second needs the standard error that the next study will have.
- **Which correction for zero counts?** The spec names none. Adding 0.5, as most programs do, can turn an effect around when the groups differ in size, so the default adds each group's share of the subjects. The two agree for equal groups, and `:half` is an option. The default's cost is that a small group with a zero counts for very little: 0 of 10 against 500 of 1,000 has a log odds ratio of -6.9 with a standard error of 10, where `:half` gives -3.0 and 1.4.

## Rules that must always hold
1. Every study that I pass is either weighted or excluded with a reason. None is lost, and none is counted twice.
2. Studies on incompatible scales, or in different units, are never pooled.
3. If my counts were corrected for a zero, the result says so, and by how much. Counts without a zero are never changed.
4. A study is called decisive exactly when leaving it out changes whether the interval includes no effect.
5. The result without a study is the one that I'd get by running the analysis again without it.
6. Bad numbers in one study never spoil the rest: the pooled effect is a finite number between the smallest and largest estimates, and the weights add up to 1.

## Other rules
- Names are only labels. Two studies with the same name are both weighted, and are told apart by position.
- Weighted and excluded studies are listed in the order that they were given, and subgroups in the order of their first weighted study.
- A study with several faults gets one reason. If it's on an incompatible scale, that's the one.
- If the restricted likelihood has several peaks, the highest is used, so a program that climbs from a guess may report another.
- Hartung and Knapp's interval needs two studies. For one, whether alone, left over or in a subgroup, the interval is that study's own.
- Hartung and Knapp's standard error is never below the plain one, so where studies agree closely, the interval is wider than in programs that have no such floor.
- The range for the next study uses Student's t with two degrees of freedom fewer than there are studies, under both random models.
- Hedges' g uses the factor 1 - 3 / (4 df - 1), and the variance 1/n1 + 1/n2 + g² / (2 (n1 + n2)).
- A study needs at least two subjects in each group for means, and four pairs for a correlation. A correlation of exactly 1 or -1 is excluded.
- A study in which nobody had the event, or everybody did, is excluded from a ratio, but counts toward a risk difference, unless `zero_counts` is `:exclude`.
- An estimate of a risk difference is excluded if it's beyond 1 or -1. Intervals aren't cut off there.
- A risk difference is never corrected itself. With a zero count, only its standard error is, by adding 0.5.
- A study with no subgroup counts toward the pooled effect, but not toward any comparison. Subgroups' names are compared letter for letter.
- Each subgroup has its own variance between studies, which is 0 for a subgroup of one. Comparisons use the subgroups' standard errors with the normal and chi-squared distributions, under every model.
