# Reviews

## 2027-01-07, at 2c46891
**No bug found.**

### What I tried
All of it went through a caller that isn't committed.
- 20,000 generated analyses against README.md's rules, worked out separately to 40 digits. They covered each kind of study, model, estimator and choice for zeros, with caps, ties, bad studies among good ones, subgroups and each result without a study. `:reml` was compared with a grid of variances. All agreed.
- 20,000 more from 1e-50 to 1e50, with caps within rounding of 1, 1/2, 1/3 and so on, each also uncapped and in reverse order. Nothing panicked or was NaN, the weights added up to 1 in order of precision, and no cap shrank a standard error.
- Up to 119 equal studies exactly at the cap, in four units; caps that have to be refused; no studies; the largest and smallest counts; the demo; and README.md's first example in a new project.
- Times. 2,000 ordinary studies took about a second, with or without a cap or 1,000 subgroups, and 10,000 took 24. With errors spread over nearly the whole accepted range, 2,000 took 15 under `:reml`, even with a fixed effect.

### For the owner to decide
Each of these follows a written rule, so it isn't listed as a bug, but could mislead a user. The worst is first. Options are the defaults unless given, and ± gives a standard error.

1. **Under Mantel and Haenszel's model, the strongest evidence can show no effect.** Take ten trials, each 0 of 100 against 20 of 1,000, as odds. That's no event where 20 were expected, yet the ratio's interval is 0.000007 to 2.96, and p is 0.10. Give one treated subject the event, which weakens the evidence, and p is 0.003. Even 300 trials of 0 of 10 against 500 of 1,000 give a p of 0.21. You accepted the default correction's cost for one small group, but here the whole result bears it, however many trials there are. For the ten trials, `:half` gives 0.009, and `:fixed` gives 0.003. Should a corrected ratio get its standard error another way?
2. **A cap can hand the result to a study that knows almost nothing.** Three labs at 0.5 ± 0.1 and one at -20 ± 50 give 0.50 ± 0.058. With a cap of 0.3, the last gets a tenth of the weight, and they give -1.55 ± 5.0. A corrected zero makes such a study: as odds, 600, 610 and 590 of 1,000 and 0 of 10, each against 500 of 1,000, go from a logarithm of 0.41 ± 0.05 to -0.33 ± 1.01. README.md warns of lost precision, but its example only doubles the error. Should there be a limit on what a study can gain?
3. **Under a cap, studies can be decisive only because of how many are left.** Four labs at 0.5 ± 0.1 and one at 0.5 ± 50 have no decisive study. With a cap of 0.3, the pooled result is the same and caps none, but all four precise labs are decisive, though any one alone shows the effect. Is that what "decisive" should mean?
4. **A cap below 1/k isn't met, and no field says so** (the open question in NOTES.md). Under a cap of 0.3, 0.5 ± 0.1 and 0.6 ± 0.1 get half each, with a `capped_count` of 0. Two labs at 0.5 ± 0.1 and one at -20 ± 50 get a third each, and give -6.3 ± 16.7, where no cap gives 0.50 ± 0.07. Should a result say that it couldn't meet the cap?
5. **A trial in which everybody had the event is left out of a risk ratio,** though its ratio is plainly 1. Under Mantel and Haenszel's model, 1,000 of 1,000 against 1,000 of 1,000, with 10 of 20 against 18 of 20, gives 0.56. With 999 in place of the first count, it gives 0.99. The exclusion is reported, with the words "there's no ratio". Should such a trial count for risks?
6. **A study that reverses the conclusion isn't decisive.** Under a fixed effect, 1 ± 0.01 and two at -1 ± 0.1 give 0.94 to 0.98. Without the first, they give -1.14 to -0.86. Neither includes no effect, so `decisive()` is empty, as SPEC.md requires. Should a reversal be flagged too?

I also saw two gaps that README.md names and you've already accepted. Under Hartung and Knapp's model, two studies at 3 ± 1 are both decisive. A subgroup of one is taken to vary like the rest, so one study at 0.8 ± 0.1 differs from ten that agree near 0, with a p of 0.00003.

## 2027-01-07, a second review, at 0675fcf
**No bug found.** The first review checked the answers against the rules' formulas. This one checked them against each other, and against known true effects.

### What I tried
All of it went through callers that aren't committed.
- 20,000 pairs of analyses that have to match: groups swapped, events swapped with non-events, correlations negated, units changed, and estimates shifted by a million. All matched, and no pooled p-value contradicted its interval.
- Simulations from a known effect, 2,000 runs each, of estimates, means, correlations and counts. With ten or more studies of a fair size, 95% intervals missed the truth in 2% to 7%. Cases 1, 4 and 6 give the worse results.
- Student's critical values for every degree of freedom up to 20,000. They fell steadily, and nothing panicked. 5,185 values of t, chi-squared and F agreed with mpmath to nine digits.
- A release of the package, and of a program that imports it. From Python, through a wrapper, I tried bad options set after `Options` was made, and odd errors for `next_study`. The wrapper had to catch `NothingToPool`, which can't be exported.
- Times for 3,000 studies. Rare counts, equal studies and a cap of 1/k each took about 2 seconds or less. One study at 1e30 ± 1e30 among ordinary ones made it 9.

### For the owner to decide
As before, these aren't listed as bugs, since the numbers follow the written rules or the usual method. The worst is first.

1. **On counts from unequal groups, the default model often finds an effect that isn't there.** Take 20 trials of 20 treated subjects and 200 controls, all with a risk of 5%. An effect was shown in 37% of runs as odds, 44% as risks and 54% as a difference. The ratios lean toward harm, and the difference toward benefit. With a risk of 95%, it was 38%, 56% and 52%. Mantel and Haenszel's model gave 4% to 6%. README.md advises that model only for rare events, and shows the harm only for `:fixed`. Should it warn about the default, and about very common events?
2. **Under Mantel and Haenszel's model, a trial that says almost nothing can make a risk ratio look certain.** 5 of 5 against 700 of 1,000 gives a logarithm of 0.36 ± 0.12, and p is 0.004. Add 0 of 5 against 1 of 1,000, which leans the other way. The correction is then dropped, the result is 0.36 ± 0.027, and p is 2e-40. Yet 5 of 5 happens by chance 17% of the time. `:fixed` stays at 0.004. Should a group with nothing but events always add to the variance?
3. **One noisy subgroup can hide a plain difference between two others.** North has 0.9, 1, 1, 1 and 1.1, and south has -0.1, 0, 0, 0 and 0.1, all ± 0.1. They differ by 1 ± 0.063, and p is 3e-7. Add an east with -3 ± 1 and 3 ± 1. North less south is then 1 ± 0.87, with a p of 0.28, and the test's p is 0.53. README.md gives the rule, but warns only of false differences. Is this cost acceptable?
4. **A tiny sample's standard deviation is taken as exact.** With ten labs that each compare three measurements with three, and no true difference, a fixed effect showed one in 28% of runs, and the default in 9%. Rounding can do worse. Three labs at 1 ± 0.13 give 1 ± 0.075 under a fixed effect, and a fourth that reads 0.1 six times is excluded for having no variation. But a plain float formula gives its standard deviations as 1.7e-17. It then takes all the weight, and the result is 0 ± 1.4e-17, though it is marked decisive. Should README.md warn about small samples?
5. **README.md says that `:proportional` "never gives a smaller standard error than `:half`".** That holds for each study's own, which is how I read it, but not for the pooled one. As odds, 600 of 1,000 and 0 of 10, each against 500 of 1,000, give 0.40 ± 0.09, with a p of 0.000007. With `:half`, they give -1.02 ± 1.70, and p is 0.55. So the default isn't always the cautious choice. Should it say "never gives a study a smaller standard error"?
6. **Some 95% intervals and ranges cover less than that.** With standard errors from 0.1 to 0.3, and ten studies whose true effects spread by 0.1, the range for the next study held its true effect 88% of the time. With three studies and a spread of 0.3, the default interval held the mean 85% of the time. A cap doesn't mend an understated error either. If the first of README.md's six labs reports 0.02 when its error is really 0.2, a fixed effect's interval holds the truth in 16% of runs, in 21% under a cap of 0.7, and in 70% under 0.3. Should README.md say so?
