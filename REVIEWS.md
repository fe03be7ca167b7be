# Reviews

## 2027-01-07, at 2c46891
**No bug found.**

### What I tried
All of it went through a caller that isn't committed.
- 20,000 generated analyses against README.md's rules, worked out separately to 40 digits. They covered each kind of study, model, estimator and choice for zeros, with caps, ties, bad studies among good ones, subgroups and each result without a study. `:reml` was compared with a grid of variances. All agreed.
- 20,000 more from 1e-50 to 1e50, with caps within rounding of 1, 1/2, 1/3 and so on, each also uncapped and in reverse order. Nothing panicked or was NaN, the weights added up to 1 in order of precision, and no cap shrank a standard error.
- Up to 119 equal studies exactly at the cap, in four units; caps that have to be refused; no studies; the largest and smallest counts; the demo; and README.md's first example in a new project.
- Times. 2,000 ordinary studies took about a second, with or without a cap or 1,000 subgroups, and 10,000 took 24. With errors spread over nearly the whole accepted range, 2,000 took 15 under `:reml`, even with a fixed effect.

### For the owner to decide
Each of these follows a written rule, so it isn't listed as a bug, but could mislead a user. The worst is first. Options are the defaults unless given, and ± gives a standard error.

1. **Under Mantel and Haenszel's model, the strongest evidence can show no effect.** Take ten trials, each 0 of 100 against 20 of 1,000, as odds. That's no event where 20 were expected, yet the ratio's interval is 0.000007 to 2.96, and p is 0.10. Give one treated subject the event, which weakens the evidence, and p is 0.003. Even 300 trials of 0 of 10 against 500 of 1,000 give a p of 0.21. You accepted the default correction's cost for one small group, but here the whole result bears it, however many trials there are. For the ten trials, `:half` gives 0.009, and `:fixed` gives 0.003. Should a corrected ratio get its standard error another way?
2. **A cap can hand the result to a study that knows almost nothing.** Three labs at 0.5 ± 0.1 and one at -20 ± 50 give 0.50 ± 0.058. With a cap of 0.3, the last gets a tenth of the weight, and they give -1.55 ± 5.0. A corrected zero makes such a study: as odds, 600, 610 and 590 of 1,000 and 0 of 10, each against 500 of 1,000, go from a logarithm of 0.41 ± 0.05 to -0.33 ± 1.01. README.md warns of lost precision, but its example only doubles the error. Should there be a limit on what a study can gain?
3. **Under a cap, studies can be decisive only because of how many are left.** Four labs at 0.5 ± 0.1 and one at 0.5 ± 50 have no decisive study. With a cap of 0.3, the pooled result is the same and caps none, but all four precise labs are decisive, though any one alone shows the effect. Is that what "decisive" should mean?
4. **A cap below 1/k isn't met, and no field says so** (the open question in NOTES.md). Under a cap of 0.3, 0.5 ± 0.1 and 0.6 ± 0.1 get half each, with a `capped_count` of 0. Two labs at 0.5 ± 0.1 and one at -20 ± 50 get a third each, and give -6.3 ± 16.7, where no cap gives 0.50 ± 0.07. Should a result say that it couldn't meet the cap?
5. **A trial in which everybody had the event is left out of a risk ratio,** though its ratio is plainly 1. Under Mantel and Haenszel's model, 1,000 of 1,000 against 1,000 of 1,000, with 10 of 20 against 18 of 20, gives 0.56. With 999 in place of the first count, it gives 0.99. The exclusion is reported, with the words "there's no ratio". Should such a trial count for risks?
6. **A study that reverses the conclusion isn't decisive.** Under a fixed effect, 1 ± 0.01 and two at -1 ± 0.1 give 0.94 to 0.98. Without the first, they give -1.14 to -0.86. Neither includes no effect, so `decisive()` is empty, as SPEC.md requires. Should a reversal be flagged too?

I also saw two gaps that README.md names and you've already accepted. Under Hartung and Knapp's model, two studies at 3 ± 1 are both decisive. A subgroup of one is taken to vary like the rest, so one study at 0.8 ± 0.1 differs from ten that agree near 0, with a p of 0.00003.
