fn estimate_on(scale: Scale, value: F64, standard_error: F64) -> Effect {
  Study.estimate("a", scale, value, standard_error).evidence.effect_on(scale)
}

test "an estimate is used as it was given" {
  expect estimate_on(:log_odds_ratio, -1.5, 0.25) == Effect { value: -1.5, standard_error: 0.25 }
}

test "an estimate is refused on any other scale, or in another unit" {
  evidence = Study.estimate("a", :mean_difference("mW"), 1.0, 1.0).evidence
  scale: Scale = each(:mean_difference("MW"), :other("mW"), :standardized_mean_difference)
  expect evidence.effect_on(scale) fails :incompatible_scale
}

test "an estimate that can't be weighted says why" {
  expect estimate_on(:fisher_z, F64.nan(), 1.0) fails :not_finite
  expect estimate_on(:fisher_z, 1.0, F64.infinity()) fails :not_finite
  expect estimate_on(:fisher_z, 1.0, 0.0) fails :error_not_positive
  expect estimate_on(:fisher_z, 1.0, -1.0) fails :error_not_positive
  expect estimate_on(:risk_difference, -12.0, 3.0) fails :impossible_value
  expect estimate_on(:fisher_z, -1e51, 1.0) fails :out_of_range
  expect estimate_on(:fisher_z, 1.0, 1e-51) fails :out_of_range
  expect estimate_on(:fisher_z, 1.0, 1e51) fails :out_of_range
}

test "an estimate is accepted right up to each limit, and no further" {
  sign = each(1.0, -1.0)
  expect estimate_on(:risk_difference, sign, 0.1).value == sign
  expect estimate_on(:risk_difference, sign * 1.0.nextafter(2.0), 0.1) fails :impossible_value
  expect estimate_on(:fisher_z, sign * 1e50, each(1e-50, 1e50)).value == sign * 1e50
  expect estimate_on(:fisher_z, sign * 1e50.nextafter(1e51), 1.0) fails :out_of_range
  expect estimate_on(:fisher_z, 1.0, 1e-50.nextafter(0.0)) fails :out_of_range
}

test "each way to make a study keeps its name and its unit" (name: Text, unit: Text) {
  arm = Arm { events: 1, total: 2 }
  (study, scale): (Study, Scale) = each(
    (Study.estimate(name, :other(unit), 1.0, 1.0), :other(unit)),
    (Study.counts(name, arm, arm), :log_odds_ratio),
    (Study.means(name, unit, tutored, untutored), :mean_difference(unit)),
    (Study.correlation(name, 0.5, 10), :fisher_z),
  )

  expect study.name == name and study.subgroup is none
  expect study.evidence.effect_on(scale) succeeds
  expect study.in_subgroup(unit) == Study { name, evidence: study.evidence, subgroup: unit }
}

test "no two reasons read the same" {
  expect Set.of(Exclusion.all.map(reason => "{reason}")).size == Exclusion.all.size
}

// This is the worked example in chapter 4 of Borenstein et al., Introduction to Meta-Analysis.
const tutored = Sample { mean: 103.0, standard_deviation: 5.5, size: 50 }
const untutored = Sample { mean: 100.0, standard_deviation: 4.5, size: 50 }

fn means_on(scale: Scale, treated: Sample, control: Sample) -> Effect {
  Study.means("a", "points", treated, control).evidence.effect_on(scale)
}

fn Effect.is_about(self, value: F64, variance: F64) -> Bool {
  @value.is_near(value, 1e-6) and @standard_error.powi(2).is_near(variance, 1e-6)
}

test "two means become a difference, or a standardized one" {
  expect means_on(:mean_difference("points"), tutored, untutored).is_about(3.0, 1.01)
  expect means_on(:standardized_mean_difference, tutored, untutored).is_about(0.592442, 0.041755)
}

test "groups of different sizes each count by their own size" {
  small = Sample { mean: 1.0, standard_deviation: 4.0, size: 2 }
  large = Sample { mean: 5.0, standard_deviation: 0.0, size: 4 }
  expect means_on(:mean_difference("points"), small, large).is_about(-4.0, 8.0)
  expect means_on(:standardized_mean_difference, small, large).is_about(-1.6, 0.963333)
}

test "either group can be the one with no variation" {
  flat = Sample { ..tutored, standard_deviation: 0.0 }
  expect means_on(:mean_difference("points"), flat, untutored).is_about(3.0, 0.405)
  expect means_on(:mean_difference("points"), untutored, flat).is_about(-3.0, 0.405)
}

test "a standardized difference is right among the smallest floats" {
  base = Sample { mean: 0.0, standard_deviation: 1e-323, size: 10 }
  ahead = Sample { ..base, mean: 1e-323 }
  expect means_on(:standardized_mean_difference, ahead, base).is_about(0.957746, 0.222932)
}

test "a small group with the smallest spread still gives a standardized difference" {
  small = Sample { mean: 0.0, standard_deviation: 5e-324, size: 2 }
  flat = Sample { mean: 0.0, standard_deviation: 0.0, size: 100 }
  expect means_on(:standardized_mean_difference, small, flat).is_about(0.0, 0.51)
}

// A generated group of an everyday size.
data Group { tenths: i16, spread_step: u8, extra_subjects: u16 }

fn Group.sample(self) -> Sample {
  Sample {
    mean: F64(@tenths) / 10.0,
    standard_deviation: F64(Int(@spread_step) + 1) / 4.0,
    size: Int(@extra_subjects) + 2,
  }
}

fn Effect.agrees_with(self, value: F64, variance: F64) -> Bool {
  @value.is_near(value, 1e-10 * value.abs())
    and @standard_error.powi(2).is_near(variance, 1e-10 * variance)
}

test "any ordinary means agree with the textbook" (first: Group, second: Group) {
  (treated, control) = (first.sample(), second.sample())
  (n, m) = (F64(treated.size), F64(control.size))
  (s, t) = (treated.standard_deviation, control.standard_deviation)
  difference = treated.mean - control.mean
  expect means_on(:mean_difference("points"), treated, control)
    .agrees_with(difference, s * s / n + t * t / m)

  within = (((n - 1.0) * s * s + (m - 1.0) * t * t) / (n + m - 2.0)).sqrt()
  g = difference / within * (1.0 - 3.0 / (4.0 * (n + m) - 9.0))
  expect means_on(:standardized_mean_difference, treated, control)
    .agrees_with(g, (n + m) / (n * m) + g * g / (2.0 * (n + m)))
}

// Whole numbers times one of these powers of two are exact, from the smallest float up.
type Power = Int where -1074 <= it <= 1000

fn Group.in_unit(self, power: Power) -> Sample {
  Sample {
    mean: F64(@tenths).ldexp(power),
    standard_deviation: F64(@spread_step).ldexp(power),
    size: Int(@extra_subjects) + 2,
  }
}

test "no unit changes a standardized difference" (first: Group, second: Group, drawn: Power) {
  if first.spread_step == 0 and second.spread_step == 0 { return }
  plain = means_on(:standardized_mean_difference, first.in_unit(0), second.in_unit(0))
  for power in [-1074, drawn, 1000] {
    expect means_on(:standardized_mean_difference, first.in_unit(power), second.in_unit(power))
      .agrees_with(plain.value, plain.standard_error.powi(2))
  }
}

test "a difference scales with its unit, all across the accepted range" {
  unit = 10.0.powi(each(-49..=49))
  treated = Sample { mean: 3.0 * unit, standard_deviation: 4.0 * unit, size: 4 }
  control = Sample { mean: unit, standard_deviation: 3.0 * unit, size: 9 }
  expect means_on(:mean_difference("points"), treated, control)
    .agrees_with(2.0 * unit, 5.0 * unit * unit)
}

test "means that can't be weighted say why" {
  expect means_on(:mean_difference("%"), tutored, untutored) fails :incompatible_scale
  expect means_on(:mean_difference("Points"), tutored, untutored) fails :incompatible_scale
  expect means_on(:log_odds_ratio, tutored, untutored) fails :incompatible_scale

  scale = each_means_scale()
  flat = Sample { ..tutored, standard_deviation: 0.0 }
  negative = Sample { ..tutored, standard_deviation: -1.0 }
  expect means_on(scale, Sample { ..tutored, mean: F64.nan() }, untutored) fails :not_finite
  expect means_on(scale, tutored, Sample { ..untutored, size: 1 }) fails :too_few_subjects
  expect means_on(scale, negative, untutored) fails :impossible_value
  expect means_on(scale, flat, flat) fails :no_variation
  expect means_on(scale, Sample { ..tutored, mean: 1e308 }, untutored) fails :out_of_range
}

fn each_means_scale() -> Scale {
  each(:mean_difference("points"), :standardized_mean_difference)
}

fn six(mean: F64, standard_deviation: F64) -> Sample {
  Sample { mean, standard_deviation, size: 6 }
}

test "a spread of up to 1e-14 of its own mean's size is no variation" {
  scale = each_means_scale()
  expect means_on(scale, six(0.1, 1.7e-17), six(0.1, 1.7e-17)) fails :no_variation
  expect means_on(scale, six(-1.0, 1e-14), six(-1.0, 1e-14)) fails :no_variation
  expect means_on(scale, six(-1.0, 2e-14), six(-1.0, 2e-14)) succeeds
  expect means_on(scale, six(3e-20, 1e-20), six(1e-20, 1e-20)) succeeds
  expect means_on(scale, six(1e6, 1e-9), six(0.0, 0.0)) fails :no_variation
  expect means_on(scale, six(1e6, 1e-9), six(1.0, 1e-9)) succeeds
}

// Summarizes readings by the plain formulas, as a caller would.
fn summary_of(readings: [F64]) -> Sample {
  mean = readings.sum() / F64(readings.size)
  squares = readings.sum(reading => (reading - mean).powi(2))
  Sample {
    mean,
    standard_deviation: (squares / F64(readings.size - 1)).sqrt(),
    size: readings.size,
  }
}

// The rounding of a plain sum grows with its length, and can pass the limit beyond these sizes.
type Repeats = Int where 2 <= it <= 100
type Places = Int where -30 <= it <= 30
data Stuck { digits: i32, places: Places, repeats: Repeats }

fn Stuck.readings(self) -> List<F64> { List.filled(@repeats, F64(@digits) / 10.0.powi(@places)) }

test "readings vary only if one of them differs" (first: Stuck, second: Stuck) {
  scale = each_means_scale()
  (treated, control) = (summary_of(first.readings()), summary_of(second.readings()))
  expect means_on(scale, treated, control) fails :no_variation

  changed = summary_of(first.readings() + Stuck { ..first, digits: first.digits ^ 1 }.readings())
  expect means_on(:mean_difference("points"), changed, control) succeeds
}

test "a spread that's tiny, but isn't zero or rounding, is out of range" {
  narrow = Sample { mean: 0.0, standard_deviation: each(1e-60, 5e-324), size: 9 }
  expect means_on(:mean_difference("points"), narrow, narrow) fails :out_of_range

  constant = Sample { ..narrow, mean: 1.0 }
  expect means_on(:mean_difference("points"), constant, constant) fails :no_variation
}

fn correlation_on(scale: Scale, coefficient: F64, pairs: Int) -> Effect {
  Study.correlation("a", coefficient, pairs).evidence.effect_on(scale)
}

test "a correlation becomes Fisher's z" {
  expect correlation_on(:fisher_z, 0.5, 100).is_about(0.549306, 0.010309)
  expect correlation_on(:fisher_z, -0.5, 4).is_about(-0.549306, 1.0)
  expect correlation_on(:fisher_z, 0.999999, 5).is_about(7.254329, 0.5)
}

test "any ordinary correlation agrees with the textbook" (step: i8, extra_pairs: u32) {
  r = F64(step) / 129.0
  pairs = Int(extra_pairs) + 4
  expect correlation_on(:fisher_z, r, pairs)
    .agrees_with(((1.0 + r) / (1.0 - r)).ln() / 2.0, 1.0 / (F64(pairs) - 3.0))
}

test "a correlation among any number of pairs is weighted" {
  extra_pairs = 10.pow(each(0..=18))
  expect correlation_on(:fisher_z, 0.0, extra_pairs + 3).agrees_with(0.0, 1.0 / F64(extra_pairs))
}

test "a correlation that can't be weighted says why" {
  expect correlation_on(:standardized_mean_difference, 0.5, 100) fails :incompatible_scale
  expect correlation_on(:fisher_z, F64.nan(), 100) fails :not_finite
  expect correlation_on(:fisher_z, each(1.01, -1.01), 100) fails :impossible_value
  expect correlation_on(:fisher_z, each(1.0, -1.0), 100) fails :perfect_correlation
  expect correlation_on(:fisher_z, 0.5, 3) fails :too_few_subjects
}
