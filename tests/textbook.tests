// Checks each number of an analysis against the textbook's formula, under every option. Nothing
// here calls the package's arithmetic, and the distributions use other series than the package
// does.
import math { pi }
import pooling { Analysis, Effect, Estimator, Fit, Interval, Options, QTest, Study, pool }
import ./helpers {
  Everyday, ForEstimates, dealt, five_labs, from_everyday, grams, in_grams, models_for_estimates,
}

type Percent = Int where 1 <= it <= 99
type Places = Int where 2 <= it <= 300
type Several = List<Everyday> where 1 <= it.size <= 12

fn agrees(got: F64, expected: F64) -> Bool { got.is_near(expected, 1e-9 * (1.0 + expected.abs())) }

// The share of Student's t that's within this distance of 0, by Abramowitz and Stegun 26.7.3 and
// 26.7.4. With no degrees of freedom given, it's that of the normal distribution.
fn coverage(distance: F64, degrees: Int?) -> F64 {
  count = degrees else return (distance / 2.0.sqrt()).erf()
  angle = (distance / F64(count).sqrt()).atan()
  first = count % 2
  var term = angle.sin() * angle.cos().powi(first), total = 0.0
  for power in first..count - 1 by 2 {
    total += term
    term *= angle.cos().powi(2) * F64(power + 1) / F64(power + 2)
  }

  if first == 1 { (angle + total) * 2.0 / pi } else { total }
}

// One less the series for the lower incomplete gamma function, which is DLMF 8.7.1.
fn chi_squared_tail(q: F64, degrees: Int) -> F64 {
  if q > 1000.0 { return 0.0 }  // The tail is under 1e-100 for as many studies as are tried here.
  shape = F64(degrees) / 2.0
  var term = (shape * (q / 2.0).ln() - q / 2.0 - (shape + 1.0).ln_gamma()).exp(), total = 0.0
  for step in 1..=1000 {
    total += term
    term *= q / 2.0 / (shape + F64(step))
  }

  1.0 - total
}

// The tail of F, from Student's t or a power, and then two degrees of freedom on top at a time. The
// steps are those of DLMF 8.17.21.
fn f_tail(ratio: F64, top: Int, bottom: Int) -> F64 {
  scaled = ratio * F64(top)
  x = F64(bottom) / (F64(bottom) + scaled)
  rest = scaled / (F64(bottom) + scaled)
  a = F64(bottom) / 2.0
  first = 2 - top % 2
  var total = if first == 1 { 1.0 - coverage(scaled.sqrt(), bottom) } else { x.pow(a) }
  for degrees in first..top by 2 {
    b = F64(degrees) / 2.0
    ways = ((a + b).ln_gamma() - a.ln_gamma() - (b + 1.0).ln_gamma()).exp()
    total += ways * x.pow(a) * rest.pow(b)
  }

  total
}

data Weighing { weights: List<F64>, mean: F64, q: F64 }

fn weigh(effects: [Effect], between: F64) -> Weighing {
  weights = effects.map(effect => 1.0 / (effect.standard_error.powi(2) + between))
  mean = List.filled_by(effects.size, i => weights[i] * effects[i].value).sum() / weights.sum()
  q = List.filled_by(effects.size, i => weights[i] * (effects[i].value - mean).powi(2)).sum()
  Weighing { weights, mean, q }
}

data Sharing { shares: List<F64>, capped_count: Int }

// Caps one study at a time, and hands its excess to those that are still uncapped.
fn share_out(weights: [F64], cap: F64) -> Sharing {
  count = weights.size
  if cap * F64(count) <= 1.0 {
    capped_count = weights.count(weight => weight != weights.min())
    return Sharing { shares: List.filled(count, 1.0 / F64(count)), capped_count }
  }

  var shares = weights.map(weight => weight / weights.sum()), open = List.filled_by(count, i => i)
  while open.find_where(i => shares[i] > cap + 1e-15) is some(at) {
    heavy = open.remove(at)
    excess = replace(edit shares[heavy], cap) - cap
    total = open.sum(i => shares[i])
    for i in open { shares[i] += excess * shares[i] / total }
  }

  Sharing { shares, capped_count: count - open.size }
}

fn expect_interval(got: Interval, center: F64, error: F64, degrees: Int?, confidence: F64) {
  expect agrees(coverage((got.high - center) / error, degrees), confidence)
  expect agrees(coverage((center - got.low) / error, degrees), confidence)
}

fn expect_q_test(got: QTest, effects: [Effect]) {
  q = weigh(effects, 0.0).q
  expect got.degrees_of_freedom == effects.size - 1
  expect agrees(got.q, q)
  expect agrees(got.p_value, chi_squared_tail(q, effects.size - 1))
}

// Each estimator is defined by an equation that its answer solves, or is 0 if that would be less.
fn expect_variance(between: F64, effects: [Effect], estimator: Estimator) {
  degrees = F64(effects.size - 1)
  in_weights = if estimator is :der_simonian_laird { 0.0 } else { between }
  Weighing { weights, mean, q } = weigh(effects, in_weights)
  trace = weights.sum() - weights.sum(weight => weight * weight) / weights.sum()
  (observed, expected) = match estimator {
    :der_simonian_laird => (q, degrees + between * trace)
    :paule_mandel => (q, degrees)
    :reml => {
      pulls = List.filled_by(effects.size, i => weights[i] * (effects[i].value - mean))
      (pulls.sum(pull => pull * pull), trace)
    }
  }

  // The trace subtracts, so it loses digits when one study has nearly all the weight.
  expect between >= 0.0
  expect (observed / expected).is_near(1.0, 1e-8) or (between == 0.0 and observed < expected)
}

// Returns the variance between studies that the model should allow for.
fn modeled(got: Fit, options: Options) -> F64 {
  if options.model is :fixed { 0.0 } else { got.heterogeneity?.tau_squared else 0.0 }
}

fn expect_fit(got: Fit, effects: [Effect], options: Options) {
  count = effects.size
  expect got.study_count == count and got.options == options
  expect (got.heterogeneity is none) == (count == 1)
  if got.heterogeneity is some(measured) {
    expect_q_test(measured.q_test, effects)
    expect agrees(measured.i_squared, max(1.0 - F64(count - 1) / weigh(effects, 0.0).q, 0.0))
    expect_variance(measured.tau_squared, effects, options.estimator)
  }

  Weighing { weights, q, .. } = weigh(effects, modeled(got, options))
  Sharing { shares, capped_count } = share_out(weights, options.cap)
  expect got.capped_count == capped_count

  mean = List.filled_by(count, i => shares[i] * effects[i].value).sum()
  variance = List.filled_by(count, i => shares[i].powi(2) / weights[i]).sum()
  is_widened = options.model is :random_hartung_knapp and count > 1
  inflation = if is_widened { max(q / F64(count - 1), 1.0) } else { 1.0 }
  error = (inflation * variance).sqrt()
  degrees: Int? = if is_widened { count - 1 } else { none }
  expect agrees(got.estimate, mean) and agrees(got.standard_error, error)
  expect agrees(got.p_value, 1.0 - coverage(mean.abs() / error, degrees))
  expect_interval(got.interval, mean, error, degrees, options.confidence)
  expect_next_study(got, options)
}

fn expect_next_study(got: Fit, options: Options) {
  degrees: Int? = if options.model is :fixed { none } else { got.study_count - 2 }
  for planned in [0.0, 0.7] {
    range = got.next_study(planned) else {
      expect degrees is some(count) and count < 1
      continue
    }

    spread = (got.standard_error.powi(2) + modeled(got, options) + planned.powi(2)).sqrt()
    expect_interval(range, got.estimate, spread, degrees, options.confidence)
  }
}

fn expect_comparisons(analysis: Analysis, options: Options) {
  groups = analysis.subgroups
  is_random = options.model is not :fixed
  spare = analysis.weighted.count(study => study.subgroup is not none) - groups.size
  variances = groups.flat_map(group => {
    List.filled(group.pooled.study_count - 1, modeled(group.pooled, options))
  })

  common = if spare > 0 { variances.sum() / F64(variances.size) } else { 0.0 }
  expect (analysis.within_subgroups is not none) == (is_random and spare > 0)
  if analysis.within_subgroups is some(within) {
    expect within.spare_count == spare and agrees(within.common_variance, common)
  }

  expect (analysis.between_subgroups is none) == (groups.size < 2 or (is_random and spare == 0))
  between = analysis.between_subgroups else {
    expect groups.all(a => groups.all(b => analysis.difference(a.name, b.name) is none))
    return
  }

  means = groups.map(group => {
    own = modeled(group.pooled, options)
    added = if own < common { (common - own) / F64(group.pooled.study_count) } else { 0.0 }
    standard_error = (group.pooled.standard_error.powi(2) + added).sqrt()
    Effect { value: group.pooled.estimate, standard_error }
  })

  if is_random {
    q = weigh(means, 0.0).q
    expect between.degrees_of_freedom == groups.size - 1 and agrees(between.q, q)
    expect agrees(between.p_value, f_tail(q / F64(groups.size - 1), groups.size - 1, spare))
  } else {
    expect_q_test(between, means)
  }

  degrees: Int? = if is_random { spare } else { none }
  for i in 0..groups.size {
    j = (i + 1) % groups.size
    got = analysis.difference(groups[i].name, groups[j].name) else panic("both are subgroups")
    estimate = means[i].value - means[j].value
    error = (means[i].standard_error.powi(2) + means[j].standard_error.powi(2)).sqrt()
    expect agrees(got.estimate, estimate) and agrees(got.standard_error, error)
    expect agrees(got.p_value, 1.0 - coverage(estimate.abs() / error, degrees))
    expect_interval(got.interval, estimate, error, degrees, options.confidence)
  }
}

// Deals the studies into three subgroups, pools them and checks all of the result.
fn expect_textbook(studies: [Study], options: Options) {
  given = dealt(studies, 3)
  effects = given.map(study => {
    :estimate(estimate) = study.evidence else panic("these studies are estimates")
    Effect { value: estimate.value, standard_error: estimate.standard_error }
  })

  analysis = pool(given, grams(), options)
  expect analysis.weighted.map(study => study.effect) == effects
  expect_fit(analysis.pooled, effects, options)

  weights = weigh(effects, modeled(analysis.pooled, options)).weights
  shares = share_out(weights, options.cap).shares
  for i, study in analysis.weighted {
    expect agrees(study.weight, shares[i])
    if study.without is some(rest) { expect_fit(rest, effects[..i] + effects[i + 1..], options) }
  }

  for group in analysis.subgroups {
    members = analysis.weighted.filter(study => study.subgroup == group.name)
    expect_fit(group.pooled, members.map(study => study.effect), options)
  }

  expect_comparisons(analysis, options)
}

test "one to five labs agree with the textbook, under every option" {
  options = Options {
    model: each(models_for_estimates),
    estimator: each(Estimator.all),
    confidence: each(0.5, 0.9, 0.95, 0.999),
    cap: each(1.0, 0.5, 0.22),
  }

  expect_textbook(five_labs()[..each(1..=5)], options)
}

test "any studies agree with the textbook" (
  drawn: Several,
  options: ForEstimates,
  percent: Percent,
  cap_percent: Percent,
) {
  cap = each(1.0, options.cap, F64(cap_percent) / 100.0)
  expect_textbook(from_everyday(drawn), Options {
    ..options,
    confidence: F64(percent) / 100.0,
    cap,
  })
}

// Every estimate is 0, so that even the narrowest interval keeps its digits.
test "an interval covers its confidence, however small" (percent: Percent, places: Places) {
  confidence = F64.from_decimal(percent, -places)
  count = each(3, 4, 12)
  given = in_grams(List.filled(count, (0.0, 1.0)))
  model = each(models_for_estimates)
  pooled = pool(given, grams(), Options { model, confidence }).pooled
  next = pooled.next_study() else panic("there are enough studies")
  own_degrees: Int? = if model is :random_hartung_knapp { count - 1 } else { none }
  next_degrees: Int? = if model is :fixed { none } else { count - 2 }
  for (interval, degrees) in [(pooled.interval, own_degrees), (next, next_degrees)] {
    expect agrees(coverage(interval.high / pooled.standard_error, degrees) / confidence, 1.0)
  }
}

// Generated lists are short, so they would miss a slip that needs many studies.
test "a hundred studies agree with the textbook" {
  drawn = List.filled_by(100, i => Everyday {
    tenths: i8(i * 7 % 23 - 8),
    error_step: u8(i * 13 % 90 + 50),
  })

  options = Options {
    model: :random_hartung_knapp,
    estimator: each(Estimator.all),
    cap: each(1.0, 0.013),
  }

  expect_textbook(from_everyday(drawn), options)
}
