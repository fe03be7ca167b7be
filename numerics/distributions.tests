// The expected values were worked out to 50 digits with mpmath.

fn agrees(got: F64, expected: F64) -> Bool { got.is_near(expected, expected * 1e-10) }

fn student_p(statistic: F64, degrees: Degrees) -> F64 {
  Distribution.student(degrees).two_sided_p(statistic)
}

test "the normal distribution" {
  expect Distribution.normal.two_sided_p(0.0) == 1.0
  expect agrees(Distribution.normal.two_sided_p(-10.0), 1.5239706048321e-23)
  expect agrees(Distribution.normal.critical_value(0.95), 1.9599639845401)
  expect agrees(Distribution.normal.critical_value(0.99), 2.5758293035489)
}

test "the tails of Student's t" {
  expect student_p(0.0, 4) == 1.0
  expect agrees(student_p(0.5, 1), 0.70483276469913)
  expect agrees(student_p(-2.0, 2), 0.18350341907227)
  expect agrees(student_p(1.7, 5), 0.14987678684832)
  expect agrees(student_p(3.5, 12), 0.0043818694317481)
  expect agrees(student_p(40.0, 30), 1.3726045194406e-27)
  expect agrees(student_p(1.96, 10_000), 0.050023520231833)
  expect agrees(student_p(1e30, 3), 2.2053155816872e-90)
}

test "the critical values of Student's t" {
  expect agrees(Distribution.student(1).critical_value(0.95), 12.706204736175)
  expect agrees(Distribution.student(2).critical_value(0.95), 4.3026527297495)
  expect agrees(Distribution.student(11).critical_value(0.95), 2.2009851600916)
  expect agrees(Distribution.student(1000).critical_value(0.95), 1.9623390808264)
  expect Distribution.student(1).critical_value(1.0.nextafter(0.0)) < beyond_any_critical_value
}

test "a confidence close to 1 leaves just the tail that was asked for" {
  tail = 0.5.powi(each(1..=53))
  normal = Distribution.normal.critical_value(1.0 - tail)
  expect agrees((normal / 2.0.sqrt()).erfc(), tail)

  // With two degrees of freedom, the critical value has a closed form.
  expected = (1.0 - tail) * (2.0 / (tail * (2.0 - tail))).sqrt()
  expect agrees(Distribution.student(2).critical_value(1.0 - tail), expected)
}

test "Student's tail falls steadily, and is heavier than the normal one" {
  degrees = each(1, 2, 3, 10, 101, 5000, 1_000_000)
  var previous = 1.0
  for step in 1..=600 {
    statistic = F64(step) / 100.0
    p = student_p(statistic, degrees)
    expect Distribution.normal.two_sided_p(statistic) < p < previous
    previous = p
  }
}

test "the tail of chi-squared" {
  expect chi_squared_p(0.0, 3) == 1.0
  expect agrees(chi_squared_p(3.84, 1), 0.050043521248705)
  expect agrees(chi_squared_p(1.0, 2), 0.60653065971263)
  expect agrees(chi_squared_p(7.5, 3), 0.057558451972636)
  expect agrees(chi_squared_p(4.0, 9), 0.91141252683168)
  expect agrees(chi_squared_p(152.233, 12), 1.9967721373353e-26)
  expect agrees(chi_squared_p(5100.0, 5000), 0.1586393486194)
  expect agrees(chi_squared_p(1000.0, 1), 1.7958327848007e-219)
  expect chi_squared_p(1e200, 7) == 0.0
}

test "rounding never carries the tail of chi-squared past 1" {
  for degrees in 1..=200 {
    for statistic in [1e-9, 0.1, 3.0, 20.0] { expect chi_squared_p(statistic, degrees) <= 1.0 }
  }
}

test "the tail of F" {
  expect f_p(0.0, 3, 4) == 1.0 and f_p(5e-324, 3, 4) == 1.0
  expect agrees(f_p(4.0, 1, 4), 0.11611652351682)
  expect agrees(f_p(0.3, 2, 6), 0.75131480090158)
  expect agrees(f_p(3.5, 3, 1), 0.3699431627249)
  expect agrees(f_p(2.5, 4, 10), 0.109375)
  expect agrees(f_p(0.8, 9, 2), 0.66814297856319)
  expect agrees(f_p(50.0, 7, 30), 8.2074971574921e-15)
  expect agrees(f_p(1.05, 5000, 5000), 0.042279866080243)
  expect agrees(f_p(0.99, 4999, 3), 0.61292950359775)
  expect agrees(f_p(1.2, 3, 10_000), 0.30808071948636)
  expect agrees(f_p(1e100, 5, 3), 1.5779953767974e-150)
  expect f_p(1e200, 7, 30) == 0.0

  // Logarithms of such large factorials leave fewer digits.
  expect f_p(1.002, 1_000_000, 1_000_000).is_near(0.15889710379149, 1e-8)
}

test "F with one degree of freedom on top is the square of Student's t" {
  degrees = each(1, 2, 3, 10, 101, 5000)
  for statistic in [1e-100, 1e-8, 0.3, 1.0, 1.7, 4.0, 30.0, 1e20, 1e100] {
    expect agrees(f_p(statistic * statistic, 1, degrees), student_p(statistic, degrees))
  }
}

test "the tail of F never rises, and is the rest of its reciprocal's tail" {
  top = each(1, 2, 3, 10, 101, 5000)
  bottom = each(1, 2, 3, 10, 101, 5000)
  var previous = 1.0
  for step in -200..=200 {
    ratio = 1.03.powi(step)
    p = f_p(ratio, top, bottom)
    expect 0.0 <= p <= previous
    expect agrees(p + f_p(1.0 / ratio, bottom, top), 1.0)
    previous = p
  }
}
