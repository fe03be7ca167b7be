// What the test files in this folder have in common.
import pooling { Analysis, Arm, Fit, Heterogeneity, Interval, Model, Options, Scale, Study }

pub const fixed = Options { model: :fixed }
pub const by_counts = Options { model: :mantel_haenszel }
pub const with_halves = Options { ..by_counts, zero_counts: :half }

// Mantel and Haenszel's model excludes every estimate, so it has tests of its own, on counts.
pub const models_for_estimates: List<Model> =
  Model.all.filter(model => model is not :mantel_haenszel)

pub type ForEstimates = Options where it.model is not :mantel_haenszel

// Generated options nearly always have a cap, so this tries them without it too.
pub fn with_and_without_cap(options: Options) -> Options {
  Options { ..options, cap: each(options.cap, 1.0) }
}

pub fn each_count_scale() -> Scale { each(:log_odds_ratio, :log_risk_ratio, :risk_difference) }

pub fn each_ratio() -> Scale { each(:log_odds_ratio, :log_risk_ratio) }

pub fn grams() -> Scale { :mean_difference("g") }

// Makes a study in grams from each estimate and standard error, named by its position.
pub fn in_grams(results: [(F64, F64)]) -> List<Study> {
  List.filled_by(results.size, i => Study.estimate("{i}", grams(), results[i].0, results[i].1))
}

// Worked examples give their numbers to five places.
pub fn rounded(value: F64) -> F64 { value.round_to(5) }

pub fn rounded_weights(analysis: Analysis) -> List<F64> { weights(analysis).map(rounded) }

pub fn rounded_ends(interval: Interval) -> (F64, F64) {
  (rounded(interval.low), rounded(interval.high))
}

// This is for ends that were worked out to more than five places.
pub fn spans(interval: Interval, low: F64, high: F64) -> Bool {
  interval.low.is_near(low, 1e-8) and interval.high.is_near(high, 1e-8)
}

// The values that tests expect of these came from the textbook formulas, to 40 digits in mpmath.
pub fn five_labs() -> List<Study> {
  in_grams([(0.1, 0.2), (0.9, 0.3), (0.35, 0.1), (-0.4, 0.5), (1.2, 0.25)])
}

// Takes each group's events and total.
pub fn trial(treated: (Int, Int), control: (Int, Int)) -> Study {
  Study.counts(
    "trial",
    Arm { events: treated.0, total: treated.1 },
    Arm { events: control.0, total: control.1 },
  )
}

// Takes the events and non-events of the treated group, and then of the controls.
pub fn from_cells(a: Int, b: Int, c: Int, d: Int) -> Study { trial((a, a + b), (c, c + d)) }

// The trials of the BCG vaccine, from Colditz et al. (1994).
pub fn bcg_trials() -> List<Study> {
  [
    trial((4, 123), (11, 139)),
    trial((6, 306), (29, 303)),
    trial((3, 231), (11, 220)),
    trial((62, 13598), (248, 12867)),
    trial((33, 5069), (47, 5808)),
    trial((180, 1541), (372, 1451)),
    trial((8, 2545), (10, 629)),
    trial((505, 88391), (499, 88391)),
    trial((29, 7499), (45, 7277)),
    trial((17, 1716), (65, 1665)),
    trial((186, 50634), (141, 27338)),
    trial((5, 2498), (3, 2341)),
    trial((27, 16913), (29, 17854)),
  ]
}

// Deals the studies into these subgroups in turn.
pub fn dealt_into(given: [Study], names: [Text]) -> List<Study> {
  List.filled_by(given.size, i => given[i].in_subgroup(names[i % names.size]))
}

// Deals the studies into this many subgroups, which are named by number.
pub fn dealt(given: [Study], count: Size) -> List<Study> {
  dealt_into(given, List.filled_by(count, i => "{i}"))
}

pub fn weights(analysis: Analysis) -> List<F64> { analysis.weighted.map(study => study.weight) }

pub fn decisive_names(analysis: Analysis) -> List<Text> {
  analysis.decisive().map(study => study.name)
}

pub fn shows_effect(pooled: Fit?) -> Bool {
  pooled is some(fit) and (fit.interval.low > 0.0 or fit.interval.high < 0.0)
}

pub fn heterogeneity(analysis: Analysis) -> Heterogeneity {
  analysis.pooled.heterogeneity else panic("there are several studies")
}

// A generated study of an everyday size.
pub data Everyday { tenths: i8, error_step: u8 }

pub fn from_everyday(drawn: [Everyday]) -> List<Study> {
  in_grams(drawn.map(study => (F64(study.tenths) / 10.0, 0.05 * 1.03.powi(study.error_step))))
}

// These reach a little past what's accepted, at both ends.
pub type Exponent = Int where -52 <= it <= 52
pub data Wild { digits: i8, exponent: Exponent, error_exponent: Exponent }

pub fn from_wild(drawn: [Wild]) -> List<Study> {
  in_grams(drawn.map(study => {
    (F64(study.digits) * 10.0.powi(study.exponent), 10.0.powi(study.error_exponent))
  }))
}
