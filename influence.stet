// Repeats an analysis with a study left out, and decides whether that study settles the conclusion.
import ./fits
import ./options { Options }
import ./results { Fit }
import ./scales { Scale }
import ./studies { Effect }

// Fits the model afresh, including the variance between studies. Returns none if nothing is left.
pub fn fit_without(effects: [Effect], index: Size, scale: Scale, options: Options) -> Fit? {
  require index < effects.size

  claim (result is none) == (effects.size == 1)
  claim if result is some(repeated) {
    identical(repeated, fits.fit(effects[..index] + effects[index + 1..], scale, options))
  }

  // This runs once for each study, and joining the halves with + would copy some effects twice.
  var rest = List<Effect>()
  rest.reserve(effects.size - 1)
  rest.extend(effects[..index])
  rest.extend(effects[index + 1..])
  if rest.is_empty() { none } else { fits.fit(rest, scale, options) }
}

pub fn is_decisive(pooled: Fit, without: Fit?) -> Bool {
  // With no studies left, nothing rules out no effect.
  would_include = without?.interval.includes_no_effect() else true
  would_include != pooled.interval.includes_no_effect()
}

// Whether there's an interval, and 0 isn't in it.
pub spec fn shows_effect(pooled: Fit?) -> Bool {
  pooled is some(fit) and not (fit.interval.low <= 0.0 and 0.0 <= fit.interval.high)
}
