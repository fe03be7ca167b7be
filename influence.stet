// Repeats an analysis with a study left out, and decides whether that study settles the conclusion.
import ./fits { Fit, Options }
import ./studies { Effect }

// Fits the model afresh, including the variance between studies. Returns none if nothing is left.
pub fn fit_without(effects: [Effect], index: Size, options: Options) -> Fit? {
  require index < effects.size

  rest = effects[..index] + effects[index + 1..]
  if rest.is_empty() { none } else { fits.fit(rest, options) }
}

pub fn is_decisive(pooled: Fit, without: Fit?) -> Bool {
  // With no studies left, nothing rules out no effect.
  would_include = without?.interval.includes_no_effect() else true
  would_include != pooled.interval.includes_no_effect()
}
