// Proves that falling back on halves does no harm.
part of pooling

// Falling back on halves never turns a ratio against its counts, or raises its p-value. A result
// that doesn't say it fell back has the standard error that its studies' records give.
pub proof fn falling_back_does_no_harm(effects: [Effect], scale: Scale, options: Options) {
  require options.model is :mantel_haenszel and scale is not :risk_difference
  require not effects.is_empty()

  claim if fits.fit(effects, scale, options) returns got and got.fell_back_on_halves {
    is_borne_out(got.estimate, effects)
  }

  claim if fits.fit(effects, scale, options) returns got
      and mantel_haenszel.pool_ratios(effects, got.correction_fraction, scale) returns recorded {
    if got.fell_back_on_halves {
      got.standard_error < recorded.standard_error
        and got.p_value <= distributions.Distribution.normal.two_sided_p(
          recorded.logarithm / recorded.standard_error
        )
    } else {
      identical(got.standard_error, recorded.standard_error)
    }
  }
}

// Whether the logarithm is above 0, some study's ad is too and no study's bc is, or the reverse.
spec fn is_borne_out(estimate: F64, effects: [Effect]) -> Bool {
  has_ad = any effect in effects {
    effect.counts is some(Counts { treated, control })
      and treated.events > 0
      and control.total - control.events > 0
  }

  has_bc = any effect in effects {
    effect.counts is some(Counts { treated, control })
      and treated.total - treated.events > 0
      and control.events > 0
  }

  (estimate > 0.0 and has_ad and not has_bc) or (estimate < 0.0 and has_bc and not has_ad)
}
