// Proves what the cap does to a result.
part of pooling

// A result in which no study was capped is the one that there would be with no cap.
pub proof fn idle_cap_changes_nothing(effects: [Effect], scale: Scale, options: Options) {
  require not effects.is_empty()

  claim if fits.fit(effects, scale, options) returns got
      and got.capped_count == 0
      and fits.fit(effects, scale, Options { ..options, cap: 1.0 }) returns plain {
    identical(got, Fit { ..plain, options })
  }
}
