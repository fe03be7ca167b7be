// Says which studies each model takes.
import ./mantel_haenszel
import ./options { Model, Options }
import ./scales { Scale }
import ./studies { Effect, Evidence, Exclusion }

// Returns the effect that the evidence has in this analysis, or fails with the reason to exclude
// it.
pub fn admit(evidence: Evidence, scale: Scale, options: Options) -> Effect fails Exclusion {
  spec is_by_counts = options.model is :mantel_haenszel
  spec lacks_counts = is_by_counts and evidence is not :counts(_)
  spec is_full_risk_ratio = scale is :log_risk_ratio and everybody_had_the_event(evidence)

  // Mantel and Haenszel's model needs counts, and only an incompatible scale comes before that.
  claim if lacks_counts {
    if evidence.is_compatible(scale) { fails :needs_counts } else { fails :incompatible_scale }
  }

  // Only that model takes a risk ratio where everybody had the event, like any other with a zero.
  claim if is_full_risk_ratio and not is_by_counts { fails :only_events }
  claim if is_full_risk_ratio and is_by_counts {
    if options.zero_counts is :exclude {
      fails :zero_count
    } else {
      succeeds or fails :out_of_range
    }
  }

  // All else gets the same effect or the same reason under every model.
  claim if not lacks_counts and (is_by_counts or not is_full_risk_ratio) {
    if evidence.effect_on(scale, options.zero_counts) returns own {
      succeeds and identical(result, own)
    } else {
      evidence.effect_on(scale, options.zero_counts) fails own and fails reason and reason == own
    }
  }

  // Mantel and Haenszel's model never says that counts have no ratio if they'd move the pooled one.
  claim if is_by_counts
      and evidence is :counts(counts)
      and fails reason
      and reason is :no_events | :only_events {
    mantel_haenszel.adds_nothing(counts, scale)
  }

  if refusal(options.model, evidence, scale) is some(reason) {
    fail if can_be_put_on(evidence, scale) { reason } else { :incompatible_scale }
  }

  evidence.effect_on(scale, options.zero_counts)
}

// Returns the model's own reason to leave the evidence out, if it has one. The faults that keep a
// study out of every model are found by `effect_on`.
fn refusal(model: Model, evidence: Evidence, scale: Scale) -> Exclusion? {
  match model {
    :mantel_haenszel => if evidence is :counts(_) { none } else { :needs_counts }

    // Two groups with nothing but events have a risk ratio of 1, with a tiny standard error that
    // comes from the correction alone. Weighting by that would pull the pooled ratio too near 1.
    :fixed | :random | :random_hartung_knapp => {
      has_only_events = evidence is :counts(counts) and counts.has_only_events()
      if has_only_events and scale is :log_risk_ratio { :only_events } else { none }
    }
  }
}

// Whether this kind of evidence goes on this scale, whatever its numbers are.
fn can_be_put_on(evidence: Evidence, scale: Scale) -> Bool {
  _ = evidence.effect_on(scale) catch reason { return reason is not :incompatible_scale }
  true
}

// The claims are written in terms of this definition, which the code doesn't use.

spec fn everybody_had_the_event(evidence: Evidence) -> Bool {
  evidence is :counts(counts)
    and every arm in [counts.treated, counts.control] { 0 < arm.events and arm.events == arm.total }
}
