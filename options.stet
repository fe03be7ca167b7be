// What a caller can choose about an analysis.
import ./capping { Cap }
import ./disagreement { Estimator }
import ./studies { ZeroCounts }

pub type Confidence = F64 where 0.0 < it < 1.0

// Under `fixed`, every study measures the same true effect. Under `random`, each has its own, and
// the pooled effect is their mean. `random_hartung_knapp` has the same weights as `random`, and
// widens the interval because the variance between studies is itself only an estimate.
// `mantel_haenszel` is a fixed effect that's pooled from counts alone, and suits rare events.
pub type Model = fixed | random | random_hartung_knapp | mantel_haenszel

// Whether the model assumes one true effect.
internal fn Model.is_fixed(self) -> Bool {
  claim result == (self is :fixed | :mantel_haenszel)

  match self {
    :fixed | :mantel_haenszel => true
    :random | :random_hartung_knapp => false
  }
}

pub data Options {
  model: Model = :random,
  estimator: Estimator = :reml,
  confidence: Confidence = 0.95,
  zero_counts: ZeroCounts = :proportional,
  // The largest share of the weight that one study may have. A result with too few studies to meet
  // it weights them equally. Mantel and Haenszel's model takes no notice of it.
  cap: Cap = 1.0,
}
