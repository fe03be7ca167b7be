# pooling

Combines estimates from separate studies under fixed or random effects. See SPEC.md.
