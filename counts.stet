// Converts counts of events in two groups, and corrects them where one is zero.
part of studies

// How many of a group's subjects had the event.
pub data Arm { events: Int, total: Int }

// The effect is the treated group's risk or odds against the control group's.
pub data Counts { treated: Arm, control: Arm }

// What to do when a group has no events, or nothing but events.
// - `half` adds 0.5 to every count, as most programs do. If the groups differ in size, that can
//   turn the effect around: 0 of 10 against 1 of 1,000 becomes an odds ratio of 32.
// - `proportional` adds each group's proportion of the subjects, which keeps the direction, and is
//   the same as `half` for equal groups. It never gives one study a smaller standard error than
//   `half` does, though it can give the pooled effect a smaller one.
// - `exclude` gives the study no weight.
pub type ZeroCounts = proportional | half | exclude

// What was added to each group's events, and also to its non-events.
pub data Added { treated: F64, control: F64 }

// The counts behind the estimate and those behind its standard error can be corrected differently.
pub data Correction { for_estimate: Added, for_standard_error: Added }

const nothing = Added { treated: 0.0, control: 0.0 }
internal const halves = Added { treated: 0.5, control: 0.5 }

type Measure = odds_ratio | risk_ratio | risk_difference

// A group's counts after any correction.
internal data Cells { events: F64, others: F64 }

// A study that counts events in two groups. It can be pooled as a log odds ratio, a log risk ratio
// or a risk difference.
pub fn Study.counts(name: Str, treated: Arm, control: Arm) -> Study {
  Study { name, evidence: :counts(Counts { treated, control }) }
}

fn Counts.effect_on(self, scale: Scale, zero_counts: ZeroCounts) -> Effect fails Exclusion {
  measure: Measure = match scale {
    :log_odds_ratio => :odds_ratio
    :log_risk_ratio => :risk_ratio
    :risk_difference => :risk_difference
    else => fail :incompatible_scale
  }

  @treated.validate()
  @control.validate()

  // These ratios would come from the correction alone.
  has_no_events = @treated.events == 0 and @control.events == 0
  if has_no_events and measure is not :risk_difference { fail :no_events }
  if @has_only_events() and measure is :odds_ratio { fail :only_events }

  correction = @correction(measure, zero_counts)
  Effect {
    value: @value(measure, correction?.for_estimate else nothing),
    standard_error: @variance(measure, correction?.for_standard_error else nothing).sqrt(),
    correction,
    counts: self,
  }
}

fn Arm.validate(self) fails Exclusion {
  if not (0 <= @events <= @total) { fail :impossible_value }
  if @total == 0 { fail :too_few_subjects }
}

// Whether both groups have subjects, and all of them had the event.
internal fn Counts.has_only_events(self) -> Bool {
  [@treated, @control].all(arm => arm.total > 0 and arm.has_only_events())
}

internal fn Arm.has_only_events(self) -> Bool { @events == @total }

fn Arm.has_zero(self) -> Bool { @events == 0 or @has_only_events() }

fn Counts.correction(self, measure: Measure, policy: ZeroCounts) -> Correction? fails Exclusion {
  if not (@treated.has_zero() or @control.has_zero()) { return none }

  // A difference can be worked out as it is, but its error would treat a risk of 0 as certain.
  is_difference = measure is :risk_difference
  for_estimate = match policy {
    :exclude => fail :zero_count
    :half | :proportional if is_difference => nothing
    :half => halves
    :proportional => @proportional_amounts()
  }

  // A small group gets so little that 3 of 3 would pass for a risk that's known precisely.
  is_cautious = not is_difference and @variance(measure, for_estimate) > @variance(measure, halves)
  Correction { for_estimate, for_standard_error: if is_cautious { for_estimate } else { halves } }
}

// This is the treatment arm correction of Sweeting, Sutton and Lambert (2004).
fn Counts.proportional_amounts(self) -> Added {
  subjects = F64(@treated.total) + F64(@control.total)
  Added { treated: F64(@treated.total) / subjects, control: F64(@control.total) / subjects }
}

fn Counts.value(self, measure: Measure, added: Added) -> F64 {
  @treated.cells(added.treated).level(measure) - @control.cells(added.control).level(measure)
}

fn Counts.variance(self, measure: Measure, added: Added) -> F64 {
  @treated.cells(added.treated).variance(measure) + @control.cells(added.control).variance(measure)
}

internal fn Arm.cells(self, added: F64) -> Cells {
  Cells { events: F64(@events) + added, others: F64(@total - @events) + added }
}

// Returns the group's log odds, log risk or risk.
fn Cells.level(self, measure: Measure) -> F64 {
  match measure {
    :odds_ratio => (@events / @others).ln()
    :risk_ratio => -(@others / @events).log1p()
    :risk_difference => @events / (@events + @others)
  }
}

// Returns the variance of the group's level.
fn Cells.variance(self, measure: Measure) -> F64 {
  total = @events + @others
  match measure {
    :odds_ratio => 1.0 / @events + 1.0 / @others
    :risk_ratio => @others / (@events * total)
    :risk_difference => @events * @others / total.powi(3)
  }
}

// The claims are written in terms of this definition, which the code doesn't use.

spec fn Counts.has_fault(self, reason: Exclusion, scale: Scale) -> Bool {
  arms = [@treated, @control]
  is_ratio = scale is :log_odds_ratio | :log_risk_ratio
  match reason {
    :impossible_value => any arm in arms { arm.events < 0 or arm.events > arm.total }
    :too_few_subjects => any arm in arms { arm.total < 1 }
    :no_events => is_ratio and every arm in arms { arm.events == 0 }
    :only_events => scale is :log_odds_ratio and every arm in arms { arm.events == arm.total }
    else => false
  }
}
