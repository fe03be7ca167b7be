// A program that uses the package. Some stores have each tried a new shelf layout, and counted how
// many of their visitors bought something.
import pooling { Analysis, Arm, Fit, Interval, Study, Weighted }
import unicode

fn store(name: Str, region: Str, new_layout: (Int, Int), old_layout: (Int, Int)) -> Study {
  treated = Arm { events: new_layout.0, total: new_layout.1 }
  control = Arm { events: old_layout.0, total: old_layout.1 }
  Study.counts(name, treated, control).in_subgroup(region)
}

fn main() {
  studies = [
    store("Leeds", "north", (132, 1000), (88, 1000)),
    store("York", "north", (41, 400), (33, 410)),
    store("Hull", "north", (3, 40), (0, 40)),
    store("Bath", "south", (52, 500), (50, 500)),
    store("Exeter", "south", (70, 620), (61, 600)),
    store("Truro", "south", (0, 12), (0, 15)),
    Study.estimate("Dover", :mean_difference("GBP"), 1.8, 0.6),
  ]

  analysis = pooling.pool(studies, :log_risk_ratio)
  print_studies(analysis)
  print_summary(analysis)
}

fn print_studies(analysis: Analysis) {
  header: List<Text> = ["Store", "Ratio", "Weight", "Pooled without it", ""]
  rows = [header] + analysis.weighted.map(study => row(study))
  Console.print(unicode.format_table(rows, [:left, :right, :right]))
  for study in analysis.excluded { Console.print("{study.name} is excluded: {study.reason}.") }
}

fn row(study: Weighted) -> List<Text> {
  var notes = List<Text>()
  if study.is_decisive { notes.push("decisive") }
  if study.effect.correction is not none { notes.push("corrected for a zero") }
  [
    study.name,
    ratio(study.effect.value),
    "{(100.0 * study.weight).to_fixed(1)}%",
    study.without.map(rest => summary(rest)) else "nothing is left",
    notes.join(", "),
  ]
}

fn print_summary(analysis: Analysis) {
  Console.print("\nPooled ratio: {summary(analysis.pooled)}")
  if analysis.pooled.heterogeneity is some(measured) {
    Console.print("Disagreement beyond chance: {(100.0 * measured.i_squared).to_fixed(0)}%")
  }

  if analysis.pooled.next_study() is some(next) { Console.print("The next store: {range(next)}") }
  for group in analysis.subgroups {
    Console.print("In the {group.name}: {summary(group.pooled)}")
  }

  if analysis.between_subgroups is some(between) {
    Console.print("Difference between regions: p = {between.p_value.to_fixed(3)}")
  }
}

fn summary(pooled: Fit) -> Text { "{ratio(pooled.estimate)} ({range(pooled.interval)})" }

fn range(interval: Interval) -> Text { "{ratio(interval.low)} to {ratio(interval.high)}" }

// Results are logarithms, and people want to read the ratio.
fn ratio(value: F64) -> Text {
  pooling.Scale.log_risk_ratio.back_transform(value).to_fixed(2)
}
