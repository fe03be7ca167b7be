// Results without a study, and which studies are decisive.
import pooling { Fit, Options, Study, pool }
import ./helpers {
  Everyday, ForEstimates, decisive_names, five_labs, fixed, from_everyday, grams, in_grams, rounded,
  shows_effect, spans, with_and_without_cap,
}

test "a study that the effect rests on is decisive" {
  expect decisive_names(pool(in_grams([(0.5, 1.0), (3.0, 0.5), (0.2, 1.0)]), grams(), fixed))
    == ["1"]
}

test "a tiny standard error is taken at its word, and its study is decisive" {
  analysis = pool(in_grams(List.filled(3, (1.0, 0.13)) + [(0.0, 1e-17)]), grams(), fixed)
  expect analysis.weighted.size == 4 and rounded(analysis.weighted[3].weight) == 1.0
  expect decisive_names(analysis) == ["3"]

  rest = analysis.weighted[3].without else panic("three studies are left")
  expect rounded(rest.estimate) == 1.0 and rounded(rest.standard_error) == 0.07506
}

test "a study that hides an effect is decisive" {
  analysis = pool(five_labs(), grams())
  expect analysis.pooled.interval.includes_no_effect()
  expect decisive_names(analysis) == ["3"]
  expect analysis.weighted[3].without is some(rest)
    and spans(rest.interval, 0.116013743, 1.089616954)
}

test "when an effect needs several studies, each of them is decisive" {
  given = in_grams([(1.6, 1.0), (0.9, 3.0), (1.5, 1.0)])
  expect decisive_names(pool(given, grams(), fixed)) == ["0", "2"]
}

test "no study is decisive when the rest say the same" {
  expect decisive_names(pool(in_grams([(3.0, 1.0), (3.1, 1.0), (2.9, 1.0)]), grams())).is_empty()
  expect decisive_names(pool(in_grams([(0.1, 1.0), (-0.1, 1.0)]), grams())).is_empty()
}

test "turning an effect into its opposite isn't decisive, since both exclude no effect" {
  expect decisive_names(pool(in_grams([(9.0, 0.1), (-9.0, 1.0)]), grams(), fixed)).is_empty()
}

test "a lone study is decisive exactly when it shows an effect" {
  expect pool(in_grams([(3.0, 1.0)]), grams()).weighted[0].without is none
  expect decisive_names(pool(in_grams([(3.0, 1.0)]), grams())) == ["0"]
  expect decisive_names(pool(in_grams([(1.0, 1.0)]), grams())).is_empty()
}

test "under Hartung and Knapp's model, two studies that agree can both be decisive" {
  options = Options { model: :random_hartung_knapp }
  expect decisive_names(pool(in_grams([(3.0, 1.0), (3.0, 1.0)]), grams(), options)) == ["0", "1"]
}

fn rerun_without(given: [Study], position: Int, options: Options) -> Fit? {
  rest = given[..position] + given[position + 1..]
  analysis = pool(rest, grams(), options) catch _ { return none }
  analysis.pooled
}

test "leaving a study out is the same as never passing it" (
  drawn: List<Everyday>,
  chosen: ForEstimates,
) {
  options = with_and_without_cap(chosen)
  if drawn.is_empty() { return }

  // The stray study puts the positions out of step with the indexes of the weighted studies.
  var given = from_everyday(drawn.first_items(12))
  given.insert(given.size / 2, Study.estimate("stray", :fisher_z, 1.0, 1.0))
  analysis = pool(given, grams(), options)
  for study in analysis.weighted {
    rerun = rerun_without(given, study.position, options)
    expect study.without == rerun
    expect study.is_decisive == (shows_effect(rerun) != shows_effect(analysis.pooled))
    expect analysis.decisive().has(study) == study.is_decisive
  }
}
