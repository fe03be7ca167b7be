// Studies that are excluded, and the failure when none is left.
import pooling { Excluded, NothingToPool, Sample, Study, pool }
import ./helpers { fixed, grams, in_grams, rounded }

test "a study that can't be pooled is excluded with its reason, and changes nothing" {
  given = [
    Study.estimate("ounces", :mean_difference("oz"), 90.0, 0.1),
    Study.estimate("good", grams(), 2.0, 1.0),
    Study.estimate("blank", grams(), F64.nan(), 1.0),
  ]

  analysis = pool(given, grams(), fixed)
  expect analysis.scale == grams()
  expect analysis.pooled.estimate == 2.0
  expect analysis.weighted.map(study => (study.position, study.name)) == [(1, "good")]
  expect analysis.excluded == [
    Excluded { position: 0, name: "ounces", reason: :incompatible_scale },
    Excluded { position: 2, name: "blank", reason: :not_finite },
  ]
}

const stuck = Sample { mean: 0.1, standard_deviation: 1.7e-17, size: 6 }

fn three_labs_and(treated: Sample, control: Sample) -> List<Study> {
  in_grams(List.filled(3, (1.0, 0.13))) + [Study.means("fourth", "g", treated, control)]
}

test "a lab whose only variation is rounding doesn't take all the weight" {
  analysis = pool(three_labs_and(stuck, stuck), grams(), fixed)
  expect analysis.excluded == [Excluded { position: 3, name: "fourth", reason: :no_variation }]
  expect analysis.pooled.estimate == 1.0 and rounded(analysis.pooled.standard_error) == 0.07506
}

test "a lab is weighted if one of its groups really varies" {
  varied = Sample { ..stuck, standard_deviation: 0.3 }
  analysis = pool(three_labs_and(stuck, varied), grams(), fixed)
  expect analysis.excluded.is_empty() and rounded(analysis.pooled.estimate) == 0.72698
}

test "with nothing to pool, the failure has the reasons" {
  expect pool([], grams()) fails NothingToPool { excluded: [] }

  _ = pool(in_grams([(1.0, 0.0)]), grams()) catch failure {
    expect failure.excluded == [Excluded { position: 0, name: "0", reason: :error_not_positive }]
    expect "{failure}"
      == "every study was excluded, the first because its standard error is zero or negative"
    return
  }

  panic("a study with no error was pooled")
}

test "when every study is excluded, each keeps its own reason" {
  _ = pool(in_grams([(1e60, 1.0), (F64.nan(), 1.0), (1.0, 0.0)]), grams()) catch failure {
    expect failure.excluded == [
      Excluded { position: 0, name: "0", reason: :out_of_range },
      Excluded { position: 1, name: "1", reason: :not_finite },
      Excluded { position: 2, name: "2", reason: :error_not_positive },
    ]

    expect "{failure}".ends_with("because {failure.excluded[0].reason}")
    return
  }

  panic("an unusable study was pooled")
}

expect "{NothingToPool { excluded: [] }}" == "there are no studies to pool"
