// How subgroups are compared under random effects, where a small one shows little of its variance.
import pooling { Model, Options, Study, pool }
import ./helpers { grams }

// Makes a study of each value, with a standard error of 0.1.
fn subgroup(name: Str, values: [F64]) -> List<Study> {
  values.map(value => Study.estimate(name, grams(), value, 0.1).in_subgroup(name))
}

fn one_and_five() -> List<Study> {
  subgroup("north", [0.8]) + subgroup("south", [-0.3, 0.0, 0.1, 0.2, 0.5])
}

fn east() -> List<Study> { subgroup("east", [0.4, 0.5, 0.6]) }

fn rounds_to(got: F64, expected: F64) -> Bool { got.is_near(expected, 5e-6) }

test "the common variance weights each subgroup by its studies less one" {
  (given, spare_count, common_variance) = each(
    (one_and_five(), 4, 0.075),
    (one_and_five() + east(), 6, 0.05),
    (subgroup("north", [0.5, 0.5]) + subgroup("south", [0.1, 0.1]), 2, 0.0),
    (one_and_five()[1..] + [Study.estimate("unlabeled", grams(), 5.0, 0.1)], 4, 0.075),
  )

  within = pool(given, grams()).within_subgroups else panic("there's a study to spare")
  expect within.spare_count == spare_count and rounds_to(within.common_variance, common_variance)
}

test "there's no common variance under a fixed effect, or with no study to spare" {
  expect pool(one_and_five(), grams(), Options { model: :fixed }).within_subgroups is none
  lone = subgroup("north", [0.8]) + subgroup("south", [0.1])
  expect pool(lone, grams(), Options { model: each(Model.all) }).within_subgroups is none
}
