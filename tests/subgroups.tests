// Which studies make up each subgroup, and each subgroup's own result.
import pooling { Options, Study, pool }
import ./helpers {
  Everyday, ForEstimates, dealt_into, five_labs, from_everyday, grams, heterogeneity, in_grams,
  spans,
}

test "two subgroups are pooled apart, and compared" {
  analysis = pool(dealt_into(five_labs(), ["west", "west", "west", "east", "east"]), grams())
  [west, east] = analysis.subgroups else panic("there are two subgroups")
  expect west.name == "west" and west.pooled == pool(five_labs()[..3], grams()).pooled
  expect east.name == "east" and east.pooled == pool(five_labs()[3..], grams()).pooled

  between = analysis.between_subgroups else panic("two subgroups can be compared")
  expect between.degrees_of_freedom == 1
  expect between.q.is_near(0.0059928180317, 1e-11) and between.p_value.is_near(0.94316873484, 1e-9)

  difference = analysis.difference("west", "east") else panic("both are subgroups")
  expect difference.estimate.is_near(-0.068734183163, 1e-10)
  expect spans(difference.interval, -2.8943838485, 2.7569154821)
  expect difference.p_value.is_near(0.94316873484, 1e-9)
}

test "a difference has the analysis's confidence, and is normal under a fixed effect" {
  given = dealt_into(in_grams([(1.0, 0.6), (3.0, 0.8)]), ["a", "b"])
  (confidence, low, high) = each((0.99, -0.575829304, 4.575829304), (0.5, 1.32551025, 2.67448975))
  analysis = pool(given, grams(), Options { confidence, model: :fixed })
  difference = analysis.difference("b", "a") else panic("both are subgroups")
  expect spans(difference.interval, low, high)
  expect difference.standard_error.is_near(1.0, 1e-12)
  expect difference.p_value.is_near(0.045500264, 1e-9)
}

test "subgroups are named letter for letter, and listed in order of appearance" {
  analysis = pool(dealt_into(five_labs(), ["ab", "a", "A", "a", "a "]), grams())
  expect analysis.subgroups.map(group => (group.name, Int(group.pooled.study_count)))
    == [("ab", 1), ("a", 2), ("A", 1), ("a ", 1)]
  expect analysis.difference("A", "ab") is some(found) and found.estimate.is_near(0.25, 1e-12)
  expect analysis.difference("a", "ab") is some(other) and other.estimate != 0.0
  expect analysis.difference("b", "a") is none
}

type Region = north | south | east
data Placed { result: Everyday, region: Region?, is_stray: Bool }

test "a subgroup is the same as its studies alone" (drawn: List<Placed>, options: ForEstimates) {
  var given = from_everyday(drawn.map(study => study.result))
  for position, study in drawn {
    if study.is_stray {
      given[position] = Study.estimate("stray", :fisher_z, 1.0, 1.0)
    }

    if study.region is some(region) { given[position] = given[position].in_subgroup(region.name) }
  }

  analysis = pool(given, grams(), options) catch _ { return }
  for region in Region.all {
    listed = analysis.subgroups.filter(group => group.name == region.name)
    alone = pool(given.filter(study => study.subgroup == region.name), grams(), options) catch _ {
      expect listed.is_empty()
      continue
    }

    expect listed.map(group => group.pooled) == [alone.pooled]
  }
}

test "unlabeled and excluded studies are in no subgroup" {
  given = [
    Study.estimate("labeled", grams(), 1.0, 1.0).in_subgroup("a"),
    Study.estimate("unlabeled", grams(), 9.0, 1.0),
    Study.estimate("stray", :fisher_z, 9.0, 1.0).in_subgroup(each("a", "b")),
  ]

  analysis = pool(given, grams())
  expect analysis.pooled.estimate == 5.0
  expect analysis.subgroups.map(group => (group.name, group.pooled.estimate)) == [("a", 1.0)]
  expect analysis.between_subgroups is none
  expect analysis.difference("a", each("a", "b")) is none
}

test "an excluded study doesn't shift the labels of those after it" {
  given = dealt_into(in_grams([(9.0, 0.0), (1.0, 1.0), (2.0, 1.0)]), ["a", "b", "c"])
  analysis = pool(given, grams())
  expect analysis.weighted.map(study => study.subgroup else "") == ["b", "c"]
  expect analysis.subgroups.map(group => (group.name, group.pooled.estimate))
    == [("b", 1.0), ("c", 2.0)]
}

test "without labels there's nothing to compare" {
  analysis = pool(five_labs(), grams())
  expect analysis.subgroups.is_empty() and analysis.between_subgroups is none
}

test "under a fixed effect, Q splits into within and between subgroups" (drawn: List<Everyday>) {
  if drawn.size < 2 { return }
  analysis =
    pool(dealt_into(from_everyday(drawn), ["a", "b", "c"]), grams(), Options { model: :fixed })
  inside = analysis.subgroups.sum(group => group.pooled.heterogeneity?.q_test.q else 0.0)
  between = analysis.between_subgroups else panic("there are at least two subgroups")
  total = heterogeneity(analysis).q_test.q
  expect between.degrees_of_freedom == min(drawn.size, 3) - 1
  expect (inside + between.q).is_near(total, 1e-10 * (1.0 + total))
}
