// Proves that weighting the accepted studies leaves each subgroup with the same members.
part of pooling

proof fn weighting_keeps_members(
  given: [Study],
  accepted: [screening.Accepted],
  weighted: [Weighted],
) {
  require weighted.size == accepted.size
  require every index, study in accepted {
    study.position < given.size
      and weighted[index].subgroup == given[study.position].subgroup
      and identical(weighted[index].effect, study.effect)
  }

  claim identical(weighted_members(weighted), screening.accepted_members(given, accepted))

  if not accepted.is_empty() {
    weighting_keeps_members(given, accepted[..accepted.size - 1], weighted[..weighted.size - 1])
  }
}
