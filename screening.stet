// Sorts the given studies into those to weight and those to exclude.
import ./admission { admit }
import ./options { Options }
import ./scales { Scale }
import ./studies { Effect, Exclusion, Study }
import ./subgroups { Member }

// A study that will be weighted, once the model has been fitted.
pub data Accepted { position: Size, effect: Effect }

pub data Excluded { position: Size, name: Text, reason: Exclusion }

pub data Screened { accepted: List<Accepted>, excluded: List<Excluded> }

pub fn screen(given: [Study], scale: Scale, options: Options) -> Screened {
  claim result.accepted.size + result.excluded.size == given.size
  claim every study in result.accepted {
    gives(given, study.position, study.effect, scale, options)
  }

  claim every study in result.excluded { explains(given, study, scale, options) }
  claim every position in 0..given.size {
    listings(result.accepted, result.excluded, position) == 1
  }

  claim is_rising(result.accepted.map(study => study.position))
  claim is_rising(result.excluded.map(study => study.position))
  claim if result.accepted.is_empty() {
    every position, study in result.excluded { study.position == position }
  }

  claim identical(result.accepted.map(study => study.effect), usable_effects(given, scale, options))
  claim every index, study in result.accepted {
    index == usable_effects(given[..study.position], scale, options).size
  }

  claim identical(accepted_members(given, result.accepted), usable_members(given, scale, options))

  var accepted = List<Accepted>(), excluded = List<Excluded>()
  for position, study in given {
    invariant every each in accepted { each.position < position }
    invariant every each in excluded { each.position < position }
    invariant every earlier in 0..position { listings(accepted, excluded, earlier) == 1 }

    invariant identical(
      accepted_members(given, accepted),
      usable_members(given[..position], scale, options),
    )

    effect = admit(study.evidence, scale, options) catch reason {
      excluded.push(Excluded { position, name: study.name, reason })
      continue
    }

    accepted.push(Accepted { position, effect })
  }

  Screened { accepted, excluded }
}

// The claims are written in terms of these definitions, which the code doesn't use.

spec fn listings(accepted: [Accepted], excluded: [Excluded], position: Int) -> Int {
  accepted.count(study => study.position == position)
    + excluded.count(study => study.position == position)
}

pub spec fn is_rising(positions: [Size]) -> Bool {
  every index in 1..positions.size { positions[index - 1] < positions[index] }
}

// The effects of the studies that this analysis can use, in order.
pub spec fn usable_effects(given: [Study], scale: Scale, options: Options) -> [Effect] {
  last = given.last() else return []
  earlier = usable_effects(given[..given.size - 1], scale, options)
  if admit(last.evidence, scale, options) returns effect { earlier + [effect] } else { earlier }
}

// The usable studies that have a subgroup, in order.
pub spec fn usable_members(given: [Study], scale: Scale, options: Options) -> [Member] {
  last = given.last() else return []
  earlier = usable_members(given[..given.size - 1], scale, options)
  if last.subgroup is some(subgroup) and admit(last.evidence, scale, options) returns effect {
    earlier + [Member { subgroup, effect }]
  } else {
    earlier
  }
}

// The accepted studies that have a subgroup, in order.
pub spec fn accepted_members(given: [Study], accepted: [Accepted]) -> [Member] {
  accepted.filter_map(study => {
    given.get(study.position)?.subgroup.map(subgroup => Member { subgroup, effect: study.effect })
  })
}

// Whether the study at this position converts to this effect.
pub spec fn gives(
  given: [Study],
  position: Size,
  effect: Effect,
  scale: Scale,
  options: Options,
) -> Bool {
  position < given.size
    and admit(given[position].evidence, scale, options) returns converted
    and identical(converted, effect)
}

// Whether the entry has the name of the study at its position, and the reason that it doesn't
// convert.
pub spec fn explains(given: [Study], entry: Excluded, scale: Scale, options: Options) -> Bool {
  entry.position < given.size
    and entry.name == given[entry.position].name
    and admit(given[entry.position].evidence, scale, options) fails reason
    and reason == entry.reason
}
