// What follows from a finding's weaknesses, for the proofs about changes.
part of weaknesses

// Wherever a stranger could tamper, there's a weakness: of its owner if that's them, or else of its
// mode.
pub proof fn is_listed(
  found: [Weakness],
  trail: Trail,
  trust: Trust,
  person: Person,
  place: Frozen<Node>,
) {
  require are_weaknesses_of(found, trail, trust)
  require is_stranger(person, trust), can_tamper_at(person, place, trail)
  claim any weakness in found {
    weakness.node == place and (weakness.flaw is :untrusted_owner) == (person.user == place.owner)
  }

  if person.user == place.owner {
    prove found.has(Weakness { node: place, flaw: :untrusted_owner })
  } else {
    prove every crossing in trail.crossings {
      if crossing.folder == place and can_swap(person, crossing) {
        mode_flaw(crossing, trust) is some(flaw) and found.has(Weakness { node: place, flaw })
      }
    }

    prove if target_of(trail.end) == place and can_alter(person, place) {
      target_flaw(place, trust) is some(flaw) and found.has(Weakness { node: place, flaw })
    }
  }
}

// A weakness's culprit could use it.
pub proof fn is_usable(
  found: [Weakness],
  trail: Trail,
  trust: Trust,
  weakness: Weakness,
  anyone: Person,
) {
  require are_weaknesses_of(found, trail, trust), found.has(weakness), is_stranger(anyone, trust)

  spec person = culprit(weakness, anyone.user)
  claim is_stranger(person, trust), can_tamper_at(person, weakness.node, trail)
  claim if weakness.flaw is :sticky_entry(entry) { entry.owner != weakness.node.owner }
  claim weakness.flaw is :untrusted_owner or weakness.node.strangers_who_write(trust) is not none
}
