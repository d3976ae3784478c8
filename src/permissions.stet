// Linux's permission rules, from the side of someone who wants to swap a script. Only claims use
// them, and they share no code with the audit that they check.
import ./nodes { Id, Node, Trust }
import ./resolution { target_of }
import ./trails { Crossing, Trail }

pub data Person { user: Id, groups: List<Id> }

pub spec fn is_stranger(person: Person, trust: Trust) -> Bool {
  person.user != 0
    and not trust.users.has(person.user)
    and every group in person.groups { not trust.groups.has(group) }
}

// An owner can give themselves any permission. Anyone else gets the bits of one class.
spec fn is_granted(person: Person, node: Node, group_bit: u16, others_bit: u16) -> Bool {
  person.user == node.owner
    or (node.mode & if person.groups.has(node.group) { group_bit } else { others_bit }) != 0
}

// Whether they can write to a file, or add an entry to a folder.
pub spec fn can_write(person: Person, node: Node) -> Bool {
  is_granted(person, node, 0o020, 0o002)
    and (node.kind is not :folder or is_granted(person, node, 0o010, 0o001))
}

// Whether they can put an entry of their own where the lookup was made.
pub spec fn can_swap(person: Person, crossing: Crossing) -> Bool {
  is_unrestricted = (crossing.folder.mode & 0o1000) == 0 or person.user == crossing.folder.owner
  can_write(person, crossing.folder) and match crossing.lookup {
    :found(entry) => is_unrestricted or person.user == entry.owner
    :missing(_) => true
    :unreadable | :dots => is_unrestricted
  }
}

// Whether the lookup found a link of theirs. They may have chosen where it leads, even if they can
// no longer change it.
pub spec fn can_steer(person: Person, crossing: Crossing) -> Bool {
  crossing.lookup is :found(entry) and entry.kind is :link(_) and entry.owner == person.user
}

pub spec fn has_strangers_link(crossings: [Crossing], trust: Trust) -> Bool {
  any crossing in crossings {
    crossing.lookup is :found(entry)
      and entry.kind is :link(_)
      and is_stranger(Person { user: entry.owner, groups: [] }, trust)
  }
}

// Whether they can change what's found at the end of a path. The null device, which is character
// device 1, 3, discards what's written to it, so only its owner has any hold over it.
pub spec fn can_alter(person: Person, target: Node) -> Bool {
  if target.kind is :device(1, 3) { person.user == target.owner } else { can_write(person, target) }
}

// Whether this place is one at which they can tamper with the trail.
pub spec fn can_tamper_at(person: Person, place: Frozen<Node>, trail: Trail) -> Bool {
  (any crossing in trail.crossings { crossing.folder == place and can_swap(person, crossing) })
    or (any crossing in trail.crossings {
      crossing.lookup == :found(place) and can_steer(person, crossing)
    })
    or (target_of(trail.end) == place and can_alter(person, place))
}

pub spec fn can_tamper(person: Person, trail: Trail) -> Bool {
  (any crossing in trail.crossings { can_swap(person, crossing) or can_steer(person, crossing) })
    or (target_of(trail.end) is some(target) and can_alter(person, target))
}

// Whether they can run a file, or look up a name in a folder, without changing its mode first.
spec fn can_execute(person: Person, node: Node) -> Bool {
  bit: u16 = if person.user == node.owner {
    0o100
  } else if person.groups.has(node.group) {
    0o010
  } else {
    0o001
  }

  (node.mode & bit) != 0
}

// Whether modes let them run what the trail leads to.
pub spec fn can_run(person: Person, trail: Trail) -> Bool {
  (every crossing in trail.crossings { can_execute(person, crossing.folder) })
    and trail.end is :reached(target)
    and target.kind is :file
    and can_execute(person, target)
}

// Whether no stranger has a say in where these lookups lead.
pub spec fn are_sound(crossings: [Crossing], trust: Trust) -> Bool {
  every person: Person {
    every crossing in crossings {
      if is_stranger(person, trust) {
        not can_swap(person, crossing) and not can_steer(person, crossing)
      }
    }
  }
}

// Whether the trail comes to this place before any stranger has had a say.
pub spec fn has_sound_way(trail: Trail, place: Frozen<Node>, trust: Trust) -> Bool {
  (any at, crossing in trail.crossings {
    crossing.folder == place and are_sound(trail.crossings[..at], trust)
  }) or (target_of(trail.end) == place and are_sound(trail.crossings, trust))
}
