// What a plan's counts mean by Linux's permission rules, once the changes have been made.
part of changes

spec fn is_same_file(one: Node, other: Node) -> Bool {
  one.identity == other.identity and one.kind == other.kind
}

// Whether the command of any of these changes takes `bit` from this file.
spec fn is_taken(bit: u16, node: Node, changes: [Change]) -> Bool {
  any change in changes {
    is_same_file(change.node, node) and ((change.node.mode ^ change.new_mode()) & bit) != 0
  }
}

spec fn changed(node: Node, changes: [Change]) -> Node {
  without_writing(node, is_taken(0o020, node, changes), is_taken(0o002, node, changes))
}

spec fn without_writing(node: Node, by_group: Bool, by_others: Bool) -> Node {
  mode = if by_group { node.mode & 0o7757 } else { node.mode }
  Node { ..node, mode: if by_others { mode & 0o7775 } else { mode } }
}

spec fn can_still_tamper(person: Person, trail: Trail, changes: [Change]) -> Bool {
  (any crossing in trail.crossings {
    can_swap(person, Crossing { ..crossing, folder: Frozen.of(changed(crossing.folder, changes)) })
  })
    or (any crossing in trail.crossings { can_steer(person, crossing) })
    or (target_of(trail.end) is some(target) and can_alter(person, changed(target, changes)))
}

// Whether the change is for this place, and leaves no stranger but its owner able to write there.
spec fn secures(change: Change, place: Node, trust: Trust) -> Bool {
  is_same_file(change.node, place) and every person: Person {
    if is_stranger(person, trust) and person.user != place.owner {
      not can_write(person, changed(place, [change]))
    }
  }
}

// A path is only counted as safe after some changes if it would be.
pub proof fn what_ends_safe_is_safe(audited: Audited, changes: [Change], person: Person) {
  require ends_safe(audited, changes, audited.trust), is_stranger(person, audited.trust)
  claim audited.trail.is_complete()
  claim not can_still_tamper(person, audited.trail, changes)

  prove every crossing in audited.trail.crossings {
    not can_swap(person, Crossing {
      ..crossing,
      folder: Frozen.of(changed(crossing.folder, changes)),
    })
  } by {
    if can_swap(person, crossing) { place_is_closed(audited, changes, person, crossing.folder) }
  }

  prove every crossing in audited.trail.crossings { not can_steer(person, crossing) } by {
    if can_steer(person, crossing) and crossing.lookup is :found(link) {
      place_is_closed(audited, changes, person, link)
    }
  }

  if audited.trail.end is :reached(target) {
    if can_alter(person, target) { place_is_closed(audited, changes, person, target) }
  }
}

// And it's always counted then, unless every user is trusted.
pub proof fn what_is_safe_ends_safe(audited: Audited, changes: [Change], anyone: Person) {
  require is_stranger(anyone, audited.trust), changes.all_distinct(change => change.node.identity)
  require audited.trail.is_complete()
  require every person: Person {
    if is_stranger(person, audited.trust) { not can_still_tamper(person, audited.trail, changes) }
  }

  claim ends_safe(audited, changes, audited.trust)

  prove every weakness in audited.finding.weaknesses {
    any change in changes { change.closes(weakness, audited.trust) }
  } by {
    open_weakness_is_usable(audited, changes, weakness, anyone)
  }
}

// A change is counted as protecting each path that a stranger could tamper with at a place which
// it secures. The place's owner doesn't count, since no mode stops them.
pub proof fn what_is_secured_is_protected(
  audited: Audited,
  change: Change,
  place: Frozen<Node>,
  person: Person,
) {
  require is_stranger(person, audited.trust), person.user != place.owner
  require can_tamper_at(person, place, audited.trail), secures(change, place, audited.trust)
  claim protects(change, audited, audited.trust)

  is_listed(audited.finding.weaknesses, audited.trail, audited.trust, person, place)
  securing_covers(change, place, audited.trust, person)
}

// And it's counted for no other path, so long as two users aren't trusted.
pub proof fn what_is_protected_is_secured(
  audited: Audited,
  change: Change,
  one: Person,
  other: Person,
) {
  require is_stranger(one, audited.trust), is_stranger(other, audited.trust), one.user != other.user
  require protects(change, audited, audited.trust)
  claim any weakness in audited.finding.weaknesses {
    place = weakness.node
    secures(change, place, audited.trust) and any person: Person {
      is_stranger(person, audited.trust)
        and person.user != place.owner
        and can_tamper_at(person, place, audited.trail)
    }
  }

  if audited.finding.weaknesses.first_where(each => change.closes(each, audited.trust))
      is some(weakness) {
    anyone = if one.user != weakness.node.owner { one } else { other }
    is_usable(audited.finding.weaknesses, audited.trail, audited.trust, weakness, anyone)
    closing_secures(change, weakness, audited.trust)
  }
}

// Whether each step of this name, up to the root, is among these lookups.
spec fn has_every_step(crossings: [Crossing], name: [u8]) -> Bool {
  decreases name.size

  name.size <= 1
    or (has_every_step(crossings, parent(name)) and any crossing in crossings {
      crossing.folder.path == parent(name)
        and crossing.lookup is :found(entry)
        and entry.path == name
    })
}

// A command names its file by its real path, which the audited one needn't resemble. But each step
// of that name was looked up on the way there, so no stranger can swap any.
pub proof fn sound_way_has_sound_name(trail: Trail, place: Frozen<Node>, trust: Trust) {
  require is_unbroken(trail), has_sound_way(trail, place, trust)
  claim any count in 0..=trail.crossings.size {
    are_sound(trail.crossings[..count], trust)
      and has_every_step(trail.crossings[..count], place.path)
  }

  // The place is a folder that's crossed, or else the target. Either has had its steps by then.
  prove every at, crossing in trail.crossings {
    has_every_step(trail.crossings[..at], crossing.folder.path)
  } by {
    way_in_has_every_step(trail, at, crossing.folder)
  }

  if target_of(trail.end) == place and trail.crossings.size > 0 {
    // The way to the target is the whole trail.
    way_in_has_every_step(trail, trail.crossings.size, place)
  }
}
