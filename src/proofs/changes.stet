// Lemmas for the claims on a plan.
part of changes

proof fn order_is_ignored(paths: [Audited], one: [Change], other: [Change], trust: Trust) {
  require every change in one { other.has(change) }
  require every change in other { one.has(change) }
  claim paths.count(audited => ends_safe(audited, one, trust))
    == paths.count(audited => ends_safe(audited, other, trust))
}

proof fn needs_its_change(change: Change, paths: [Audited], trust: Trust) {
  require is_called_for(change, paths), every audited in paths { audited.trust == trust }
  claim change.node.strangers_who_write(trust) == change.writers
}

// Whether taking writing from these classes leaves none through which strangers can write.
spec fn covers(node: Node, trust: Trust, by_group: Bool, by_others: Bool) -> Bool {
  match node.strangers_who_write(trust) {
    none => true
    some(:group) => by_group
    some(:others) => by_others
    some(:both) => by_group and by_others
  }
}

proof fn what_is_left(node: Node, trust: Trust, by_group: Bool, by_others: Bool) {
  claim covers(node, trust, by_group, by_others)
    == (without_writing(node, by_group, by_others).strangers_who_write(trust) is none)
}

proof fn nobody_writes(node: Node, trust: Trust, person: Person) {
  require is_stranger(person, trust), person.user != node.owner
  claim if node.strangers_who_write(trust) is none { not can_write(person, node) }
  claim if node.strangers_who_write(trust) is not none {
    can_write(Person { ..person, groups: [] }, node)
      or (not trust.groups.has(node.group)
        and can_write(Person { ..person, groups: [node.group] }, node))
  }
}

proof fn only_its_own_change(changes: [Change], change: Change, node: Node) {
  require changes.all_distinct(each => each.node.identity)
  require changes.has(change), is_same_file(change.node, node)
  claim is_taken(0o020, node, changes) == (change.writers != :others)
  claim is_taken(0o002, node, changes) == (change.writers != :group)
}

proof fn securing_covers(change: Change, node: Node, trust: Trust, person: Person) {
  require secures(change, node, trust), is_stranger(person, trust), person.user != node.owner
  require can_write(person, node)
  claim node.strangers_who_write(trust) is some(writers)
    and (writers == change.writers or change.writers == :both)

  only_its_own_change([change], change, node)
  what_is_left(node, trust, change.writers != :others, change.writers != :group)
  nobody_writes(node, trust, person)
  nobody_writes(changed(node, [change]), trust, person)
}

proof fn stays_writable(changes: [Change], weakness: Weakness, trust: Trust) {
  require changes.all_distinct(change => change.node.identity)
  require not any change in changes { change.closes(weakness, trust) }
  require weakness.flaw is not :untrusted_owner,
    weakness.node.strangers_who_write(trust) is not none
  claim changed(weakness.node, changes).strangers_who_write(trust) is not none

  node = weakness.node
  if changes.first_where(each => is_same_file(each.node, node)) is some(change) {
    only_its_own_change(changes, change, node)
  }
}

proof fn closing_secures(change: Change, weakness: Weakness, trust: Trust) {
  require change.closes(weakness, trust)
  claim secures(change, weakness.node, trust)

  node = weakness.node
  only_its_own_change([change], change, node)
  what_is_left(node, trust, change.writers != :others, change.writers != :group)
  prove every person: Person {
    if is_stranger(person, trust) and person.user != node.owner {
      not can_write(person, changed(node, [change]))
    }
  } by {
    nobody_writes(changed(node, [change]), trust, person)
  }
}

proof fn place_is_closed(audited: Audited, changes: [Change], person: Person, place: Frozen<Node>) {
  require ends_safe(audited, changes, audited.trust), is_stranger(person, audited.trust)
  require can_tamper_at(person, place, audited.trail)
  claim not can_write(person, changed(place, changes))

  is_listed(audited.finding.weaknesses, audited.trail, audited.trust, person, place)
}

proof fn open_weakness_is_usable(
  audited: Audited,
  changes: [Change],
  weakness: Weakness,
  anyone: Person,
) {
  require is_stranger(anyone, audited.trust), changes.all_distinct(change => change.node.identity)
  require audited.finding.weaknesses.has(weakness)
  claim (any change in changes { change.closes(weakness, audited.trust) }) or any person: Person {
    is_stranger(person, audited.trust) and can_still_tamper(person, audited.trail, changes)
  }

  if not any change in changes { change.closes(weakness, audited.trust) } {
    is_usable(audited.finding.weaknesses, audited.trail, audited.trust, weakness, anyone)
    after = changed(weakness.node, changes)
    person = culprit(Weakness { ..weakness, node: Frozen.of(after) }, anyone.user)
    if weakness.flaw is not :untrusted_owner { stays_writable(changes, weakness, audited.trust) }
    prove is_stranger(person, audited.trust) and can_write(person, after)
    prove can_still_tamper(person, audited.trail, changes)
  }
}

proof fn way_in_has_every_step(trail: Trail, count: Int, place: Frozen<Node>) {
  require is_unbroken(trail), trail.crossings.size > 0, 0 <= count <= trail.crossings.size
  require has_known_way_in(place, trail.crossings[0].folder, trail.crossings[..count])
  claim has_every_step(trail.crossings[..count], place.path)
  decreases place.path.size

  if place.path.size > 1
      and trail.crossings[..count].find_where(each => each.lookup == :found(place)) is some(at) {
    way_in_has_every_step(trail, count, trail.crossings[at].folder)
  }
}
