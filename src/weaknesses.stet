// Judges a trail: finds each way in which a stranger could swap or change what it leads to.
part proofs/weaknesses

import ./nodes { Id, Node, Trust, Writers }
import ./permissions {
  Person, are_sound, can_alter, can_steer, can_swap, can_tamper, can_tamper_at, can_write,
  has_sound_way, is_stranger,
}
import ./resolution { target_of }
import ./trails { Crossing, Trail }

pub type Flaw =
  | untrusted_owner
  | writable(Writers)
  | sticky_entry(Frozen<Node>)  // In a sticky folder that strangers can write, one owns this entry.
  | sticky_vacancy(path: Text)  // In such a folder, this name is free for a stranger to take.

pub data Weakness { node: Frozen<Node>, flaw: Flaw }

// A path that is weak may have a step that wasn't inspected as well.
pub type Verdict = safe | weak | unknown

// The flaw that a folder's mode has for this one lookup.
fn mode_flaw(crossing: Crossing, trust: Trust) -> Flaw? {
  writers = try crossing.folder.strangers_who_write(trust)
  if not crossing.folder.is_sticky() { return :writable(writers) }

  match crossing.lookup {
    // The folder's owner needs no mode to replace an entry, and is judged as its owner.
    :found(entry) if entry.owner == crossing.folder.owner => none
    :found(entry) if not trust.has_user(entry.owner) => :sticky_entry(entry)
    :missing(path) => :sticky_vacancy(path)
    :found(_) | :unreadable | :dots => none
  }
}

// The flaw that a mode has at the end of a trail. The sticky bit is no help to a folder there, such
// as cron.d, since strangers can add to it.
fn target_flaw(target: Node, trust: Trust) -> Flaw? {
  if target.is_null_device() { return none }  // No write changes what's read from it.
  :writable(try target.strangers_who_write(trust))
}

// A stranger may have chosen where their link leads, whoever can write its folder now.
fn link_weakness(crossing: Crossing, trust: Trust) -> Weakness? {
  Weakness { node: try crossing.strangers_link(trust), flaw: :untrusted_owner }
}

fn add_weaknesses(edit found: Set<Weakness>, node: Frozen<Node>, of_mode: Flaw?, trust: Trust) {
  if not trust.has_user(node.owner) { found.put(Weakness { node, flaw: :untrusted_owner }) }
  if of_mode is some(flaw) { found.put(Weakness { node, flaw }) }
}

spec fn lists(found: [Weakness], node: Frozen<Node>) -> Bool {
  any weakness in found { weakness.node == node }
}

// Someone who could use this weakness. Where it needs no particular user, it's `anyone`.
pub spec fn culprit(weakness: Weakness, anyone: Id) -> Person {
  user = match weakness.flaw {
    :untrusted_owner => weakness.node.owner
    :sticky_entry(entry) => entry.owner
    :writable(_) | :sticky_vacancy(_) => anyone
  }

  outsider = Person { user, groups: [] }
  if can_write(outsider, weakness.node) { return outsider }
  Person { user, groups: [weakness.node.group] }
}

spec fn is_weakness_of(
  weakness: Weakness,
  node: Frozen<Node>,
  of_mode: Flaw?,
  trust: Trust,
) -> Bool {
  weakness.node == node
    and (of_mode == weakness.flaw
      or (weakness.flaw == :untrusted_owner and not trust.has_user(node.owner)))
}

spec fn is_on_the_way(weakness: Weakness, crossings: [Crossing], trust: Trust) -> Bool {
  any crossing in crossings {
    is_weakness_of(weakness, crossing.folder, mode_flaw(crossing, trust), trust)
      or link_weakness(crossing, trust) == weakness
  }
}

// Whether `found` has all of the trail's weaknesses, and no others.
pub spec fn are_weaknesses_of(found: [Weakness], trail: Trail, trust: Trust) -> Bool {
  every weakness: Weakness {
    found.has(weakness)
      == (is_on_the_way(weakness, trail.crossings, trust)
        or (target_of(trail.end) is some(target)
          and is_weakness_of(weakness, target, target_flaw(target, trust), trust)))
  }
}

// Lists each weakness once, in the order in which the trail meets them.
pub fn find(trail: Trail, trust: Trust) -> List<Weakness> {
  // Every folder that a stranger could use is listed, and not just the first.
  claim every person: Person {
    every crossing in trail.crossings {
      if is_stranger(person, trust) and can_swap(person, crossing) {
        lists(result, crossing.folder)
      }
    }
  }

  // So is every link of theirs.
  claim every person: Person {
    every crossing in trail.crossings {
      if is_stranger(person, trust) and can_steer(person, crossing) {
        crossing.lookup is :found(link) and lists(result, link)
      }
    }
  }

  claim every person: Person {
    if is_stranger(person, trust)
        and target_of(trail.end) is some(target)
        and can_alter(person, target) {
      lists(result, target)
    }
  }

  // There are no false alarms: unless everyone is trusted, a stranger could use each listed place.
  claim every anyone: Person {
    every weakness in result {
      person = culprit(weakness, anyone.user)
      if is_stranger(anyone, trust) {
        is_stranger(person, trust) and can_tamper_at(person, weakness.node, trail)
      }
    }
  }

  claim are_weaknesses_of(result, trail, trust)

  var found = Set<Weakness>()
  for at, crossing in trail.crossings {
    invariant every weakness: Weakness {
      found.has(weakness) == is_on_the_way(weakness, trail.crossings[..at], trust)
    }

    // The prover can find this by itself, but only by a long search.
    invariant every done in trail.crossings[..at] {
      if not trust.has_user(done.folder.owner) or mode_flaw(done, trust) is not none {
        lists(found.keys(), done.folder)
      }
    }

    add_weaknesses(edit found, crossing.folder, mode_flaw(crossing, trust), trust)
    if link_weakness(crossing, trust) is some(weakness) { found.put(weakness) }
  }

  if trail.target() is some(target) {
    add_weaknesses(edit found, target, target_flaw(target, trust), trust)
  }

  listed = found.into_list()
  prove are_weaknesses_of(listed, trail, trust)
  prove every crossing in trail.crossings {
    if link_weakness(crossing, trust) is some(weakness) { listed.has(weakness) }
  }

  prove every anyone: Person {
    every weakness in listed {
      person = culprit(weakness, anyone.user)
      if is_stranger(anyone, trust) {
        is_stranger(person, trust) and can_tamper_at(person, weakness.node, trail)
      }
    }
  } by {
    if is_stranger(anyone, trust) { is_usable(listed, trail, trust, weakness, anyone) }
  }

  listed
}

fn has_weakness(crossing: Crossing, trust: Trust) -> Bool {
  claim every person: Person {
    if is_stranger(person, trust) and (can_swap(person, crossing) or can_steer(person, crossing)) {
      result
    }
  }

  not trust.has_user(crossing.folder.owner)
    or mode_flaw(crossing, trust) is not none
    or link_weakness(crossing, trust) is not none
}

// The last place that a trail comes to before it has passed any weakness.
pub fn last_sound_place(trail: Trail, trust: Trust) -> Frozen<Node>? {
  claim if result is some(place) { has_sound_way(trail, place, trust) }

  for crossing in trail.crossings {
    if has_weakness(crossing, trust) { return crossing.folder }
  }

  trail.target()
}

pub data Finding { verdict: Verdict, weaknesses: List<Weakness> }

pub fn judge(trail: Trail, trust: Trust) -> Finding {
  // A path with an uninspected step is never called safe.
  claim if result.verdict == :safe { trail.end is :reached(_) }

  // If any stranger could tamper with any step, the path is called weak.
  claim every person: Person {
    if is_stranger(person, trust) and can_tamper(person, trail) { result.verdict == :weak }
  }

  // And unless everyone is trusted, it's only called weak then.
  claim every anyone: Person {
    if is_stranger(anyone, trust) and result.verdict == :weak {
      any person: Person { is_stranger(person, trust) and can_tamper(person, trail) }
    }
  }

  // A path is only denied the verdict safe for a reason that's reported.
  claim (result.verdict == :weak) == (result.weaknesses.size > 0)
  claim if result.verdict == :unknown { not trail.is_complete() }
  claim are_weaknesses_of(result.weaknesses, trail, trust)

  weaknesses = find(trail, trust)
  verdict: Verdict = if not weaknesses.is_empty() {
    :weak
  } else if trail.is_complete() {
    :safe
  } else {
    :unknown
  }

  Finding { verdict, weaknesses }
}
