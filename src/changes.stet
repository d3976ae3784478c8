// Proposes the mode changes that would close an audit's weaknesses, and ranks them.
part outcomes, proofs/changes

import system
import ./audit { Audited }
import ./nodes { Identity, Mode, Node, Trust, Writers }
import ./permissions {
  Person, are_sound, can_alter, can_steer, can_swap, can_tamper_at, can_write, has_sound_way,
  is_stranger,
}
import ./quoting { quote }
import ./resolution { parent, target_of }
import ./resolver { has_known_way_in, is_unbroken }
import ./shell { takes_bits }
import ./trails { Crossing, Trail }
import ./weaknesses { Weakness, culprit, is_listed, is_usable, last_sound_place }

// An ordinary file, or a folder that isn't sticky.
spec fn is_ordinary(node: Node) -> Bool {
  node.kind is :file or (node.kind is :folder and (node.mode & 0o1000) == 0)
}

// Takes write permission on `node` away from `writers`.
pub type Change {
  pub readonly node: Frozen<Node>,
  pub readonly writers: Writers,
  pub readonly is_held_back: Bool,  // Every path meets another weakness on the way to it.
}
  // Anything else may be shared on purpose, or is a link, which chmod would follow.
  claim is_ordinary(@node)
  claim (@node.mode & @writers.write_bits) == @writers.write_bits

pub fn Change.new_mode(self) -> Mode {
  // No bit is added, and only the group's and others' write bits can go.
  claim (result & ~@node.mode) == 0
  claim (result | 0o022) == (@node.mode | 0o022)

  @node.mode & ~@writers.write_bits
}

// It isn't given as a number, which could add permissions if the mode has changed since the audit.
pub fn Change.command(self) -> Text {
  proved require not @is_held_back
  claim result.starts_with("chmod g-w ")
    or result.starts_with("chmod o-w ")
    or result.starts_with("chmod go-w ")

  // It gives the change's own file the new mode that the report shows, and does nothing else.
  claim takes_bits(result, @node.mode - @new_mode(), system.raw_name_bytes(@node.path))

  "chmod {@writers.letters}-w {quote(@node.path)}"
}

pub data Proposal {
  change: Change,
  paths_protected: Size,  // those on which it closes a weakness
  paths_made_safe: Size,  // those that need nothing else
}

pub data Plan {
  proposals: List<Proposal>,
  safe_afterward: Size,  // how many paths would be safe with all of the changes
}

pub spec fn Plan.changes(self) -> [Change] { @proposals.map(proposal => proposal.change) }

spec fn is_by_identity(changes: Map<Identity, Change>) -> Bool {
  every identity, change in changes { change.node.identity == identity }
}

spec fn calls_for_change(weakness: Weakness) -> Bool {
  weakness.flaw is :writable(_) and is_ordinary(weakness.node)
}

spec fn is_called_for(change: Change, paths: [Audited]) -> Bool {
  any audited in paths {
    audited.finding.weaknesses.has(Weakness { node: change.node, flaw: :writable(change.writers) })
  }
}

spec fn is_safe_to_run(change: Change, paths: [Audited], trust: Trust) -> Bool {
  any audited in paths { has_sound_way(audited.trail, change.node, trust) }
}

// A file's change is for the first of its names that has a sound way to it, or else the first of
// all.
fn propose(paths: [Audited], trust: Trust) -> Map<Identity, Change> {
  claim is_by_identity(result)
  claim every _, change in result { change.is_held_back or is_safe_to_run(change, paths, trust) }
  claim every _, change in result { is_called_for(change, paths) }
  claim every audited in paths {
    every weakness in audited.finding.weaknesses {
      if calls_for_change(weakness) { result.has(weakness.node.identity) }
    }
  }

  var changes = Map<Identity, Change>()
  for audited in paths {
    sound_place = last_sound_place(audited.trail, trust)
    for weakness in audited.finding.weaknesses {
      node = weakness.node
      :writable(writers) = weakness.flaw else continue
      if not node.can_get_change() { continue }

      is_held_back = sound_place != node
      if changes.get(node.identity) is some(earlier)
          and (is_held_back or not earlier.is_held_back) {
        continue
      }

      changes[node.identity] = Change { node, writers, is_held_back }
    }
  }

  changes
}

// A second name may have been seen with another mode or group, which this change doesn't mend.
fn Change.closes(self, weakness: Weakness, trust: Trust) -> Bool {
  node = weakness.node
  weakness.flaw is not :untrusted_owner
    and node.identity == @node.identity
    and node.kind == @node.kind
    and node.strangers_who_write(trust) is some(writers)
    and (writers == @writers or @writers == :both)
}

fn is_closed(weakness: Weakness, changes: Map<Identity, Change>, trust: Trust) -> Bool {
  changes.get(weakness.node.identity) is some(change) and change.closes(weakness, trust)
}

pub spec fn protects(change: Change, audited: Audited, trust: Trust) -> Bool {
  any weakness in audited.finding.weaknesses { change.closes(weakness, trust) }
}

pub spec fn ends_safe(audited: Audited, changes: [Change], trust: Trust) -> Bool {
  audited.trail.is_complete() and every weakness in audited.finding.weaknesses {
    any change in changes { change.closes(weakness, trust) }
  }
}

pub spec fn makes_safe(change: Change, audited: Audited, trust: Trust) -> Bool {
  audited.finding.verdict != :safe and ends_safe(audited, [change], trust)
}

// What the changes, by their files' identities, do for one path.
data Benefit { helpful: Set<Identity>, is_safe_afterward: Bool }

fn benefit_for(audited: Audited, changes: Map<Identity, Change>, trust: Trust) -> Benefit {
  proved require is_by_identity(changes)
  claim result.is_safe_afterward == ends_safe(audited, changes.values(), trust)
  claim every identity, change in changes {
    result.helpful.has(identity) == protects(change, audited, trust)
  }

  claim every identity, change in changes {
    makes_safe(change, audited, trust)
      == (result.is_safe_afterward and result.helpful.size == 1 and result.helpful.has(identity))
  }

  closed = audited.finding.weaknesses.filter(weakness => is_closed(weakness, changes, trust))
  Benefit {
    helpful: Set.of(closed.map(weakness => weakness.node.identity)),
    is_safe_afterward: audited.trail.is_complete()
      and closed.size == audited.finding.weaknesses.size,
  }
}

fn count_each(edit counts: Map<Identity, Size>, identities: Set<Identity>) {
  claim every identity: Identity {
    (counts.get(identity) else 0)
      == ((old counts).get(identity) else 0) + Int(identities.has(identity))
  }

  for identity in identities { counts.get_or_insert(identity, 0) += 1 }
}

fn rank(take proposals: List<Proposal>) -> List<Proposal> {
  proposals.sorted_by(each => (-each.paths_protected, -each.paths_made_safe))
}

// Changes that tie stay in the order in which the paths met them.
pub fn plan(paths: [Audited], trust: Trust) -> Plan {
  proved require every audited in paths { audited.trust == trust }

  // Each ordinary place that's weak for being writable gets one change, and nothing else gets any.
  claim every each in result.proposals { is_called_for(each.change, paths) }
  claim result.proposals.all_distinct(each => each.change.node.identity)
  claim every audited in paths {
    every weakness in audited.finding.weaknesses {
      if calls_for_change(weakness) {
        any each in result.proposals { each.change.node.identity == weakness.node.identity }
      }
    }
  }

  // No stranger can choose which file a command acts on.
  claim every each in result.proposals {
    each.change.is_held_back or is_safe_to_run(each.change, paths, trust)
  }

  // Each change leaves no stranger but the owner able to write there.
  claim every each in result.proposals {
    node = each.change.node
    every person: Person {
      if is_stranger(person, trust) and person.user != node.owner {
        not can_write(person, Node { ..node.value, mode: each.change.new_mode() })
      }
    }
  }

  // It never shuts out a trusted group.
  claim every each in result.proposals {
    node = each.change.node
    if trust.groups.has(node.group) { (each.change.new_mode() & 0o070) == (node.mode & 0o070) }
  }

  // The change that protects the most paths comes first, and then the one that makes most safe.
  claim every at in 1..result.proposals.size {
    (better, worse) = (result.proposals[at - 1], result.proposals[at])
    better.paths_protected > worse.paths_protected
      or (better.paths_protected == worse.paths_protected
        and better.paths_made_safe >= worse.paths_made_safe)
  }

  // The counts are exact. outcomes.stet proves what they mean by Linux's rules.
  claim every each in result.proposals {
    each.paths_protected == paths.count(audited => protects(each.change, audited, trust))
      and each.paths_made_safe == paths.count(audited => makes_safe(each.change, audited, trust))
  }

  claim result.safe_afterward == paths.count(audited => ends_safe(audited, result.changes(), trust))

  changes = propose(paths, trust)
  var protected = Map<Identity, Size>(), made_safe = Map<Identity, Size>(), safe_afterward: Size = 0
  for at, path in paths {
    invariant every identity, change in changes {
      (protected.get(identity) else 0)
        == paths[..at].count(audited => protects(change, audited, trust))
    }

    invariant every identity, change in changes {
      (made_safe.get(identity) else 0)
        == paths[..at].count(audited => makes_safe(change, audited, trust))
    }

    // Like the other two, this counts the paths so far.
    invariant safe_afterward
      == paths[..at].count(audited => ends_safe(audited, changes.values(), trust))

    benefit = benefit_for(path, changes, trust)
    count_each(edit protected, benefit.helpful)
    if benefit.is_safe_afterward {
      safe_afterward += 1
      if benefit.helpful.size == 1 { count_each(edit made_safe, benefit.helpful) }
    }
  }

  proposals = changes.values().map(change => Proposal {
    change,
    paths_protected: protected.get(change.node.identity) else 0,
    paths_made_safe: made_safe.get(change.node.identity) else 0,
  })

  planned = Plan { proposals: rank(proposals), safe_afterward }
  prove every each in planned.proposals { is_called_for(each.change, paths) }
  prove every each in planned.proposals {
    each.change.node.strangers_who_write(trust) == each.change.writers
  } by {
    needs_its_change(each.change, paths, trust)
  }

  proof order_is_ignored(paths, changes.values(), planned.changes(), trust)
  planned
}
