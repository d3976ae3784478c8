// Proposes the mode changes that would close an audit's weaknesses, and ranks them.
import system
import ./audit { Audited }
import ./nodes { Identity, Mode, Node, Trust, Writers }
import ./permissions { Person, can_write, is_stranger }
import ./quoting { quote }
import ./shell { takes_bits }
import ./weaknesses { Weakness }

// Takes write permission on `node` away from `writers`.
pub type Change {
  pub readonly node: Frozen<Node>,
  pub readonly writers: Writers,
  pub readonly paths_protected: Size = 0,  // those on which it closes a weakness
  pub readonly paths_made_safe: Size = 0,  // those that need nothing else
}
  // No command names a character device, or a link, which chmod could follow to one.
  claim @node.kind is :file | :folder
  claim (@node.mode & @writers.write_bits) == @writers.write_bits

pub fn Change.new_mode(self) -> Mode {
  // No bit is added, and only the group's and others' write bits can go.
  claim (result & ~@node.mode) == 0
  claim (result | 0o022) == (@node.mode | 0o022)

  @node.mode & ~@writers.write_bits
}

// It isn't given as a number, which could add permissions if the mode has changed since the audit.
pub fn Change.command(self) -> Text {
  claim result.starts_with("chmod g-w ")
    or result.starts_with("chmod o-w ")
    or result.starts_with("chmod go-w ")

  // It gives the change's own file the new mode that the report shows, and does nothing else.
  claim takes_bits(result, @node.mode - @new_mode(), system.raw_name_bytes(@node.path))

  "chmod {@writers.letters}-w {quote(@node.path)}"
}

// After a change, the only stranger who could still write there is the owner.
pub proof fn change_shuts_out_strangers(change: Change, trust: Trust, person: Person) {
  require change.node.strangers_who_write(trust) == change.writers
  require is_stranger(person, trust), person.user != change.node.owner

  claim not can_write(person, Node { ..change.node.value, mode: change.new_mode() })
}

pub data Plan {
  changes: List<Change>,
  safe_afterward: Size,  // how many paths would be safe with all of the changes
}

// A sticky folder's own flaws propose nothing. It's shared on purpose, as /tmp is. Nor does a
// character device, whose mode other programs rely on.
fn propose(paths: [Audited]) -> Map<Identity, Change> {
  var changes = Map<Identity, Change>()
  for audited in paths {
    for weakness in audited.finding.weaknesses {
      if weakness.node.kind is not :file | :folder { continue }
      if weakness.flaw is :writable(writers) and not changes.has(weakness.node.identity) {
        changes[weakness.node.identity] = Change { node: weakness.node, writers }
      }
    }
  }

  changes
}

// A second name may have been seen with another mode or group, which this change doesn't mend.
fn Change.closes(self, weakness: Weakness, trust: Trust) -> Bool {
  node = weakness.node
  weakness.flaw is not :untrusted_owner
    and node.identity == @node.identity
    and node.kind == @node.kind
    and node.strangers_who_write(trust) is some(writers)
    and (writers == @writers or @writers == :both)
}

fn is_closed(weakness: Weakness, changes: Map<Identity, Change>, trust: Trust) -> Bool {
  changes.get(weakness.node.identity) is some(change) and change.closes(weakness, trust)
}

fn rank(take changes: List<Change>) -> List<Change> {
  changes.sorted_by(change => (-change.paths_protected, -change.paths_made_safe))
}

// Changes that tie stay in the order in which the paths met them.
pub fn plan(paths: [Audited], trust: Trust) -> Plan {
  claim every at in 1..result.changes.size {
    result.changes[at - 1].paths_protected >= result.changes[at].paths_protected
  }

  var changes = propose(paths), safe_afterward: Size = 0
  for audited in paths {
    closed = audited.finding.weaknesses.filter(weakness => is_closed(weakness, changes, trust))
    ends_safe = audited.trail.end is :reached(_) and closed.size == audited.finding.weaknesses.size
    if ends_safe { safe_afterward += 1 }

    helpful = Set.of(closed.map(weakness => weakness.node.identity))
    for identity in helpful {
      edit change = changes.get(identity) else panic("a closed weakness has a change")
      change.paths_protected += 1
      if ends_safe and helpful.size == 1 { change.paths_made_safe += 1 }
    }
  }

  Plan { changes: rank(changes.values()), safe_afterward }
}
