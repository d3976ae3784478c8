// What an audit has seen of the file system.
import system { FsError }
import ./nodes { Node }

// What is at an absolute path. A link there isn't followed.
pub type Sight = found(Frozen<Node>) | missing | unreadable(reason: FsError)

// Each place is looked at once, so all the paths of an audit are judged by the same facts.
pub type Survey { pub readonly sights: Map<Text, Sight> = Map() }
  claim every path, sight in @sights {
    if sight is :found(node) { node.path == path }
  }

pub fn Survey.new() -> Survey { Survey {} }

pub spec fn Survey.includes(self, earlier: Survey) -> Bool {
  every path, sight in earlier.sights { @sights.get(path) == sight }
}

pub fn Survey.at(edit self, path: Str, look: fn(Str) -> Sight) -> Sight {
  claim @sights.get(path) == result
  claim @includes(old self)

  @sights.get_or_insert_by(path, () => look(path))
}
