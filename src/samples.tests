// Builds trees in memory for the tests.
import ./nodes { Id, Identity, Kind, Mode, Node, Trust }
import ./resolver
import ./surveys { Survey }
import ./trails { Trail }

fn node(path: Str, kind: Kind, mode: Mode, owner: Id, group: Id) -> Frozen<Node> {
  // Different paths get different inodes.
  var inode = 0
  for byte in path.bytes { inode = inode *% 257 +% Int(byte) }
  Frozen.of(Node { path, kind, mode, owner, group, identity: Identity { device: 1, inode } })
}

pub fn folder(path: Str, mode: Mode = 0o755, owner: Id = 0, group: Id = 0) -> Frozen<Node> {
  node(path, :folder, mode, owner, group)
}

pub fn file(path: Str, mode: Mode = 0o555, owner: Id = 0, group: Id = 0) -> Frozen<Node> {
  node(path, :file, mode, owner, group)
}

pub fn device(path: Str, major: Int, minor: Int, owner: Id = 0) -> Frozen<Node> {
  node(path, :device(major, minor), 0o666, owner, 0)
}

pub fn link(path: Str, target: Str, owner: Id = 0) -> Frozen<Node> {
  node(path, :link(target), 0o777, owner, 0)
}

// Anything named `secret` is unreadable.
pub fn resolve_in(tree: [Frozen<Node>], path: Str, trust: Trust = Trust {}) -> Trail {
  var survey = Survey.new()
  resolver.resolve(path, trust, edit survey, at => {
    if at.ends_with("/secret") { return :unreadable(:denied) }
    if tree.first_where(node => node.path == at) is some(node) { :found(node) } else { :missing }
  })
}
