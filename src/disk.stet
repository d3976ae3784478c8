// Inspects paths on the real file system. The only files whose contents it reads are crontabs.
import file_details
import io
import system
import unix
import ./nodes { Identity, Kind, Mode, Node, Trust }
import ./permissions { has_strangers_link }
import ./resolution { keeps_to, linux_accepts, linux_route, target_of }
import ./resolver
import ./surveys { Sight, Survey }
import ./trails { Gap, Trail }

pub type Inspector { survey: Survey }

pub fn Inspector.new() -> Inspector { Inspector { survey: Survey.new() } }

// A link may lead anywhere, and following it there is the point of the audit.
fn place(path: Str) -> Path { system.any_path(path) }

fn identity_of(metadata: unix.Metadata) -> Identity {
  Identity { device: metadata.device, inode: metadata.inode }
}

// An automounted folder shows the mode and owner of its bare mount point until it's entered, which
// a final slash does.
fn read_metadata(path: Str) -> unix.Metadata? {
  metadata = try file_details.metadata(place(path), follow: false)
  if metadata.kind is not :folder { return metadata }

  // This answer isn't used, since it follows any link that has just taken the folder's place.
  _ = try file_details.metadata(place("{path}/"), follow: true)
  file_details.metadata(place(path), follow: false)
}

fn read_node(path: Str) -> Node? {
  metadata = try read_metadata(path)
  kind: Kind = match metadata.kind {
    :folder => :folder
    :link => :link(system.decode_file_name(file_details.link_target(place(path))))
    :char_device => :device(metadata.major, metadata.minor)
    :block_device => :block_device
    :pipe => :pipe
    :socket => :socket
    :file => :file
    :unknown => fail io.error(place(path), :unsupported)
  }

  Node {
    path,
    kind,
    mode: Mode(metadata.mode),
    owner: metadata.user,
    group: metadata.group,
    identity: identity_of(metadata),
  }
}

fn look(path: Str) -> Sight {
  node = read_node(path) catch e { return :unreadable(e.reason) }
  if node is some(found) { :found(Frozen.of(found)) } else { :missing }
}

// What Linux itself reaches by this path, if anything.
fn destination(path: Str) -> Identity? {
  metadata = file_details.metadata(place(path), follow: true) catch _ { return none }
  metadata.map(found => identity_of(found))
}

// The names in a folder, in byte order. As text, those that aren't UTF-8 would sort differently.
pub fn list(folder: Str) -> List<Text>? {
  names = io.list_names(place(folder)) catch _ { return none }
  names.sorted_by(name => system.raw_name_bytes(name))
}

pub fn read(file: Str) -> List<u8>? {
  io.read(place(file)) catch _ { return none }
}

pub fn read_input() -> List<u8>? {
  io.read_stdin() catch _ { return none }
}

const max_path_bytes = 4095

// `destination` can't tell, since a Path drops each `./` from its spelling.
pub fn is_too_long(path: Str) -> Bool {
  claim result == not linux_accepts(path)

  system.raw_name_bytes(path).size > max_path_bytes
}

// A trail only counts as complete if it ends where Linux does.
fn confirm(take trail: Trail, expected: Identity?) -> Trail {
  claim result.crossings == old trail.crossings
  claim if result.end is :reached(target) {
    result.end == old trail.end and expected == target.identity
  }

  claim if trail.end is :reached(target) and expected == target.identity { result == trail }

  if trail.end is :reached(target) and expected != target.identity {
    gap = Gap { path: target.path, obstacle: :unconfirmed }
    return Trail { crossings: trail.crossings, end: :stopped(gap) }
  }

  trail
}

// A relative path is traced from the root too, by way of the working folder.
pub fn Inspector.trace(edit self, path: Str, trust: Trust) -> Trail {
  // The trail is Linux's route through what has been seen.
  claim if path.starts_with("/") {
    keeps_to(result, linux_route(@survey, path))
  } else {
    (io.real_path failed _ and result.crossings.is_empty() and result.end is :stopped(_))
      or any io.real_path(_) returned folder {
        keeps_to(result, linux_route(@survey, "{folder}/{path}"))
      }
  }

  // A trail that has a target is complete unless Linux refuses the path's length.
  claim if target_of(result.end) is not none { result.is_complete() == linux_accepts(path) }

  // No trail is complete unless Linux, given the whole path, reached the same file.
  claim if result.end is :reached(target) {
    any destination(asked) returned found { asked == path and found == target.identity }
  }

  // Nor is a relative path's, unless the working folder's name still leads to the working folder.
  claim if result.is_complete() and not path.starts_with("/") {
    any io.real_path(_) returned folder {
      any destination(named) returned there {
        named == folder and any destination(dot) returned here { dot == "." and here == there }
      }
    }
  }

  claim if result.end.is_cut_short() { has_strangers_link(result.crossings, trust) }
  claim resolver.is_unbroken(result)
  claim @survey.includes(old @survey)

  var absolute: Text = path, is_start_confirmed = true
  if not path.starts_with("/") {
    working_folder = io.real_path(".") catch e {
      gap = Gap { path: ".", obstacle: :unreadable(e.reason) }
      return Trail { crossings: [], end: :stopped(gap) }
    }

    absolute = "{working_folder}/{path}"

    // A folder keeps its name after something else has been mounted over it.
    is_start_confirmed = destination(working_folder) == destination(".")
  }

  // This comes first, since it mounts an automounted target, and Linux's own answer doesn't.
  trail = resolver.resolve(absolute, trust, edit @survey, look)

  // Linux isn't asked about a trail that stopped, since it would go through the whole of a maze.
  :reached(target) = trail.end else return trail
  if is_too_long(path) {
    return Trail { crossings: trail.crossings, end: :too_long(target) }
  }

  confirm(trail, if is_start_confirmed { destination(path) } else { none })
}
