// How Linux resolves a path, after path_resolution(7). Only claims use this, and it shares no code
// with the resolver that it checks. A folder is known by its real path alone.
import system
import ./nodes { Node }
import ./surveys { Sight, Survey }
import ./trails { Crossing, End, Trail }

// One name that's looked up in a folder, and what comes of it.
pub spec type Answer = found(Frozen<Node>) | missing | unreadable | dots
pub spec data Step { folder: Frozen<Node>, answer: Answer }

// It has no `target` if the path leads nowhere, as far as can be seen.
pub spec data Route { steps: List<Step>, target: Frozen<Node>? }

pub spec fn Route.after(self, earlier: [Step]) -> Route {
  Route { steps: earlier + @steps, target: @target }
}

// Linux refuses a path unless it fits in PATH_MAX with its final NUL, however short its route is.
pub spec fn linux_accepts(path: Str) -> Bool { system.raw_name_bytes(path).size + 1 <= 4096 }

// A final slash asks for a folder, as `/.` does.
pub spec fn names_in(path: [u8]) -> [[u8]] {
  names = path.parts('/').filter(name => name.size > 0)
  if path.size > 1 and path[path.size - 1] == '/' { names + ["."] } else { names }
}

pub spec fn child(folder: [u8], name: [u8]) -> [u8] {
  if folder == "/" { "/" + name } else { folder + "/" + name }
}

// The root is its own parent.
pub spec fn parent(folder: [u8]) -> [u8] {
  claim result.size <= max(folder.size - 1, 1)

  if folder.size <= 1 { return "/" }
  rest = folder[..folder.size - 1]
  if folder[folder.size - 1] == '/' { rest } else { parent(rest) }
}

// A proof's text may be of a kind that no program can hold, and then it's in no survey.
spec fn sight_at(disk: Survey, path: [u8]) -> Sight? {
  if path.size <= Size.max_items() and is_utf8(path) { disk.sights.get(path) } else { none }
}

// The route by `names` from the folder whose real path is `here`.
pub spec fn route_from(disk: Survey, here: [u8], names: [[u8]], links_left: Int) -> Route {
  require links_left >= 0
  decreases (links_left, names.size, 0)

  some(:found(folder)) = sight_at(disk, here) else return Route { steps: [], target: none }
  if names.size == 0 { return Route { steps: [], target: folder } }

  (name, rest) = (names[0], names[1..])
  if name == "." or name == ".." {
    next = if name == ".." { parent(here) } else { here }
    return route_from(disk, next, rest, links_left).after([Step { folder, answer: :dots }])
  }

  match sight_at(disk, child(here, name)) {
    some(:found(entry)) => route_past(disk, here, entry, rest, links_left)
      .after([Step { folder, answer: :found(entry) }])
    some(:missing) => Route { steps: [Step { folder, answer: :missing }], target: none }
    else => Route { steps: [Step { folder, answer: :unreadable }], target: none }
  }
}

// The rest of a route, once `entry` has been found in the folder `here`.
pub spec fn route_past(
  disk: Survey,
  here: [u8],
  entry: Frozen<Node>,
  rest: [[u8]],
  links_left: Int,
) -> Route {
  require links_left >= 0
  decreases (links_left, rest.size, 1)

  match entry.kind {
    :folder => route_from(disk, entry.path, rest, links_left)
    :link(target) if links_left > 0 => {
      start = if target.starts_with("/") { "/" } else { here }
      route_from(disk, start, names_in(target) + rest, links_left - 1)
    }
    :link(_) => Route { steps: [], target: none }
    else => Route { steps: [], target: if rest.size == 0 { entry } else { none } }
  }
}

// The route that Linux takes from the root, if the disk is as this survey shows it.
pub spec fn linux_route(disk: Survey, path: [u8]) -> Route {
  route_from(disk, "/", names_in(path), 40)
}

pub spec fn step_of(crossing: Crossing) -> Step {
  answer: Answer = match crossing.lookup {
    :found(entry) => :found(entry)
    :missing(_) => :missing
    :unreadable => :unreadable
    :dots => :dots
  }

  Step { folder: crossing.folder, answer }
}

pub spec fn steps_of(crossings: [Crossing]) -> [Step] { crossings.map(each => step_of(each)) }

pub spec fn target_of(end: End) -> Frozen<Node>? {
  if end is :reached(target) | :too_long(target) { target } else { none }
}

// Whether the trail has just the route's steps, and has no target but the route's. One that's cut
// short has only the first of them.
pub spec fn keeps_to(trail: Trail, route: Route) -> Bool {
  if trail.end.is_cut_short() { return steps_of(trail.crossings).is_prefix_of(route.steps) }
  steps_of(trail.crossings) == route.steps
    and if target_of(trail.end) is some(target) { route.target == target }
}
