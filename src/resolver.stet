// Resolves a path one name at a time, as Linux does, and records each folder that it crosses.
part proofs/resolver

import ./nodes { Node, Trust }
import ./permissions { has_strangers_link }
import ./resolution {
  Route, child, linux_route, names_in, parent, route_from, route_past, step_of, steps_of, target_of,
}
import ./surveys { Sight, Survey }
import ./trails { Crossing, End, Gap, Lookup, Obstacle, Trail }

// Linux gives up on a path after following this many links.
const max_links = 40

// How long a route may get from a stranger's link on. A count of steps wouldn't bound the report,
// since a stranger chooses how long the names in each step are.
const max_route_bytes = 16_384

// Whether a stranger has had a say in where a walk goes. Only then is its route limited.
type Steering = no_strangers_link | past_strangers_link(route_bytes: Size)

// A resolution that's under way.
type Walk {
  trust: read Trust,
  root: Frozen<Node>,
  below_root: List<Frozen<Node>> = [],  // the folders down to the current one
  names_left: List<Text> = [],          // the next one is last
  links_followed: Size = 0,
  steering: Steering = :no_strangers_link,
  crossings: List<Crossing> = [],
}

fn Walk.folder(self) -> Frozen<Node> { @below_root.last() else @root }

fn stop(path: Str, take obstacle: Obstacle) -> End { :stopped(Gap { path, obstacle }) }

fn Walk.path_of(self, name: Str) -> Text {
  if @below_root.is_empty() { "/{name}" } else { "{@folder().path}/{name}" }
}

// Puts the names in `path` ahead of those that are left.
fn Walk.follow(edit self, path: Str) {
  claim @names_left.reversed() == names_in(path) + (old @names_left).reversed()
  claim every name in @names_left { (old @names_left).has(name) or is_name(name) }
  claim @below_root == if path.starts_with("/") { [] } else { old @below_root }
  claim @root == old @root, @crossings == old @crossings, @links_followed == old @links_followed

  if path.starts_with("/") { @below_root.clear() }

  // A final slash asks for a folder, as `/.` does.
  if path.ends_with("/") and path != "/" { @names_left.push(".") }
  for name in reverse path.split('/').list() {
    if not name.is_empty() { @names_left.push(name) }
  }
}

// What a step counts toward the limit on a route.
fn bytes_of(crossing: Crossing) -> Size {
  folder_bytes = crossing.folder.path.size
  if crossing.lookup is :found(entry) and entry.kind is :link(target) {
    folder_bytes + target.size
  } else {
    folder_bytes
  }
}

// Records a step, and counts it if it finds a stranger's link or comes after one.
fn Walk.cross(edit self, take crossing: Crossing) {
  match @steering {
    :past_strangers_link(bytes) => @steering = :past_strangers_link(bytes + bytes_of(crossing))
    :no_strangers_link => if crossing.strangers_link(@trust) is not none {
      @steering = :past_strangers_link(bytes_of(crossing))
    }
  }

  @crossings.push(crossing)
}

fn Walk.is_over_route_limit(self) -> Bool {
  @steering is :past_strangers_link(bytes) and bytes > max_route_bytes
}

// Moves on to an entry of the current folder. Returns the end of the trail, if this is it.
fn Walk.enter(edit self, entry: Frozen<Node>) -> End? {
  proved require @root.path == "/"
  claim every disk: Survey {
    @route_ahead(disk, result) == route_past(
      disk,
      (old self).folder().path,
      entry,
      (old @names_left).reversed(),
      (old self).links_left(),
    )
  }

  match entry.kind {
    :file | :device(_, _) | :block_device | :pipe | :socket => {
      return if @names_left.is_empty() { :reached(entry) } else { stop(entry.path, :not_folder) }
    }
    :folder => @below_root.push(entry)
    :link(_) if @links_followed >= max_links => return stop(entry.path, :too_many_links)
    :link(target) => {
      @links_followed += 1
      @follow(target)
    }
  }

  none
}

// Looks up the next name. Returns the end of the trail, once it has come to that.
fn Walk.step(edit self, edit survey: Survey, look: fn(Str) -> Sight) -> End? {
  proved require @is_on(survey), @is_steering_on_record()
  claim @is_on(survey), @is_steering_on_record(), survey.includes(old survey)
  claim (old @crossings).is_prefix_of(@crossings)
  claim result is not some(:too_long(_)), @trust == old @trust
  claim every added in @crossings[(old @crossings).size..] {
    added.folder == (old self).folder() and (was_inspected(added) or result is some(:stopped(_)))
  }

  claim every added in @crossings[(old @crossings).size..] { finds_in_own_folder(added) }
  claim every entered in @below_root {
    (old @below_root).has(entered)
      or (@crossings.last() is some(last) and last.lookup == :found(entered))
  }

  claim if result is some(:reached(target)) {
    target == (old self).folder()
      or (@crossings.last() is some(last) and last.lookup == :found(target))
  }

  claim if result is some(end) and end.is_cut_short() {
    has_strangers_link(@crossings, @trust) and @crossings == old @crossings
  } else {
    every disk: Survey {
      if disk.includes(survey) {
        @whole_route(disk, result) == (old self).whole_route(disk, none)
      }
    }
  }

  folder = @folder()
  spec here = folder.path
  name = @names_left.pop() else return :reached(folder)
  prove (old @names_left).reversed() == [name] + @names_left.reversed()
  if @is_over_route_limit() { return stop(@path_of(name), :cut_short) }

  if name == "." or name == ".." {
    @cross(Crossing { folder, lookup: :dots })
    if name == ".." { _ = @below_root.pop() }
    prove @folder().path == if name == ".." { parent(here) } else { here }
    return none
  }

  path = @path_of(name)
  proof parent_of_child(folder.path, name)
  prove path == child(folder.path, name)
  match survey.at(path, look) {
    :found(entry) => {
      @cross(Crossing { folder, lookup: :found(entry) })
      prove every disk: Survey {
        if disk.includes(survey) {
          (old self).route_ahead(disk, none)
            == route_past(disk, here, entry, @names_left.reversed(), @links_left())
              .after([step_of(@crossings[@crossings.size - 1])])
        }
      }

      @enter(entry)
    }
    :missing => {
      @cross(Crossing { folder, lookup: :missing(path) })
      stop(path, :missing)
    }
    :unreadable(reason) => {
      @cross(Crossing { folder, lookup: :unreadable })
      stop(path, :unreadable(reason))
    }
  }
}

spec fn was_inspected(crossing: Crossing) -> Bool { crossing.lookup is :found(_) | :dots }

// Whether `node` is the root, or was found in a folder whose crossing is on record.
pub spec fn has_known_way_in(
  node: Frozen<Node>,
  root: Frozen<Node>,
  crossings: [Crossing],
) -> Bool {
  node == root or any crossing in crossings { crossing.lookup == :found(node) }
}

spec fn finds_in_own_folder(crossing: Crossing) -> Bool {
  if crossing.lookup is :found(entry) { parent(entry.path) == crossing.folder.path }
}

// Whether the trail starts at the root, and comes to no place before finding it in its own folder.
pub spec fn is_unbroken(trail: Trail) -> Bool {
  first = trail.crossings.first()
    else return if target_of(trail.end) is some(target) { target.path == "/" }
  first.folder.path == "/"
    and (every crossing in trail.crossings { finds_in_own_folder(crossing) })
    and (every at, crossing in trail.crossings {
      has_known_way_in(crossing.folder, first.folder, trail.crossings[..at])
    })
    and if target_of(trail.end) is some(target) {
      has_known_way_in(target, first.folder, trail.crossings)
    }
}

// Resolves `path` from the root folder. It calls `look` for the places that the survey lacks.
pub fn resolve(path: Str, trust: Trust, edit survey: Survey, look: fn(Str) -> Sight) -> Trail {
  // The trail has just the steps that Linux takes, in order, and ends where Linux does. That holds
  // on any disk that looks as the survey does, whatever is in the places that weren't looked at.
  claim every disk: Survey {
    if disk.includes(survey) and not result.end.is_cut_short() {
      linux_route(disk, path)
        == Route { steps: steps_of(result.crossings), target: target_of(result.end) }
    }
  }

  // Or else it's cut short, past a stranger's link, and has the first of those steps.
  claim if result.end.is_cut_short() { has_strangers_link(result.crossings, trust) }
  claim every disk: Survey {
    if disk.includes(survey) {
      steps_of(result.crossings).is_prefix_of(linux_route(disk, path).steps)
    }
  }

  claim survey.includes(old survey), result.end is not :too_long(_)

  // A trail only reaches its target if every lookup succeeded.
  claim if result.end is :reached(_) {
    every crossing in result.crossings { was_inspected(crossing) }
  }

  // No folder on the way down from the root is left off the record.
  claim is_unbroken(result)

  root = match survey.at("/", look) {
    :found(node) => node
    :missing => return Trail { crossings: [], end: stop("/", :missing) }
    :unreadable(reason) => return Trail { crossings: [], end: stop("/", :unreadable(reason)) }
  }

  var walk = Walk { trust, root }
  walk.follow(path)
  loop {
    // The steps so far, and Linux's from here on, make up Linux's whole route.
    invariant walk.is_on(survey), walk.is_steering_on_record(), survey.includes(old survey)
    invariant every disk: Survey {
      if disk.includes(survey) { walk.whole_route(disk, none) == linux_route(disk, path) }
    }

    invariant every crossing in walk.crossings { was_inspected(crossing) }
    invariant every crossing in walk.crossings { finds_in_own_folder(crossing) }
    invariant if walk.crossings.first() is some(first) {
      first.folder == walk.root
    } else {
      walk.below_root.is_empty()
    }

    invariant every folder in walk.below_root {
      has_known_way_in(folder, walk.root, walk.crossings)
    }

    invariant every at, crossing in walk.crossings {
      has_known_way_in(crossing.folder, walk.root, walk.crossings[..at])
    }

    outcome = walk.step(edit survey, look)

    // This keeps the search for `is_unbroken` short.
    prove every at, crossing in walk.crossings {
      has_known_way_in(crossing.folder, walk.root, walk.crossings[..at])
    }

    if outcome is some(end) { return Trail { crossings: walk.crossings, end } }
  }
}
