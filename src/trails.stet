// The record of how a path was resolved, which is all that a verdict is based on.
import system { FsError }
import ./nodes { Node, Trust }

// What looking up one name in a folder came to.
pub type Lookup =
  | found(Frozen<Node>)
  | missing(path: Text)
  | unreadable
  | dots  // `.` or `..`, which aren't entries that anyone could replace

pub data Crossing { folder: Frozen<Node>, lookup: Lookup }

// The link that was found, if a stranger owns it.
pub fn Crossing.strangers_link(self, trust: Trust) -> Frozen<Node>? {
  :found(entry) = @lookup else return none
  if entry.kind is :link(_) and not trust.has_user(entry.owner) { entry } else { none }
}

pub type Obstacle =
  | missing
  | not_folder
  | too_many_links
  | unreadable(reason: FsError)
  | unconfirmed  // The names led to this file, but Linux didn't reach it by the whole path.
  | cut_short    // The walk has used up its limit on the route past a stranger's link.

// The step at which the inspection had to stop. Nothing is known of what lies past it.
pub data Gap { path: Text, obstacle: Obstacle }

pub type End =
  | reached(Frozen<Node>)
  | too_long(Frozen<Node>)  // The names lead to this target, but Linux refuses so long a path.
  | stopped(Gap)

// There's a crossing for each name that was looked up, in order.
pub data Trail { crossings: List<Crossing>, end: End }

// What the path's names lead to. One that's too long has a target too, which may make it weak.
pub fn Trail.target(self) -> Frozen<Node>? {
  match @end {
    :reached(target) | :too_long(target) => target
    :stopped(_) => none
  }
}

// Whether Linux gets to a target by this path. No other path is safe, or sure to run a program.
pub fn Trail.is_complete(self) -> Bool { @end is :reached(_) }

pub spec fn End.is_cut_short(self) -> Bool { self is :stopped(gap) and gap.obstacle is :cut_short }
