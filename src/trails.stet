// The record of how a path was resolved, which is all that a verdict is based on.
import system { FsError }
import ./nodes { Node }

// What looking up one name in a folder came to.
pub type Lookup =
  | found(Frozen<Node>)
  | missing(path: Text)
  | unreadable
  | dots  // `.` or `..`, which aren't entries that anyone could replace

pub data Crossing { folder: Frozen<Node>, lookup: Lookup }

pub type Obstacle =
  | missing
  | not_folder
  | too_many_links
  | unreadable(reason: FsError)
  | unconfirmed  // The names led to this file, but Linux didn't reach it by the whole path.
  | cut_short    // The route past a stranger's link has grown too long to go on with.
  | too_long     // The names led to this file, but Linux refuses a path of that length.

// The step at which the inspection had to stop. Nothing is known of what lies past it.
pub data Gap { path: Text, obstacle: Obstacle }

pub type End = reached(Frozen<Node>) | stopped(Gap)

// There's a crossing for each name that was looked up, in order.
pub data Trail {
  crossings: List<Crossing>,
  end: End,
  is_too_long: Bool = false,  // Linux refuses the path as it's spelled, wherever its names lead.
}

// Whether the path has a target, and Linux gets there by it.
pub fn Trail.is_complete(self) -> Bool { @end is :reached(_) and not @is_too_long }

pub spec fn End.is_cut_short(self) -> Bool { self is :stopped(gap) and gap.obstacle is :cut_short }

// Why the trail isn't complete. One that's too long still has its target, which may be weak.
pub fn Trail.gap(self) -> Gap? {
  claim (result is none) == @is_complete()

  match @end {
    :stopped(gap) => gap
    :reached(target) if @is_too_long => Gap { path: target.path, obstacle: :too_long }
    :reached(_) => none
  }
}
