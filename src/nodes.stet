// What's known about one file, folder or link, and which strangers its mode lets write to it.

// A user or group number. The highest 32-bit number means "no change" to Linux, and is nobody's.
pub type Id = Int where 0 <= it < 0xffff_ffff, "has to be a number from 0 to 4294967294"
pub type Mode = u16 where it <= 0o7777

pub type Kind =
  | file
  | device(major: Int, minor: Int)  // a character device
  | block_device
  | pipe
  | socket
  | folder
  | link(target: Text)

// Two names with the same identity are the same file, though it may change between two looks.
pub data Identity { device: Int, inode: Int }

// `path` is absolute, and has no `.`, `..` or link before its last name.
pub data Node { path: Text, kind: Kind, mode: Mode, owner: Id, group: Id, identity: Identity }
  where path.starts_with("/")  // So chmod can't take it for an option.

pub fn Node.is_sticky(self) -> Bool { (@mode & 0o1000) != 0 }

pub fn Node.has_every_execute_bit(self) -> Bool { (@mode & 0o111) == 0o111 }

// Other programs rely on the mode of a sticky folder such as /tmp, and of a device, pipe or socket.
pub fn Node.can_get_change(self) -> Bool {
  match @kind {
    :file => true
    :folder => not @is_sticky()
    :device(_, _) | :block_device | :pipe | :socket | :link(_) => false
  }
}

// It's known by its numbers, whatever its name.
pub fn Node.is_null_device(self) -> Bool { @kind is :device(1, 3) }

// Whoever isn't trusted is called a stranger.
pub data Trust { users: List<Id> = [], groups: List<Id> = [] }

// Root is always trusted, since no mode can stop it.
pub fn Trust.has_user(self, user: Id) -> Bool { user == 0 or @users.has(user) }

pub fn Trust.has_group(self, group: Id) -> Bool { @groups.has(group) }

// The classes of a mode through which strangers can write.
pub table Writers | letters: Str | write_bits: u16 {
  group           | "g"          | 0o020
  others          | "o"          | 0o002
  both            | "go"         | 0o022
}

// This leaves out the owner, who can change the mode, and so is judged whatever it says.
pub fn Node.strangers_who_write(self, trust: Trust) -> Writers? {
  // A folder's entries can't be changed without search permission too.
  needed: u16 = if @kind is :folder { 0o3 } else { 0o2 }
  group_writes = ((@mode >> 3) & needed) == needed and not trust.has_group(@group)
  others_write = (@mode & needed) == needed

  match (group_writes, others_write) {
    (true, true) => :both
    (true, false) => :group
    (false, true) => :others
    (false, false) => none
  }
}
