// The paths of a folder's entries.
import ./audit { Audited }
import ./disk

pub fn join(folder: Str, name: Str) -> Text {
  if folder.ends_with("/") { "{folder}{name}" } else { "{folder}/{name}" }
}

// It's none unless the folder can be listed.
pub fn entries_of(folder: Audited) -> List<Text>? {
  if not folder.is_folder() { return none }
  names = try disk.list(folder.path)
  names.map(name => join(folder.path, name))
}
