// What a job's words are read against, and which folder a `cd` leaves it in.
import ./auditor { Auditor }
import ./commands { Command }
import ./folders { join }
import ./jobs { Line }

// Ends the work on one line. What it has led to so far is kept.
pub data GiveUp {}

pub data Context {
  from: Line,
  search_path: Str?,    // the PATH setting, if it's known
  folder: Str? = none,  // the working folder, if it's known
}

pub fn Context.locate(self, path: Str) -> Text {
  claim if succeeds {
    if path.starts_with("/") { result == path } else { result.ends_with(path) }
  }

  if path.starts_with("/") { return path }
  join(@folder else fail GiveUp {}, path)
}

fn is_cd(command: Command) -> Bool { command.words.first()?.text == "cd" }

// The folder that a job's first command goes to, if that's certain.
pub fn folder_after(command: Command, edit auditor: Auditor) -> Text? {
  claim auditor.trust == old auditor.trust

  [_, folder] = command.words else return none
  if not is_cd(command) or folder.is_pattern or not folder.text.starts_with("/") { return none }

  // sh drops `name/..` without looking at it. Linux only agrees if the name is a real folder.
  if folder.text.split('/').has("..") {
    entered = auditor.audit(folder.text)
    if entered.has_link() or not entered.is_folder() { return none }
  }

  folder.text
}

// Whether a later command is sure to run in that folder too.
pub fn stays_in_folder(command: Command) -> Bool { command.is_chained and not is_cd(command) }
