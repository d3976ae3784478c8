// Reads the lines of a crontab, as cron does.

// A system crontab has a user between each job's times and its command line.
pub type Format = system | user

pub type Entry =
  | nothing  // a blank line or a comment
  | unclear

const blanks = ascii_set(" \t")

pub fn entry_of(line: [u8], _format: Format) -> Entry {
  text = line.trim_chars(blanks)
  if text.is_empty() or text.starts_with("#") { :nothing } else { :unclear }
}
