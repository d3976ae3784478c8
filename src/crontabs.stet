// Reads the lines of a crontab, as cron does.
import system
import ./commands { Script, blanks, is_name }

// A system crontab has a user between each job's times and its command line.
pub type Format = system | user

// The last two are both given up, but they differ in what they say about the lines that follow.
pub type Entry =
  | nothing  // a blank line or a comment
  | setting(name: Text, value: Text)
  | job(Script)
  | wrong_kind  // a job in a system crontab that seems to have no user. It sets nothing.
  | unclear     // It may be a setting that cron understands, even of PATH.

fn setting_of(name: [u8], value: [u8]) -> Entry {
  if not is_name(name) { return :unclear }

  var inner = value
  if value.first() is some(quote) and quote is '"' | '\'' {
    (quoted, some([])) = value[1..].cut(quote) else return :unclear
    inner = quoted
  }

  :setting(system.decode_file_name(name), system.decode_file_name(inner))
}

// What cron passes to the shell. The rest of the line is the job's input.
fn before_percent(text: [u8]) -> List<u8> {
  var command_line = List<u8>(), is_escaped = false
  for byte in text {
    if byte == '%' {
      if not is_escaped { break }
      _ = command_line.pop()
    }

    command_line.push(byte)
    is_escaped = byte == '\\' and not is_escaped
  }

  command_line
}

fn job_of(text: [u8], format: Format) -> Entry {
  times = if text.starts_with("@") { 1 } else { 5 }
  var at: Size = 0, last_field = text[..0]
  for _ in 0..times + Int(format == :system) {
    length = text[at..].find_in(blanks) else return :unclear
    last_field = text[at..at + length]
    at = text.skip(at + length, blanks)
  }

  command_line = before_percent(text[at..])
  if command_line.is_empty() { return :unclear }

  // In a user's crontab that's read as a system one, the program is taken for the user.
  script = commands.split(command_line)
  has_command = script.commands.any(command => not command.words.is_empty())
  if format == :system and (last_field.has('/') or not has_command) { return :wrong_kind }
  :job(script)
}

// cron may make more of an unclear line than we do. It accepts quotes around a name, for one.
pub fn may_set_path(line: [u8]) -> Bool { line.cut('=').0.contains("PATH") }

pub fn entry_of(line: [u8], format: Format) -> Entry {
  // Only a blank line or a comment is skipped.
  claim if result is :nothing {
    every at, byte in line { byte is ' ' | '\t' or line[..at + 1].has('#') }
  }

  if line.has(0) { return :unclear }

  // A job keeps its last blanks, since one may be escaped.
  text = line[line.skip(0, blanks)..]
  if text.is_empty() or text.starts_with("#") { return :nothing }

  (before, after) = text.cut('=')
  name = before.trim_chars(blanks)
  if after is some(value) and name.find_in(blanks) is none {
    return setting_of(name, value.trim_chars(blanks))
  }

  job_of(text, format)
}
