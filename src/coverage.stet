// What it means for a line to have been followed, and for a try on PATH to be harmless. Only claims
// use this.
import ./commands { Command, Script }
import ./contexts { Context }
import ./crontabs { Entry, Format }
import ./jobs { Jobs, Line }
import ./nodes { Trust }
import ./permissions { Person, can_tamper, is_stranger }
import ./programs
import ./resolution { target_of }
import ./trails { Trail }

// Whether the line leads to this word itself if it's absolute, or else to it in some folder.
pub spec fn leads_to_word(jobs: Jobs, from: Line, word: Str) -> Bool {
  any path: Text {
    jobs.leads(from, path)
      and if word.starts_with("/") { path == word } else { path.ends_with(word) }
  }
}

pub spec fn covers_command(jobs: Jobs, from: Line, command: Command) -> Bool {
  program = command.words.first() else return true
  role = programs.role_of(program.text)
  role == :harmless
    or (leads_to_word(jobs, from, program.text) and match role {
      :interpreter => command.words.size > 1 and leads_to_word(jobs, from, command.words[1].text)
      :run_parts => every word in command.words[1..] {
        word.text.starts_with("-") or leads_to_word(jobs, from, word.text)
      }
      :wrapper => command.words.size == 1
      :plain | :harmless => true
      :shell_syntax => false
    })
}

pub spec fn covers_script(jobs: Jobs, from: Line, script: Script) -> Bool {
  script.is_whole and every command in script.commands { covers_command(jobs, from, command) }
}

pub spec fn covers(jobs: Jobs, from: Line, entry: Entry) -> Bool {
  match entry {
    :nothing => true
    :setting(name, value) => name != "SHELL" or leads_to_word(jobs, from, value)
    :job(script) => covers_script(jobs, from, script)
    :wrong_kind | :unclear => false
  }
}

pub spec fn accounts_for_line(jobs: Jobs, from: Line, line: [u8], format: Format) -> Bool {
  jobs.omissions.has(:given_up(from)) or covers(jobs, from, crontabs.entry_of(line, format))
}

// Whether each line was followed or is among the omissions, as a crontab that wasn't read has to
// be.
pub spec fn accounts_for(jobs: Jobs, crontab: Str, contents: [u8]?, format: Format) -> Bool {
  text = contents else return jobs.omissions.has(:unread(crontab))
  every at, line in text.split('\n').list() {
    accounts_for_line(jobs, Line { crontab, number: at + 1 }, line, format)
  }
}

pub spec fn ends_at_program(trail: Trail) -> Bool {
  target_of(trail.end) is some(target) and target.kind is :file and (target.mode & 0o111) != 0
}

// Whether all that's there was seen, and no stranger could put a program there.
pub spec fn is_beyond_planting(trail: Trail, trust: Trust) -> Bool {
  (if trail.end is :stopped(gap) { gap.obstacle is :missing | :not_folder })
    and every person: Person {
      if is_stranger(person, trust) { not can_tamper(person, trail) }
    }
}

spec fn inside(folder: [u8], name: [u8]) -> [u8] {
  if folder.ends_with("/") { folder + name } else { folder + "/" + name }
}

// Whether `path` is where sh looks for `name` in this folder of its PATH.
pub spec fn is_try(path: [u8], folder: [u8], name: [u8], context: Context) -> Bool {
  if folder.starts_with("/") { return path == inside(folder, name) }
  context.folder is some(here)
    and path == inside(here, if folder.size == 0 { name } else { inside(folder, name) })
}
