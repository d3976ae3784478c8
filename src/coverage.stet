// What it means for a line to have been followed, and for a try on PATH to be harmless. Only claims
// use this.
part of jobs

pub spec fn Jobs.includes(self, earlier: Jobs) -> Bool {
  (every omission: Omission {
    if earlier.omissions.has(omission) { @omissions.has(omission) }
  })
    and (every path: Text {
      if earlier.paths.has(path) { @paths.has(path) }
    })
    and (every crontab: Text {
      if earlier.contents.has(crontab) { @contents.get(crontab) == earlier.contents.get(crontab) }
    })
    and every path: Text, from: Line {
      if earlier.leads(from, path) { @leads(from, path) }
    }
}

pub spec fn Jobs.leads(self, from: Line, path: Text) -> Bool {
  @paths.get(path) is some(origins) and origins.has(from)
}

// Whether the line leads to this word itself if it's absolute, or else to it in some folder.
spec fn Jobs.leads_to_word(self, from: Line, word: Str) -> Bool {
  any path: Text {
    @leads(from, path) and if word.starts_with("/") { path == word } else { path.ends_with(word) }
  }
}

spec fn Jobs.covers_command(self, from: Line, command: Command) -> Bool {
  program = command.words.first() else return true
  role = programs.role_of(program.text)
  role == :harmless
    or (@leads_to_word(from, program.text) and match role {
      :interpreter => command.words.size > 1 and @leads_to_word(from, command.words[1].text)
      :run_parts => every word in command.words[1..] {
        word.text.starts_with("-") or @leads_to_word(from, word.text)
      }
      :wrapper => command.words.size == 1
      :plain | :harmless => true
      :shell_syntax => false
    })
}

spec fn Jobs.covers_script(self, from: Line, script: Script) -> Bool {
  script.is_whole and every command in script.commands { @covers_command(from, command) }
}

spec fn Jobs.covers(self, from: Line, entry: Entry) -> Bool {
  match entry {
    :nothing => true
    :setting(name, value) => name != "SHELL" or @leads_to_word(from, value)
    :job(script) => @covers_script(from, script)
    :wrong_kind | :unclear => false
  }
}

spec fn Jobs.accounts_for_line(self, from: Line, line: [u8], format: Format) -> Bool {
  @omissions.has(:given_up(from)) or @covers(from, crontabs.entry_of(line, format))
}

// Whether each line was followed or is among the omissions, as a crontab that wasn't read has to
// be.
spec fn Jobs.accounts_for(self, crontab: Str, contents: [u8]?, format: Format) -> Bool {
  text = contents else return @omissions.has(:unread(crontab))
  every at, line in text.split('\n').list() {
    @accounts_for_line(Line { crontab, number: at + 1 }, line, format)
  }
}

// The line as it was when its crontab was read.
pub spec fn Jobs.text_of(self, from: Line) -> [u8]? {
  contents = try @contents.get(from.crontab)
  text = try contents.value
  text.split('\n').list().get(from.number - 1)
}

spec fn ends_at_program(trail: Trail) -> Bool {
  target_of(trail.end) is some(target) and target.kind is :file and (target.mode & 0o111) != 0
}

// Whether all that's there was seen, and no stranger could put a program there.
spec fn is_beyond_planting(trail: Trail, trust: Trust) -> Bool {
  (if trail.end is :stopped(gap) { gap.obstacle is :missing | :not_folder })
    and every person: Person {
      if is_stranger(person, trust) { not can_tamper(person, trail) }
    }
}

spec fn inside(folder: [u8], name: [u8]) -> [u8] {
  if folder.ends_with("/") { folder + name } else { folder + "/" + name }
}

// Whether `path` is where sh looks for `name` in this folder of its PATH.
spec fn is_try(path: [u8], folder: [u8], name: [u8], context: Context) -> Bool {
  if folder.starts_with("/") { return path == inside(folder, name) }
  context.folder is some(here)
    and path == inside(here, if folder.size == 0 { name } else { inside(folder, name) })
}
