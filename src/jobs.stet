// Follows the jobs in crontabs to the paths that they run, and records what it couldn't follow.
import ./audit { Audited }
import ./auditor { Auditor }
import ./commands { Command, Script, Word }
import ./contexts { Context, GiveUp, folder_after, stays_in_folder }
import ./coverage {
  accounts_for, accounts_for_line, covers, covers_command, covers_script, leads_to_word,
}
import ./crontabs { Entry, Format }
import ./disk
import ./folders { entries_of }
import ./programs
import ./searches { search }

// `crontab` is spelled as it was given, and the first line is 1.
pub data Line { crontab: Text, number: Size }

// What the administrator has to audit by hand.
pub type Omission = given_up(Line) | unread(crontab: Text)

// All are in the order found.
pub type Jobs {
  pub readonly paths: Map<Text, Set<Line>> = Map(),  // each with the lines that led to it
  pub readonly omissions: Set<Omission> = Set(),
  pub readonly contents: Map<Text, Frozen<List<u8>?>> = Map(),  // of each crontab, if it was read
}
  // Nothing that has been found is ever dropped.
  claim every method { @includes(old self) }

pub fn Jobs.new() -> Jobs { Jobs {} }

// Has a path audited that a line leads to.
pub fn Jobs.record(edit self, path: Str, from: Line) {
  claim @leads(from, path)

  @paths.get_or_insert(path, Set()).add(from)
}

// Has a crontab, or a folder of them, audited for its own sake. Some line may have led to it too.
pub fn Jobs.record_source(edit self, path: Str) {
  claim @paths.has(path)

  if not @paths.has(path) { @paths[path] = Set() }
}

pub fn Jobs.omit(edit self, take omission: Omission) { @omissions.put(omission) }

// A crontab that's met again may have been edited since, but a `Line` has to name just one text.
pub fn Jobs.read_once(edit self, crontab: Str, read: fn() -> List<u8>?) -> Frozen<List<u8>?> {
  @contents.get_or_insert_by(crontab, () => Frozen.of(read()))
}

pub spec fn Jobs.includes(self, earlier: Jobs) -> Bool {
  (every omission: Omission {
    if earlier.omissions.has(omission) { @omissions.has(omission) }
  })
    and (every path: Text {
      if earlier.paths.has(path) { @paths.has(path) }
    })
    and (every crontab: Text {
      if earlier.contents.has(crontab) { @contents.get(crontab) == earlier.contents.get(crontab) }
    })
    and every path: Text, from: Line {
      if earlier.leads(from, path) { @leads(from, path) }
    }
}

pub spec fn Jobs.leads(self, from: Line, path: Text) -> Bool {
  @paths.get(path) is some(origins) and origins.has(from)
}

// The line as it was when its crontab was read.
pub spec fn Jobs.text_of(self, from: Line) -> [u8]? {
  contents = try @contents.get(from.crontab)
  text = try contents.value
  text.split('\n').list().get(from.number - 1)
}

// The path `-` is standard input.
pub data Source { path: Text, format: Format }

const default_search_path = "/usr/bin:/bin"

fn literal(word: Word) -> Text {
  if word.is_pattern or word.text.is_empty() { fail GiveUp {} }
  word.text
}

// A stranger could choose what any other file holds, or make the read last forever.
fn contents_of(crontab: Audited) -> List<u8>? {
  claim before disk.read(path) {
    path == crontab.path
      and crontab.finding.verdict == :safe
      and crontab.trail.end is :reached(target)
      and target.kind is :file
  }

  if crontab.finding.verdict == :safe and crontab.is_file() {
    disk.read(crontab.path)
  } else {
    none
  }
}

fn follow_script(arguments: [Word], context: Context, edit jobs: Jobs) {
  claim jobs.includes(old jobs)
  claim if succeeds {
    arguments.size > 0 and leads_to_word(jobs, context.from, arguments[0].text)
  }

  script = arguments.first() else fail GiveUp {}
  if script.text.starts_with("-") { fail GiveUp {} }
  jobs.record(context.locate(literal(script)), context.from)
}

fn follow_parts(arguments: [Word], context: Context, edit jobs: Jobs, edit auditor: Auditor) {
  claim jobs.includes(old jobs), auditor.trust == old auditor.trust
  claim if succeeds {
    every word in arguments {
      word.text.starts_with("-") or leads_to_word(jobs, context.from, word.text)
    }
  }

  claim if succeeds {
    last entries_of returned some(listed)
      and every entry in listed { jobs.leads(context.from, entry) }
  }

  [operand] = arguments.filter(word => not word.text.starts_with("-")) else fail GiveUp {}
  folder = context.locate(literal(operand))
  jobs.record(folder, context.from)

  entries = entries_of(auditor.audit(folder)) else fail GiveUp {}
  for entry in entries { jobs.record(entry, context.from) }
}

fn follow_command(command: Command, context: Context, edit jobs: Jobs, edit auditor: Auditor) {
  claim jobs.includes(old jobs), auditor.trust == old auditor.trust
  claim if succeeds { covers_command(jobs, context.from, command) }

  program = literal(command.words.first() else return)
  role = programs.role_of(program)
  if role == :harmless { return }
  if role == :shell_syntax { fail GiveUp {} }

  if program.has('/') {
    jobs.record(context.locate(program), context.from)
  } else {
    search(program, context, edit jobs, edit auditor)
  }

  arguments = command.words[1..]
  match role {
    :interpreter => follow_script(arguments, context, edit jobs)
    :run_parts => follow_parts(arguments, context, edit jobs, edit auditor)
    :wrapper => if not arguments.is_empty() { fail GiveUp {} }
    :plain | :harmless | :shell_syntax => {}
  }
}

fn follow_job(script: Script, context: Context, edit jobs: Jobs, edit auditor: Auditor) {
  claim jobs.includes(old jobs), auditor.trust == old auditor.trust
  claim if succeeds { covers_script(jobs, context.from, script) }

  var folder: Text? = none
  for at, command in script.commands {
    if at == 0 {
      folder = folder_after(command, edit auditor)
    } else if not stays_in_folder(command) {
      folder = none
    }

    follow_command(command, Context { ..context, folder }, edit jobs, edit auditor)
  }

  if not script.is_whole { fail GiveUp {} }
}

fn follow_entry(entry: Entry, context: Context, edit jobs: Jobs, edit auditor: Auditor) {
  claim jobs.includes(old jobs), auditor.trust == old auditor.trust
  claim if succeeds { covers(jobs, context.from, entry) }

  match entry {
    :setting("SHELL", shell) => jobs.record(context.locate(shell), context.from)
    :setting(_, _) | :nothing => {}
    :job(script) => follow_job(script, context, edit jobs, edit auditor)
    :wrong_kind | :unclear => fail GiveUp {}
  }
}

// Records what a line leads to, and the line itself if it can't be followed to its end.
fn follow_line(entry: Entry, context: Context, edit jobs: Jobs, edit auditor: Auditor) {
  claim jobs.includes(old jobs), auditor.trust == old auditor.trust
  claim jobs.omissions.has(:given_up(context.from)) or covers(jobs, context.from, entry)

  follow_entry(entry, context, edit jobs, edit auditor) catch _ {
    jobs.omit(:given_up(context.from))
  }
}

fn follow_crontab(
  crontab: Str,
  contents: [u8]?,
  format: Format,
  edit jobs: Jobs,
  edit auditor: Auditor,
) {
  claim jobs.includes(old jobs), auditor.trust == old auditor.trust
  claim accounts_for(jobs, crontab, contents, format)

  text = contents else {
    jobs.omit(:unread(crontab))
    return
  }

  var search_path: Text? = default_search_path
  lines = text.split('\n').list()
  for at, line in lines {
    invariant every earlier in 0..at {
      accounts_for_line(jobs, Line { crontab, number: earlier + 1 }, lines[earlier], format)
    }

    from = Line { crontab, number: at + 1 }
    entry = crontabs.entry_of(line, format)
    if entry is :setting("PATH", value) { search_path = value }
    if entry is :unclear and crontabs.may_set_path(line) { search_path = none }

    follow_line(entry, Context { from, search_path }, edit jobs, edit auditor)
  }
}

fn follow_file(path: Str, format: Format, edit jobs: Jobs, edit auditor: Auditor) {
  claim jobs.includes(old jobs), auditor.trust == old auditor.trust
  claim jobs.paths.has(path)

  // What's kept is what was followed, and what the file held when it was first met.
  claim jobs.contents.get(path) is some(kept) and accounts_for(jobs, path, kept.value, format)
  claim if not (old jobs).contents.has(path) {
    last contents_of(file) returned held
      and file.path == path
      and jobs.contents.get(path) is some(kept)
      and kept.value == held
  }

  jobs.record_source(path)
  crontab = auditor.audit(path)
  contents = jobs.read_once(path, () => contents_of(crontab))
  follow_crontab(path, contents.value, format, edit jobs, edit auditor)
}

fn follow_folder(
  folder: Str,
  files: [Text],
  format: Format,
  edit jobs: Jobs,
  edit auditor: Auditor,
) {
  claim jobs.includes(old jobs), auditor.trust == old auditor.trust
  claim jobs.paths.has(folder)
  claim every file in files {
    any follow_file(path, read_as, _, _) returned _ { path == file and read_as == format }
  }

  jobs.record_source(folder)
  for file in files { follow_file(file, format, edit jobs, edit auditor) }
}

fn follow_source(source: Source, edit jobs: Jobs, edit auditor: Auditor) {
  claim jobs.includes(old jobs), auditor.trust == old auditor.trust
  claim source.path == "-" or jobs.paths.has(source.path)
  claim if source.path == "-" {
    jobs.contents.get("-") is some(kept)
      and accounts_for(jobs, "-", kept.value, source.format)
      and ((old jobs).contents.has("-")
        or (last disk.read_input returned held and kept.value == held))
  } else {
    follow_file(source.path, source.format, _, _) returned _
      or any entries_of(given) returned listed {
        given.path == source.path
          and listed is some(files)
          and follow_folder(source.path, files, source.format, _, _) returned _
      }
  }

  if source.path == "-" {
    contents = jobs.read_once("-", () => disk.read_input())
    follow_crontab("-", contents.value, source.format, edit jobs, edit auditor)
  } else if entries_of(auditor.audit(source.path)) is some(entries) {
    follow_folder(source.path, entries, source.format, edit jobs, edit auditor)
  } else {
    follow_file(source.path, source.format, edit jobs, edit auditor)
  }
}

pub fn follow(sources: [Source], edit auditor: Auditor) -> Jobs {
  claim auditor.trust == old auditor.trust
  claim every source in sources { source.path == "-" or result.paths.has(source.path) }
  claim every source in sources {
    any follow_source(followed, _, _) returned _ { followed == source }
  }

  var jobs = Jobs.new()
  for source in sources { follow_source(source, edit jobs, edit auditor) }
  jobs
}
