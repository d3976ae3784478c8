// Follows the jobs in crontabs to the paths that they run, and records what it couldn't follow.
part coverage

import ./audit { Audited }
import ./commands { Command, Script, Word }
import ./crontabs { Entry, Format }
import ./disk { Inspector }
import ./nodes { Trust }
import ./permissions { Person, can_run, can_tamper, is_stranger }
import ./programs
import ./resolution { linux_accepts, target_of }
import ./trails { Trail }

// `crontab` is spelled as it was given, and the first line is 1.
pub data Line { crontab: Text, number: Size }

// What the administrator has to audit by hand.
pub type Omission = given_up(Line) | unread(crontab: Text)

// All are in the order found.
pub data Jobs {
  paths: Map<Text, Set<Line>> = Map(),  // each with the lines that led to it
  omissions: Set<Omission> = Set(),
  contents: Map<Text, Frozen<List<u8>?>> = Map(),  // of each crontab, or none if it wasn't read
}

// The path `-` is standard input.
pub data Source { path: Text, format: Format }

type Follower { inspector: Inspector, trust: Trust, jobs: Jobs = Jobs {} }
  // Nothing that has been found is ever dropped.
  claim every method { @jobs.includes(old @jobs) and @trust == old @trust }

// Ends the work on one line. What it has led to so far is kept.
type GiveUp {}

// What a command's words are read against.
data Context {
  from: Line,
  search_path: Str?,    // the PATH setting, if it's known
  folder: Str? = none,  // the working folder, if it's known
}

const default_search_path = "/usr/bin:/bin"

fn join(folder: Str, name: Str) -> Text {
  if folder.ends_with("/") { "{folder}{name}" } else { "{folder}/{name}" }
}

fn Context.locate(self, path: Str) -> Text {
  claim if succeeds {
    if path.starts_with("/") { result == path } else { result.ends_with(path) }
  }

  if path.starts_with("/") { return path }
  join(@folder else fail GiveUp {}, path)
}

fn literal(word: Word) -> Text {
  if word.is_pattern or word.text.is_empty() { fail GiveUp {} }
  word.text
}

fn Follower.record(edit self, path: Str, from: Line) {
  claim @jobs.leads(from, path)

  @jobs.paths.get_or_insert(path, Set()).add(from)
}

fn Follower.judge(edit self, path: Str) -> Audited {
  claim result.path == path, identical(@jobs, old @jobs)
  claim if result.trail.is_complete() { linux_accepts(path) }
  claim Inspector.trace.calls.size == 1
  claim last Inspector.trace(_, asked, _) returned trail and asked == path and result.trail == trail
  claim every person: Person {
    if is_stranger(person, @trust) and can_tamper(person, result.trail) {
      result.finding.verdict == :weak
    }
  }

  Audited.of(path, @inspector.trace(path, @trust), @trust)
}

// The paths of a folder's entries, if it can be listed.
fn entries_of(folder: Audited) -> List<Text>? {
  if not folder.is_folder() { return none }
  names = try disk.list(folder.path)
  names.map(name => join(folder.path, name))
}

// A stranger could choose what any other file holds, or make the read last forever.
fn contents_of(crontab: Audited) -> List<u8>? {
  claim before disk.read(path) {
    path == crontab.path
      and crontab.finding.verdict == :safe
      and crontab.trail.end is :reached(target)
      and target.kind is :file
  }

  if crontab.finding.verdict == :safe and crontab.is_file() {
    disk.read(crontab.path)
  } else {
    none
  }
}

// Whether a search can pass this try by: no program is there, and no stranger could put one there.
fn is_ruled_out(tried: Audited) -> Bool {
  is_examined = match tried.trail.end {
    :reached(_) | :too_long(_) => true
    :stopped(gap) => gap.obstacle is :missing | :not_folder
  }

  is_examined and tried.finding.verdict != :weak and not tried.is_program()
}

// Where a shell looks for `name` in one folder of its PATH. An empty one is the working folder.
fn Context.try_in(self, folder: Str, name: Str) -> Text {
  claim if succeeds and not name.has('/') { is_try(result, folder, name, self) }
  claim if succeeds and not name.has('/') { result.ends_with(name) }

  // bash expands the first of these, and dash takes the others as options.
  if folder.starts_with("~") or folder.contains("%builtin") or folder.contains("%func") {
    fail GiveUp {}
  }

  @locate(if folder.is_empty() { name } else { join(folder, name) })
}

fn Follower.search(edit self, name: Str, context: Context) {
  proved require not name.has('/')
  claim if succeeds { @jobs.leads_to_word(context.from, name) }

  // The folders are tried in order, with none left out, and it only succeeds with a program.
  claim before Follower.judge(_, path) {
    context.search_path is some(setting)
      and setting.bytes.parts(':').get(Follower.judge.calls.size) is some(folder)
      and is_try(path, folder, name, context)
  }

  claim if succeeds {
    any Follower.judge returned found { ends_at_program(found.trail) }
  }

  // Each program that it comes to is recorded, since it may be the one that runs.
  claim every Follower.judge(_, path) returned seen {
    if ends_at_program(seen.trail) { @jobs.leads(context.from, path) }
  }

  // Whoever runs the job, their shell comes to no folder that the search didn't.
  claim if succeeds {
    context.search_path is some(setting)
      and (Follower.judge.calls.size == setting.bytes.parts(':').size
        or (last Follower.judge(_, path) returned final
          and linux_accepts(path)
          and every person: Person { can_run(person, final.trail) }))
  }

  // No try is passed by if a stranger could plant the program there.
  claim every Follower.judge(_, path) returned seen {
    @jobs.leads(context.from, path) or is_beyond_planting(seen.trail, @trust)
  }

  search_path = context.search_path else fail GiveUp {}
  var is_found = false
  for folder in search_path.split(':').list() {
    tried = @judge(context.try_in(folder, name))
    if not is_ruled_out(tried) { @record(tried.path, context.from) }
    if tried.is_program() { is_found = true }

    // dash puts a slash after a folder that already ends in one, which may be a byte too many.
    if tried.runs_for_everyone() and not disk.is_too_long("{folder}/{name}") { return }
  }

  if not is_found { fail GiveUp {} }
}

fn Follower.follow_script(edit self, arguments: [Word], context: Context) {
  claim if succeeds {
    arguments.size > 0 and @jobs.leads_to_word(context.from, arguments[0].text)
  }

  script = arguments.first() else fail GiveUp {}
  if script.text.starts_with("-") { fail GiveUp {} }
  @record(context.locate(literal(script)), context.from)
}

fn Follower.follow_parts(edit self, arguments: [Word], context: Context) {
  claim if succeeds {
    every word in arguments {
      word.text.starts_with("-") or @jobs.leads_to_word(context.from, word.text)
    }
  }

  claim if succeeds {
    last entries_of returned some(listed)
      and every entry in listed { @jobs.leads(context.from, entry) }
  }

  [operand] = arguments.filter(word => not word.text.starts_with("-")) else fail GiveUp {}
  folder = context.locate(literal(operand))
  @record(folder, context.from)

  entries = entries_of(@judge(folder)) else fail GiveUp {}
  for entry in entries { @record(entry, context.from) }
}

fn Follower.follow_command(edit self, command: Command, context: Context) {
  claim if succeeds { @jobs.covers_command(context.from, command) }

  program = literal(command.words.first() else return)
  role = programs.role_of(program)
  if role == :harmless { return }
  if role == :shell_syntax { fail GiveUp {} }

  if program.has('/') {
    @record(context.locate(program), context.from)
  } else {
    @search(program, context)
  }

  arguments = command.words[1..]
  match role {
    :interpreter => @follow_script(arguments, context)
    :run_parts => @follow_parts(arguments, context)
    :wrapper => if not arguments.is_empty() { fail GiveUp {} }
    :plain | :harmless | :shell_syntax => {}
  }
}

fn is_cd(command: Command) -> Bool { command.words.first()?.text == "cd" }

// The folder that a job's first command goes to, if that's certain.
fn Follower.folder_after(edit self, command: Command) -> Text? {
  [_, folder] = command.words else return none
  if not is_cd(command) or folder.is_pattern or not folder.text.starts_with("/") { return none }

  // sh drops `name/..` without looking at it. Linux only agrees if the name is a real folder.
  if folder.text.split('/').has("..") {
    entered = @judge(folder.text)
    if entered.has_link() or not entered.is_folder() { return none }
  }

  folder.text
}

fn Follower.follow_job(edit self, script: Script, context: Context) {
  claim if succeeds { @jobs.covers_script(context.from, script) }

  var folder: Text? = none
  for at, command in script.commands {
    if at == 0 {
      folder = @folder_after(command)
    } else if is_cd(command) or not command.is_chained {
      folder = none
    }

    @follow_command(command, Context { ..context, folder })
  }

  if not script.is_whole { fail GiveUp {} }
}

fn Follower.follow_entry(edit self, entry: Entry, context: Context) {
  claim if succeeds { @jobs.covers(context.from, entry) }

  match entry {
    :setting("SHELL", shell) => @record(context.locate(shell), context.from)
    :setting(_, _) | :nothing => {}
    :job(script) => @follow_job(script, context)
    :wrong_kind | :unclear => fail GiveUp {}
  }
}

// A crontab that's met again may have been edited since, but a `Line` has to name just one text.
fn Follower.read_once(edit self, crontab: Str, read: fn() -> List<u8>?) -> Frozen<List<u8>?> {
  @jobs.contents.get_or_insert_by(crontab, () => Frozen.of(read()))
}

fn Follower.follow_crontab(edit self, crontab: Str, contents: [u8]?, format: Format) {
  claim @jobs.accounts_for(crontab, contents, format)

  text = contents else {
    @jobs.omissions.put(:unread(crontab))
    return
  }

  var search_path: Text? = default_search_path
  for at, line in text.split('\n').list() {
    from = Line { crontab, number: at + 1 }
    entry = crontabs.entry_of(line, format)
    if entry is :setting("PATH", value) { search_path = value }
    if entry is :unclear and crontabs.may_set_path(line) { search_path = none }

    @follow_entry(entry, Context { from, search_path }) catch _ {
      @jobs.omissions.put(:given_up(from))
    }
  }
}

fn Follower.follow_file(edit self, path: Str, format: Format) {
  claim @jobs.paths.has(path)

  // What's kept is what was followed, and what the file held when it was first met.
  claim @jobs.contents.get(path) is some(kept) and @jobs.accounts_for(path, kept.value, format)
  claim if not (old @jobs).contents.has(path) {
    last contents_of(file) returned held
      and file.path == path
      and @jobs.contents.get(path) is some(kept)
      and kept.value == held
  }

  _ = @jobs.paths.get_or_insert(path, Set())
  crontab = @judge(path)
  contents = @read_once(path, () => contents_of(crontab))
  @follow_crontab(path, contents.value, format)
}

fn Follower.follow_folder(edit self, folder: Str, files: [Text], format: Format) {
  claim @jobs.paths.has(folder)
  claim every file in files {
    any Follower.follow_file(_, path, read_as) returned _ { path == file and read_as == format }
  }

  _ = @jobs.paths.get_or_insert(folder, Set())
  for file in files { @follow_file(file, format) }
}

fn Follower.follow_source(edit self, source: Source) {
  claim source.path == "-" or @jobs.paths.has(source.path)
  claim if source.path == "-" {
    @jobs.contents.get("-") is some(kept)
      and @jobs.accounts_for("-", kept.value, source.format)
      and ((old @jobs).contents.has("-")
        or (last disk.read_input returned held and kept.value == held))
  } else {
    Follower.follow_file(_, source.path, source.format) returned _
      or any entries_of(given) returned listed {
        given.path == source.path
          and listed is some(files)
          and Follower.follow_folder(_, source.path, files, source.format) returned _
      }
  }

  if source.path == "-" {
    contents = @read_once("-", () => disk.read_input())
    @follow_crontab("-", contents.value, source.format)
  } else if entries_of(@judge(source.path)) is some(entries) {
    @follow_folder(source.path, entries, source.format)
  } else {
    @follow_file(source.path, source.format)
  }
}

// The inspector keeps what was seen, so the paths are later judged by the facts that chose them.
pub fn follow(sources: [Source], edit inspector: Inspector, trust: Trust) -> Jobs {
  claim every source in sources { source.path == "-" or result.paths.has(source.path) }
  claim every source in sources {
    any Follower.follow_source(_, followed) returned _ { followed == source }
  }

  var follower = Follower { inspector: replace(edit inspector, Inspector.new()), trust }
  for source in sources { follower.follow_source(source) }

  inspector = take follower.inspector
  follower.jobs
}
