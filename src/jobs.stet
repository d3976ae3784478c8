// Follows the jobs in crontabs to the paths that they run, and records what it couldn't follow.
import ./audit { Audited }
import ./crontabs { Format }
import ./disk { Inspector }
import ./nodes { Trust }

// `crontab` is spelled as it was given, and the first line is 1.
pub data Line { crontab: Text, number: Size }

// What the administrator has to audit by hand.
pub type Omission = given_up(Line) | unread(crontab: Text)

// Both are in the order found. Each path has the lines that led to it.
pub data Jobs { paths: Map<Text, Set<Line>> = Map(), omissions: Set<Omission> = Set() }

// The path `-` is standard input.
pub data Source { path: Text, format: Format }

type Follower { inspector: Inspector, trust: Trust, jobs: Jobs = Jobs {} }

fn join(folder: Str, name: Str) -> Text {
  if folder.ends_with("/") { "{folder}{name}" } else { "{folder}/{name}" }
}

fn Follower.judge(edit self, path: Str) -> Audited {
  Audited.of(path, @inspector.trace(path), @trust)
}

// The paths of a folder's entries, if it can be listed.
fn entries_of(folder: Audited) -> List<Text>? {
  if not folder.is_folder() { return none }
  names = try disk.list(folder.path)
  names.map(name => join(folder.path, name))
}

// A stranger could choose what any other file holds, or make the read last forever.
fn contents_of(crontab: Audited) -> List<u8>? {
  if crontab.finding.verdict == :safe and crontab.is_file() {
    disk.read(crontab.path)
  } else {
    none
  }
}

fn Follower.follow_crontab(edit self, crontab: Str, contents: [u8]?, format: Format) {
  text = contents else {
    @jobs.omissions.put(:unread(crontab))
    return
  }

  for at, line in text.split('\n').list() {
    if crontabs.entry_of(line, format) is not :nothing {
      @jobs.omissions.put(:given_up(Line { crontab, number: at + 1 }))
    }
  }
}

fn Follower.follow_file(edit self, path: Str, format: Format) {
  _ = @jobs.paths.get_or_insert(path, Set())
  @follow_crontab(path, contents_of(@judge(path)), format)
}

fn Follower.follow_source(edit self, source: Source) {
  if source.path == "-" {
    @follow_crontab("-", disk.read_input(), source.format)
  } else if entries_of(@judge(source.path)) is some(entries) {
    _ = @jobs.paths.get_or_insert(source.path, Set())
    for entry in entries { @follow_file(entry, source.format) }
  } else {
    @follow_file(source.path, source.format)
  }
}

// The inspector keeps what was seen, so the paths are later judged by the facts that chose them.
pub fn follow(sources: [Source], edit inspector: Inspector, trust: Trust) -> Jobs {
  var follower = Follower { inspector: replace(edit inspector, Inspector.new()), trust }
  for source in sources { follower.follow_source(source) }

  inspector = take follower.inspector
  follower.jobs
}
