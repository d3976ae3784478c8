// who-could-swap [-u UID]... [-g GID]... [-l FILE]... [-c FILE]... [-C FILE]... [-s] [-v] [PATH]...
import cli
import error
import io
import system
import ./audit
import ./auditor { Auditor }
import ./jobs { Jobs }
import ./nodes { Id, Trust }
import ./report
import ./sources { Source }
import ./weaknesses { Verdict }

// Finds the loosely protected folders and links on the way to each PATH, by modes and owners alone.
// Exits with 0 if all are safe, 1 if any is weak, 3 if any other is unknown, and 2 on an error.
data Options {
  paths: List<cli.File>,
  lists: List<cli.FileOrDash>,          // also audit each line of FILE
  crontabs: List<cli.FileOrDash>,       // also audit this system crontab, and what its jobs run
  user_crontabs: List<cli.FileOrDash>,  // the same, for a crontab with no user field
  users: List<Id>,                      // trust this user, as well as root
  groups: List<Id>,                     // trust the members of this group
  show_lines: Bool,                     // show each crontab line that needs a look
  verbose: Bool,                        // list every folder that's crossed
}
  // A second reader would find it empty, and pass over every job.
  where [lists, crontabs, user_crontabs].count(files => has_dash(files)) <= 1,
    "only one of -l, -c and -C can read standard input"

fn has_dash(files: [cli.FileOrDash]) -> Bool { files.any(file => file.text() == "-") }

Options is cli.Cli {
  paths as "PATH",
  lists as "-l --list FILE",
  crontabs as "-c --crontab FILE",
  user_crontabs as "-C --user-crontab FILE",
  users as "-u --trust-user UID",
  groups as "-g --trust-group GID",
  show_lines as "-s --show-lines",
  verbose as "-v --verbose"
}

const error_code: u8 = 2

table exit_code(verdict: Verdict) -> u8 {
  :safe    => 0
  :weak    => 1
  :unknown => 3
}

// Lines are taken exactly as they are, since a name may hold any byte but a NUL.
fn read_list(list: cli.FileOrDash) -> List<Text> {
  contents = io.reader_or_stdin(list.path()).read_all()
  if contents.has(0) {
    fail error.other("{list.text()} has a NUL byte, so it isn't a list of paths")
  }

  contents.split('\n')
    .filter(line => not line.is_empty())
    .map(line => system.decode_file_name(line))
}

// A crontab that's given twice is read once.
fn sources_of(options: Options) -> List<Source> {
  of_system = options.crontabs.map(file => Source { path: file.text(), format: :system })
  of_users = options.user_crontabs.map(file => Source { path: file.text(), format: :user })
  Set.of(of_system + of_users).into_list()
}

// A path that's given twice counts once.
fn paths_to_audit(options: Options, found: Jobs) -> List<Text> {
  claim if succeeds {
    every path, _ in found.paths { result.has(path) }
  }

  var paths = Set.of(options.paths.map(file => copy file.text()))
  for list in options.lists { paths.extend(read_list(list)) }
  for path, _ in found.paths { paths.add(path) }

  // An audit of nothing would pass for a safe one.
  if paths.is_empty() and found.omissions.is_empty() {
    fail error.other("no paths were given (see --help)")
  }

  paths.keys()
}

fn main() -> u8 {
  // The audit changes no file, and runs nothing.
  claim never uses files except [files.read]
  claim never uses programs

  // What's printed is the report as it was worded.
  claim before io.write_stdout(bytes) { last report.render returned lines and bytes == lines.text }

  // Once the command line is accepted, 0 means that a report was written, with every path safe
  // and no line or crontab left out.
  claim if result == 0 and cli.read never failed {
    io.write_stdout returned _ and any report.render(reported, followed, _, _) returned _ {
      followed.omissions.is_empty() and every each in reported { each.finding.verdict == :safe }
    }
  }

  // Once a report is written, 1 means that a path is weak, and 3 that none is but not all are safe.
  claim not (io.write_stdout returned _) or any report.render(reported, followed, _, _) returned _ {
    has_weak = any each in reported { each.finding.verdict == :weak }
    are_all_safe = followed.omissions.is_empty()
      and every each in reported { each.finding.verdict == :safe }
    result == if has_weak { 1 } else if are_all_safe { 0 } else { 3 }
  }

  // An accepted command line gets a report, or else the code for an error.
  claim cli.read failed _ or io.write_stdout returned _ or result == 2

  // The report has every path that was read, in order, and trusts just the numbers that were read.
  claim before report.render(reported, _, trusted, _) {
    last paths_to_audit(given, _) returned wanted
      and trusted == Trust { users: given.users, groups: given.groups }
      and reported.size == wanted.size
      and every at, each in reported { each.path == wanted[at] }
  }

  // It has all that the crontabs led to, and all that was left out of them.
  claim before report.render(reported, followed, _, _) {
    last sources.follow returned gathered
      and identical(followed, gathered)
      and every path, _ in followed.paths {
        any each in reported { each.path == path }
      }
  }

  options = cli.read<Options>("who-could-swap") catch e { return cli.report(e) }
  trust = Trust { users: options.users, groups: options.groups }
  var auditor = Auditor.new(trust)
  found = sources.follow(sources_of(options), edit auditor)
  paths = paths_to_audit(options, found) catch e {
    return io.report(error_code, "who-could-swap: {e}")
  }

  audited = paths.map(path => auditor.audit(path))

  detail = report.Detail { is_verbose: options.verbose, shows_lines: options.show_lines }
  worded = report.render(audited, found, trust, detail)
  io.write_stdout(worded.text) catch e {
    return io.report(error_code, "who-could-swap: the report is incomplete: {e}")
  }

  exit_code(audit.overall_verdict(audited, found.omissions.size))
}
