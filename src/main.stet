// who-could-swap [-u UID]... [-g GID]... PATH...
import cli
import io
import ./audit { Audited }
import ./disk
import ./nodes { Id, Trust }
import ./report
import ./weaknesses { Verdict }

// Finds the loosely protected folders and links on the way to each PATH, by modes and owners alone.
// Exits with 0 if all are safe, 1 if any is weak, 3 if any other is unknown, and 2 on an error.
data Options {
  paths: Paths,
  users: List<Id>,   // trust this user, as well as root
  groups: List<Id>,  // trust the members of this group
  verbose: Bool,     // list every folder that's crossed
}

type Paths = List<cli.File> where it.size > 0

Options is cli.Cli {
  paths as "PATH",
  users as "-u --trust-user UID",
  groups as "-g --trust-group GID",
  verbose as "-v --verbose"
}

const error_code: u8 = 2

table exit_code(verdict: Verdict) -> u8 {
  :safe    => 0
  :weak    => 1
  :unknown => 3
}

fn main() -> u8 {
  options = cli.read<Options>("who-could-swap") catch e { return cli.report(e) }
  trust = Trust { users: options.users, groups: options.groups }

  // A path that's given twice counts once.
  paths = Set.of(options.paths.map(file => copy file.text())).keys()
  var inspector = disk.Inspector.new()
  audited = paths.map(path => Audited.of(path, inspector.trace(path), trust))

  io.write_stdout(report.render(audited, trust, options.verbose)) catch e {
    return io.report(error_code, "who-could-swap: the report is incomplete: {e}")
  }

  exit_code(audit.overall_verdict(audited))
}
