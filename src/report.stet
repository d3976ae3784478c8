// Words an audit for the administrator. A path that doesn't go through `quote` fails the proof.
import system
import ./audit { Audited }
import ./changes { Plan, Proposal }
import ./excerpts { Excerpts }
import ./jobs { Jobs, Line, Omission }
import ./lines { Lines, is_printable }
import ./nodes { Id, Mode, Node, Trust, Writers }
import ./quoting { quote }
import ./shell { spells, takes_bits }
import ./trails { Obstacle, Trail }
import ./weaknesses { Verdict, Weakness }

const rests_on = "This verdict rests on modes and owners alone, as they were during the audit."

const leaves_out =
  "ACLs, capabilities, mounts and whatever the scripts read or run weren't examined."

const basis = "{rests_on}\n{leaves_out}\n"

// The lines that a reader, or a script, would take for a path's verdict or for a command to run.
spec fn is_heading(line: [u8]) -> Bool {
  line.starts_with("SAFE") or line.starts_with("WEAK") or line.starts_with("UNKNOWN")
}

spec fn is_command(line: [u8]) -> Bool { line.starts_with("     ") }

// And those that they would take for a crontab's, and not for the report's own words.
spec fn is_excerpt(line: [u8]) -> Bool { line.starts_with("    | ") }

spec fn headings(report: Lines) -> [[u8]] { report.all.filter(line => is_heading(line)) }

spec fn commands(report: Lines) -> [[u8]] { report.all.filter(line => is_command(line)) }

spec fn is_heading_of(line: [u8], audited: Audited) -> Bool {
  start: [u8] = match audited.finding.verdict {
    :safe => "SAFE "
    :weak => "WEAK "
    :unknown => "UNKNOWN "
  }

  line.starts_with(start) and spells(line[start.size..], system.raw_name_bytes(audited.path))
}

spec fn is_heading_for(line: [u8], omission: Omission) -> Bool {
  (start, crontab): ([u8], Str) = match omission {
    :given_up(from) => ("UNKNOWN line {from.number} of ", from.crontab)
    :unread(path) => ("UNKNOWN jobs in ", path)
  }

  line.starts_with(start) and spells(line[start.size..], system.raw_name_bytes(crontab))
}

spec fn is_command_of(line: [u8], proposal: Proposal) -> Bool {
  change = proposal.change
  is_command(line)
    and takes_bits(
      line[5..],
      change.node.mode - change.new_mode(),
      system.raw_name_bytes(change.node.path),
    )
}

spec fn has_commands_of(report: Lines, proposals: [Proposal]) -> Bool {
  given = proposals.filter(proposal => not proposal.change.is_held_back)
  commands(report).size == given.size
    and every at, proposal in given { is_command_of(commands(report)[at], proposal) }
}

spec fn has_headings_of(report: Lines, paths: [Audited], omissions: [Omission]) -> Bool {
  headings(report).size == paths.size + omissions.size
    and (every at, audited in paths { is_heading_of(headings(report)[at], audited) })
    and every at, omission in omissions {
      is_heading_for(headings(report)[paths.size + at], omission)
    }
}

// Adds a line of the report's own that's neither a heading nor a command.
fn add_prose(edit report: Lines, line: Str) {
  proved require is_printable(line),
    not is_heading(line),
    not is_command(line),
    not is_excerpt(line)
  claim headings(report) == headings(old report), commands(report) == commands(old report)
  claim report.text == old report.text + line + "\n"

  report.add(line)
}

fn octal(mode: Mode) -> Text {
  claim is_printable(result)

  Int(mode).to_radix(8, 4)
}

fn describe(node: Node) -> Text {
  claim is_printable(result)

  noun = match node.kind {
    :file => "file"
    :device(_, _) => "device"
    :block_device => "block device"
    :pipe => "pipe"
    :socket => "socket"
    :folder => if node.is_sticky() { "sticky folder" } else { "folder" }
    :link(target) => return "link {quote(node.path)} -> {quote(target)} (owner {node.owner})"
  }

  "{noun} {quote(node.path)} (mode {octal(node.mode)}, owner {node.owner}, group {node.group})"
}

fn who(writers: Writers, group: Id) -> Text {
  match writers {
    :group => "Anyone in group {group}"
    :others => "Anyone outside group {group}"
    :both => "Anyone"
  }
}

// What its writers can do. Where no change is proposed, there's advice instead.
fn writer_power(node: Node) -> Str {
  match node.kind {
    :file => "rewrite it."
    :folder if node.is_sticky() => "add entries to it. Use a protected folder instead."
    :folder => "add, remove or replace its entries."
    else => "write to it. Use a protected file instead."
  }
}

fn explain(weakness: Weakness) -> Text {
  claim is_printable(result), result.size > 0 and result[0] is not ' ' | '|'

  node = weakness.node
  match weakness.flaw {
    :untrusted_owner if node.kind is :link(_) => "Untrusted user {node.owner} owns it, and may have chosen where it leads. Check its target, and give it a trusted owner."
    :untrusted_owner => "Untrusted user {node.owner} owns it, and can change it whatever its mode. It needs a trusted owner."
    :writable(writers) => "{who(writers, node.group)} can {writer_power(node)}"
    :sticky_entry(entry) => "Untrusted user {entry.owner} owns {quote(entry.path)}, and so can replace it. It needs a trusted owner."
    :sticky_vacancy(path) =>
      "Untrusted users can create {quote(path)}, which is missing. Use a protected folder instead."
  }
}

fn explain_obstacle(obstacle: Obstacle) -> Text {
  claim is_printable(result), result.size > 0 and result[0] is not ' ' | '|'

  match obstacle {
    :missing => "It doesn't exist."
    :not_folder => "It isn't a folder."
    :too_many_links => "The path has more links than Linux follows, or they form a loop."
    :unreadable(reason) => "It couldn't be examined: {reason}."
    :unconfirmed => "The names lead here, but Linux didn't. The path may have changed meanwhile."
    :cut_short =>
      "The route past an untrusted user's link is too long, so the audit didn't follow it further."
  }
}

const too_long_reason =
  "The names lead here, but the path is longer than the 4,095 bytes that Linux accepts."

// The links that were followed. If `is_verbose`, the folders that were crossed and the target too.
fn add_route(edit report: Lines, audited: Audited, is_verbose: Bool) {
  claim headings(report) == headings(old report), commands(report) == commands(old report)

  for crossing in audited.trail.crossings {
    if is_verbose {
      add_prose(edit report, "  through {describe(crossing.folder)}")
    }

    if crossing.lookup is :found(entry) and entry.kind is :link(_) {
      add_prose(edit report, "  through {describe(entry)}")
    }
  }

  if is_verbose and audited.trail.target() is some(target) {
    add_prose(edit report, "  to {describe(target)}")
  }
}

// Says where and why the trail falls short, if it does.
fn add_ending(edit report: Lines, trail: Trail) {
  claim headings(report) == headings(old report), commands(report) == commands(old report)
  claim (report.text.size == (old report).text.size) == trail.is_complete()

  (path, reason): (Str, Text) = match trail.end {
    :reached(_) => return
    :too_long(target) => (target.path, too_long_reason)
    :stopped(gap) => (gap.path, explain_obstacle(gap.obstacle))
  }

  add_prose(edit report, "  not inspected: {quote(path)}")
  add_prose(edit report, "    {reason}")
}

// Adds the crontab's own line, if lines are being shown.
fn add_excerpt(edit report: Lines, from: Line, excerpts: Excerpts?) {
  claim headings(report) == headings(old report), commands(report) == commands(old report)
  claim every line in report.all[(old report).all.size..] { is_excerpt(line) }

  if excerpts is some(kept) { report.add(kept.show(from)) }
}

fn add_origins(edit report: Lines, origins: Set<Line>, verdict: Verdict, excerpts: Excerpts?) {
  claim headings(report) == headings(old report), commands(report) == commands(old report)

  for from in origins {
    add_prose(edit report, "  from line {from.number} of {quote(from.crontab)}")
    if verdict != :safe { add_excerpt(edit report, from, excerpts) }
  }
}

fn heading(audited: Audited) -> Text {
  claim is_printable(result), is_heading_of(result, audited)

  "{audited.finding.verdict.name.upper_ascii()} {quote(audited.path)}"
}

fn add_path(
  edit report: Lines,
  audited: Audited,
  jobs: Jobs,
  is_verbose: Bool,
  excerpts: Excerpts?,
) {
  claim headings(report).last() is some(line)
    and is_heading_of(line, audited)
    and headings(report) == headings(old report) + [line]
  claim commands(report) == commands(old report)

  report.add(heading(audited))
  if jobs.paths.get(audited.path) is some(origins) {
    add_origins(edit report, origins, audited.finding.verdict, excerpts)
  }

  add_route(edit report, audited, is_verbose)
  for weakness in audited.finding.weaknesses {
    add_prose(edit report, "  weakness: {describe(weakness.node)}")
    add_prose(edit report, "    {explain(weakness)}")
  }

  add_ending(edit report, audited.trail)
}

fn add_omission(edit report: Lines, omission: Omission, excerpts: Excerpts?) {
  claim headings(report).last() is some(line)
    and is_heading_for(line, omission)
    and headings(report) == headings(old report) + [line]
  claim commands(report) == commands(old report)

  match omission {
    :given_up(from) => {
      report.add("UNKNOWN line {from.number} of {quote(from.crontab)}")
      add_prose(edit report, "  not followed: audit the rest of it by hand.")
      add_excerpt(edit report, from, excerpts)
    }
    :unread(crontab) => {
      report.add("UNKNOWN jobs in {quote(crontab)}")
      add_prose(edit report, "  not read: it must be a safe, readable, ordinary file.")
    }
  }
}

fn count_paths(count: Size) -> Text {
  claim is_printable(result)

  if count == 1 { "1 path" } else { "{count} paths" }
}

fn describe_benefit(proposal: Proposal) -> Text {
  claim is_printable(result)

  change = proposal.change
  "Protects {count_paths(proposal.paths_protected)},"
    + " and makes {proposal.paths_made_safe} safe by itself"
    + " (mode {octal(change.node.mode)} to {octal(change.new_mode())})"
}

fn add_proposal(edit report: Lines, number: Size, proposal: Proposal) {
  claim if proposal.change.is_held_back {
    commands(report) == commands(old report)
  } else {
    commands(report).last() is some(line)
      and is_command_of(line, proposal)
      and commands(report) == commands(old report) + [line]
  }

  claim headings(report) == headings(old report)

  change = proposal.change
  add_prose(edit report, "  {number}. {describe_benefit(proposal)}:")
  if change.is_held_back {
    name = quote(change.node.path)
    add_prose(edit report, "    Held back until the way to it is mended and audited again: {name}")
  } else {
    report.add("     {change.command()}")
  }
}

fn add_plan(edit report: Lines, plan: Plan, path_count: Size) {
  proved require commands(report) == []
  claim has_commands_of(report, plan.proposals), headings(report) == headings(old report)

  if plan.proposals.is_empty() { return }

  add_prose(edit report, "")
  add_prose(edit report, "Proposed changes, best first. None has been made.")
  for index, proposal in plan.proposals { add_proposal(edit report, index + 1, proposal) }

  add_prose(
    edit report,
    "With every change made, {plan.safe_afterward} of {count_paths(path_count)} would be safe.",
  )
}

fn id_list(ids: [Id]) -> Text {
  claim is_printable(result)

  if ids.is_empty() { return "none" }
  Set.of(ids).keys().sorted().map(id => "{id}").join(", ")
}

fn tally(paths: [Audited], omissions: Size) -> Text {
  claim is_printable(result)

  safe = paths.count(each => each.finding.verdict == :safe)
  weak = paths.count(each => each.finding.verdict == :weak)
  unknown = paths.count(each => each.finding.verdict == :unknown) + omissions
  "{safe} safe, {weak} weak, {unknown} unknown"
}

// What a report shows besides its verdicts and changes.
pub data Detail {
  is_verbose: Bool = false,   // every folder that's crossed, and the target
  shows_lines: Bool = false,  // each crontab line that needs a look
}

pub fn render(paths: [Audited], jobs: Jobs, trust: Trust, detail: Detail = Detail {}) -> Lines {
  proved require every audited in paths { audited.trust == trust }
  claim result.text.ends_with(basis)

  // Whatever the names, there's one heading for each path, with its own verdict, then one for each
  // omission, and no other.
  claim has_headings_of(result, paths, jobs.omissions.keys())

  // And the commands are just those of the plan that aren't held back, in its order.
  claim any changes.plan(planned_for, _) returned plan {
    planned_for == paths and has_commands_of(result, plan.proposals)
  }

  // A job may hold a password.
  claim if not detail.shows_lines { Excerpts.show never called }

  // A line that's shown comes from the contents that were audited.
  claim before Excerpts.show(kept, from) { kept.text_of(from) == jobs.text_of(from) }

  excerpts = if detail.shows_lines { Excerpts.of(jobs) } else { none }
  var report = Lines.new()
  add_prose(
    edit report,
    "Trusted users: {id_list([0] + trust.users)}. Trusted groups: {id_list(trust.groups)}.",
  )
  add_prose(edit report, "")
  for audited in paths {
    add_path(edit report, audited, jobs, detail.is_verbose, excerpts)
  }

  omissions = jobs.omissions.keys()
  for at, omission in omissions {
    invariant has_headings_of(report, paths, omissions[..at]), commands(report) == []

    add_omission(edit report, omission, excerpts)
  }

  add_plan(edit report, changes.plan(paths, trust), paths.size + jobs.omissions.size)
  add_prose(edit report, "")
  add_prose(edit report, "Verdict: {tally(paths, jobs.omissions.size)}.")
  add_prose(edit report, rests_on)
  add_prose(edit report, leaves_out)
  report
}
