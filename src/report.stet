// Words an audit for the administrator. Every path in it has to go through `quote`.
import ./audit { Audited }
import ./changes
import ./nodes { Id, Mode, Node, Trust, Writers }
import ./quoting { quote }
import ./trails { Obstacle }
import ./weaknesses { Verdict, Weakness }

const basis = """
  This verdict rests on modes and owners alone, as they were during the audit.
  ACLs, capabilities, mounts and whatever the scripts read or run weren't examined.

  """

fn octal(mode: Mode) -> Text { Int(mode).to_radix(8, 4) }

fn describe(node: Node) -> Text {
  noun = match node.kind {
    :file => "file"
    :device(_, _) => "device"
    :folder => if node.is_sticky() { "sticky folder" } else { "folder" }
    :link(target) => return "link {quote(node.path)} -> {quote(target)} (owner {node.owner})"
  }

  "{noun} {quote(node.path)} (mode {octal(node.mode)}, owner {node.owner}, group {node.group})"
}

fn who(writers: Writers, group: Id) -> Text {
  match writers {
    :group => "Anyone in group {group}"
    :others => "Anyone outside group {group}"
    :both => "Anyone"
  }
}

fn writer_power(node: Node) -> Str {
  if node.kind is not :folder { return "rewrite it" }
  if node.is_sticky() { "add entries to it" } else { "add, remove or replace its entries" }
}

fn explain(weakness: Weakness) -> Text {
  node = weakness.node
  match weakness.flaw {
    :untrusted_owner => "Untrusted user {node.owner} owns it, and can change it whatever its mode. It needs a trusted owner."
    :writable(writers) if node.kind is :device(_, _) =>
      "{who(writers, node.group)} can write to it. Use a protected file instead."
    :writable(writers) => "{who(writers, node.group)} can {writer_power(node)}."
    :sticky_entry(entry) => "Untrusted user {entry.owner} owns {quote(entry.path)}, and so can replace it. It needs a trusted owner."
    :sticky_vacancy(path) =>
      "Untrusted users can create {quote(path)}, which is missing. Use a protected folder instead."
  }
}

fn explain_obstacle(obstacle: Obstacle) -> Text {
  match obstacle {
    :missing => "It doesn't exist."
    :not_folder => "It isn't a folder."
    :too_many_links => "The path has more links than Linux follows, or they form a loop."
    :unreadable(reason) => "It couldn't be examined: {reason}."
    :unconfirmed => "The names lead here, but Linux didn't. The path may have changed meanwhile."
  }
}

// The links that were followed. If `is_verbose`, the folders that were crossed and the target too.
fn route(audited: Audited, is_verbose: Bool) -> Text {
  var text = ""
  for crossing in audited.trail.crossings {
    if is_verbose { text.add("  through {describe(crossing.folder)}\n") }
    if crossing.lookup is :found(entry) and entry.kind is :link(_) {
      text.add("  through {describe(entry)}\n")
    }
  }

  if is_verbose and audited.trail.end is :reached(target) { text.add("  to {describe(target)}\n") }
  text
}

fn path_section(audited: Audited, is_verbose: Bool) -> Text {
  var text = "{audited.finding.verdict.name.upper_ascii()} {quote(audited.path)}\n"
  text.add(route(audited, is_verbose))
  for weakness in audited.finding.weaknesses {
    text.add("  weakness: {describe(weakness.node)}\n    {explain(weakness)}\n")
  }

  if audited.trail.end is :stopped(gap) {
    text.add("  not inspected: {quote(gap.path)}\n    {explain_obstacle(gap.obstacle)}\n")
  }

  text
}

fn count_paths(count: Size) -> Text {
  if count == 1 { "1 path" } else { "{count} paths" }
}

fn plan_section(paths: [Audited], trust: Trust) -> Text {
  proved require every audited in paths { audited.trust == trust }

  plan = changes.plan(paths, trust)
  if plan.proposals.is_empty() { return "" }

  var text = "\nProposed changes, best first. None has been made.\n"
  for index, proposal in plan.proposals {
    change = proposal.change
    text.add("  {index + 1}. Protects {count_paths(proposal.paths_protected)},")
    text.add(" and makes {proposal.paths_made_safe} safe by itself")
    text.add(" (mode {octal(change.node.mode)} to {octal(change.new_mode())}):\n")
    text.add("     {change.command()}\n")
  }

  text
    + "With every change made, {plan.safe_afterward} of {count_paths(paths.size)} would be safe.\n"
}

fn id_list(ids: [Id]) -> Text {
  if ids.is_empty() { return "none" }
  Set.of(ids).keys().sorted().map(id => "{id}").join(", ")
}

fn tally(paths: [Audited]) -> Text {
  Verdict.all
    .map(verdict => "{paths.count(each => each.finding.verdict == verdict)} {verdict.name}")
    .join(", ")
}

pub fn render(paths: [Audited], trust: Trust, is_verbose: Bool) -> Text {
  proved require every audited in paths { audited.trust == trust }
  claim result.ends_with(basis)

  var text =
    "Trusted users: {id_list([0] + trust.users)}. Trusted groups: {id_list(trust.groups)}.\n\n"
  for audited in paths { text.add(path_section(audited, is_verbose)) }
  text.add(plan_section(paths, trust))
  text.add("\nVerdict: {tally(paths)}.\n")
  text + basis
}
