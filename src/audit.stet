// The result of auditing some paths.
import ./nodes { Trust }
import ./permissions { Person, can_run, can_tamper, has_strangers_link, is_stranger }
import ./resolution { linux_accepts }
import ./trails { Trail }
import ./weaknesses { Finding, Verdict, are_weaknesses_of }

// `path` is spelled as the administrator gave it.
pub type Audited {
  pub readonly path: Text,
  pub readonly trail: Trail,
  pub readonly finding: Finding,
  pub readonly trust: ProofOnly<Trust>,
}
  // The finding is this trail's own.
  claim are_weaknesses_of(@finding.weaknesses, @trail, @trust)
  claim (@finding.verdict == :weak) == (@finding.weaknesses.size > 0)
  claim if @finding.verdict != :weak { (@finding.verdict == :safe) == @trail.is_complete() }

  // Nothing is safe that Linux would refuse to look up.
  claim if @finding.verdict == :safe { linux_accepts(@path) }

  // A path is only cut short when it's already weak.
  claim if @trail.end.is_cut_short() { @finding.verdict == :weak }

pub fn Audited.of(path: Str, take trail: Trail, trust: Trust) -> Audited {
  proved require if trail.is_complete() { linux_accepts(path) }
  proved require if trail.end.is_cut_short() { has_strangers_link(trail.crossings, trust) }
  claim result.path == path, result.trail == trail, result.trust == trust
  claim every person: Person {
    if is_stranger(person, trust) and can_tamper(person, trail) { result.finding.verdict == :weak }
  }

  finding = weaknesses.judge(trail, trust)
  Audited { path, trail, finding, trust: proof_only(trust) }
}

pub fn Audited.is_folder(self) -> Bool {
  @trail.target() is some(target) and target.kind is :folder
}

// Whether it leads to an ordinary file.
pub fn Audited.is_file(self) -> Bool { @trail.target() is some(target) and target.kind is :file }

// Whether it leads to an ordinary file with an execute bit. A path that's too long counts, since a
// search of PATH has to audit whatever might run.
pub fn Audited.is_program(self) -> Bool {
  @trail.target() is some(target) and target.kind is :file and (target.mode & 0o111) != 0
}

// Whether it leads to a program that modes let everyone reach and run. A path that's too long
// doesn't count, since a shell fails to run it, and goes on along its PATH.
pub fn Audited.runs_for_everyone(self) -> Bool {
  claim if result {
    @trail.is_complete() and every person: Person { can_run(person, @trail) }
  }

  @trail.end is :reached(target)
    and target.kind is :file
    and target.has_every_execute_bit()
    and @trail.crossings.all(crossing => crossing.folder.has_every_execute_bit())
}

pub fn Audited.has_link(self) -> Bool {
  @trail.crossings.any(crossing => crossing.lookup is :found(entry) and entry.kind is :link(_))
}

// The worst verdict of any path. Each omission from a crontab counts as an unknown one.
pub fn overall_verdict(paths: [Audited], omissions: Size) -> Verdict {
  claim (result == :safe)
    == (omissions == 0 and every each in paths { each.finding.verdict == :safe })
  claim (result == :weak) == any each in paths { each.finding.verdict == :weak }

  if paths.any(each => each.finding.verdict == :weak) { return :weak }
  if omissions > 0 or paths.any(each => each.finding.verdict == :unknown) {
    :unknown
  } else {
    :safe
  }
}
