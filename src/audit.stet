// The result of auditing some paths.
import ./nodes { Trust }
import ./trails { Trail }
import ./weaknesses { Finding, Verdict }

// `path` is spelled as the administrator gave it.
pub data Audited { path: Text, trail: Trail, finding: Finding }

pub fn Audited.of(path: Str, take trail: Trail, trust: Trust) -> Audited {
  finding = weaknesses.judge(trail, trust)
  Audited { path, trail, finding }
}

// The worst verdict of any path.
pub fn overall_verdict(paths: [Audited]) -> Verdict {
  claim (result == :safe) == every each in paths { each.finding.verdict == :safe }

  if paths.any(each => each.finding.verdict == :weak) { return :weak }
  if paths.any(each => each.finding.verdict == :unknown) { :unknown } else { :safe }
}
