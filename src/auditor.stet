// Audits paths on the real file system.
import ./audit { Audited }
import ./disk { Inspector }
import ./nodes { Trust }
import ./permissions { Person, can_tamper, is_stranger }
import ./resolution { linux_accepts }

// It remembers what it has seen. One serves a whole run, so the report judges a path by the same
// facts that led a job to it.
pub type Auditor { inspector: Inspector, pub readonly trust: Trust }
  claim every method { @trust == old @trust }

pub fn Auditor.new(trust: Trust) -> Auditor { Auditor { inspector: Inspector.new(), trust } }

// Traces the path, and judges its trail.
pub fn Auditor.audit(edit self, path: Str) -> Audited {
  claim result.path == path, result.trust == @trust
  claim if result.trail.is_complete() { linux_accepts(path) }
  claim Inspector.trace.calls.size == 1
  claim last Inspector.trace(_, asked, _) returned trail and asked == path and result.trail == trail
  claim every person: Person {
    if is_stranger(person, @trust) and can_tamper(person, result.trail) {
      result.finding.verdict == :weak
    }
  }

  Audited.of(path, @inspector.trace(path, @trust), @trust)
}
