// Searches a job's PATH for a program's name, as far as anyone's shell could.
import ./audit { Audited }
import ./auditor { Auditor }
import ./contexts { Context, GiveUp }
import ./coverage { ends_at_program, is_beyond_planting, is_try, leads_to_word }
import ./disk
import ./folders { join }
import ./jobs { Jobs }
import ./permissions { Person, can_run }
import ./resolution { linux_accepts }

// Whether a search can pass this try by: no program is there, and no stranger could put one there.
fn is_ruled_out(tried: Audited) -> Bool {
  is_examined = match tried.trail.end {
    :reached(_) | :too_long(_) => true
    :stopped(gap) => gap.obstacle is :missing | :not_folder
  }

  is_examined and tried.finding.verdict != :weak and not tried.is_program()
}

// Where a shell looks for `name` in one folder of its PATH. An empty one is the working folder.
fn try_in(folder: Str, name: Str, context: Context) -> Text {
  claim if succeeds and not name.has('/') { is_try(result, folder, name, context) }
  claim if succeeds and not name.has('/') { result.ends_with(name) }

  // bash expands the first of these, and dash takes the others as options.
  if folder.starts_with("~") or folder.contains("%builtin") or folder.contains("%func") {
    fail GiveUp {}
  }

  context.locate(if folder.is_empty() { name } else { join(folder, name) })
}

pub fn search(name: Str, context: Context, edit jobs: Jobs, edit auditor: Auditor) {
  proved require not name.has('/')
  claim jobs.includes(old jobs), auditor.trust == old auditor.trust
  claim if succeeds { leads_to_word(jobs, context.from, name) }

  // The folders are tried in order, with none left out, and it only succeeds with a program.
  claim before Auditor.audit(_, path) {
    context.search_path is some(setting)
      and setting.bytes.parts(':').get(Auditor.audit.calls.size) is some(folder)
      and is_try(path, folder, name, context)
  }

  claim if succeeds {
    any Auditor.audit returned found { ends_at_program(found.trail) }
  }

  // Each program that it comes to is recorded, since it may be the one that runs.
  claim every Auditor.audit(_, path) returned seen {
    if ends_at_program(seen.trail) { jobs.leads(context.from, path) }
  }

  // Whoever runs the job, their shell comes to no folder that the search didn't.
  claim if succeeds {
    context.search_path is some(setting)
      and (Auditor.audit.calls.size == setting.bytes.parts(':').size
        or (last Auditor.audit(_, path) returned final
          and linux_accepts(path)
          and every person: Person { can_run(person, final.trail) }))
  }

  // No try is passed by if a stranger could plant the program there.
  claim every Auditor.audit(_, path) returned seen {
    jobs.leads(context.from, path) or is_beyond_planting(seen.trail, auditor.trust)
  }

  search_path = context.search_path else fail GiveUp {}
  var is_found = false
  for folder in search_path.split(':').list() {
    tried = auditor.audit(try_in(folder, name, context))
    if not is_ruled_out(tried) { jobs.record(tried.path, context.from) }
    if tried.is_program() { is_found = true }

    // dash puts a slash after a folder that already ends in one, which may be a byte too many.
    if tried.runs_for_everyone() and not disk.is_too_long("{folder}/{name}") { return }
  }

  if not is_found { fail GiveUp {} }
}
