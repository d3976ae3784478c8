// Follows one line of a crontab to the paths that its commands run.
import ./auditor { Auditor }
import ./commands { Command, Script, Word }
import ./contexts { Context, GiveUp, folder_after, stays_in_folder }
import ./coverage { covers, covers_command, covers_script, leads_to_word }
import ./crontabs { Entry }
import ./folders { entries_of }
import ./jobs { Jobs }
import ./programs
import ./searches { search }

// The word as a path or a name. What sh would make of a pattern isn't known.
fn literal(word: Word) -> Text {
  if word.is_pattern or word.text.is_empty() { fail GiveUp {} }
  word.text
}

fn follow_script(arguments: [Word], context: Context, edit jobs: Jobs) {
  claim jobs.includes(old jobs)
  claim if succeeds {
    arguments.size > 0 and leads_to_word(jobs, context.from, arguments[0].text)
  }

  script = arguments.first() else fail GiveUp {}
  if script.text.starts_with("-") { fail GiveUp {} }
  jobs.record(context.locate(literal(script)), context.from)
}

fn follow_parts(arguments: [Word], context: Context, edit jobs: Jobs, edit auditor: Auditor) {
  claim jobs.includes(old jobs), auditor.trust == old auditor.trust
  claim if succeeds {
    every word in arguments {
      word.text.starts_with("-") or leads_to_word(jobs, context.from, word.text)
    }
  }

  claim if succeeds {
    last entries_of returned some(listed)
      and every entry in listed { jobs.leads(context.from, entry) }
  }

  [operand] = arguments.filter(word => not word.text.starts_with("-")) else fail GiveUp {}
  folder = context.locate(literal(operand))
  jobs.record(folder, context.from)

  entries = entries_of(auditor.audit(folder)) else fail GiveUp {}
  for entry in entries { jobs.record(entry, context.from) }
}

fn follow_command(command: Command, context: Context, edit jobs: Jobs, edit auditor: Auditor) {
  claim jobs.includes(old jobs), auditor.trust == old auditor.trust
  claim if succeeds { covers_command(jobs, context.from, command) }

  program = literal(command.words.first() else return)
  role = programs.role_of(program)
  if role == :harmless { return }
  if role == :shell_syntax { fail GiveUp {} }

  if program.has('/') {
    jobs.record(context.locate(program), context.from)
  } else {
    search(program, context, edit jobs, edit auditor)
  }

  arguments = command.words[1..]
  match role {
    :interpreter => follow_script(arguments, context, edit jobs)
    :run_parts => follow_parts(arguments, context, edit jobs, edit auditor)
    :wrapper => if not arguments.is_empty() { fail GiveUp {} }
    :plain | :harmless | :shell_syntax => {}
  }
}

fn follow_job(script: Script, context: Context, edit jobs: Jobs, edit auditor: Auditor) {
  claim jobs.includes(old jobs), auditor.trust == old auditor.trust
  claim if succeeds { covers_script(jobs, context.from, script) }

  var folder: Text? = none
  for at, command in script.commands {
    if at == 0 {
      folder = folder_after(command, edit auditor)
    } else if not stays_in_folder(command) {
      folder = none
    }

    follow_command(command, Context { ..context, folder }, edit jobs, edit auditor)
  }

  if not script.is_whole { fail GiveUp {} }
}

fn follow_entry(entry: Entry, context: Context, edit jobs: Jobs, edit auditor: Auditor) {
  claim jobs.includes(old jobs), auditor.trust == old auditor.trust
  claim if succeeds { covers(jobs, context.from, entry) }

  match entry {
    :setting("SHELL", shell) => jobs.record(context.locate(shell), context.from)
    :setting(_, _) | :nothing => {}
    :job(script) => follow_job(script, context, edit jobs, edit auditor)
    :wrong_kind | :unclear => fail GiveUp {}
  }
}

// Records what a line leads to, and the line itself if it can't be followed to its end.
pub fn follow_line(entry: Entry, context: Context, edit jobs: Jobs, edit auditor: Auditor) {
  claim jobs.includes(old jobs), auditor.trust == old auditor.trust
  claim jobs.omissions.has(:given_up(context.from)) or covers(jobs, context.from, entry)

  follow_entry(entry, context, edit jobs, edit auditor) catch _ {
    jobs.omit(:given_up(context.from))
  }
}
