// What the first word of a job's command says about the rest.

pub type Role =
  | harmless      // It's built into sh, and runs nothing.
  | shell_syntax  // sh reads it itself, and it may run a command or change how one is found.
  | wrapper       // Its arguments are another command.
  | interpreter   // Its first argument is a script.
  | run_parts     // It runs the entries of a folder.
  | plain

const harmless: [Str] = ["cd", "test", "[", "echo", "true", "exit"]

// Some systems have programs by these names too, which sh wouldn't run.
const shell_syntax: [Str] = [
  "!", "[[", "case", "coproc", "do", "done", "elif", "else", "esac", "fi", "for", "function", "if",
  "in", "select", "then", "until", "while", ".", "alias", "builtin", "chdir", "command", "declare",
  "enable", "eval", "exec", "export", "fc", "getopts", "hash", "let", "local", "mapfile", "popd",
  "pushd", "read", "readarray", "readonly", "set", "source", "trap", "typeset", "unset",
]

const wrappers: [Str] = [
  "env", "flock", "ionice", "nice", "nohup", "su", "sudo", "timeout", "xargs",
]

const interpreters: [Str] = ["sh", "bash", "dash", "perl", "php", "python", "ruby", "node"]

// Such as `3`, `3.11` or `-18`.
fn is_version(text: Str) -> Bool {
  number = text.trim_prefix("-").bytes
  number.first() is some('0'..='9') and number.all(byte => byte is '0'..='9' | '.')
}

fn is_interpreter(name: Str) -> Bool {
  interpreters.any(
    known => name.strip_prefix(known) is some(rest) and (rest == "" or is_version(rest))
  )
}

pub fn role_of(program: Str) -> Role {
  if harmless.has(program) { return :harmless }
  if shell_syntax.has(program) { return :shell_syntax }

  name = program.cut_last('/').1 else program
  if wrappers.has(name) { return :wrapper }
  if name == "run-parts" { return :run_parts }
  if is_interpreter(name) { :interpreter } else { :plain }
}
