// Spells paths for the report. A stranger may have chosen their names, or a link's target.
import shlex
import system

// Returns one printable shell word that stands for `path`.
pub fn quote(path: Str) -> Text {
  if not path.char_list().any(char => char.is_unsafe_to_print()) { return shlex.quote(path) }

  // A quote is written in octal too. A shell without $'…' would take \' for the end of the word.
  var word = "$'"
  for byte in system.raw_name_bytes(path) {
    if byte is ' '..='~' and byte != '\'' and byte != '\\' {
      word.push(byte)
    } else {
      word.add("\\{Int(byte).to_radix(8, 3)}")
    }
  }

  word + "'"
}

expect quote("/etc/cron.d/job") == "/etc/cron.d/job"
expect quote("/a b;c") == "'/a b;c'"
expect quote("/a\nSAFE 'b'\\") == `$'/a\012SAFE \047b\047\134'`
expect quote(system.decode_file_name(['/', 0xff])) == `$'/\377'`

test "any name is one word that's safe to print" (name: List<u8>) {
  word = quote(system.decode_file_name(name))
  expect not word.char_list().any(char => char.is_unsafe_to_print())

  // `split` can't return a NUL or invalid UTF-8. The scripts in test/ give such names to bash.
  if name.utf8() is some(text) and not name.has(0) { expect shlex.split(word) == [copy text] }
}
