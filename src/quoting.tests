import shlex

expect quote("/etc/cron.d/job") == "/etc/cron.d/job"
expect quote("/a b;c") == "'/a b;c'"
expect quote("/a\nSAFE 'b'\\") == `$'/a\012SAFE \047b\047\134'`
expect quote(system.decode_file_name(['/', 0xff])) == `$'/\377'`

test "any name is one word that's safe to print" (name: List<u8>) {
  word = quote(system.decode_file_name(name))
  expect not word.char_list().any(char => char.is_unsafe_to_print())

  // `split` can't return a NUL or invalid UTF-8. The scripts in test/ give such names to bash.
  if name.utf8() is some(text) and not name.has(0) { expect shlex.split(word) == [copy text] }
}

test "a printable name is quoted as shlex does" (name: Text) {
  if not name.char_list().any(char => char.is_unsafe_to_print()) {
    expect quote(name) == shlex.quote(name)
  }
}

test "each printable ASCII character is quoted as shlex does" {
  name = "/a{Char(u8(each(32..127)))}"
  expect quote(name) == shlex.quote(name)
}
