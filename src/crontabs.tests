fn job(command_line: Str) -> Entry { :job(commands.split(command_line)) }

test "blank lines and comments are skipped" {
  expect entry_of(each("", " \t", "#", "\t # @daily root a", "#A=1"), each(Format.all)) == :nothing
}

test "a setting may have blanks around its = and quotes around its value" {
  line = each("A_1=b c", " A_1 \t= b c\t", "A_1=\"b c\" ", "A_1 = 'b c'")
  expect entry_of(line, each(Format.all)) == :setting("A_1", "b c")
  expect entry_of(each("A=", "A = ''"), :user) == :setting("A", "")
  expect entry_of("A=$b='c' % # 5 6 7", :user) == :setting("A", "$b='c' % # 5 6 7")
}

test "a setting that isn't understood is never taken for a job" {
  line = each("A=\"b", "A='b\"", "A='b'c'", "A=\"", "=b", "A-B=c", "'PATH' = /a 4 5 /bin/true")
  expect entry_of(line, each(Format.all)) == :unclear
}

test "a job has five times or one @word, and in a system crontab a user" {
  times = each("0 3 * * *", " \tno  such\ttime is checked", "@daily", "@never")
  expect entry_of("{times} root\t A=1 a\\ ", :system) == job("A=1 a\\ ")
  expect entry_of("{times} root A=1", :user) == job("root A=1")
  expect entry_of(times + each(" root", " root ", " root %a"), :system) == :unclear
  expect entry_of(times + each("", " "), :user) == :unclear
}

// What a job is made of. Only a word can be a command, and no user's name has a slash.
table Piece | text: Str    | is_word: Bool {
  name      | "backup"     | true
  builtin   | "true"       | true
  absolute  | "/srv/job"   | true
  relative  | "bin/job"    | true
  to_file   | ">/dev/null" | false
  to_output | "2>&1"       | false
  separator | ";"          | false
  chain     | "&&"         | false
}

test "a system job is followed just if it could have a user, and has a command" (
  first: Piece,
  rest: List<Piece>,
) {
  command_line = rest.map(piece => copy piece.text).join(" ") + each(" #", " # a", " >a%b")
  line = "{each("0 3 * * *", "@daily")} {first.text} {command_line}"
  expect entry_of(line, :user) is :job(_)

  entry = entry_of(line, :system)
  if not first.text.has('/') and rest.any(piece => piece.is_word) {
    expect entry == entry_of("@daily {command_line}", :user)
  } else {
    expect entry == :wrong_kind
  }
}

test "a command line ends at the first % that isn't escaped, even in quotes" {
  expect entry_of(`@daily a\%b '\%' 'c%d' % e`, :user) == job(`a%b '%' 'c`)
  expect entry_of(`@daily a\\%b`, :user) == job(`a\\`)
  expect entry_of(`@daily a\\\%b\c`, :user) == job(`a\\%b\c`)
}

test "a line with a NUL byte is unclear" {
  expect entry_of(each("@daily /a\0b", "A=\0", "\0"), :user) == :unclear
}

test "any line can be read" (line: List<u8>, format: Format) { _ = entry_of(line, format) }
