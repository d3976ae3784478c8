expect make_printable(`@daily a  'b c' "é" d\ e\%f %g # h `)
  == `@daily a  'b c' "é" d\ e\%f %g # h `

expect make_printable(" \t @daily\t\ta\t") == "@daily  a "
expect make_printable("a\r\u{1b}[2K\0\u{7f}\u{85}\u{2028}\u{202e}b") == "a��[2K�����b"
expect make_printable(concat(["é ", [0xe9], " ", [0x9b], "z"])) == "é � �z"

test "any line is safe to print, and isn't indented" (line: List<u8>) {
  shown = make_printable(line)
  expect not shown.starts_with(" ")
  expect not shown.char_list().any(char => char.is_unsafe_to_print())
}
