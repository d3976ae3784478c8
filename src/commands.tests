// Shows each command's words between commas, with `;` between commands and `…` where it stopped.
fn show(line: Str) -> Text {
  script = split(line)
  shown = script.commands
    .filter(command => not command.words.is_empty())
    .map(command => command.words.map(word => copy word.text).join(","))
    .join(";")
  if script.is_whole { shown } else { "{shown}…" }
}

test "quotes and backslashes are removed as sh removes them" {
  expect show(" a\tb  'c d'\"e;f\"g\\ h '' ") == "a,b,c de;fg h,"
  expect show(`a '\' "\a\\\"\$" \' "'" '"' b\`) == `a,\,\a\"$,',',",b\`
  expect show("a \"\\`\" '`' \\`") == "a,`,`,`"
  expect split(concat(["\"", [u8(0xc3)], "\"", [u8(0xa9)]])).commands[0].words[0].text == "é"
}

test "a comment only begins where a word could" {
  expect show("a#b '#' \\# c;#d; $e '") == "a#b,#,#,c"
}

test "every separator ends a command" {
  expect show("a;b&c&&d|e||f;(g);\{ h; };\{(i)}") == "a;b;c;d;e;f;g;h;i"
}

test "a brace is a word, unless it stands alone at the start of a command" {
  expect show(`a { } b; {c; '{' d; e=1 } f; >g { h`) == `a,{,},b;{c;{,d;},f;{,h`
}

test "only a command after nothing but && is chained" {
  line = "a && b " + each(";", "&", "|", "||", "&& (", "&& \{") + " c && d"
  chained = split(line).commands.filter(command => command.is_chained)
  expect chained.flat_map(command => command.words.map(word => copy word.text)) == ["a", "b"]
}

test "redirections are skipped, wherever they are" {
  expect show(">a 2>&1 b <c d>>e 3<> f g >|h <&- <<i j") == "b,d,g,j"
  expect show("a 2 >b '2'>c x2>d 12>e") == "a,2,2,x2,12"
  expect show("a &>b c") == "a;c"
  expect show("a >" + each("", " ; b", "#b", "(b)", " >b", "$b")) == "a…"
}

test "leading settings are skipped, unless they set PATH" {
  expect show("A=1 >log _b2='x y' c D=1 PATH=/e") == "c,D=1,PATH=/e"
  expect show("'A'=1; A\\=1; 1A=1; =1; a/b=1; MYPATH=1") == "A=1;A=1;1A=1;=1;a/b=1"
  expect show("a; " + each("PATH=/b c", "A=1 >log PATH= c", "PATH=/b; c")) == "a…"
}

test "reading stops at an expansion or an unclosed quote, and keeps the words before it" {
  word =
    each("$c", "x$1", "$\{c}", "$(c)", "`c`", "$$", "$?", "$[1]", "$'c'", "$\"c\"", "'c", "\"c")
  expect show("a; b {word} d; e") == "a;b…"
  expect show("a \"" + each("$b", "`b`", "\\\\$b", "'$b'") + "\"") == "a…"
  expect show("A=$b c") == "…"
}

test "a dollar sign that sh wouldn't expand is kept" {
  expect show(`a '$b' \$c d$ "e$" $/ "$'" $`) == "a,$b,$c,d$,e$,$/,$',$"
}

test "a word is a pattern if sh would expand a wildcard or ~ in it" {
  expect split(each("*", "a?", "/[ab]", "'a'*", "~", "~a/b")).commands[0].words[0].is_pattern
  literal = each("'*'", "a\\?", "[", "a]b[", "\\[a]", "\"[a]\"", "a~", "/~", "\\~", "''~")
  expect not split(literal).commands[0].words[0].is_pattern
}

test "any bytes can be read" (line: List<u8>) { expect split(line).commands.size > 0 }
