// Spells paths for the report. A stranger may have chosen their names, or a link's target.
part proofs/quoting

import system
import ./lines { is_printable }
import ./shell { Reading, Shell, is_inert, read, spells }

const needs_no_quotes =
  ascii_set_where(byte => byte.is_letter() or byte.is_digit() or "+,-./:@_".has(byte))

// Returns one printable shell word that stands for `path`.
pub fn quote(path: Str) -> Text {
  // No name can add a command, or make one act on another file.
  claim spells(result, system.raw_name_bytes(path))

  // Nor can it break a line, or send the terminal a command.
  claim is_printable(result)
  claim every char in result.chars { not char.is_unsafe_to_print() }

  name = system.raw_name_bytes(path)
  if name.utf8() is some(text) and not text.char_list().any(char => char.is_unsafe_to_print()) {
    return quote_printable(text)
  }

  quote_in_octal(name)
}

// It writes what `shlex.quote` does, which has no claim that a proof could use.
fn quote_printable(name: Str) -> Text {
  claim spells(result, name)
  claim every char in result.chars { name.char_list().has(char) or char is '\'' | '\\' }
  claim every byte in result.bytes { name.bytes.has(byte) or byte is '\'' | '\\' }

  if not name.is_empty() and name.bytes.all(byte => needs_no_quotes.has(byte)) {
    proof reads_bare(name, :bash)
    proof reads_bare(name, :plain)
    return name
  }

  var word = "'"
  for char in name.chars {
    invariant read(word, :bash).state == :in_quotes, read(word, :plain).state == :in_quotes
    invariant read(word, :bash).text + _rest == name

    if char is '\'' | '\\' {
      push(edit word, '\'')
      push(edit word, '\\')
      push(edit word, u8(Int(char)))
      push(edit word, '\'')
    } else {
      spec before = word
      word.push_char(char)
      proof reads_in_quotes(before, word[before.size..], :bash)
      proof reads_in_quotes(before, word[before.size..], :plain)
    }
  }

  push(edit word, '\'')
  word
}

// A quote is written in octal too. A shell without $'…' would take \' for the end of the word.
fn quote_in_octal(name: [u8]) -> Text {
  claim spells(result, name)
  claim every byte in result.bytes { byte is ' '..='~' }

  var word = "$'"
  for at, byte in name {
    invariant read(word, :bash) == Reading { state: :in_dollar_quotes, text: name[..at] }
    invariant read(word, :plain).state == :in_quotes

    if byte is ' '..='~' and byte != '\'' and byte != '\\' {
      push(edit word, byte)
    } else {
      push(edit word, '\\')
      push(edit word, '0' + byte / 64)
      push(edit word, '0' + byte / 8 % 8)
      push(edit word, '0' + byte % 8)
    }
  }

  push(edit word, '\'')
  word
}

fn push(edit word: Text, byte: Ascii) {
  claim word == old word + [byte]
  claim read(word, :bash) == read(old word, :bash).next(byte, :bash)
  claim read(word, :plain) == read(old word, :plain).next(byte, :plain)

  word.push(byte)
}
