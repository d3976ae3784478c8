// How a shell reads a word, and what a chmod command does. Only claims use this, and it shares no
// code with the quoting that it checks. It knows just the syntax that's inert, and counts all the
// rest as active.

// A `plain` shell is one that doesn't know $'…', and takes the dollar sign as it is.
pub type Shell = bash | plain

pub spec type State =
  | bare
  | after_backslash
  | after_dollar
  | in_quotes
  | in_dollar_quotes
  | in_octal(digits: Int, value: Int)
  | active  // The word may have ended, been expanded or begun another command.

pub spec data Reading { state: State, text: [u8] }

pub spec fn is_inert(byte: u8) -> Bool {
  byte is 'a'..='z' | 'A'..='Z' | '0'..='9' | '+' | ',' | '-' | '.' | '/' | ':' | '@' | '_'
}

pub spec fn Reading.next(self, byte: u8, shell: Shell) -> Reading {
  (state, added): (State, [u8]) = match @state {
    :bare if byte == '\'' => (:in_quotes, [])
    :bare if byte == '\\' => (:after_backslash, [])
    :bare if byte == '$' => (:after_dollar, [])
    :bare if is_inert(byte) => (:bare, [byte])
    :after_backslash if byte is '\'' | '\\' => (:bare, [byte])
    :after_dollar if byte == '\'' => if shell == :bash {
      (:in_dollar_quotes, [])
    } else {
      (:in_quotes, ['$'])
    }
    :in_quotes | :in_dollar_quotes if byte == '\'' => (:bare, [])
    :in_dollar_quotes if byte == '\\' => (:in_octal(0, 0), [])
    :in_quotes | :in_dollar_quotes => (@state, [byte])
    :in_octal(digits, value) if byte is '0'..='7' => {
      number = 8 * value + (byte - '0')
      if digits < 2 {
        (:in_octal(digits + 1, number), [])
      } else {
        (:in_dollar_quotes, [u8(number.floor_mod(256))])
      }
    }
    else => (:active, [])
  }

  Reading { state, text: @text + added }
}

pub spec fn read(word: [u8], shell: Shell) -> Reading {
  last = word.last() else return Reading { state: :bare, text: [] }
  read(word[..word.size - 1], shell).next(last, shell)
}

// Whether every shell takes `word` as one argument and does nothing else, and bash reads `name`.
// Bash would stop at a NUL, but no file's name has one.
pub spec fn spells(word: [u8], name: [u8]) -> Bool {
  word.size > 0
    and read(word, :plain).state == :bare
    and read(word, :bash) == Reading { state: :bare, text: name }
}

// Whether all that `command` does is to take these `bits` from the mode of the file `name`.
pub spec fn takes_bits(command: [u8], bits: Int, name: [u8]) -> Bool {
  start: [u8] = match bits {
    0o020 => "chmod g-w "
    0o002 => "chmod o-w "
    0o022 => "chmod go-w "
    else => return false
  }

  command.starts_with(start) and spells(command[start.size..], name)
}
