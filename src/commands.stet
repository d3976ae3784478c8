// Splits a job's command line into commands and words, as sh does. It expands nothing.
import system

// `text` has no quotes left in it. A pattern has a wildcard or `~` that sh would expand.
pub data Word { text: Text, is_pattern: Bool = false }

// It has no redirections or leading settings, and so may have no words.
pub data Command {
  words: List<Word> = [],
  is_chained: Bool = true,  // Every separator before it is `&&`.
}

// Unless it's whole, its last command stops short of a word that can't be understood.
pub data Script { commands: List<Command>, is_whole: Bool }

type Separator = chain | other  // `chain` is `&&`.

type Unclear {}

pub const blanks = ascii_set(" \t")

const ends_word = ascii_set(" \t;&|()<>")
const name_bytes = ascii_set_where(byte => byte.is_letter() or byte.is_digit() or byte == '_')

// Whether sh accepts this as the name of a variable.
pub fn is_name(text: [u8]) -> Bool {
  text.first() is some(first) and not first.is_digit() and text.all(byte => name_bytes.has(byte))
}

type Reader { line: [u8], at: Size = 0 }

fn Reader.peek(self) -> u8? { @line.get(@at) }

fn Reader.next(edit self) -> u8? {
  byte = try @peek()
  @at += 1
  byte
}

fn Reader.eat(edit self, wanted: [u8]) -> Bool {
  if not @line[@at..].starts_with(wanted) { return false }
  @at += wanted.size
  true
}

// Skips blanks. Returns false at a comment or the end of the line.
fn Reader.has_more(edit self) -> Bool {
  @at = @line.skip(@at, blanks)
  @peek() is some(byte) and byte != '#'
}

// Whether the byte that was just read begins an expansion. A `$` before anything else is literal.
fn Reader.expands(self, byte: u8) -> Bool {
  byte == '`'
    or (byte == '$' and @peek() is some(next) and (name_bytes.has(next) or "\{([@*#?-$!".has(next)))
}

fn Reader.read_single_quoted(edit self, edit text: List<u8>) {
  loop {
    byte = @next() else fail Unclear {}
    if byte == '\'' { return }
    text.push(byte)
  }
}

fn Reader.read_double_quoted(edit self, edit text: List<u8>) {
  loop {
    byte = @next() else fail Unclear {}
    if byte == '"' { return }
    if @expands(byte) { fail Unclear {} }

    if byte == '\\' and @peek() is some(escaped) and escaped is '$' | '`' | '"' | '\\' {
      text.push(escaped)
      @at += 1
    } else {
      text.push(byte)
    }
  }
}

fn Reader.read_word(edit self) -> Word {
  var text = List<u8>(), is_pattern = @peek() == '~', has_bracket = false
  while @peek() is some(byte) and not ends_word.has(byte) {
    @at += 1
    match byte {
      '\'' => @read_single_quoted(edit text)
      '"' => @read_double_quoted(edit text)
      '\\' => text.push(@next() else '\\')
      '$' if @peek() is some('\'' | '"') => fail Unclear {}  // Shells differ on these.
      _ if @expands(byte) => fail Unclear {}
      else => {
        if byte == '[' { has_bracket = true }
        if byte is '*' | '?' or (byte == ']' and has_bracket) { is_pattern = true }
        text.push(byte)
      }
    }
  }

  Word { text: system.decode_file_name(text), is_pattern }
}

const redirections: [Str] = [">>", ">&", ">|", ">", "<<-", "<<", "<&", "<>", "<"]

// Skips a redirection and its word, if one comes next.
fn Reader.skip_redirection(edit self) -> Bool {
  if @line[@at..] is ['0'..='9', '<' | '>', ..] { @at += 1 }
  if not redirections.any(operator => @eat(operator)) { return false }

  if not @has_more() or ends_word.has(@line[@at]) { fail Unclear {} }
  _ = @read_word()
  true
}

// A brace is only a separator if it stands alone, where a command could begin.
fn Reader.skip_brace(edit self) -> Bool {
  if @peek() is not some('{' | '}') { return false }
  if @line.get(@at + 1) is some(next) and not ends_word.has(next) { return false }
  @at += 1
  true
}

// Reads the words of one command, and the separator after it. Returns none at the end of the line.
fn Reader.read_command(edit self, edit words: List<Word>) -> Separator? {
  if @has_more() and @skip_brace() { return :other }

  while @has_more() {
    if @eat("&&") { return :chain }
    if @peek() is some(';' | '&' | '|' | '(' | ')') {
      if not @eat("||") { @at += 1 }
      return :other
    }

    if @skip_redirection() { continue }

    start = @at
    word = @read_word()
    (name, value) = @line[start..@at].cut('=')
    is_setting = words.is_empty() and value is not none and is_name(name)
    if not is_setting { words.push(word) } else if name == "PATH" { fail Unclear {} }
  }

  none
}

pub fn split(line: [u8]) -> Script {
  var reader = Reader { line }, commands = List<Command>(), is_chained = true
  loop {
    var words = List<Word>()
    separator = reader.read_command(edit words) catch _ {
      commands.push(Command { words, is_chained })
      return Script { commands, is_whole: false }
    }

    commands.push(Command { words, is_chained })
    if separator is none { return Script { commands, is_whole: true } }
    if separator != :chain { is_chained = false }
  }
}
