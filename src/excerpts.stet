// Shows the lines of crontabs as their authors wrote them, so far as that's safe.
import printf
import ./commands { blanks }
import ./jobs { Jobs, Line }
import ./lines { is_printable }

// The lines of each crontab that was read, as they were when they were audited.
pub type Excerpts { by_crontab: Map<Text, List<List<u8>>> }

pub spec fn Excerpts.text_of(self, from: Line) -> [u8]? {
  texts = try @by_crontab.get(from.crontab)
  text = try texts.get(from.number - 1)
  text[..]
}

pub fn Excerpts.of(jobs: Jobs) -> Excerpts {
  claim every from: Line { result.text_of(from) == jobs.text_of(from) }

  var by_crontab = Map<Text, List<List<u8>>>()
  for crontab, contents in jobs.contents {
    invariant every from: Line {
      Excerpts { by_crontab }.text_of(from)
        == if _rest.has(from.crontab) { none } else { jobs.text_of(from) }
    }

    if contents.value is some(text) {
      by_crontab[crontab] = text.split('\n').list().map(line => copy line)
    }
  }

  Excerpts { by_crontab }
}

const mark = "    | "

// The whole line of the report.
pub fn Excerpts.show(self, from: Line) -> Text {
  claim @text_of(from) is some(line) and result == "    | " + make_printable(line)
  claim is_printable(result)

  // No caller gets a crontab's words without a mark in front.
  claim result.starts_with("    | ")

  texts = @by_crontab.get(from.crontab) else panic("only a crontab that was read has lines")
  "{mark}{make_printable(texts[from.number - 1])}"
}

// Leading blanks are left out, as cron ignores them too.
fn make_printable(line: [u8]) -> Text {
  // No crontab can break a line, or send the terminal a command.
  claim is_printable(result), not result.starts_with(" ")
  claim every char in result.chars { not char.is_unsafe_to_print() }

  spaced = line[line.skip(0, blanks)..].map(byte => if byte == '\t' { u8(' ') } else { byte })
  printf.replace_control_chars(spaced.utf8_lossy())
}
