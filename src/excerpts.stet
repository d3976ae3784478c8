// Shows the lines of crontabs as their authors wrote them, so far as that's safe.
import printf
import ./commands { blanks }
import ./jobs { Jobs, Line }

// The lines of each crontab that was read, as they were when they were audited.
pub type Excerpts { by_crontab: Map<Text, List<List<u8>>> }

pub fn Excerpts.of(jobs: Jobs) -> Excerpts {
  var by_crontab = Map<Text, List<List<u8>>>()
  for crontab, contents in jobs.contents {
    if contents.value is some(text) {
      by_crontab[crontab] = text.split('\n').list().map(line => copy line)
    }
  }

  Excerpts { by_crontab }
}

pub fn Excerpts.show(self, from: Line) -> Text {
  lines = @by_crontab.get(from.crontab) else panic("only a crontab that was read has lines")
  make_printable(lines[from.number - 1])
}

// Leading blanks are left out, since a deeper indent is what marks a proposed command.
fn make_printable(line: [u8]) -> Text {
  spaced = line[line.skip(0, blanks)..].map(byte => if byte == '\t' { u8(' ') } else { byte })
  printf.replace_control_chars(spaced.utf8_lossy())
}
