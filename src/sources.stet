// Reads the crontabs that were named, and the folders of them, and has each line followed.
import ./audit { Audited }
import ./auditor { Auditor }
import ./contexts { Context }
import ./coverage { accounts_for, accounts_for_line }
import ./crontabs { Format }
import ./disk
import ./folders { entries_of }
import ./following { follow_line }
import ./jobs { Jobs, Line }

// The path `-` is standard input.
pub data Source { path: Text, format: Format }

const default_search_path = "/usr/bin:/bin"

// A stranger could choose what any other file holds, or make the read last forever.
fn contents_of(crontab: Audited) -> List<u8>? {
  claim before disk.read(path) {
    path == crontab.path
      and crontab.finding.verdict == :safe
      and crontab.trail.end is :reached(target)
      and target.kind is :file
  }

  if crontab.finding.verdict == :safe and crontab.is_file() {
    disk.read(crontab.path)
  } else {
    none
  }
}

fn follow_crontab(
  crontab: Str,
  contents: [u8]?,
  format: Format,
  edit jobs: Jobs,
  edit auditor: Auditor,
) {
  claim jobs.includes(old jobs), auditor.trust == old auditor.trust
  claim accounts_for(jobs, crontab, contents, format)

  text = contents else {
    jobs.omit(:unread(crontab))
    return
  }

  var search_path: Text? = default_search_path
  lines = text.split('\n').list()
  for at, line in lines {
    invariant every earlier in 0..at {
      accounts_for_line(jobs, Line { crontab, number: earlier + 1 }, lines[earlier], format)
    }

    from = Line { crontab, number: at + 1 }
    entry = crontabs.entry_of(line, format)
    match entry {
      :setting("PATH", value) => search_path = value
      :unclear => if crontabs.may_set_path(line) { search_path = none }
      // A job of the wrong kind is still a job, so PATH stays known even if the line mentions it.
      :wrong_kind | :job(_) | :setting(_, _) | :nothing => {}
    }

    follow_line(entry, Context { from, search_path }, edit jobs, edit auditor)
  }
}

fn follow_file(path: Str, format: Format, edit jobs: Jobs, edit auditor: Auditor) {
  claim jobs.includes(old jobs), auditor.trust == old auditor.trust
  claim jobs.paths.has(path)

  // What's kept is what was followed, and what the file held when it was first met.
  claim jobs.contents.get(path) is some(kept) and accounts_for(jobs, path, kept.value, format)
  claim if not (old jobs).contents.has(path) {
    last contents_of(file) returned held
      and file.path == path
      and jobs.contents.get(path) is some(kept)
      and kept.value == held
  }

  jobs.record_source(path)
  crontab = auditor.audit(path)
  contents = jobs.read_once(path, () => contents_of(crontab))
  follow_crontab(path, contents.value, format, edit jobs, edit auditor)
}

fn follow_folder(
  folder: Str,
  files: [Text],
  format: Format,
  edit jobs: Jobs,
  edit auditor: Auditor,
) {
  claim jobs.includes(old jobs), auditor.trust == old auditor.trust
  claim jobs.paths.has(folder)
  claim every file in files {
    any follow_file(path, read_as, _, _) returned _ { path == file and read_as == format }
  }

  jobs.record_source(folder)
  for file in files { follow_file(file, format, edit jobs, edit auditor) }
}

fn follow_source(source: Source, edit jobs: Jobs, edit auditor: Auditor) {
  claim jobs.includes(old jobs), auditor.trust == old auditor.trust
  claim source.path == "-" or jobs.paths.has(source.path)
  claim if source.path == "-" {
    jobs.contents.get("-") is some(kept)
      and accounts_for(jobs, "-", kept.value, source.format)
      and ((old jobs).contents.has("-")
        or (last disk.read_input returned held and kept.value == held))
  } else {
    follow_file(source.path, source.format, _, _) returned _
      or any entries_of(given) returned listed {
        given.path == source.path
          and listed is some(files)
          and follow_folder(source.path, files, source.format, _, _) returned _
      }
  }

  if source.path == "-" {
    contents = jobs.read_once("-", () => disk.read_input())
    follow_crontab("-", contents.value, source.format, edit jobs, edit auditor)
  } else if entries_of(auditor.audit(source.path)) is some(entries) {
    follow_folder(source.path, entries, source.format, edit jobs, edit auditor)
  } else {
    follow_file(source.path, source.format, edit jobs, edit auditor)
  }
}

pub fn follow(sources: [Source], edit auditor: Auditor) -> Jobs {
  claim auditor.trust == old auditor.trust
  claim every source in sources { source.path == "-" or result.paths.has(source.path) }
  claim every source in sources {
    any follow_source(followed, _, _) returned _ { followed == source }
  }

  var jobs = Jobs.new()
  for source in sources { follow_source(source, edit jobs, edit auditor) }
  jobs
}
