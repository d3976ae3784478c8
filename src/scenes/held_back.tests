// When a change's command is given, and when it's held back.
import file_details
import io
import server/scenarios { run_command }
import ../main { whole_report, with_debian, with_jobs, with_shared_folders }

const held_back = "    Held back until the way to it is mended and audited again:"

test "a file's command is held back until its loose folder has been closed" with scenarios {
  with_jobs(() => {
    file_details.chmod("/srv/jobs", 0o777)
    file_details.chmod("/srv/jobs/backup", 0o666)
    expect run_command("/srv/jobs/backup").stdout.lines()[9..14] == [
      "  1. Protects 1 path, and makes 0 safe by itself (mode 0777 to 0755):",
      "     chmod go-w /srv/jobs",
      "  2. Protects 1 path, and makes 0 safe by itself (mode 0666 to 0644):",
      "{held_back} /srv/jobs/backup",
      "With every change made, 1 of 1 path would be safe.",
    ]

    file_details.chmod("/srv/jobs", 0o755)
    expect run_command("/srv/jobs/backup").stdout.contains("\n     chmod go-w /srv/jobs/backup\n")
  })
}

test "a command is held back behind a loose folder that the path leaves again" with scenarios {
  with_shared_folders(() => {
    body = """
      WEAK /var/mail/../local
        weakness: folder /var/mail (mode 2775, owner 0, group 8)
          Anyone in group 8 can add, remove or replace its entries.
        weakness: folder /var/local (mode 2775, owner 0, group 50)
          Anyone in group 50 can add, remove or replace its entries.

      Proposed changes, best first. None has been made.
        1. Protects 1 path, and makes 0 safe by itself (mode 2775 to 2755):
           chmod g-w /var/mail
        2. Protects 1 path, and makes 0 safe by itself (mode 2775 to 2755):
      {held_back} /var/local
      With every change made, 1 of 1 path would be safe.

      Verdict: 0 safe, 1 weak, 0 unknown.
      """
    expect run_command("/var/mail/../local") == whole_report(body, exit_code: 1)
  })
}

test "a command is given if another path gets there without meeting a weakness" with scenarios {
  with_shared_folders(() => {
    body = """
      WEAK /var/mail/../local
        weakness: folder /var/mail (mode 2775, owner 0, group 8)
          Anyone in group 8 can add, remove or replace its entries.
        weakness: folder /var/local (mode 2775, owner 0, group 50)
          Anyone in group 50 can add, remove or replace its entries.
      WEAK /var/local
        weakness: folder /var/local (mode 2775, owner 0, group 50)
          Anyone in group 50 can add, remove or replace its entries.

      Proposed changes, best first. None has been made.
        1. Protects 2 paths, and makes 1 safe by itself (mode 2775 to 2755):
           chmod g-w /var/local
        2. Protects 1 path, and makes 0 safe by itself (mode 2775 to 2755):
           chmod g-w /var/mail
      With every change made, 2 of 2 paths would be safe.

      Verdict: 0 safe, 2 weak, 0 unknown.
      """
    expect run_command("/var/mail/../local /var/local") == whole_report(body, exit_code: 1)
  })
}

test "a folder that only a trusted group can write holds nothing back" with scenarios {
  with_shared_folders(() => {
    body = """
      WEAK /var/mail/../local
        weakness: folder /var/local (mode 2775, owner 0, group 50)
          Anyone in group 50 can add, remove or replace its entries.

      Proposed changes, best first. None has been made.
        1. Protects 1 path, and makes 1 safe by itself (mode 2775 to 2755):
           chmod g-w /var/local
      With every change made, 1 of 1 path would be safe.

      Verdict: 0 safe, 1 weak, 0 unknown.
      """
    expect run_command("-g 8 /var/mail/../local") == whole_report(body, exit_code: 1, groups: "8")
  })
}

test "a job's paths are ranked and held back like any other" with scenarios {
  with_debian(() => {
    input = """
      @hourly /var/mail/../local/job && sync
      @daily /var/mail/job; ~/job

      """
    body = """
      SAFE /usr/bin/sync
        from line 1 of -
      WEAK /var/mail/../local/job
        from line 1 of -
        weakness: folder /var/mail (mode 2775, owner 0, group 8)
          Anyone in group 8 can add, remove or replace its entries.
        weakness: folder /var/local (mode 2775, owner 0, group 50)
          Anyone in group 50 can add, remove or replace its entries.
        not inspected: /var/local/job
          It doesn't exist.
      WEAK /var/mail/job
        from line 2 of -
        weakness: folder /var/mail (mode 2775, owner 0, group 8)
          Anyone in group 8 can add, remove or replace its entries.
        not inspected: /var/mail/job
          It doesn't exist.
      UNKNOWN line 2 of -
        not followed: audit the rest of it by hand.

      Proposed changes, best first. None has been made.
        1. Protects 2 paths, and makes 0 safe by itself (mode 2775 to 2755):
           chmod g-w /var/mail
        2. Protects 1 path, and makes 0 safe by itself (mode 2775 to 2755):
          Held back until the way to it is mended and audited again: /var/local
      With every change made, 1 of 4 paths would be safe.

      Verdict: 1 safe, 2 weak, 1 unknown.
      """
    expect run_command("-C - /usr/bin/sync", input: input) == whole_report(body, exit_code: 1)
  })
}

test "a command is held back behind a loose folder that a link leads into" with scenarios {
  with_shared_folders(() => {
    io.make_folders("/var/spool")
    file_details.make_symlink("../mail", "/var/spool/mail")
    body = """
      WEAK /var/spool/mail/../local
        through folder / (mode 0755, owner 0, group 0)
        through folder /var (mode 0755, owner 0, group 0)
        through folder /var/spool (mode 0755, owner 0, group 0)
        through link /var/spool/mail -> ../mail (owner 0)
        through folder /var/spool (mode 0755, owner 0, group 0)
        through folder /var (mode 0755, owner 0, group 0)
        through folder /var/mail (mode 2775, owner 0, group 8)
        through folder /var (mode 0755, owner 0, group 0)
        to folder /var/local (mode 2775, owner 0, group 50)
        weakness: folder /var/mail (mode 2775, owner 0, group 8)
          Anyone in group 8 can add, remove or replace its entries.
        weakness: folder /var/local (mode 2775, owner 0, group 50)
          Anyone in group 50 can add, remove or replace its entries.

      Proposed changes, best first. None has been made.
        1. Protects 1 path, and makes 0 safe by itself (mode 2775 to 2755):
           chmod g-w /var/mail
        2. Protects 1 path, and makes 0 safe by itself (mode 2775 to 2755):
      {held_back} /var/local
      With every change made, 1 of 1 path would be safe.

      Verdict: 0 safe, 1 weak, 0 unknown.
      """
    expect run_command("-v /var/spool/mail/../local") == whole_report(body, exit_code: 1)
  })
}
