// Sticky folders, on the way to a path or at its end.
import file_details
import server/scenarios { run_command }
import ../main { whole_report, with_jobs, with_shared_folders }

test "a sticky folder's weaknesses are explained" with scenarios {
  with_jobs(() => {
    file_details.chmod("/etc", 0o1777)
    expect run_command("/etc/backup").exit_code == 0
    file_details.chown("/etc/backup", 8, none)
    expect run_command("/etc/backup").stdout.contains("Untrusted user 8 owns /etc/backup, and so")
    expect run_command("/etc/gone").stdout.contains("Untrusted users can create /etc/gone,")
    expect run_command("/etc").stdout.contains("Anyone can add entries to it.")
  })
}

test "a sticky folder at the end of a path gets advice, and no change" with scenarios {
  with_shared_folders(() => {
    body = """
      WEAK /tmp
        weakness: sticky folder /tmp (mode 1777, owner 0, group 0)
          Anyone can add entries to it. Use a protected folder instead.

      Verdict: 0 safe, 1 weak, 0 unknown.
      """
    expect run_command("/tmp") == whole_report(body, exit_code: 1)

    file_details.make_symlink("/tmp", "/etc/scratch")
    heading = "WEAK /etc/scratch\n  through link /etc/scratch -> /tmp (owner 0)"
    expect run_command("/etc/scratch")
      == whole_report(body.replace("WEAK /tmp", heading), exit_code: 1)
  })
}

test "a sticky folder's advice says who can add to it, unless the path leaves it" with scenarios {
  with_shared_folders(() => {
    body = """
      SAFE /tmp/..
      WEAK /tmp/.
        weakness: sticky folder /tmp (mode 1777, owner 0, group 0)
          Anyone outside group 0 can add entries to it. Use a protected folder instead.

      Verdict: 1 safe, 1 weak, 0 unknown.
      """
    expect run_command("-g 0 -l -", input: "/tmp/..\n/tmp/.\n")
      == whole_report(body, exit_code: 1, groups: "0")
  })
}

test "no change makes a path safe that ends at an open sticky folder" with scenarios {
  with_shared_folders(() => {
    body = """
      WEAK /var/mail/../../tmp
        weakness: folder /var/mail (mode 2775, owner 0, group 8)
          Anyone in group 8 can add, remove or replace its entries.
        weakness: sticky folder /tmp (mode 1777, owner 0, group 0)
          Anyone can add entries to it. Use a protected folder instead.
      WEAK /var/mail
        weakness: folder /var/mail (mode 2775, owner 0, group 8)
          Anyone in group 8 can add, remove or replace its entries.

      Proposed changes, best first. None has been made.
        1. Protects 2 paths, and makes 1 safe by itself (mode 2775 to 2755):
           chmod g-w /var/mail
      With every change made, 1 of 2 paths would be safe.

      Verdict: 0 safe, 2 weak, 0 unknown.
      """
    expect run_command("/var/mail/../../tmp /var/mail") == whole_report(body, exit_code: 1)
  })
}
