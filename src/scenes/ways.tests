// The folders and links on the way to a path.
import file_details
import io
import server/scenarios { run_command }
import ../main { caveat, whole_report, with_jobs }

test "a loose folder behind a link is explained" with scenarios {
  with_jobs(() => {
    file_details.chmod("/srv", 0o777)
    body = """
      WEAK /etc/backup
        through link /etc/backup -> ../srv/jobs/backup (owner 0)
        weakness: folder /srv (mode 0777, owner 0, group 0)
          Anyone can add, remove or replace its entries.
      SAFE /etc/motd
      UNKNOWN /etc/gone
        not inspected: /etc/gone
          It doesn't exist.

      Proposed changes, best first. None has been made.
        1. Protects 1 path, and makes 1 safe by itself (mode 0777 to 0755):
           chmod go-w /srv
      With every change made, 2 of 3 paths would be safe.

      Verdict: 1 safe, 1 weak, 1 unknown.
      """
    expect run_command("/etc/backup /etc/motd /etc/gone") == whole_report(body, exit_code: 1)
  })
}

test "a planted link stays weak once its folder is closed" with scenarios {
  with_jobs(() => {
    io.make_folders("/srv/open")
    file_details.chmod("/srv/open", 0o777)
    scenarios.write_file("/bin/true", "")
    file_details.make_symlink("/bin/true", "/srv/open/backup")
    file_details.chown("/srv/open/backup", 1001, none)
    before = """
      WEAK /srv/open/backup
        through link /srv/open/backup -> /bin/true (owner 1001)
        weakness: folder /srv/open (mode 0777, owner 0, group 0)
          Anyone can add, remove or replace its entries.
        weakness: link /srv/open/backup -> /bin/true (owner 1001)
          Untrusted user 1001 owns it, and may have chosen where it leads. Check its target, and give it a trusted owner.

      Proposed changes, best first. None has been made.
        1. Protects 1 path, and makes 0 safe by itself (mode 0777 to 0755):
           chmod go-w /srv/open
      With every change made, 0 of 1 path would be safe.

      Verdict: 0 safe, 1 weak, 0 unknown.
      """
    expect run_command("/srv/open/backup") == whole_report(before, exit_code: 1)

    file_details.chmod("/srv/open", 0o755)
    after = """
      WEAK /srv/open/backup
        through link /srv/open/backup -> /bin/true (owner 1001)
        weakness: link /srv/open/backup -> /bin/true (owner 1001)
          Untrusted user 1001 owns it, and may have chosen where it leads. Check its target, and give it a trusted owner.

      Verdict: 0 safe, 1 weak, 0 unknown.
      """
    expect run_command("/srv/open/backup") == whole_report(after, exit_code: 1)
    expect run_command("-u 1001 /srv/open/backup").exit_code == 0
  })
}

test "a path with an uninspected step is unknown" with scenarios {
  with_jobs(() => {
    file_details.chmod("/srv", 0o600)
    result = run_command("/etc/motd /etc/backup")
    expect result.exit_code == 3
    expect result.stdout.contains(
      "not inspected: /srv/jobs\n    It couldn't be examined: access is"
    )
    expect result.stdout.ends_with("Verdict: 1 safe, 0 weak, 1 unknown.\n{caveat}")
  })
}
