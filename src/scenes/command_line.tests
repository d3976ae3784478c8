// Options, lists of paths, and errors.
import file_details
import server/scenarios { CommandResult, run_command, start_command }
import ../main { whole_report, with_jobs, with_shared_folders }

test "a well-protected path is safe, and the verdict says what it rests on" with scenarios {
  with_jobs(() => {
    body = """
      SAFE /srv/jobs/backup

      Verdict: 1 safe, 0 weak, 0 unknown.
      """
    expect run_command("-u 7 -u 5 -u 0 -g 70 /srv/jobs/backup /srv/jobs/backup")
      == whole_report(body, users: "0, 5, 7", groups: "70")
  })
}

test "trusting an owner and a group makes their folder safe" with scenarios {
  with_jobs(() => {
    file_details.chown("/srv/jobs", 7, 70)
    file_details.chmod("/srv/jobs", 0o775)
    expect run_command("-g 70 /etc/backup").stdout.contains("Untrusted user 7 owns it")
    expect run_command("-u 7 /etc/backup").stdout.contains("Anyone in group 70 can add")
    expect run_command(each("-u 7", "-g 70", "-u 70 -g 7") + " /etc/backup").exit_code == 1
    expect run_command("-u 7 -g 70 /etc/backup").exit_code == 0
  })
}

test "--verbose lists the whole route" with scenarios {
  with_jobs(() => {
    expect run_command("-v /etc/motd").stdout.lines()[2..6] == [
      "SAFE /etc/motd",
      "  through folder / (mode 0755, owner 0, group 0)",
      "  through folder /etc (mode 0755, owner 0, group 0)",
      "  to file /etc/motd (mode 0644, owner 0, group 0)",
    ]
  })
}

test "paths can come from lists" with scenarios {
  with_jobs(() => {
    scenarios.write_file("list", "/etc/backup\n\n/etc/motd\n")
    expect run_command("/etc/motd -l list -l -", input: "/srv/jobs/rotate")
      == run_command("/etc/motd /etc/backup /srv/jobs/rotate")
  })
}

test "a list's lines are taken exactly" with scenarios {
  with_jobs(() => {
    scenarios.write_file("list", concat(["/etc/motd \n/etc/motd\r\n/etc/", [u8(0xff)], "\n"]))
    expect run_command("-l list").stdout.lines().filter(line => line.starts_with("UNKNOWN"))
      == ["UNKNOWN '/etc/motd '", `UNKNOWN $'/etc/motd\015'`, `UNKNOWN $'/etc/\377'`]
  })
}

test "a list that's missing, empty or binary audits nothing" with scenarios {
  with_jobs(() => {
    for (arguments, input, message) in [
      ("/etc -l gone", "", "\"gone\": no such file or folder"),
      ("-l -", "\n", "no paths were given (see --help)"),
      ("-l -", "/etc\0/srv\0", "\"-\" has a NUL byte, so it isn't a list of paths"),
    ] {
      expect run_command(arguments, input: input)
        == CommandResult { exit_code: 2, stderr: "who-could-swap: {message}\n" }
    }
  })
}

test "a bad command line audits nothing" with scenarios {
  with_jobs(() => {
    result = run_command(each("", "''", "-u root /etc", "-u -1 /etc", "-g 4294967295 /etc"))
    expect (result.exit_code, result.stdout) == (2, "")
  })
}

test "a report that's lost doesn't pass for a safe one" with scenarios {
  with_jobs(() => {
    process = start_command("/etc/motd")
    process.close_output()
    expect process.wait_for_exit(1m) == 2
  })
}

test "trusted numbers can be repeated, in either spelling" with scenarios {
  with_shared_folders(() => {
    body = """
      SAFE /var/mail
      SAFE /var/local

      Verdict: 2 safe, 0 weak, 0 unknown.
      """
    expect run_command(
      "-u 7 --trust-user 5 -u 7 -g 50 --trust-group 8 /var/mail /var/local /var/mail"
    ) == whole_report(body, users: "0, 5, 7", groups: "8, 50")
  })
}

test "a list's odd names are quoted in the report" with scenarios {
  with_shared_folders(() => {
    input = """
      /etc/it's gone

      /etc/passwd\r
      /tmp/no-such-folder/job

      """
    body = """
      UNKNOWN '/etc/it'\\''s gone'
        not inspected: '/etc/it'\\''s gone'
          It doesn't exist.
      UNKNOWN $'/etc/passwd\\015'
        not inspected: $'/etc/passwd\\015'
          It doesn't exist.
      WEAK /tmp/no-such-folder/job
        weakness: sticky folder /tmp (mode 1777, owner 0, group 0)
          Untrusted users can create /tmp/no-such-folder, which is missing. Use a protected folder instead.
        not inspected: /tmp/no-such-folder
          It doesn't exist.

      Verdict: 0 safe, 1 weak, 2 unknown.
      """
    expect run_command("--list -", input: input) == whole_report(body, exit_code: 1)
  })
}
