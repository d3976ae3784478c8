// Which crontabs are read, and how each kind is.
import file_details
import io
import sim
import server/scenarios { CommandResult, run_command }
import ../main { outline, whole_report, with_debian, with_devices, with_jobs }

test "a crontab that's weak or missing is audited, and isn't read" with scenarios {
  with_devices(() => {
    body = """
      WEAK /dev/zero
        weakness: device /dev/zero (mode 0666, owner 0, group 0)
          Anyone can write to it. Use a protected file instead.
      UNKNOWN /etc/no-such-crontab
        not inspected: /etc/no-such-crontab
          It doesn't exist.
      UNKNOWN jobs in /dev/zero
        not read: it must be a safe, readable, ordinary file.
      UNKNOWN jobs in /etc/no-such-crontab
        not read: it must be a safe, readable, ordinary file.

      Verdict: 0 safe, 1 weak, 3 unknown.
      """
    expect run_command("-c /dev/zero -c /etc/no-such-crontab") == whole_report(body, exit_code: 1)
  })
}

test "only a safe, readable, ordinary file is read as a crontab" with scenarios {
  with_jobs(() => {
    expect run_command("-c /etc/backup").exit_code == 0
    expect outline(run_command("-c /dev/null")) == ["SAFE /dev/null", "UNKNOWN jobs in /dev/null"]

    file_details.chmod("/srv/jobs/backup", 0o666)
    result = run_command("-C /etc/backup")
    expect outline(result) == ["WEAK /etc/backup", "UNKNOWN jobs in /etc/backup"]
    expect result.stdout.contains("With every change made, 1 of 2 paths would be safe.")

    file_details.chmod("/srv/jobs/backup", 0o000)
    expect outline(run_command("-C /etc/backup"))
      == ["SAFE /etc/backup", "UNKNOWN jobs in /etc/backup"]
    expect run_command("-C /etc/backup").exit_code == 3
  })
}

test "a folder of crontabs means itself, and then each entry" with scenarios {
  with_jobs(() => {
    scenarios.write_file("/srv/jobs/.hidden", "\n \t# Nothing yet\n0 3 * *")
    scenarios.write_file("/srv/jobs/Old/job", "")
    folder = each("/srv/jobs", "/srv/jobs/")
    expect outline(run_command("-c {folder}")) == [
      "SAFE {folder}",
      "SAFE /srv/jobs/.hidden",
      "SAFE /srv/jobs/Old",
      "SAFE /srv/jobs/backup",
      "SAFE /srv/jobs/rotate",
      "UNKNOWN line 3 of /srv/jobs/.hidden",
      "UNKNOWN jobs in /srv/jobs/Old",
    ]

    file_details.chmod("/srv/jobs", 0o311)
    expect outline(run_command("-c {folder}")) == ["SAFE {folder}", "UNKNOWN jobs in {folder}"]
  })
}

test "crontabs follow arguments and lists, -c before -C, and each counts once" with scenarios {
  with_jobs(() => {
    arguments = "-C /gone -c /lost -c /etc/motd -c /lost -C /lost -l - /etc/motd"
    expect outline(run_command(arguments, input: "/srv")) == [
      "SAFE /etc/motd",
      "SAFE /srv",
      "UNKNOWN /lost",
      "UNKNOWN /gone",
      "UNKNOWN jobs in /lost",
      "UNKNOWN jobs in /gone",
    ]
  })
}

test "standard input is read as a crontab, but in only one way" with scenarios {
  with_jobs(() => {
    expect outline(run_command("-c - -c -", input: "0 3 * *\n")) == ["UNKNOWN line 1 of -"]

    readers = each("-c - -C -", "-l - -c -", "-C - -l -")
    result = run_command(readers + each("", " /etc"), input: each("/srv\n", "@daily root sync\n"))
    expect (result.exit_code, result.stdout) == (2, "")
    expect result.stderr.contains("only one of -l, -c and -C can read standard input")
  })
}

test "a crontab that leads to no path doesn't pass for a safe one" with scenarios {
  with_jobs(() => {
    expect run_command("-C -", input: each("", "# Nothing yet\n")) == CommandResult {
      exit_code: 2,
      stderr: "who-could-swap: no paths were given (see --help)\n",
    }
  })
}

test "a crontab that's edited during the audit is reported in just one version" with scenarios {
  with_jobs(() => {
    arguments = "-c /tab -C /tab" + each("", " -s")
    edited = "@daily /c /d\n0 4 * *\n"
    scenarios.write_file("/tab", edited)
    after = run_command(arguments)
    scenarios.write_file("/tab", "0 3 * *\n@daily /a /b\n")
    before = run_command(arguments)

    operation = each(1..=60)
    (result, change) = sim.pause_at_file_operation(
      operation,
      1m,
      () => run_command(arguments),
      _ => io.open_to_write("/tab").write_at(0, edited),
    )

    if operation == 60 { expect change is none }  // So no operation was left out.
    expect result == before or result == after
  })
}

test "-c gives up a job whose user has a slash, or that has no command" with scenarios {
  with_debian(() => {
    input = """
      0 3 * * * /var/mail/job >/dev/null 2>&1
      @daily /var/mail/job du
      @hourly backup >/tmp/log # nightly
      @daily root true
      @daily root >/tmp/log; sync

      """
    body = """
      SAFE /usr/bin/sync
        from line 5 of -
      UNKNOWN line 1 of -
        not followed: audit the rest of it by hand.
      UNKNOWN line 2 of -
        not followed: audit the rest of it by hand.
      UNKNOWN line 3 of -
        not followed: audit the rest of it by hand.

      Verdict: 1 safe, 0 weak, 3 unknown.
      """
    expect run_command("-c -", input: input) == whole_report(body, exit_code: 3)
  })
}

test "-C follows a job that has no command" with scenarios {
  with_debian(() => {
    input = """
      @daily >/tmp/log
      @daily /usr/bin/du >/dev/null 2>&1

      """
    body = """
      SAFE /usr/bin/du
        from line 2 of -

      Verdict: 1 safe, 0 weak, 0 unknown.
      """
    expect run_command("-C -", input: input) == whole_report(body)
  })
}
