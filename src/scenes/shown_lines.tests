// The lines of crontabs that -s shows.
import file_details
import server/scenarios { CommandResult, run_command }
import ../main { add_devices, whole_report, with_debian }

// The report's line after the first that begins with `start`, or that many lines after it.
fn line_under(result: CommandResult, start: Str, distance: Size = 1) -> Text {
  lines = result.stdout.lines()
  at = lines.find_where(line => line.starts_with(start)) else panic("the report has no such line")
  lines[at + distance]
}

test "-s shows the line under a weak path, but not under a safe one" with scenarios {
  with_debian(() => {
    input = """
      # Nightly
      0 3 * * * root sync && /var/mail/job --all

      """
    body = """
      SAFE /usr/bin/sync
        from line 2 of -
      WEAK /var/mail/job
        from line 2 of -
          | 0 3 * * * root sync && /var/mail/job --all
        weakness: folder /var/mail (mode 2775, owner 0, group 8)
          Anyone in group 8 can add, remove or replace its entries.
        not inspected: /var/mail/job
          It doesn't exist.

      Proposed changes, best first. None has been made.
        1. Protects 1 path, and makes 0 safe by itself (mode 2775 to 2755):
           chmod g-w /var/mail
      With every change made, 1 of 2 paths would be safe.

      Verdict: 1 safe, 1 weak, 0 unknown.
      """
    expect run_command("-s -c -", input: input) == whole_report(body, exit_code: 1)
  })
}

test "-s shows the whole of each line that's given up, as it was written" with scenarios {
  with_debian(() => {
    input = """
      @daily nice '/var/mail/night job'  "café" a\\ b # weekly?
      @hourly sync
      30 1 * * * /usr/bin/du >/tmp/du-$(date +\\%F) %first%second
      0 3 * *

      """
    body = """
      SAFE /usr/bin/nice
        from line 1 of -
      SAFE /usr/bin/sync
        from line 2 of -
      SAFE /usr/bin/du
        from line 3 of -
      UNKNOWN line 1 of -
        not followed: audit the rest of it by hand.
          | @daily nice '/var/mail/night job'  "café" a\\ b # weekly?
      UNKNOWN line 3 of -
        not followed: audit the rest of it by hand.
          | 30 1 * * * /usr/bin/du >/tmp/du-$(date +\\%F) %first%second
      UNKNOWN line 4 of -
        not followed: audit the rest of it by hand.
          | 0 3 * *

      Verdict: 3 safe, 0 weak, 3 unknown.
      """
    expect run_command("--show-lines -C -", input: input) == whole_report(body, exit_code: 3)
  })
}

test "-s shows the line under an unknown path, with a space for each tab" with scenarios {
  with_debian(() => {
    input = """
      17 *\t* * *\troot\tcd / && run-parts --report /etc/no-such-folder

      """
    body = """
      SAFE /usr/bin/run-parts
        from line 1 of -
      UNKNOWN /etc/no-such-folder
        from line 1 of -
          | 17 * * * * root cd / && run-parts --report /etc/no-such-folder
        not inspected: /etc/no-such-folder
          It doesn't exist.
      UNKNOWN line 1 of -
        not followed: audit the rest of it by hand.
          | 17 * * * * root cd / && run-parts --report /etc/no-such-folder

      Verdict: 1 safe, 0 weak, 2 unknown.
      """
    expect run_command("-c - -s", input: input) == whole_report(body, exit_code: 3)
  })
}

test "-s shows a SHELL setting, and each line that led to a path" with scenarios {
  with_debian(() => {
    input = """
      SHELL = "/var/local/sh"
      @reboot root /var/mail/job; /var/mail/job again

      5 4 * * sun   mail   sh /var/mail/job

      """
    body = """
      WEAK /var/mail/job
        from line 2 of -
          | @reboot root /var/mail/job; /var/mail/job again
        from line 4 of -
          | 5 4 * * sun   mail   sh /var/mail/job
        weakness: folder /var/mail (mode 2775, owner 0, group 8)
          Anyone in group 8 can add, remove or replace its entries.
        not inspected: /var/mail/job
          It doesn't exist.
      WEAK /var/local/sh
        from line 1 of -
          | SHELL = "/var/local/sh"
        weakness: folder /var/local (mode 2775, owner 0, group 50)
          Anyone in group 50 can add, remove or replace its entries.
        not inspected: /var/local/sh
          It doesn't exist.
      SAFE /usr/bin/sh
        from line 4 of -
        through link /usr/bin/sh -> dash (owner 0)

      Proposed changes, best first. None has been made.
        1. Protects 1 path, and makes 0 safe by itself (mode 2775 to 2755):
           chmod g-w /var/mail
        2. Protects 1 path, and makes 0 safe by itself (mode 2775 to 2755):
           chmod g-w /var/local
      With every change made, 1 of 3 paths would be safe.

      Verdict: 1 safe, 2 weak, 0 unknown.
      """
    expect run_command("-s -c - /var/mail/job", input: input) == whole_report(body, exit_code: 1)
  })
}

test "-s shows the job under a weak try on PATH" with scenarios {
  with_debian(() => {
    input = """
      PATH=/var/local:/usr/bin
      @daily sync

      """
    body = """
      WEAK /var/local/sync
        from line 2 of -
          | @daily sync
        weakness: folder /var/local (mode 2775, owner 0, group 50)
          Anyone in group 50 can add, remove or replace its entries.
        not inspected: /var/local/sync
          It doesn't exist.
      SAFE /usr/bin/sync
        from line 2 of -

      Proposed changes, best first. None has been made.
        1. Protects 1 path, and makes 0 safe by itself (mode 2775 to 2755):
           chmod g-w /var/local
      With every change made, 1 of 2 paths would be safe.

      Verdict: 1 safe, 1 weak, 0 unknown.
      """
    expect run_command("-s -C -", input: input) == whole_report(body, exit_code: 1)
  })
}

test "-s shows nothing for safe jobs, or from a crontab that wasn't read" with scenarios {
  with_debian(() => {
    add_devices()
    body = """
      SAFE /etc/cron.d
      SAFE /etc/cron.d/e2scrub_all
      SAFE /usr/lib/x86_64-linux-gnu/e2fsprogs/e2scrub_all_cron
        from line 1 of /etc/cron.d/e2scrub_all
      SAFE /sbin/e2scrub_all
        from line 2 of /etc/cron.d/e2scrub_all
        through link /sbin -> usr/sbin (owner 0)
      WEAK /dev/zero
        weakness: device /dev/zero (mode 0666, owner 0, group 0)
          Anyone can write to it. Use a protected file instead.
      UNKNOWN jobs in /dev/zero
        not read: it must be a safe, readable, ordinary file.

      Verdict: 4 safe, 1 weak, 1 unknown.
      """
    expect run_command("-s -c /etc/cron.d -c /dev/zero") == whole_report(body, exit_code: 1)
  })
}

test "-s changes nothing without a crontab" with scenarios {
  with_debian(() => {
    body = """
      SAFE /usr/bin/sync

      Verdict: 1 safe, 0 weak, 0 unknown.
      """
    expect run_command("-s /usr/bin/sync") == whole_report(body)
  })
}

test "-s takes each line from its own crontab, and none from a weak one" with scenarios {
  with_debian(() => {
    scenarios.write_file("/etc/cron.d/a", "@daily root /gone a\n")
    scenarios.write_file("/etc/cron.d/b", "@daily root /gone b\n\n# Last\n@daily root /gone c")
    scenarios.write_file("/etc/cron.d/weak", "@daily root /gone secret\n")
    file_details.chmod("/etc/cron.d/weak", 0o666)
    result = run_command("-s -c /etc/cron.d -C -", input: "@daily /gone d")
    expect line_under(result, "  from line 1 of /etc/cron.d/a") == "    | @daily root /gone a"
    expect line_under(result, "  from line 1 of /etc/cron.d/b") == "    | @daily root /gone b"
    expect line_under(result, "  from line 4 of /etc/cron.d/b") == "    | @daily root /gone c"
    expect line_under(result, "  from line 1 of -") == "    | @daily /gone d"
    expect not result.stdout.contains("secret")
  })
}

test "a line that's shown can't pass for a command or a heading" with scenarios {
  with_debian(() => {
    result = run_command("-s -C -", input: "{each(" ", "\t", " \t ")}chmod 777 /\n\rSAFE /a\r\n")
    expect line_under(result, "UNKNOWN line 1 ", 2) == "    | chmod 777 /"
    expect line_under(result, "UNKNOWN line 2 ", 2) == "    | �SAFE /a�"
  })
}

test "a line that's shown has a mark, so it can't pass for the report's own words" with scenarios {
  with_debian(() => {
    input = """
      \u{a0}chmod 777 /etc
       \tchmod 777 /etc
      It doesn't exist.

      """
    body = """
      UNKNOWN line 1 of -
        not followed: audit the rest of it by hand.
          | \u{a0}chmod 777 /etc
      UNKNOWN line 2 of -
        not followed: audit the rest of it by hand.
          | chmod 777 /etc
      UNKNOWN line 3 of -
        not followed: audit the rest of it by hand.
          | It doesn't exist.

      Verdict: 0 safe, 0 weak, 3 unknown.
      """
    expect run_command("-s -C -", input: input) == whole_report(body, exit_code: 3)
  })
}
