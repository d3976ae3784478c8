// These tests run the real main on a simulated machine.
import file_details
import io
import sim
import server/scenarios { CommandResult, run_command, start_command }

pub const caveat = """
  This verdict rests on modes and owners alone, as they were during the audit.
  ACLs, capabilities, mounts and whatever the scripts read or run weren't examined.

  """

// A run that prints `body` between the opening and closing lines that every report has.
pub fn whole_report(
  body: Str,
  exit_code: Int = 0,
  users: Str = "0",
  groups: Str = "none",
) -> CommandResult {
  stdout = "Trusted users: {users}. Trusted groups: {groups}.\n\n{body}\n{caveat}"
  CommandResult { exit_code, stdout }
}

// Runs a test on a machine where root owns two scripts, and a link to one of them.
pub fn with_jobs(scene: fn()) {
  files: [(Str, [u8])] = [("/srv/jobs/backup", ""), ("/srv/jobs/rotate", ""), ("/etc/motd", "")]
  scenarios.run(main, autostart: false, files: files, () => {
    file_details.make_symlink("../srv/jobs/backup", "/etc/backup")
    scene()
  })
}

// Adds /dev/zero, which anyone can write to, and a masked unit. /dev/null is there already.
pub fn with_devices(scene: fn()) {
  with_jobs(() => {
    scenarios.write_file("/dev/zero", "")
    file_details.chmod("/dev/zero", 0o666)
    file_details.make_symlink("/dev/null", "/etc/masked")
    scene()
  })
}

// Adds three shared folders, with the modes that Debian gives them.
pub fn with_shared_folders(scene: fn()) {
  with_jobs(() => {
    io.make_folders("/var/mail")
    io.make_folders("/var/local")
    file_details.chown("/var/mail", 0, 8)
    file_details.chown("/var/local", 0, 50)
    file_details.chmod("/var/mail", 0o2775)
    file_details.chmod("/var/local", 0o2775)
    file_details.chmod("/tmp", 0o1777)
    scene()
  })
}

// Adds the programs and crontabs that Debian has.
pub fn with_debian(scene: fn()) {
  with_shared_folders(() => {
    for name in ["bash", "dash", "du", "env", "nice", "run-parts", "sort", "sync"] {
      add_program("/usr/bin/{name}")
    }

    add_program("/usr/sbin/e2scrub_all")
    add_program("/usr/lib/x86_64-linux-gnu/e2fsprogs/e2scrub_all_cron")
    add_program("/etc/cron.weekly/man-db")
    add_program("/usr/lib/dbus-1.0/dbus-daemon-launch-helper")
    file_details.chmod("/usr/lib/dbus-1.0/dbus-daemon-launch-helper", 0o4754)
    file_details.make_symlink("dash", "/usr/bin/sh")
    file_details.make_symlink("usr/bin", "/bin")
    file_details.make_symlink("usr/sbin", "/sbin")
    scenarios.write_file(
      "/etc/cron.d/e2scrub_all",
      """
        30 3 * * 0 root test -e /run/systemd/system || SERVICE_MODE=1 /usr/lib/x86_64-linux-gnu/e2fsprogs/e2scrub_all_cron
        10 3 * * * root test -e /run/systemd/system || SERVICE_MODE=1 /sbin/e2scrub_all -A -r

        """,
    )
    scene()
  })
}

pub fn add_program(path: Path) {
  scenarios.write_file(path.display(), "")
  file_details.chmod(path, 0o755)
}

// The headings of a report, and the lines that say where each path came from.
pub fn outline(result: CommandResult) -> List<Text> {
  starts = ["SAFE", "WEAK", "UNKNOWN", "  from "]
  result.stdout.lines()
    .filter(line => starts.any(start => line.starts_with(start)))
    .map(line => copy line)
}

// The paths that one job leads to, and then `…` if it's given up.
pub fn led_to(command_line: Str, settings: Str = "") -> Text {
  lines = outline(run_command("-C - /etc/motd", input: "{settings}\n@daily {command_line}\n"))
  lines[1..]
    .filter(line => not line.starts_with("  from "))
    .map(line => if line.starts_with("UNKNOWN line ") { "…" } else { line.cut(' ').1 else "" })
    .map(path => copy path)
    .join(" ")
}

test "programs are found on the default PATH" with scenarios {
  with_debian(() => {
    input = """
      # Housekeeping
      MAILTO=ops
      30 3 * * 0\troot\ttest -e /tmp/ready || MODE=1 /usr/bin/sync >/tmp/log 2>&1

      @daily root sync; du -s '/tmp/$a; b' | sort && sync % sh /tmp/job

      """
    body = """
      SAFE /usr/bin/sync
        from line 3 of -
        from line 5 of -
      SAFE /usr/bin/du
        from line 5 of -
      SAFE /usr/bin/sort
        from line 5 of -

      Verdict: 3 safe, 0 weak, 0 unknown.
      """
    expect run_command("-c -", input: input) == whole_report(body)
  })
}

test "a loose folder earlier on PATH is reported, and a later one isn't" with scenarios {
  with_debian(() => {
    input = """
      @reboot sync
      PATH = "/usr/sbin:/var/local:/usr/bin:/var/mail"
      0 * * * * sync

      """
    body = """
      SAFE /usr/bin/sync
        from line 1 of -
        from line 3 of -
      WEAK /var/local/sync
        from line 3 of -
        weakness: folder /var/local (mode 2775, owner 0, group 50)
          Anyone in group 50 can add, remove or replace its entries.
        not inspected: /var/local/sync
          It doesn't exist.

      Proposed changes, best first. None has been made.
        1. Protects 1 path, and makes 0 safe by itself (mode 2775 to 2755):
           chmod g-w /var/local
      With every change made, 1 of 2 paths would be safe.

      Verdict: 1 safe, 1 weak, 0 unknown.
      """
    expect run_command("-C -", input: input) == whole_report(body, exit_code: 1)
  })
}

test "a search ends at the first ordinary file with every execute bit" with scenarios {
  with_debian(() => {
    io.make_folders("/a/du")
    scenarios.write_file("/b/du", "")
    settings = "PATH=/a:/b/:/gone:/etc/motd:/usr/bin"
    expect led_to("du", settings) == "/usr/bin/du"

    file_details.chmod("/b/du", each(0o744, 0o654, 0o645, 0o655, 0o745, 0o754))
    expect led_to("du", settings) == "/b/du /usr/bin/du"

    file_details.chmod("/b/du", 0o111)
    expect led_to("du", settings) == "/b/du"
  })
}

test "a try is audited if a stranger could make it a program" with scenarios {
  with_debian(() => {
    scenarios.write_file("/a/du", "")
    file_details.chown("/a/du", 7, none)
    expect led_to("du", "PATH=/tmp:/var/mail/gone:/a:/bin")
      == "/tmp/du /var/mail/gone/du /a/du /bin/du"
    expect led_to("gone; du", "PATH=/tmp:/bin") == "/tmp/gone …"
  })
}

test "a try is audited if it couldn't be examined" with scenarios {
  with_debian(() => {
    file_details.chmod("/srv", 0o600)
    file_details.make_symlink("loop", "/etc/loop")
    expect led_to("du", "PATH=/srv:/etc/loop:/bin") == "/srv/du /etc/loop/du /bin/du"
  })
}

test "a search gives up at a folder that it can't be sure of" with scenarios {
  with_debian(() => {
    folder = each("", ".", "bin", "$PATH", "~/bin", "/tmp%func")
    expect led_to("du", "PATH=/tmp:{folder}:/bin") == "/tmp/du …"
    expect led_to("du", "PATH=/bin:{folder}") == "/bin/du"
  })
}

test "after an unclear PATH, no name is found until it's set again" with scenarios {
  with_debian(() => {
    unclear = each("'PATH'=/tmp", "PATH=\"/tmp", "PATH=/tmp\0")
    expect led_to("/bin/sort; du", unclear) == "/bin/sort … …"
    expect led_to("du", "{unclear}\nPATH=/bin") == "/bin/du …"
    expect led_to("du", "MAILTO=\"PATH") == "/usr/bin/du …"
  })
}

test "a PATH setting ends with its crontab" with scenarios {
  with_debian(() => {
    scenarios.write_file("/etc/cron.d/a", "PATH=/tmp")
    scenarios.write_file("/etc/cron.d/b", "@daily root du")
    expect run_command("-c /etc/cron.d").exit_code == 0
  })
}

test "-s shows the line under a weak path, but not under a safe one" with scenarios {
  with_debian(() => {
    input = """
      # Nightly
      0 3 * * * root sync && /var/mail/job --all

      """
    body = """
      SAFE /usr/bin/sync
        from line 2 of -
      WEAK /var/mail/job
        from line 2 of -
          | 0 3 * * * root sync && /var/mail/job --all
        weakness: folder /var/mail (mode 2775, owner 0, group 8)
          Anyone in group 8 can add, remove or replace its entries.
        not inspected: /var/mail/job
          It doesn't exist.

      Proposed changes, best first. None has been made.
        1. Protects 1 path, and makes 0 safe by itself (mode 2775 to 2755):
           chmod g-w /var/mail
      With every change made, 1 of 2 paths would be safe.

      Verdict: 1 safe, 1 weak, 0 unknown.
      """
    expect run_command("-s -c -", input: input) == whole_report(body, exit_code: 1)
  })
}

test "-s shows the whole of each line that's given up, as it was written" with scenarios {
  with_debian(() => {
    input = """
      @daily nice '/var/mail/night job'  "café" a\\ b # weekly?
      @hourly sync
      30 1 * * * /usr/bin/du >/tmp/du-$(date +\\%F) %first%second
      0 3 * *

      """
    body = """
      SAFE /usr/bin/nice
        from line 1 of -
      SAFE /usr/bin/sync
        from line 2 of -
      SAFE /usr/bin/du
        from line 3 of -
      UNKNOWN line 1 of -
        not followed: audit the rest of it by hand.
          | @daily nice '/var/mail/night job'  "café" a\\ b # weekly?
      UNKNOWN line 3 of -
        not followed: audit the rest of it by hand.
          | 30 1 * * * /usr/bin/du >/tmp/du-$(date +\\%F) %first%second
      UNKNOWN line 4 of -
        not followed: audit the rest of it by hand.
          | 0 3 * *

      Verdict: 3 safe, 0 weak, 3 unknown.
      """
    expect run_command("--show-lines -C -", input: input) == whole_report(body, exit_code: 3)
  })
}

test "-s shows the line under an unknown path, with a space for each tab" with scenarios {
  with_debian(() => {
    input = """
      17 *\t* * *\troot\tcd / && run-parts --report /etc/no-such-folder

      """
    body = """
      SAFE /usr/bin/run-parts
        from line 1 of -
      UNKNOWN /etc/no-such-folder
        from line 1 of -
          | 17 * * * * root cd / && run-parts --report /etc/no-such-folder
        not inspected: /etc/no-such-folder
          It doesn't exist.
      UNKNOWN line 1 of -
        not followed: audit the rest of it by hand.
          | 17 * * * * root cd / && run-parts --report /etc/no-such-folder

      Verdict: 1 safe, 0 weak, 2 unknown.
      """
    expect run_command("-c - -s", input: input) == whole_report(body, exit_code: 3)
  })
}

test "-s shows a SHELL setting, and each line that led to a path" with scenarios {
  with_debian(() => {
    input = """
      SHELL = "/var/local/sh"
      @reboot root /var/mail/job; /var/mail/job again

      5 4 * * sun   mail   sh /var/mail/job

      """
    body = """
      WEAK /var/mail/job
        from line 2 of -
          | @reboot root /var/mail/job; /var/mail/job again
        from line 4 of -
          | 5 4 * * sun   mail   sh /var/mail/job
        weakness: folder /var/mail (mode 2775, owner 0, group 8)
          Anyone in group 8 can add, remove or replace its entries.
        not inspected: /var/mail/job
          It doesn't exist.
      WEAK /var/local/sh
        from line 1 of -
          | SHELL = "/var/local/sh"
        weakness: folder /var/local (mode 2775, owner 0, group 50)
          Anyone in group 50 can add, remove or replace its entries.
        not inspected: /var/local/sh
          It doesn't exist.
      SAFE /usr/bin/sh
        from line 4 of -
        through link /usr/bin/sh -> dash (owner 0)

      Proposed changes, best first. None has been made.
        1. Protects 1 path, and makes 0 safe by itself (mode 2775 to 2755):
           chmod g-w /var/mail
        2. Protects 1 path, and makes 0 safe by itself (mode 2775 to 2755):
           chmod g-w /var/local
      With every change made, 1 of 3 paths would be safe.

      Verdict: 1 safe, 2 weak, 0 unknown.
      """
    expect run_command("-s -c - /var/mail/job", input: input) == whole_report(body, exit_code: 1)
  })
}

test "-s shows the job under a weak try on PATH" with scenarios {
  with_debian(() => {
    input = """
      PATH=/var/local:/usr/bin
      @daily sync

      """
    body = """
      WEAK /var/local/sync
        from line 2 of -
          | @daily sync
        weakness: folder /var/local (mode 2775, owner 0, group 50)
          Anyone in group 50 can add, remove or replace its entries.
        not inspected: /var/local/sync
          It doesn't exist.
      SAFE /usr/bin/sync
        from line 2 of -

      Proposed changes, best first. None has been made.
        1. Protects 1 path, and makes 0 safe by itself (mode 2775 to 2755):
           chmod g-w /var/local
      With every change made, 1 of 2 paths would be safe.

      Verdict: 1 safe, 1 weak, 0 unknown.
      """
    expect run_command("-s -C -", input: input) == whole_report(body, exit_code: 1)
  })
}

test "-s shows nothing for safe jobs, or from a crontab that wasn't read" with scenarios {
  with_debian(() => {
    scenarios.write_file("/dev/zero", "")
    file_details.chmod("/dev/zero", 0o666)
    body = """
      SAFE /etc/cron.d
      SAFE /etc/cron.d/e2scrub_all
      SAFE /usr/lib/x86_64-linux-gnu/e2fsprogs/e2scrub_all_cron
        from line 1 of /etc/cron.d/e2scrub_all
      SAFE /sbin/e2scrub_all
        from line 2 of /etc/cron.d/e2scrub_all
        through link /sbin -> usr/sbin (owner 0)
      WEAK /dev/zero
        weakness: device /dev/zero (mode 0666, owner 0, group 0)
          Anyone can write to it. Use a protected file instead.
      UNKNOWN jobs in /dev/zero
        not read: it must be a safe, readable, ordinary file.

      Verdict: 4 safe, 1 weak, 1 unknown.
      """
    expect run_command("-s -c /etc/cron.d -c /dev/zero") == whole_report(body, exit_code: 1)
  })
}

test "-s changes nothing without a crontab" with scenarios {
  with_debian(() => {
    body = """
      SAFE /usr/bin/sync

      Verdict: 1 safe, 0 weak, 0 unknown.
      """
    expect run_command("-s /usr/bin/sync") == whole_report(body)
  })
}

// The report's line after the first that begins with `start`, or that many lines after it.
fn line_under(result: CommandResult, start: Str, distance: Size = 1) -> Text {
  lines = result.stdout.lines()
  at = lines.find_where(line => line.starts_with(start)) else panic("the report has no such line")
  lines[at + distance]
}

test "-s takes each line from its own crontab, and none from a weak one" with scenarios {
  with_debian(() => {
    scenarios.write_file("/etc/cron.d/a", "@daily root /gone a\n")
    scenarios.write_file("/etc/cron.d/b", "@daily root /gone b\n\n# Last\n@daily root /gone c")
    scenarios.write_file("/etc/cron.d/weak", "@daily root /gone secret\n")
    file_details.chmod("/etc/cron.d/weak", 0o666)
    result = run_command("-s -c /etc/cron.d -C -", input: "@daily /gone d")
    expect line_under(result, "  from line 1 of /etc/cron.d/a") == "    | @daily root /gone a"
    expect line_under(result, "  from line 1 of /etc/cron.d/b") == "    | @daily root /gone b"
    expect line_under(result, "  from line 4 of /etc/cron.d/b") == "    | @daily root /gone c"
    expect line_under(result, "  from line 1 of -") == "    | @daily /gone d"
    expect not result.stdout.contains("secret")
  })
}

test "a line that's shown can't pass for a command or a heading" with scenarios {
  with_debian(() => {
    result = run_command("-s -C -", input: "{each(" ", "\t", " \t ")}chmod 777 /\n\rSAFE /a\r\n")
    expect line_under(result, "UNKNOWN line 1 ", 2) == "    | chmod 777 /"
    expect line_under(result, "UNKNOWN line 2 ", 2) == "    | �SAFE /a�"
  })
}

test "a job that's given up for its user leaves PATH as it was" with scenarios {
  with_debian(() => {
    expect outline(run_command("-c -", input: "@daily /srv/PATH du\n@daily root sync\n"))
      == ["SAFE /usr/bin/sync", "  from line 2 of -", "UNKNOWN line 1 of -"]
  })
}

test "a search goes on past a program that not everyone may run" with scenarios {
  with_debian(() => {
    input = """
      PATH=/usr/lib/dbus-1.0:/var/local
      @daily nobody dbus-daemon-launch-helper

      """
    body = """
      SAFE /usr/lib/dbus-1.0/dbus-daemon-launch-helper
        from line 2 of -
      WEAK /var/local/dbus-daemon-launch-helper
        from line 2 of -
        weakness: folder /var/local (mode 2775, owner 0, group 50)
          Anyone in group 50 can add, remove or replace its entries.
        not inspected: /var/local/dbus-daemon-launch-helper
          It doesn't exist.

      Proposed changes, best first. None has been made.
        1. Protects 1 path, and makes 0 safe by itself (mode 2775 to 2755):
           chmod g-w /var/local
      With every change made, 1 of 2 paths would be safe.

      Verdict: 1 safe, 1 weak, 0 unknown.
      """
    expect run_command("-c -", input: input) == whole_report(body, exit_code: 1)
  })
}

test "a program that not everyone may run counts as found" with scenarios {
  with_debian(() => {
    input = """
      PATH=/usr/lib/dbus-1.0:/usr/bin
      @daily root dbus-daemon-launch-helper
      PATH=/usr/bin:/var/local
      @daily nobody sync

      """
    body = """
      SAFE /usr/lib/dbus-1.0/dbus-daemon-launch-helper
        from line 2 of -
      SAFE /usr/bin/sync
        from line 4 of -

      Verdict: 2 safe, 0 weak, 0 unknown.
      """
    expect run_command("-c -", input: input) == whole_report(body)
  })
}

test "a search goes on past a folder that not everyone may cross, even behind a link"
    with scenarios {
  with_debian(() => {
    add_program("/a/b/du")
    file_details.make_symlink("/a/b/../../bin", "/c")
    file_details.chmod(if each(true, false) { "/a" } else { "/a/b" }, each(0o750, 0o705))
    expect led_to("du", "PATH=/a/b:/c:/gone:/tmp:/bin:/var/mail") == "/a/b/du /c/du /tmp/du /bin/du"
    expect led_to("du; /bin/sort", "PATH=/a/b:/gone") == "/a/b/du /bin/sort"
    expect led_to("du; /bin/sort", "PATH=/a/b:.") == "/a/b/du …"
  })
}

// Spells the absolute `path` with `size` bytes.
fn padded(path: Str, size: Size) -> Text {
  extra = size - path.size
  "/".repeat(extra % 2) + "/.".repeat(extra / 2) + path
}

test "a path that's too long for Linux is unknown" with scenarios {
  with_debian(() => {
    expect run_command("-l -", input: padded("/usr/bin/du", 4095)).exit_code == 0

    path = each(padded("/usr/bin/du", 4096), "../".repeat(2000) + "usr/bin/du")
    body = """
      UNKNOWN {path}
        not inspected: /usr/bin/du
          The names lead here, but the path is longer than the 4,095 bytes that Linux accepts.

      Verdict: 0 safe, 0 weak, 1 unknown.
      """
    expect run_command("-l -", input: path) == whole_report(body, exit_code: 3)
  })
}

test "a path that's too long can be weak, and no change makes it safe" with scenarios {
  with_debian(() => {
    if each(true, false) {
      file_details.chmod("/usr/bin/du", 0o777)
    } else {
      file_details.chmod("/usr/bin", 0o777)
    }

    result = run_command("-l -", input: each("/.", "/usr/..", "//").repeat(3000) + "/usr/bin/du")
    expect result.exit_code == 1
    expect result.stdout.contains("Protects 1 path, and makes 0 safe by itself")
    expect result.stdout.contains("With every change made, 0 of 1 path would be safe.")
  })
}

test "a try that's too long for Linux doesn't end a search" with scenarios {
  with_debian(() => {
    fits = padded("/usr/bin", 4095 - "/du".size)
    expect led_to("du", "PATH={fits}:/tmp") == "{fits}/du"

    // After a folder's own final slash, dash adds another.
    expect led_to("du", "PATH={fits}/:/tmp") == "{fits}/du /tmp/du"

    folder = each("/{fits}", "/usr/" + "./".repeat(3000) + "bin")
    expect led_to("du", "PATH={folder}:/tmp") == "{folder}/du /tmp/du"
  })
}

test "a line that's shown has a mark, so it can't pass for the report's own words" with scenarios {
  with_debian(() => {
    input = """
      \u{a0}chmod 777 /etc
       \tchmod 777 /etc
      It doesn't exist.

      """
    body = """
      UNKNOWN line 1 of -
        not followed: audit the rest of it by hand.
          | \u{a0}chmod 777 /etc
      UNKNOWN line 2 of -
        not followed: audit the rest of it by hand.
          | chmod 777 /etc
      UNKNOWN line 3 of -
        not followed: audit the rest of it by hand.
          | It doesn't exist.

      Verdict: 0 safe, 0 weak, 3 unknown.
      """
    expect run_command("-s -C -", input: input) == whole_report(body, exit_code: 3)
  })
}
