// Runs the real main on simulated machines. The tests are in scenes/, with a file for each rule.
import file_details
import io
import server/scenarios { CommandResult, run_command }

// Runs a test on a machine where root owns two scripts, and a link to one of them.
pub fn with_jobs(scene: fn()) {
  files: [(Str, [u8])] = [("/srv/jobs/backup", ""), ("/srv/jobs/rotate", ""), ("/etc/motd", "")]
  scenarios.run(main, autostart: false, files: files, () => {
    file_details.make_symlink("../srv/jobs/backup", "/etc/backup")
    scene()
  })
}

// Adds /dev/zero, which anyone can write to, and a masked unit. /dev/null is there already.
pub fn add_devices() {
  scenarios.write_file("/dev/zero", "")
  file_details.chmod("/dev/zero", 0o666)
  file_details.make_symlink("/dev/null", "/etc/masked")
}

pub fn with_devices(scene: fn()) {
  with_jobs(() => {
    add_devices()
    scene()
  })
}

// Adds three shared folders, with the modes that Debian gives them.
pub fn with_shared_folders(scene: fn()) {
  with_jobs(() => {
    io.make_folders("/var/mail")
    io.make_folders("/var/local")
    file_details.chown("/var/mail", 0, 8)
    file_details.chown("/var/local", 0, 50)
    file_details.chmod("/var/mail", 0o2775)
    file_details.chmod("/var/local", 0o2775)
    file_details.chmod("/tmp", 0o1777)
    scene()
  })
}

// Adds the programs and crontabs that Debian has.
pub fn with_debian(scene: fn()) {
  with_shared_folders(() => {
    for name in ["bash", "dash", "du", "env", "nice", "run-parts", "sort", "sync"] {
      add_program("/usr/bin/{name}")
    }

    add_program("/usr/sbin/e2scrub_all")
    add_program("/usr/lib/x86_64-linux-gnu/e2fsprogs/e2scrub_all_cron")
    add_program("/etc/cron.weekly/man-db")
    add_program("/usr/lib/dbus-1.0/dbus-daemon-launch-helper")
    file_details.chmod("/usr/lib/dbus-1.0/dbus-daemon-launch-helper", 0o4754)
    file_details.make_symlink("dash", "/usr/bin/sh")
    file_details.make_symlink("usr/bin", "/bin")
    file_details.make_symlink("usr/sbin", "/sbin")
    scenarios.write_file(
      "/etc/cron.d/e2scrub_all",
      """
        30 3 * * 0 root test -e /run/systemd/system || SERVICE_MODE=1 /usr/lib/x86_64-linux-gnu/e2fsprogs/e2scrub_all_cron
        10 3 * * * root test -e /run/systemd/system || SERVICE_MODE=1 /sbin/e2scrub_all -A -r

        """,
    )
    scene()
  })
}

pub fn add_program(path: Path) {
  scenarios.write_file(path.display(), "")
  file_details.chmod(path, 0o755)
}

// Spells the absolute `path` with `size` bytes.
pub fn padded(path: Str, size: Size) -> Text {
  extra = size - path.size
  "/".repeat(extra % 2) + "/.".repeat(extra / 2) + path
}

pub const caveat = """
  This verdict rests on modes and owners alone, as they were during the audit.
  ACLs, capabilities, mounts and whatever the scripts read or run weren't examined.

  """

// A run that prints `body` between the opening and closing lines that every report has.
pub fn whole_report(
  body: Str,
  exit_code: Int = 0,
  users: Str = "0",
  groups: Str = "none",
) -> CommandResult {
  stdout = "Trusted users: {users}. Trusted groups: {groups}.\n\n{body}\n{caveat}"
  CommandResult { exit_code, stdout }
}

// The headings of a report, and the lines that say where each path came from.
pub fn outline(result: CommandResult) -> List<Text> {
  starts = ["SAFE", "WEAK", "UNKNOWN", "  from "]
  result.stdout.lines()
    .filter(line => starts.any(start => line.starts_with(start)))
    .map(line => copy line)
}

// The paths that one job leads to, and then `…` if it's given up.
pub fn led_to(command_line: Str, settings: Str = "") -> Text {
  lines = outline(run_command("-C - /etc/motd", input: "{settings}\n@daily {command_line}\n"))
  lines[1..]
    .filter(line => not line.starts_with("  from "))
    .map(line => if line.starts_with("UNKNOWN line ") { "…" } else { line.cut(' ').1 else "" })
    .map(path => copy path)
    .join(" ")
}
