// Paths that are spelled with more bytes than Linux accepts.
import file_details
import server/scenarios { run_command }
import ../main { padded, whole_report, with_debian }

test "a path that's too long for Linux is unknown" with scenarios {
  with_debian(() => {
    expect run_command("-l -", input: padded("/usr/bin/du", 4095)).exit_code == 0

    path = each(padded("/usr/bin/du", 4096), "../".repeat(2000) + "usr/bin/du")
    body = """
      UNKNOWN {path}
        not inspected: /usr/bin/du
          The names lead here, but the path is longer than the 4,095 bytes that Linux accepts.

      Verdict: 0 safe, 0 weak, 1 unknown.
      """
    expect run_command("-l -", input: path) == whole_report(body, exit_code: 3)
  })
}

test "a path that's too long can be weak, and no change makes it safe" with scenarios {
  with_debian(() => {
    if each(true, false) {
      file_details.chmod("/usr/bin/du", 0o777)
    } else {
      file_details.chmod("/usr/bin", 0o777)
    }

    result = run_command("-l -", input: each("/.", "/usr/..", "//").repeat(3000) + "/usr/bin/du")
    expect result.exit_code == 1
    expect result.stdout.contains("Protects 1 path, and makes 0 safe by itself")
    expect result.stdout.contains("With every change made, 0 of 1 path would be safe.")
  })
}

test "a path that's too long still gets the change for its target" with scenarios {
  with_debian(() => {
    dots = "/.".repeat(2042)
    input = """
      {dots}/usr/bin/du
      /{dots}/usr/bin/du
      /{dots}/./var/mail

      """
    body = """
      SAFE {dots}/usr/bin/du
      UNKNOWN /{dots}/usr/bin/du
        not inspected: /usr/bin/du
          The names lead here, but the path is longer than the 4,095 bytes that Linux accepts.
      WEAK /{dots}/./var/mail
        weakness: folder /var/mail (mode 2775, owner 0, group 8)
          Anyone in group 8 can add, remove or replace its entries.
        not inspected: /var/mail
          The names lead here, but the path is longer than the 4,095 bytes that Linux accepts.

      Proposed changes, best first. None has been made.
        1. Protects 1 path, and makes 0 safe by itself (mode 2775 to 2755):
           chmod g-w /var/mail
      With every change made, 1 of 3 paths would be safe.

      Verdict: 1 safe, 1 weak, 1 unknown.
      """
    expect run_command("-l -", input: input) == whole_report(body, exit_code: 1)
  })
}
