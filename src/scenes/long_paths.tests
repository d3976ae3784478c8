// Paths that are spelled with more bytes than Linux accepts.
import file_details
import server/scenarios { run_command }
import ../main { padded, whole_report, with_debian }

test "a path that's too long for Linux is unknown" with scenarios {
  with_debian(() => {
    expect run_command("-l -", input: padded("/usr/bin/du", 4095)).exit_code == 0

    path = each(padded("/usr/bin/du", 4096), "../".repeat(2000) + "usr/bin/du")
    body = """
      UNKNOWN {path}
        not inspected: /usr/bin/du
          The names lead here, but the path is longer than the 4,095 bytes that Linux accepts.

      Verdict: 0 safe, 0 weak, 1 unknown.
      """
    expect run_command("-l -", input: path) == whole_report(body, exit_code: 3)
  })
}

test "a path that's too long can be weak, and no change makes it safe" with scenarios {
  with_debian(() => {
    if each(true, false) {
      file_details.chmod("/usr/bin/du", 0o777)
    } else {
      file_details.chmod("/usr/bin", 0o777)
    }

    result = run_command("-l -", input: each("/.", "/usr/..", "//").repeat(3000) + "/usr/bin/du")
    expect result.exit_code == 1
    expect result.stdout.contains("Protects 1 path, and makes 0 safe by itself")
    expect result.stdout.contains("With every change made, 0 of 1 path would be safe.")
  })
}
