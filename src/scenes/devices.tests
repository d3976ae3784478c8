// Paths that lead to a device.
import file_details
import server/scenarios { run_command }
import ../main { whole_report, with_devices }

test "the null device is safe, though anyone can write to it" with scenarios {
  with_devices(() => {
    path = each("/dev/null", "/dev/./null")
    body = """
      SAFE {path}

      Verdict: 1 safe, 0 weak, 0 unknown.
      """
    expect run_command(path) == whole_report(body)
  })
}

test "--verbose calls the null device a device" with scenarios {
  with_devices(() => {
    body = """
      SAFE /dev/null
        through folder / (mode 0755, owner 0, group 0)
        through folder /dev (mode 0755, owner 0, group 0)
        to device /dev/null (mode 0666, owner 0, group 0)

      Verdict: 1 safe, 0 weak, 0 unknown.
      """
    expect run_command("-v /dev/null") == whole_report(body)
  })
}

test "a path that goes on past the null device is unknown" with scenarios {
  with_devices(() => {
    body = """
      SAFE /dev/./null
      UNKNOWN /dev/null/
        not inspected: /dev/null
          It isn't a folder.

      Verdict: 1 safe, 0 weak, 1 unknown.
      """
    expect run_command("-l -", input: "/dev/./null\n/dev/null/\n")
      == whole_report(body, exit_code: 3)
  })
}

test "another device that anyone can write to is weak, and gets no change" with scenarios {
  with_devices(() => {
    body = """
      WEAK /dev/zero
        weakness: device /dev/zero (mode 0666, owner 0, group 0)
          Anyone can write to it. Use a protected file instead.

      Verdict: 0 safe, 1 weak, 0 unknown.
      """
    expect run_command("/dev/zero") == whole_report(body, exit_code: 1)
  })
}

test "a device's explanation says who can write to it" with scenarios {
  with_devices(() => {
    body = """
      WEAK /dev/zero
        weakness: device /dev/zero (mode 0666, owner 0, group 0)
          Anyone outside group 0 can write to it. Use a protected file instead.
      SAFE /dev/null

      Verdict: 1 safe, 1 weak, 0 unknown.
      """
    expect run_command("-g 0 /dev/zero /dev/null") == whole_report(body, exit_code: 1, groups: "0")

    file_details.chown("/dev/zero", 0, 5)
    file_details.chmod("/dev/zero", 0o620)
    expect run_command("/dev/zero").stdout
      .contains("    Anyone in group 5 can write to it. Use a protected file instead.\n")
  })
}

test "closing a loose folder makes a masked unit safe, but not a link to another device"
    with scenarios {
  with_devices(() => {
    expect run_command("/etc/masked").exit_code == 0

    file_details.make_symlink("/dev/zero", "/etc/zeros")
    file_details.chmod("/etc", 0o777)
    body = """
      WEAK /etc/masked
        through link /etc/masked -> /dev/null (owner 0)
        weakness: folder /etc (mode 0777, owner 0, group 0)
          Anyone can add, remove or replace its entries.
      WEAK /etc/zeros
        through link /etc/zeros -> /dev/zero (owner 0)
        weakness: folder /etc (mode 0777, owner 0, group 0)
          Anyone can add, remove or replace its entries.
        weakness: device /dev/zero (mode 0666, owner 0, group 0)
          Anyone can write to it. Use a protected file instead.

      Proposed changes, best first. None has been made.
        1. Protects 2 paths, and makes 1 safe by itself (mode 0777 to 0755):
           chmod go-w /etc
      With every change made, 1 of 2 paths would be safe.

      Verdict: 0 safe, 2 weak, 0 unknown.
      """
    expect run_command("/etc/masked /etc/zeros") == whole_report(body, exit_code: 1)
  })
}
