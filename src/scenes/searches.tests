// Searching PATH for a program's name.
import file_details
import io
import server/scenarios { run_command }
import ../main { add_program, led_to, outline, padded, whole_report, with_debian }

test "programs are found on the default PATH" with scenarios {
  with_debian(() => {
    input = """
      # Housekeeping
      MAILTO=ops
      30 3 * * 0\troot\ttest -e /tmp/ready || MODE=1 /usr/bin/sync >/tmp/log 2>&1

      @daily root sync; du -s '/tmp/$a; b' | sort && sync % sh /tmp/job

      """
    body = """
      SAFE /usr/bin/sync
        from line 3 of -
        from line 5 of -
      SAFE /usr/bin/du
        from line 5 of -
      SAFE /usr/bin/sort
        from line 5 of -

      Verdict: 3 safe, 0 weak, 0 unknown.
      """
    expect run_command("-c -", input: input) == whole_report(body)
  })
}

test "a PATH setting ends with its crontab" with scenarios {
  with_debian(() => {
    scenarios.write_file("/etc/cron.d/a", "PATH=/tmp")
    scenarios.write_file("/etc/cron.d/b", "@daily root du")
    expect run_command("-c /etc/cron.d").exit_code == 0
  })
}

test "after an unclear PATH, no name is found until it's set again" with scenarios {
  with_debian(() => {
    unclear = each("'PATH'=/tmp", "PATH=\"/tmp", "PATH=/tmp\0")
    expect led_to("/bin/sort; du", unclear) == "/bin/sort … …"
    expect led_to("du", "{unclear}\nPATH=/bin") == "/bin/du …"
    expect led_to("du", "MAILTO=\"PATH") == "/usr/bin/du …"
  })
}

test "a job that's given up for its user leaves PATH as it was" with scenarios {
  with_debian(() => {
    expect outline(run_command("-c -", input: "@daily /srv/PATH du\n@daily root sync\n"))
      == ["SAFE /usr/bin/sync", "  from line 2 of -", "UNKNOWN line 1 of -"]
  })
}

test "a loose folder earlier on PATH is reported, and a later one isn't" with scenarios {
  with_debian(() => {
    input = """
      @reboot sync
      PATH = "/usr/sbin:/var/local:/usr/bin:/var/mail"
      0 * * * * sync

      """
    body = """
      SAFE /usr/bin/sync
        from line 1 of -
        from line 3 of -
      WEAK /var/local/sync
        from line 3 of -
        weakness: folder /var/local (mode 2775, owner 0, group 50)
          Anyone in group 50 can add, remove or replace its entries.
        not inspected: /var/local/sync
          It doesn't exist.

      Proposed changes, best first. None has been made.
        1. Protects 1 path, and makes 0 safe by itself (mode 2775 to 2755):
           chmod g-w /var/local
      With every change made, 1 of 2 paths would be safe.

      Verdict: 1 safe, 1 weak, 0 unknown.
      """
    expect run_command("-C -", input: input) == whole_report(body, exit_code: 1)
  })
}

test "a try is audited if a stranger could make it a program" with scenarios {
  with_debian(() => {
    scenarios.write_file("/a/du", "")
    file_details.chown("/a/du", 7, none)
    expect led_to("du", "PATH=/tmp:/var/mail/gone:/a:/bin")
      == "/tmp/du /var/mail/gone/du /a/du /bin/du"
    expect led_to("gone; du", "PATH=/tmp:/bin") == "/tmp/gone …"
  })
}

test "a try is audited if it couldn't be examined" with scenarios {
  with_debian(() => {
    file_details.chmod("/srv", 0o600)
    file_details.make_symlink("loop", "/etc/loop")
    expect led_to("du", "PATH=/srv:/etc/loop:/bin") == "/srv/du /etc/loop/du /bin/du"
  })
}

test "a search gives up at a folder that it can't be sure of" with scenarios {
  with_debian(() => {
    folder = each("", ".", "bin", "$PATH", "~/bin", "/tmp%func")
    expect led_to("du", "PATH=/tmp:{folder}:/bin") == "/tmp/du …"
    expect led_to("du", "PATH=/bin:{folder}") == "/bin/du"
  })
}

test "a search ends at the first ordinary file with every execute bit" with scenarios {
  with_debian(() => {
    io.make_folders("/a/du")
    scenarios.write_file("/b/du", "")
    settings = "PATH=/a:/b/:/gone:/etc/motd:/usr/bin"
    expect led_to("du", settings) == "/usr/bin/du"

    file_details.chmod("/b/du", each(0o744, 0o654, 0o645, 0o655, 0o745, 0o754))
    expect led_to("du", settings) == "/b/du /usr/bin/du"

    file_details.chmod("/b/du", 0o111)
    expect led_to("du", settings) == "/b/du"
  })
}

test "a search goes on past a program that not everyone may run" with scenarios {
  with_debian(() => {
    input = """
      PATH=/usr/lib/dbus-1.0:/var/local
      @daily nobody dbus-daemon-launch-helper

      """
    body = """
      SAFE /usr/lib/dbus-1.0/dbus-daemon-launch-helper
        from line 2 of -
      WEAK /var/local/dbus-daemon-launch-helper
        from line 2 of -
        weakness: folder /var/local (mode 2775, owner 0, group 50)
          Anyone in group 50 can add, remove or replace its entries.
        not inspected: /var/local/dbus-daemon-launch-helper
          It doesn't exist.

      Proposed changes, best first. None has been made.
        1. Protects 1 path, and makes 0 safe by itself (mode 2775 to 2755):
           chmod g-w /var/local
      With every change made, 1 of 2 paths would be safe.

      Verdict: 1 safe, 1 weak, 0 unknown.
      """
    expect run_command("-c -", input: input) == whole_report(body, exit_code: 1)
  })
}

test "a program that not everyone may run counts as found" with scenarios {
  with_debian(() => {
    input = """
      PATH=/usr/lib/dbus-1.0:/usr/bin
      @daily root dbus-daemon-launch-helper
      PATH=/usr/bin:/var/local
      @daily nobody sync

      """
    body = """
      SAFE /usr/lib/dbus-1.0/dbus-daemon-launch-helper
        from line 2 of -
      SAFE /usr/bin/sync
        from line 4 of -

      Verdict: 2 safe, 0 weak, 0 unknown.
      """
    expect run_command("-c -", input: input) == whole_report(body)
  })
}

test "a search goes on past a folder that not everyone may cross, even behind a link"
    with scenarios {
  with_debian(() => {
    add_program("/a/b/du")
    file_details.make_symlink("/a/b/../../bin", "/c")
    file_details.chmod(if each(true, false) { "/a" } else { "/a/b" }, each(0o750, 0o705))
    expect led_to("du", "PATH=/a/b:/c:/gone:/tmp:/bin:/var/mail") == "/a/b/du /c/du /tmp/du /bin/du"
    expect led_to("du; /bin/sort", "PATH=/a/b:/gone") == "/a/b/du /bin/sort"
    expect led_to("du; /bin/sort", "PATH=/a/b:.") == "/a/b/du …"
  })
}

test "a try that's too long for Linux doesn't end a search" with scenarios {
  with_debian(() => {
    fits = padded("/usr/bin", 4095 - "/du".size)
    expect led_to("du", "PATH={fits}:/tmp") == "{fits}/du"

    // After a folder's own final slash, dash adds another.
    expect led_to("du", "PATH={fits}/:/tmp") == "{fits}/du /tmp/du"

    folder = each("/{fits}", "/usr/" + "./".repeat(3000) + "bin")
    expect led_to("du", "PATH={folder}:/tmp") == "{folder}/du /tmp/du"
  })
}

test "a program that a try is too long to run is audited, and so is the next try" with scenarios {
  with_debian(() => {
    dots = "/.".repeat(2042)
    input = """
      PATH={dots}/usr/bin:/var/local
      @daily du
      @daily sort
      PATH={dots}/usr/bin/:/var/local
      @daily du

      """
    body = """
      SAFE {dots}/usr/bin/du
        from line 2 of -
        from line 5 of -
      UNKNOWN {dots}/usr/bin/sort
        from line 3 of -
        not inspected: /usr/bin/sort
          The names lead here, but the path is longer than the 4,095 bytes that Linux accepts.
      WEAK /var/local/sort
        from line 3 of -
        weakness: folder /var/local (mode 2775, owner 0, group 50)
          Anyone in group 50 can add, remove or replace its entries.
        not inspected: /var/local/sort
          It doesn't exist.
      WEAK /var/local/du
        from line 5 of -
        weakness: folder /var/local (mode 2775, owner 0, group 50)
          Anyone in group 50 can add, remove or replace its entries.
        not inspected: /var/local/du
          It doesn't exist.

      Proposed changes, best first. None has been made.
        1. Protects 2 paths, and makes 0 safe by itself (mode 2775 to 2755):
           chmod g-w /var/local
      With every change made, 1 of 4 paths would be safe.

      Verdict: 1 safe, 2 weak, 1 unknown.
      """
    expect run_command("-C -", input: input) == whole_report(body, exit_code: 1)
  })
}

test "PATH is forgotten after an unclear line, but not after a job of the wrong kind"
    with scenarios {
  with_debian(() => {
    input = """
      @daily /srv/PATH du
      @daily root sync
      'PATH'=/tmp
      @daily root /usr/bin/du; sort
      PATH=/usr/bin
      @daily root sort

      """
    body = """
      SAFE /usr/bin/sync
        from line 2 of -
      SAFE /usr/bin/du
        from line 4 of -
      SAFE /usr/bin/sort
        from line 6 of -
      UNKNOWN line 1 of -
        not followed: audit the rest of it by hand.
      UNKNOWN line 3 of -
        not followed: audit the rest of it by hand.
      UNKNOWN line 4 of -
        not followed: audit the rest of it by hand.

      Verdict: 3 safe, 0 weak, 3 unknown.
      """
    expect run_command("-c -", input: input) == whole_report(body, exit_code: 3)
  })
}
