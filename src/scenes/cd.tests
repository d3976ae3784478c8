// Joining a relative path to the folder that a job begins by entering.
import io
import server/scenarios { run_command }
import ../main { add_program, led_to, whole_report, with_debian }

test "a job that begins with cd has its relative paths joined to the folder" with scenarios {
  with_debian(() => {
    input = """
      SHELL=/bin/bash
      PATH=/var/local:/usr/bin
      0 1 * * * root cd /var/mail && sh 'night job.sh' --all /tmp && ./50\\%

      """
    body = """
      SAFE /bin/bash
        from line 1 of -
        through link /bin -> usr/bin (owner 0)
      SAFE /usr/bin/sh
        from line 3 of -
        through link /usr/bin/sh -> dash (owner 0)
      WEAK '/var/mail/night job.sh'
        from line 3 of -
        weakness: folder /var/mail (mode 2775, owner 0, group 8)
          Anyone in group 8 can add, remove or replace its entries.
        not inspected: '/var/mail/night job.sh'
          It doesn't exist.
      WEAK '/var/mail/./50%'
        from line 3 of -
        weakness: folder /var/mail (mode 2775, owner 0, group 8)
          Anyone in group 8 can add, remove or replace its entries.
        not inspected: '/var/mail/50%'
          It doesn't exist.

      Proposed changes, best first. None has been made.
        1. Protects 2 paths, and makes 0 safe by itself (mode 2775 to 2755):
           chmod g-w /var/mail
      With every change made, 2 of 4 paths would be safe.

      Verdict: 2 safe, 2 weak, 0 unknown.
      """
    expect run_command("-g 50 --crontab -", input: input)
      == whole_report(body, exit_code: 1, groups: "50")
  })
}

test "every kind of relative path is joined to the folder, with one slash" with scenarios {
  with_debian(() => {
    expect led_to("cd {each("/srv", "/srv/", "'/srv' 2>&1")} && true && run-parts jobs && ../a")
      == "/usr/bin/run-parts /srv/jobs /srv/jobs/backup /srv/jobs/rotate /srv/../a"
    expect led_to("cd /var/mail && du", "PATH=:bin:/bin") == "/var/mail/du /var/mail/bin/du /bin/du"
    expect led_to("cd /srv && du", "PATH=~/bin:/bin") == "…"
  })
}

test "a relative path is given up unless the working folder is certain" with scenarios {
  with_debian(() => {
    start = each(
      "cd /srv;",
      "cd /srv ||",
      "cd /srv && true |",
      "cd /srv && true &",
      "cd /srv && (",
      "cd /srv && \{",
      "cd /srv && cd /etc &&",
      "cd /srv && cd &&",
      "cd /srv; true &&",
      "(cd /srv &&",
      "true && cd /srv &&",
      "cd srv &&",
      "cd /sr? &&",
      "cd &&",
      "cd -P /srv &&",
      "cd /srv /etc &&",
      "echo /srv &&",
    )
    expect led_to("{start} /bin/du && ./job") == "/bin/du …"
  })
}

test "nothing is joined to a folder that sh and Linux may find in different places" with scenarios {
  with_debian(() => {
    add_program("/usr/job")
    expect led_to("cd /bin/.. && ./job") == "…"
    expect led_to("cd /usr/bin/.. && ./job") == "/usr/bin/.././job"
    expect led_to("cd /bin && ../job") == "/bin/../job"
  })
}

test "nothing is joined to a folder with .. after a missing folder or a file" with scenarios {
  with_debian(() => {
    scenarios.write_file("/etc/passwd", "")
    input = """
      PATH=.:/usr/bin
      @daily cd /var/no-such-folder/../local && sync
      @daily cd /etc/passwd/../../var/local && /usr/bin/du && ./job

      """
    body = """
      SAFE /usr/bin/du
        from line 3 of -
      UNKNOWN line 2 of -
        not followed: audit the rest of it by hand.
      UNKNOWN line 3 of -
        not followed: audit the rest of it by hand.

      Verdict: 1 safe, 0 weak, 2 unknown.
      """
    expect run_command("-C -", input: input) == whole_report(body, exit_code: 3)
  })
}

test "a folder with .. is joined to if it can be followed" with scenarios {
  with_debian(() => {
    io.make_folders("/var/cache")
    input = """
      PATH=.:/usr/bin
      @daily cd /var/cache/../local && sync
      @daily cd /var/no-such-folder/../local && /usr/bin/du

      """
    body = """
      WEAK /var/cache/../local/./sync
        from line 2 of -
        weakness: folder /var/local (mode 2775, owner 0, group 50)
          Anyone in group 50 can add, remove or replace its entries.
        not inspected: /var/local/sync
          It doesn't exist.
      SAFE /usr/bin/sync
        from line 2 of -
      SAFE /usr/bin/du
        from line 3 of -

      Proposed changes, best first. None has been made.
        1. Protects 1 path, and makes 0 safe by itself (mode 2775 to 2755):
           chmod g-w /var/local
      With every change made, 2 of 3 paths would be safe.

      Verdict: 2 safe, 1 weak, 0 unknown.
      """
    expect run_command("-C -", input: input) == whole_report(body, exit_code: 1)
  })
}
