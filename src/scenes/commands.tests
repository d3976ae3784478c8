// The paths that a job's commands lead to, and the lines that are given up.
import file_details
import server/scenarios { run_command }
import ../main { add_program, led_to, outline, whole_report, with_debian }

test "each job in a folder of crontabs is followed to its program" with scenarios {
  with_debian(() => {
    body = """
      SAFE /etc/cron.d
      SAFE /etc/cron.d/e2scrub_all
      SAFE /usr/lib/x86_64-linux-gnu/e2fsprogs/e2scrub_all_cron
        from line 1 of /etc/cron.d/e2scrub_all
      SAFE /sbin/e2scrub_all
        from line 2 of /etc/cron.d/e2scrub_all
        through link /sbin -> usr/sbin (owner 0)

      Verdict: 4 safe, 0 weak, 0 unknown.
      """
    expect run_command("-c /etc/cron.d") == whole_report(body)
  })
}

test "a path names each line that led to it once, in whichever crontab" with scenarios {
  with_debian(() => {
    scenarios.write_file("/etc/tabs/a b", "@daily root /bin/du; /bin/du\n\nSHELL=/bin/du")
    scenarios.write_file("/etc/tabs/c", "@daily root /bin/du; /etc/tabs")
    expect outline(run_command("-c /etc/tabs -c /etc/tabs/c")) == [
      "SAFE /etc/tabs",
      "  from line 1 of /etc/tabs/c",
      "SAFE '/etc/tabs/a b'",
      "SAFE /bin/du",
      "  from line 1 of '/etc/tabs/a b'",
      "  from line 3 of '/etc/tabs/a b'",
      "  from line 1 of /etc/tabs/c",
      "SAFE /etc/tabs/c",
    ]
  })
}

test "a SHELL setting is audited, and has to be absolute" with scenarios {
  with_debian(() => {
    expect led_to("true", "SHELL = '/var/mail/$sh'") == "'/var/mail/$sh'"
    expect led_to("/bin/du", each("SHELL=bash", "SHELL=")) == "/bin/du …"
  })
}

test "sh's harmless commands are skipped, but not programs with their names" with scenarios {
  with_debian(() => {
    expect led_to("cd ~; test -e /a*; [ /b ]; 'echo' /c; true; A=1; exit 1") == ""
    expect led_to("/bin/echo /a; /bin/[ b ]") == "/bin/echo '/bin/['"
  })
}

test "sh's own syntax is given up, even if a program has its name" with scenarios {
  with_debian(() => {
    name = each("command", "if", "export", "!")
    add_program("/usr/bin/{name}")
    expect led_to("{name} /tmp/job") == "…"
  })
}

test "a line that's given up keeps what came before, and nothing after" with scenarios {
  with_debian(() => {
    unclear = each("/a*", "/[ab]", "~/a", "./a", "''", "echo $A", "PATH=/a /b", "'", "exec /a")
    expect led_to("/bin/du; {unclear}; /bin/sort") == "/bin/du …"
  })
}

test "each line that's given up counts as an unknown path" with scenarios {
  with_debian(() => {
    input = """
      @daily /usr/bin/du > /tmp/du-$(date +\\%F)
      @daily cd /usr/bin; ./sync
      @daily nice /var/mail/job
      @daily /usr/bin/sh -c sync
      @daily no-such-program
      0 3 * *
      @daily sync

      """
    body = """
      SAFE /usr/bin/du
        from line 1 of -
      SAFE /usr/bin/nice
        from line 3 of -
      SAFE /usr/bin/sh
        from line 4 of -
        through link /usr/bin/sh -> dash (owner 0)
      SAFE /usr/bin/sync
        from line 7 of -
      UNKNOWN line 1 of -
        not followed: audit the rest of it by hand.
      UNKNOWN line 2 of -
        not followed: audit the rest of it by hand.
      UNKNOWN line 3 of -
        not followed: audit the rest of it by hand.
      UNKNOWN line 4 of -
        not followed: audit the rest of it by hand.
      UNKNOWN line 5 of -
        not followed: audit the rest of it by hand.
      UNKNOWN line 6 of -
        not followed: audit the rest of it by hand.

      Verdict: 4 safe, 0 weak, 6 unknown.
      """
    expect run_command("--user-crontab -", input: input) == whole_report(body, exit_code: 3)
  })
}

test "a wrapper is audited, and its arguments give up the line" with scenarios {
  with_debian(() => {
    name = each("env", "flock", "ionice", "nice", "nohup", "su", "sudo", "timeout", "xargs")
    expect led_to("/bin/{name} /a; /bin/sort") == "/bin/{name} …"
    expect led_to("/bin/{name} >/a | /bin/sort") == "/bin/{name} /bin/sort"
  })
}

test "an interpreter's first argument is audited, and no other" with scenarios {
  with_debian(() => {
    expect led_to("bash </a /b -c /d; du /e") == "/usr/bin/bash /b /usr/bin/du"
    expect led_to("/opt/python3.11 /a $B") == "/opt/python3.11 /a …"
    expect led_to("sh {each("", "</a", "-e /a", "'-' /a", "a", "/a*", "''", "$A")}; du")
      == "/usr/bin/sh …"
  })
}

test "run-parts leads to its folder, and each entry" with scenarios {
  with_debian(() => {
    input = """
      47 6 * * 7 root test -x /usr/sbin/anacron || \{ cd / && run-parts --report /etc/cron.weekly; }

      """
    body = """
      SAFE /usr/bin/run-parts
        from line 1 of -
      SAFE /etc/cron.weekly
        from line 1 of -
      SAFE /etc/cron.weekly/man-db
        from line 1 of -

      Verdict: 3 safe, 0 weak, 0 unknown.
      """
    expect run_command("-c -", input: input) == whole_report(body)
  })
}

test "run-parts needs one folder that can be listed" with scenarios {
  with_debian(() => {
    expect led_to("/bin/run-parts /srv/jobs/ -v --regex=*; du")
      == "/bin/run-parts /srv/jobs/ /srv/jobs/backup /srv/jobs/rotate /usr/bin/du"
    expect led_to("run-parts /var/mail") == "/usr/bin/run-parts /var/mail"
    expect led_to("run-parts {each("", "-v", "/srv /etc", "/sr?", "srv")}; du")
      == "/usr/bin/run-parts …"

    file_details.chmod("/srv/jobs", 0o311)
    operand = each("/gone", "/etc/backup", "/srv/jobs")
    expect led_to("run-parts {operand}; du") == "/usr/bin/run-parts {operand} …"
  })
}

test "a here-document's delimiter isn't taken for the program or script" with scenarios {
  with_debian(() => {
    expect led_to("<<- true du", "PATH=/tmp:/bin") == "/tmp/du /bin/du"
    expect led_to("sh <<- /srv/jobs/backup /tmp/job") == "/usr/bin/sh /tmp/job"
  })
}

test "a here-document, a bare wrapper and a versioned interpreter are followed" with scenarios {
  with_debian(() => {
    add_program("/usr/bin/perl5.36.0")
    scenarios.write_file("/etc/passwd", "")
    input = """
      @daily <<- true /var/mail/job
      @daily env | perl5.36.0 /etc/passwd
      @daily exec /usr/bin/du

      """
    body = """
      WEAK /var/mail/job
        from line 1 of -
        weakness: folder /var/mail (mode 2775, owner 0, group 8)
          Anyone in group 8 can add, remove or replace its entries.
        not inspected: /var/mail/job
          It doesn't exist.
      SAFE /usr/bin/env
        from line 2 of -
      SAFE /usr/bin/perl5.36.0
        from line 2 of -
      SAFE /etc/passwd
        from line 2 of -
      UNKNOWN line 3 of -
        not followed: audit the rest of it by hand.

      Proposed changes, best first. None has been made.
        1. Protects 1 path, and makes 0 safe by itself (mode 2775 to 2755):
           chmod g-w /var/mail
      With every change made, 3 of 5 paths would be safe.

      Verdict: 3 safe, 1 weak, 1 unknown.
      """
    expect run_command("-C -", input: input) == whole_report(body, exit_code: 1)
  })
}
