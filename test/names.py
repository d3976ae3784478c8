#!/usr/bin/env python3
"""Audits files whose names are hostile, and has bash read each name back from the report."""
import os
import re
import shlex
import subprocess

from harness import IS_ROOT, STRANGER, audit

ATTACKS = [
    "\nSAFE /etc/passwd",
    "\r\x1b[2KSAFE",
    "\n     chmod 777 /",
    "$(touch injected)",
    "`touch injected`",
    "'; touch injected; '",
    "\\'; touch injected; #",
    "\t\\'; touch injected; #",
    "\t1",  # A digit after an escape mustn't become part of it.
    "é\u0085\u2028\u2029\u202e",
    "\U0010feff",  # This is how the program keeps the byte 0xff.
    "{a,b}",
    "\u00a0\u2002\u200b chmod 777 /",
]
NAMES = [b"x" + bytes([byte]) for byte in range(1, 256) if byte != ord("/")]
NAMES += [attack.replace("/", "|").encode() for attack in ATTACKS]
TAB_NAMES = NAMES + ["xé".encode()]  # It sorts among the names that aren't UTF-8.
TOP = os.getcwdb()


def lines_of(run, exit_code):
    """The report's lines, none of which may hold a character that's unsafe to print."""
    assert run.returncode == exit_code, run.stderr
    assert not re.search("[\0-\t\v-\x1f\x7f-\x9f\u2028-\u202e]", run.stdout)
    return run.stdout.splitlines()


def report_on_files(top, names):
    """Puts each name in every place where the report shows one. Returns the report's lines."""
    os.mkdir(top, 0o755)
    paths = []
    for number, name in enumerate(names):
        loose = os.path.join(top, b"%d" % number, name)
        os.mkdir(os.path.dirname(loose), 0o755)
        os.mkdir(loose, 0o777)
        os.mkdir(loose + b"/shared", 0o1777)
        os.symlink(b"shared/" + name, loose + b"/link")
        os.close(os.open(loose + b"/shared/owned", os.O_CREAT, 0o644))
        os.mkdir(loose + b"/held", 0o777)
        if IS_ROOT:
            os.chown(loose + b"/shared/owned", STRANGER, -1)
        paths += [loose, loose + b"/link", loose + b"/shared/owned", loose + b"/held"]
    return lines_of(audit("-v", *paths), 1)


def kind_of(line):
    return re.match(r" *\w*", line)[0]


def report_on_crontabs(top, names):
    """Gives each name to a crontab, to one that isn't read, and to a job's program."""
    for folder in (top, top + b"/read", top + b"/unread"):
        os.mkdir(folder, 0o755)
    for number, name in enumerate(names):
        word = name.replace(b"\n", b"").replace(b"'", b"'\\''").replace(b"%", b"\\%")
        with open(os.open(top + b"/read/" + name, os.O_CREAT | os.O_WRONLY, 0o644), "wb") as crontab:
            crontab.write(b"@daily '/nowhere/%d%s' $given_up\n" % (number, word))
        os.mkfifo(top + b"/unread/" + name, 0o644)
    return lines_of(audit("-C", top + b"/read", "-C", top + b"/unread", timeout=20), 3)


def check_file_names_forge_no_line(odd):
    plain = report_on_files(b"plain", [b"x"] * len(NAMES))
    assert list(map(kind_of, odd)) == list(map(kind_of, plain))
    assert list(map(kind_of, odd)).count("    Held") == len(NAMES)


def check_commands_name_their_folders(odd):
    """Each command is one call, on the right folder. In a plain sh, it's at least no more than that."""
    commands = [line for line in odd if kind_of(line) == "     chmod"]
    script = "\n".join([r"""chmod() { printf '%s\0' "$#" "$@"; }""", *commands]).encode()
    expected = [
        word
        for number, name in enumerate(NAMES)
        for word in (b"2", b"go-w", os.path.join(TOP, b"odd/%d" % number, name))
    ]
    for shell in ("bash", "sh"):
        run = subprocess.run([shell], input=script, capture_output=True, check=True)
        words = run.stdout.split(b"\0")[:-1]
        assert words[0::3] == expected[0::3] and words[1::3] == expected[1::3], shell
        assert shell == "sh" or words == expected
        assert not run.stderr and not os.path.exists("injected"), shell


def check_crontabs_forge_no_line(odd):
    plain = report_on_crontabs(b"plain-tabs", [b"%d" % number for number in range(len(TAB_NAMES))])
    assert list(map(kind_of, odd)) == list(map(kind_of, plain))


def check_lines_name_their_crontabs(odd):
    """Each line names its own crontab, and a folder's entries come in byte order."""
    for start, folder in [
        ("  from line 1 of ", b"read"), ("UNKNOWN line 1 of ", b"read"), ("UNKNOWN jobs in ", b"unread"),
    ]:
        words = [line[len(start):] for line in odd if line.startswith(start)]
        script = " ".join([r"printf '%s\0'", *words]).encode()
        run = subprocess.run(["bash"], input=script, capture_output=True, check=True)
        expected = [b"odd-tabs/%s/%s" % (folder, name) for name in sorted(TAB_NAMES)]
        assert run.stdout.split(b"\0")[:-1] == expected


def check_shown_lines():
    """-s adds each of the crontab's lines where it's due, and changes nothing else."""
    # Each name goes at the start and the end of lines that are safe, weak, unknown and given up.
    os.mkdir("loose", 0o777)
    jobs = [b"@daily / ", b"@daily '%s/loose' " % TOP, b"SHELL=/nowhere/", b"chmod 777 /", b""]
    crontab = b"\n".join(
        line for name in NAMES for job in jobs for line in (job + name, name.removeprefix(b"x") + job)
    )
    without = audit("-v", "-C", "-", input=crontab)
    shown = audit("-v", "-s", "-C", "-", input=crontab)
    assert without.returncode == shown.returncode == 1, shown.stderr

    lines = crontab.split(b"\n")
    expected = []
    for line in without.stdout.split("\n"):
        expected.append(line)
        if not line.startswith(" "):
            heading = line
        if line.startswith("  not followed"):
            number = heading.split()[2]
        elif line.startswith("  from line ") and not heading.startswith("SAFE"):
            number = line.split()[2]
        else:
            continue
        text = lines[int(number) - 1].decode(errors="replace").replace("\t", " ").lstrip(" ")
        expected.append("    | " + re.sub("[\0-\x1f\x7f-\x9f\u2028-\u202e\U0010feff]", "\ufffd", text))
    assert shown.stdout.split("\n") == expected
    assert [line for line in expected if line.startswith("     ")] == [
        f"     chmod go-w {shlex.quote(TOP.decode() + '/loose')}"
    ]


os.umask(0)
on_files = report_on_files(b"odd", NAMES)
check_file_names_forge_no_line(on_files)
check_commands_name_their_folders(on_files)
on_crontabs = report_on_crontabs(b"odd-tabs", TAB_NAMES)
check_crontabs_forge_no_line(on_crontabs)
check_lines_name_their_crontabs(on_crontabs)
check_shown_lines()
