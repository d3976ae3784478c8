#!/usr/bin/env python3
"""Audits files whose names are hostile, and has bash read each name back from the report."""
import os
import re
import shlex
import subprocess

ATTACKS = [
    "\nSAFE /etc/passwd",
    "\r\x1b[2KSAFE",
    "\n     chmod 777 /",
    "$(touch injected)",
    "`touch injected`",
    "'; touch injected; '",
    "\\'; touch injected; #",
    "\t\\'; touch injected; #",
    "\t1",  # A digit after an escape mustn't become part of it.
    "é\u0085\u2028\u2029\u202e",
    "\U0010feff",  # This is how the program keeps the byte 0xff.
    "{a,b}",
    "\u00a0\u2002\u200b chmod 777 /",
]
NAMES = [b"x" + bytes([byte]) for byte in range(1, 256) if byte != ord("/")]
NAMES += [attack.replace("/", "|").encode() for attack in ATTACKS]
TOP = os.getcwdb()
ABOVE = [os.stat("./" + "../" * up) for up in range(TOP.count(b"/") + 1)]
TRUST = [f"-u{folder.st_uid}" for folder in ABOVE]
TRUST += [f"-g{folder.st_gid}" for folder in ABOVE if folder.st_gid != os.getgid()]


def audit(top, names):
    """Puts each name in every place where the report shows one. Returns the report's lines."""
    os.mkdir(top, 0o755)
    paths = []
    for number, name in enumerate(names):
        loose = os.path.join(top, b"%d" % number, name)
        os.mkdir(os.path.dirname(loose), 0o755)
        os.mkdir(loose, 0o777)
        os.mkdir(loose + b"/shared", 0o1777)
        os.symlink(b"shared/" + name, loose + b"/link")
        os.close(os.open(loose + b"/shared/owned", os.O_CREAT, 0o644))
        os.mkdir(loose + b"/held", 0o777)
        if os.getuid() == 0:
            os.chown(loose + b"/shared/owned", 60002, -1)
        paths += [loose, loose + b"/link", loose + b"/shared/owned", loose + b"/held"]
    run = subprocess.run([os.environ["PROGRAM"], *TRUST, "-v", *paths], capture_output=True)
    assert run.returncode == 1, run.stderr
    report = run.stdout.decode()
    assert not re.search("[\0-\t\v-\x1f\x7f-\x9f\u2028-\u202e]", report)
    return report.splitlines()


def kind_of(line):
    return re.match(r" *\w*", line)[0]


os.umask(0)
plain = audit(b"plain", [b"x"] * len(NAMES))
odd = audit(b"odd", NAMES)

# The names make no difference to which lines there are.
assert list(map(kind_of, odd)) == list(map(kind_of, plain))
assert list(map(kind_of, odd)).count("    Held") == len(NAMES)

# Each command is one call, on the right folder. In a plain sh, it's at least no more than that.
commands = [line for line in odd if kind_of(line) == "     chmod"]
script = "\n".join([r"""chmod() { printf '%s\0' "$#" "$@"; }""", *commands]).encode()
expected = [
    word
    for number, name in enumerate(NAMES)
    for word in (b"2", b"go-w", os.path.join(TOP, b"odd/%d" % number, name))
]
for shell in ("bash", "sh"):
    run = subprocess.run([shell], input=script, capture_output=True, check=True)
    words = run.stdout.split(b"\0")[:-1]
    assert words[0::3] == expected[0::3] and words[1::3] == expected[1::3], shell
    assert shell == "sh" or words == expected
    assert not run.stderr and not os.path.exists("injected"), shell


def audit_crontabs(top, names):
    """Gives each name to a crontab, to one that isn't read, and to a job's program."""
    for folder in (top, top + b"/read", top + b"/unread"):
        os.mkdir(folder, 0o755)
    for number, name in enumerate(names):
        word = name.replace(b"\n", b"").replace(b"'", b"'\\''").replace(b"%", b"\\%")
        with open(os.open(top + b"/read/" + name, os.O_CREAT | os.O_WRONLY, 0o644), "wb") as crontab:
            crontab.write(b"@daily '/nowhere/%d%s' $given_up\n" % (number, word))
        os.mkfifo(top + b"/unread/" + name, 0o644)
    command = [os.environ["PROGRAM"], *TRUST, "-C", top + b"/read", "-C", top + b"/unread"]
    run = subprocess.run(command, capture_output=True, timeout=20)
    assert run.returncode == 3, run.stderr
    report = run.stdout.decode()
    assert not re.search("[\0-\t\v-\x1f\x7f-\x9f\u2028-\u202e]", report)
    return report.splitlines()


# Nor do a crontab's name and contents make any difference to which lines there are.
names = NAMES + ["xé".encode()]  # It sorts among the names that aren't UTF-8.
plain = audit_crontabs(b"plain-tabs", [b"%d" % number for number in range(len(names))])
odd = audit_crontabs(b"odd-tabs", names)
assert list(map(kind_of, odd)) == list(map(kind_of, plain))

# Each line names its own crontab, and a folder's entries come in byte order.
for start, folder in [
    ("  from line 1 of ", b"read"), ("UNKNOWN line 1 of ", b"read"), ("UNKNOWN jobs in ", b"unread"),
]:
    words = [line[len(start):] for line in odd if line.startswith(start)]
    script = " ".join([r"printf '%s\0'", *words]).encode()
    run = subprocess.run(["bash"], input=script, capture_output=True, check=True)
    assert run.stdout.split(b"\0")[:-1] == [b"odd-tabs/%s/%s" % (folder, n) for n in sorted(names)]


def check_shown(crontab):
    """Checks that -s adds each of the crontab's lines where it's due, and changes nothing else."""
    without, shown = (
        subprocess.run(
            [os.environ["PROGRAM"], *TRUST, *options, "-C", "-"],
            input=crontab, capture_output=True,
        )
        for options in (["-v"], ["-v", "-s"])
    )
    assert without.returncode == shown.returncode == 1, shown.stderr

    lines = crontab.split(b"\n")
    expected = []
    for line in without.stdout.decode().split("\n"):
        expected.append(line)
        if not line.startswith(" "):
            heading = line
        if line.startswith("  not followed"):
            number = heading.split()[2]
        elif line.startswith("  from line ") and not heading.startswith("SAFE"):
            number = line.split()[2]
        else:
            continue
        text = lines[int(number) - 1].decode(errors="replace").replace("\t", " ").lstrip(" ")
        expected.append("    | " + re.sub("[\0-\x1f\x7f-\x9f\u2028-\u202e\U0010feff]", "\ufffd", text))
    assert shown.stdout.decode().split("\n") == expected
    assert [line for line in expected if line.startswith("     ")] == [
        f"     chmod go-w {shlex.quote(TOP.decode() + '/plain/0/x')}"
    ]


# Each name goes at the start and the end of lines that are safe, weak, unknown and given up.
JOBS = [b"@daily / ", b"@daily '%s/plain/0/x' " % TOP, b"SHELL=/nowhere/", b"chmod 777 /", b""]
check_shown(b"\n".join(
    line for name in NAMES for job in JOBS for line in (job + name, name.removeprefix(b"x") + job)
))
