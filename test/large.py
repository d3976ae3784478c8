#!/usr/bin/env python3
"""Audits very many paths and jobs, and the longest routes through trusted links.

Those routes are followed to their ends. mazes.py tries a stranger's links, which have a limit.
"""
import itertools
import os
import string
import subprocess
import time

from harness import HELD_BACK, audit


def weak_report(lines, seconds=120, option="--list"):
    """Audits these lines as standard input, and expects some path to be weak."""
    started = time.monotonic()
    run = audit(option, "-", input="\n".join(lines), timeout=seconds)
    print(f"{len(lines)} lines took {time.monotonic() - started:.1f} s")
    assert run.returncode == 1, run.stderr
    return run.stdout


os.umask(0)
top = os.getcwd()

paths = []
for group in range(100):
    os.makedirs(f"many/{group}")
    for job in range(1000):
        paths.append(f"many/{group}/{job}")
        os.close(os.open(paths[-1], os.O_CREAT, 0o755))
report = weak_report(paths)
assert "Verdict: 0 safe, 100000 weak, 0 unknown." in report
assert report.count("Protects 1000 paths") == 100

# As many jobs, which all lead to one program too, and then as many commands in one job.
jobs = [f"@daily cd '{top}' && sh {path} >/dev/null; $given_up" for path in paths]
report = weak_report(jobs, option="-C")
assert "Verdict: 1 safe, 100000 weak, 100000 unknown." in report
assert report.count("  from line ") == 200000
report = weak_report(jobs, option="-sC")
assert [line[6:] for line in report.splitlines() if line.startswith("    | ")] == jobs + jobs
job = " && ".join([f"@daily cd '{top}'", *paths, *(f"true {path}" for path in paths)])
assert "Verdict: 0 safe, 100000 weak, 0 unknown." in weak_report([job], option="-C")

# A line is shown whole, however long it is.
job = f"@daily '{top}/{paths[0]}' $given_up %" + "é \\ " * 2_000_000
assert weak_report([job], option="-sC").splitlines().count(f"    | {job}") == 2

# Forty links, each of which goes in and out of as many loose folders of its own as it can name.
names = ["".join(pair) for pair in itertools.product(string.ascii_lowercase, repeat=2)]
for number in range(40):
    for name in names:
        os.makedirs(f"wide/{number}/{name}")
    onward = f"../{number - 1}/link" if number else "."
    os.symlink("".join(f"{name}/../" for name in names) + onward, f"wide/{number}/link")
report = weak_report([f"wide/39/link/{name}" for name in names[:10]], seconds=20)
assert report.count("chmod") == 1 and f"chmod go-w {top}/wide\n" in report
assert report.count(f"{HELD_BACK} {top}/wide/") == 40 * (len(names) + 1)

# Forty links, each of which goes all the way down through the same loose folders.
depth = (4000 - len(top)) // 2
bottom = top
for _ in range(depth):
    bottom += "/d"
    os.mkdir(bottom)
for number in range(40):
    os.symlink(f"{bottom}/{number - 1}" if number else bottom, f"{bottom}/{number}")

# Linux follows this link, but no call can name what's behind it in full.
long_name = "n" * 200
os.chdir(bottom)
os.mkdir(long_name, 0o755)
os.symlink(long_name, "beyond")
os.chdir(top)

try:
    report = weak_report([f"{bottom}/39"])
    assert report.count("through link") == 40 and "not inspected" not in report
    assert report.count("chmod") == 1 and f"chmod go-w {top}/d\n" in report
    assert report.count(f"{HELD_BACK} {top}/d/") == depth - 1
    assert f"not inspected: {bottom}/{long_name}\n" in weak_report([f"{bottom}/beyond"])
finally:
    subprocess.run(["rm", "-rf", "d"], check=True)  # It's too deep for some tools to remove.
