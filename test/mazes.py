#!/usr/bin/env python3
"""Audits folders of links that lead into a stranger's mazes, in a time and memory that a server has."""
import itertools
import os
import re
import string
import subprocess
import sys
from pathlib import Path

from harness import IS_ROOT, STRANGER, audit_command

TOP = os.getcwd()
PAIRS = ["".join(pair) for pair in itertools.product(string.ascii_lowercase, repeat=2)]


def plant_folder(path, mode=0o755):
    os.mkdir(path, mode)
    os.chown(path, STRANGER, -1)
    return path


def plant_link(target, path):
    os.symlink(target, path)
    os.lchown(path, STRANGER, -1)


def plant_chain(folder, detour, length):
    """Makes links that each take the detour, and go on to the one before. Returns the last."""
    Path(folder, "0").touch()
    for number in range(1, length + 1):
        plant_link(f"{detour}{number - 1}", f"{folder}/{number}")
    return f"{folder}/{length}"


def plant_depths(folder, name, size, mode=0o755):
    """Makes folders inside each other, until their path has nearly `size` bytes."""
    while len(os.fsencode(f"{folder}/{name}")) <= size:
        folder = plant_folder(f"{folder}/{name}", mode)
    return folder


def report_size(entrance, count, *options):
    """Puts `count` links to the maze in a loose folder. Returns the size of the report."""
    os.mkdir("open", 0o777)
    for number in range(count):
        plant_link(entrance, f"open/{number}")
    Path("crontab").write_text(f"@daily run-parts '{TOP}/open'\n")
    with open("crontab") as crontab, open("report", "w") as report:
        child = subprocess.Popen(audit_command(*options, "-C", "-"), stdin=crontab, stdout=report)
    _, status, usage = os.wait4(child.pid, 0)
    seconds, megabytes = usage.ru_utime + usage.ru_stime, usage.ru_maxrss / 1000
    assert os.waitstatus_to_exitcode(status) == 1, status
    assert seconds < 10 and megabytes < 500, (seconds, megabytes)
    with open("report", "rb") as report:
        assert sum(bool(re.match(rb"WEAK .*/open/\d+", line)) for line in report) == count
    subprocess.run(["rm", "-r", "open"], check=True)
    return os.path.getsize("report")


def check(entrance):
    # A few links come first, so that a fault doesn't take all of this machine's memory.
    assert report_size(entrance, 4) < 4 * 200_000
    report_size(entrance, 2000)


if not IS_ROOT:
    Path(os.environ["SKIP_FILE"]).write_text("only root can give a link away")
    sys.exit()

os.umask(0)
plant_chain(plant_folder("m"), "./" * 2040, 39)
check("../m/39")

bottom = plant_depths(plant_folder(f"{TOP}/wide"), "n" * 100, 3850)
for name in PAIRS:
    plant_folder(f"{bottom}/{name}")
check(plant_chain(bottom, "".join(f"{name}/../" for name in PAIRS), 38))

# However a maze is built, one link into it adds only so much to a report that lists every step.
for number, (name, size, mode, detour) in enumerate(itertools.product(
    ["d", "n" * 250, "\1" * 250],
    [0, 600, 3800],
    [0o755, 0o777, 0o1777],
    ["dots", "slashes", "visits", "root", "descents"],
)):
    bottom = plant_depths(plant_folder(f"{TOP}/{number}"), name, size, mode)
    for pair in PAIRS[:100]:
        plant_folder(f"{bottom}/{pair}", mode)
    detours = {
        "dots": "./" * 2040,
        "slashes": "." + "/" * 4080,
        "visits": "".join(f"{pair}/../" for pair in PAIRS[:100]),
        "root": "/." * ((4080 - len(bottom)) // 2) + f"{bottom}/",
        "descents": f"{bottom}/",
    }
    try:
        assert report_size(plant_chain(bottom, detours[detour], 39), 1, "-v") < 400_000, number
    finally:
        subprocess.run(["rm", "-rf", str(number)], check=True)  # It's too deep for some tools.
