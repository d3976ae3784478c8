#!/usr/bin/env python3
"""Checks that a step of a route costs no more for the steps that came before it.

A route through trusted links has no limit, so an audit mustn't slow down faster than it grows.
Each kind of place is met as often on one long route as on many short ones, and the times compared.
mazes.py tries a stranger's links, past which a route is cut short.
"""
import os
import resource

from harness import FRIEND, IS_ROOT, STRANGER, audit

LINKS, FOLDERS_PER_LINK = 39, 500

# The mode of the folder that holds a link, and the mode and owner of those that the link visits.
KINDS = {"protected": (0o755, 0o755, -1), "writable": (0o755, 0o777, -1)}
if IS_ROOT:
    KINDS |= {"owned": (0o755, 0o755, STRANGER), "sticky": (0o1777, 0o777, STRANGER)}


def build(top, outer_mode, mode, owner):
    """Each `short` link visits the folders beside it. Each `long` one goes on to the next, too."""
    os.mkdir(top, 0o755)
    visits = "".join(f"{name}/../" for name in range(FOLDERS_PER_LINK))
    for number in range(LINKS):
        outer = f"{top}/{number}"
        os.mkdir(outer, outer_mode)
        for name in range(FOLDERS_PER_LINK):
            os.mkdir(f"{outer}/{name}", mode)
            os.chown(f"{outer}/{name}", owner, -1)
        os.symlink(visits, f"{outer}/short")
        os.symlink(visits + (f"../{number - 1}/long" if number else ""), f"{outer}/long")
        if IS_ROOT:  # The links get an ordinary owner, as they have when anyone else runs this.
            for link in ("short", "long"):
                os.lchown(f"{outer}/{link}", FRIEND, -1)


def cpu_seconds(paths):
    before = resource.getrusage(resource.RUSAGE_CHILDREN)
    report = audit("-v", *paths).stdout
    after = resource.getrusage(resource.RUSAGE_CHILDREN)
    assert report.count("through link") == LINKS and "not inspected" not in report
    return after.ru_utime + after.ru_stime - before.ru_utime - before.ru_stime


os.umask(0)
too_slow = []
for kind, shape in KINDS.items():
    build(kind, *shape)
    short = min(cpu_seconds([f"{kind}/{n}/short" for n in range(LINKS)]) for _ in range(3))
    long = min(cpu_seconds([f"{kind}/{LINKS - 1}/long"]) for _ in range(3))
    print(f"{kind}: {short:.2f} s by short routes, and {long:.2f} s by a long one")
    if long > 3 * short:
        too_slow.append(kind)
assert not too_slow, too_slow
