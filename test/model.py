#!/usr/bin/env python3
"""Audits random trees on the real disk, and compares the reports with a plain model.

The model leaves links to realpath, and tries out a few people on each folder. The counts beside
a proposed change are checked by making that change, and asking the model again.
"""
import os
import random
import re
import stat
import subprocess
from collections import Counter
from functools import cache
from pathlib import Path

from harness import (
    FRIEND, FRIENDS, HELD_BACK, IS_ROOT, ME, MY_GROUP, PASSERBY, STRANGER, STRANGERS, TRUSTED_USERS,
    audit, open_scratch_folder,
)

TOP = Path.cwd()
PEOPLE = [
    (user, groups)
    for user in (STRANGER, PASSERBY)
    for groups in ((), (STRANGERS,), (MY_GROUP,))
]
LIMIT = 16384
NAMES = ["a", "b", "c"]
NULL = (stat.S_IFCHR, os.makedev(1, 3))
# The null device, the zero device, two whose numbers are like null's, a block device with its very
# numbers, a pipe and a socket.
SPECIAL_FILES = [NULL] * 3 + [
    (stat.S_IFCHR, os.makedev(1, 5)),
    (stat.S_IFCHR, os.makedev(1, 259)),
    (stat.S_IFCHR, os.makedev(257, 3)),
    (stat.S_IFBLK, os.makedev(1, 3)),
    (stat.S_IFIFO, 0),
    (stat.S_IFSOCK, 0),
]
NOUNS = {
    stat.S_IFREG: "file",
    stat.S_IFDIR: "folder",
    stat.S_IFLNK: "link",
    stat.S_IFCHR: "device",
    stat.S_IFBLK: "block device",
    stat.S_IFIFO: "pipe",
    stat.S_IFSOCK: "socket",
}
# The trees have to be varied enough to show something, so each of these has to come up often.
FEATURES = {
    # of paths
    "SAFE", "WEAK", "UNKNOWN", "relative and SAFE", "relative and WEAK", "relative and UNKNOWN",
    "slash after a folder", "slash after a file", "device", "weak, and only advised on",
    "weak, by a second name",
    # of changes
    "command", "held back",
    # of searches of PATH
    "found at once", "found late", "not found", "went past a program", "ended at a program",
}
if IS_ROOT:  # It takes a stranger's link.
    FEATURES.add("cut short")


def may(person, info, wanted):
    user, groups = person
    bits = info.st_mode >> 3 if info.st_gid in groups else info.st_mode
    return user == info.st_uid or bits & wanted == wanted


def may_swap(person, folder, name):
    info = os.stat(folder)
    if not may(person, info, 3):
        return False
    if not info.st_mode & stat.S_ISVTX or person[0] == info.st_uid:
        return True
    if name in (".", ".."):
        return False
    entry = os.path.join(folder, name)
    return not os.path.lexists(entry) or os.lstat(entry).st_uid == person[0]


def may_alter(person, target):
    info = os.stat(target)
    if (stat.S_IFMT(info.st_mode), info.st_rdev) == NULL:
        return person[0] == info.st_uid
    return may(person, info, 3 if stat.S_ISDIR(info.st_mode) else 2)


def lookups(path, links, start="/"):
    """Returns each folder and name that is looked up, and whether all of them were there."""
    made, done = [], "/" if path.startswith("/") else start
    for name in [*filter(None, path.split("/"))] + ["."] * (path.endswith("/") and path != "/"):
        if not os.path.isdir(done):
            return made, False
        folder = os.path.realpath(done)
        made.append((folder, name))
        done = os.path.join(folder, name)
        if os.path.islink(done):
            links.append(done)
            if len(links) > 40:
                return made, False
            behind, is_whole = lookups(os.readlink(done), links, folder)
            made += behind
            if not is_whole:
                return made, False
        elif not os.path.lexists(done):
            return made, False
    return made, True


def within_limit(made):
    """The lookups that are made before the route from a stranger's link on is over the limit."""
    size, is_past_stranger = 0, False
    for count, (folder, name) in enumerate(made):
        if size > LIMIT:
            return made[:count]
        entry = os.path.join(folder, name)
        target = os.readlink(entry) if os.path.islink(entry) else ""
        is_past_stranger |= bool(target) and os.lstat(entry).st_uid not in TRUSTED_USERS
        size += is_past_stranger * len(folder + target)
    return made


@cache  # Only modes change once a tree is built.
def route(working_folder, path):
    """Returns the lookups, the links among them, and the path's end if it's reached."""
    whole, _ = lookups(os.path.join(working_folder, path), [])
    made = within_limit(whole)
    links = [os.path.join(*lookup) for lookup in made if os.path.islink(os.path.join(*lookup))]
    return made, links, [os.path.realpath(path)] if os.path.exists(path) and made == whole else []


def model(path):
    """Returns the verdict, and for each weak place, who could use it."""
    made, links, ends = route(os.getcwd(), path)
    uses = {(at, who) for at, name in set(made) for who in PEOPLE if may_swap(who, at, name)}
    uses |= {(link, who) for link in links for who in PEOPLE if who[0] == os.lstat(link).st_uid}
    uses |= {(end, who) for end in ends for who in PEOPLE if may_alter(who, end)}
    return "WEAK" if uses else "SAFE" if ends else "UNKNOWN", uses


def random_path(rng):
    names = rng.choices(NAMES * 4 + [".", ".."], k=rng.randint(1, 3))
    return rng.choice(["/"] * 9 + ["//"]).join(names) + rng.choice([""] * 8 + ["/", "//"])


def make_special_file(path, special, mode):
    try:
        os.mknod(path, *special)
    except PermissionError:  # Making a device takes a privilege, and linking to one doesn't.
        path.symlink_to("/dev/null" if special == NULL else "/dev/zero")
    else:
        path.chmod(mode)


def fill(rng, top, folder, depth, special_files=SPECIAL_FILES):
    for name in NAMES:
        path = folder / name
        kind = rng.choice(["folder"] * (4 - depth) * (depth < 3) + ["file", "link", "special"])
        if kind == "link" and rng.random() < 0.2:
            path.symlink_to(rng.choice(["/dev/null", "/dev/zero"]))
        elif kind == "link":
            path.symlink_to(rng.choice(["", "../", f"{top}/"]) + random_path(rng))
        elif kind == "special":
            special = rng.choice(special_files)
            make_special_file(path, special, rng.choice([0o644, 0o620, 0o646, 0o666, 0o666]))
        elif kind == "file":
            path.touch()
            path.chmod(rng.choice([0o755] * 6 + [0o744, 0o754, 0o745, 0o655, 0o664, 0o646, 0o666, 0o1666]))
        else:
            path.mkdir()
            fill(rng, top, path, depth + 1, special_files)
            path.chmod(rng.choice([0o755] * 8 + [0o1777] * 3 + [0o777, 0o2775, 0o757, 0o766, 0o1770]))
        if IS_ROOT:
            owner = rng.choice([ME, FRIEND] * (1 if kind == "link" else 5) + [STRANGER])
            os.lchown(path, owner, rng.choice([MY_GROUP, FRIENDS, STRANGERS]))


def add_hard_links(rng, top):
    """Turns some entries into second names for others, and returns those pairs of names."""
    entries = sorted(
        os.path.join(folder, name)
        for folder, folders, others in os.walk(top)
        for name in folders + others
    )
    entries = [path for path in entries if not stat.S_ISDIR(os.lstat(path).st_mode)]
    names = []
    for path in entries:
        original = rng.choice(entries)
        if original != path and rng.random() < 0.3:
            os.unlink(path)
            os.link(original, path, follow_symlinks=False)
            names += [original, path]
    return names


def add_maze(rng, top):
    """Adds a link whose route is near the limit, and returns some paths through it."""
    os.symlink("./" * (LIMIT // len(f"{top}./") - rng.randint(0, 4)), top / "maze")
    if IS_ROOT:
        os.lchown(top / "maze", rng.choice([FRIEND, STRANGER, STRANGER]), -1)
    return [f"{top}/maze/{random_path(rng)}" for _ in range(2)]


def sections_of(report):
    return re.findall(r"^(SAFE|WEAK|UNKNOWN) (.*)\n((?:  .*\n)*)", report, re.M)


def identity(path):
    info = os.stat(path)
    return info.st_dev, info.st_ino


def is_ordinary(path):
    mode = os.lstat(path).st_mode
    return stat.S_ISREG(mode) or stat.S_ISDIR(mode) and not mode & stat.S_ISVTX


def noun(path):
    mode = os.lstat(path).st_mode
    return "sticky " * (stat.S_ISDIR(mode) and not is_ordinary(path)) + NOUNS[stat.S_IFMT(mode)]


def count_safe(judged):
    return sum(verdict == "SAFE" for verdict, _ in judged.values())


def check_verdicts(run, expected):
    sections = sections_of(run.stdout)
    assert [path for _, path, _ in sections] == list(expected)
    for verdict, path, details in sections:
        places = set(re.findall(r"weakness: [a-z ]+ (/\S*)", details))
        wanted, uses = expected[path]
        assert (verdict, places) == (wanted, {at for at, _ in uses}), (path, details, uses)
        for called, place, why in re.findall(r"weakness: ([a-z ]+) (/\S*) .*\n(.*)", details):
            assert called == noun(place), (path, details)
            if why.startswith("    Anyone"):
                assert ("Use a protected" in why) == (not is_ordinary(place)), (path, details)
        # Each of a stranger's links is listed once, in the order met.
        planted = [link for link in dict.fromkeys(route(os.getcwd(), path)[1]) if link in places]
        assert re.findall(r"weakness: link (\S*)", details) == planted, (path, details)
        assert ("not inspected" in details) == (not route(os.getcwd(), path)[2]), (path, details)
    verdicts = {verdict for verdict, _ in expected.values()}
    assert run.returncode == (1 if "WEAK" in verdicts else 3 if "UNKNOWN" in verdicts else 0)


def check_routes(report):
    """Checks that --verbose lists every folder and link on the way, and not just the weak ones."""
    for _, path, details in sections_of(report):
        made, links, ends = route(os.getcwd(), path)
        assert re.findall(r"through link (\S*)", details) == links, (path, details)
        assert re.findall(r"^  to .* (/\S*) \(mode", details, re.M) == ends, (path, details)
        crossed = re.findall(r"through .*folder (\S*)", details)
        assert crossed == [at for at, _ in made], (path, details)


def search(folders, name):
    """Returns the tries that have to be audited, the programs among them, and whether it ended."""
    tries, programs = [], []
    for folder in folders:
        path = folder + "/" * (not folder.endswith("/")) + name
        made, links, ends = route(os.getcwd(), path)
        if ends and os.path.isfile(path) and os.stat(path).st_mode & 0o111:
            tries.append(path)
            programs.append(path)
            places = [path] + [at for at, _ in made]
            if all(os.stat(place).st_mode & 0o111 == 0o111 for place in places):
                return tries, programs, True
        elif model(path)[0] == "WEAK" or len(links) > 40:
            tries.append(path)
    return tries, programs, False


def check_searches(rng, top):
    """Audits jobs whose PATH is in the tree. Returns how each search ended."""
    crontab, origins, given_up, endings = "", {}, [], []
    for number in range(2, 42, 2):
        folders = [f"{top}/{random_path(rng)}" for _ in range(rng.randint(1, 5))]
        name = rng.choice(NAMES)
        crontab += f"PATH={':'.join(folders)}\n@daily {name}\n"
        tries, programs, has_ended = search(folders, name)
        is_found = bool(programs)
        for path in dict.fromkeys(tries):
            origins.setdefault(path, []).append(str(number))
        given_up += [("UNKNOWN", f"line {number} of -", [])] * (not is_found)
        endings.append("not found" if not is_found else "found late" if tries[1:] else "found at once")
        endings += ["went past a program"] * (is_found and programs[0] != tries[-1])
        endings += ["ended at a program"] * has_ended
    report = audit("-C", "-", input=crontab).stdout
    assert [
        (verdict, path, re.findall(r"^  from line (\d+) of -$", details, re.M))
        for verdict, path, details in sections_of(report)
    ] == [(model(path)[0], path, lines) for path, lines in origins.items()] + given_up, crontab
    return endings


def sound_names(paths):
    """For each file, the first name by which a path reaches it with no other weakness before it."""
    names = {}
    for path in paths:
        made, _, ends = route(os.getcwd(), path)
        weak = set()
        for place, name in made + [(end, ".") for end in ends]:
            if weak <= {place}:
                names.setdefault(identity(place), place)
            entry = os.path.join(place, name)
            if any(may_swap(who, place, name) for who in PEOPLE):
                weak.add(place)
            if os.path.islink(entry) and os.lstat(entry).st_uid not in TRUSTED_USERS:
                weak.add(entry)
    return names


def make_change(command, place, new_mode):
    if command:
        subprocess.run([*command.split(), place], check=True)
    else:
        os.chmod(place, int(new_mode, 8))


def check_changes(report, before):
    """Returns whether each change was given or held back."""
    pattern = r"Protects (\d+) .* makes (\d+) .*mode (\d+) to (\d+)\):\n"
    changes = re.findall(pattern + rf"(?:     (chmod \S+)|    {HELD_BACK}) (.*)", report)
    assert len(changes) == report.count("Protects")
    ranks = [(int(protected), int(made_safe)) for protected, made_safe, *_ in changes]
    assert ranks == sorted(ranks, reverse=True)

    # A file gets one change, however many names it has.
    changed = [identity(place) for *_, place in changes]
    assert len(set(changed)) == len(changed)

    # An ordinary target gets a change, if a stranger who owns nothing could write to it.
    for path in before:
        if any(map(is_ordinary, route(os.getcwd(), path)[2])):
            if any(may_alter(who, path) for who in PEOPLE if who[0] == PASSERBY):
                assert identity(path) in changed, path

    sound = sound_names(before)
    for protected, made_safe, old, new, command, place in changes:
        assert is_ordinary(place), place
        assert sound.get(identity(place)) == (place if command else None), place
        if command:
            steps, _ = lookups(place, [])
            assert not any(may_swap(who, at, name) for at, name in steps for who in PEOPLE), place
        assert place.startswith(f"{TOP}/"), "a change outside the test's folder"
        assert stat.S_IMODE(os.stat(place).st_mode) == int(old, 8)
        make_change(command, place, new)
        assert stat.S_IMODE(os.stat(place).st_mode) == int(new, 8) and int(new, 8) & ~int(old, 8) == 0
        after = {path: model(path) for path in before}
        assert sum(after[path][1] < before[path][1] for path in before) == int(protected), place
        assert count_safe(after) - count_safe(before) == int(made_safe), place
        os.chmod(place, int(old, 8))

    for *_, new, command, place in changes:
        make_change(command, place, new)
    if changes:
        after = {path: model(path) for path in before}
        assert f"every change made, {count_safe(after)} of" in report
    assert "Proposed changes" not in audit(*before).stdout
    return ["command" if command else "held back" for *_, command, _ in changes]


def features(paths):
    """Names the cases that these paths try, once for each path."""
    names = {}
    for path, (verdict, _) in paths.items():
        yield verdict
        if not path.startswith("/"):
            yield f"relative and {verdict}"
        if path.endswith("/") and os.path.exists(path.rstrip("/")):
            yield "slash after a folder" if os.path.isdir(path) else "slash after a file"
        if verdict == "WEAK" and os.path.exists(path) and not is_ordinary(os.path.realpath(path)):
            yield "weak, and only advised on"
        if Path(path).is_char_device():
            yield "device"
        elif verdict == "WEAK" and os.path.exists(path):
            if names.setdefault(identity(path), os.path.realpath(path)) != os.path.realpath(path):
                yield "weak, by a second name"


os.umask(0o022)
seen = Counter()
for seed in range(120):
    print("seed", seed, flush=True)
    rng = random.Random(seed)
    top = TOP / str(seed) / "1/2/3/4/5/6"  # Deep enough that `..` stays in the test's folder.
    top.mkdir(parents=True)
    (TOP / str(seed)).chmod(0o700)  # Nobody really gets to use the devices in it.
    fill(rng, top, top, 0)
    linked = add_hard_links(rng, top)
    os.chdir(rng.choice(sorted(folder for folder, _, _ in os.walk(top))))
    starts = [f"{top}/"] * 40 + [os.path.relpath(top) + "/"] * 10 + [""] * 10
    paths = [start + random_path(rng) for start in starts] + linked[:20] + add_maze(rng, top)
    expected = {path: model(path) for path in paths}
    run = audit(*expected)
    check_verdicts(run, expected)
    check_routes(audit("--verbose", *expected).stdout)
    seen.update(check_searches(rng, top))
    seen.update(check_changes(run.stdout, expected))
    seen.update(features(expected))
    seen.update(["cut short"] * run.stdout.count("link is too long"))

    # Anyone can get into this tree, so it has no devices.
    with open_scratch_folder() as scratch:
        top = Path(scratch, "1/2/3/4/5/6")
        top.mkdir(parents=True)
        fill(rng, top, top, 0, [(stat.S_IFIFO, 0)])
        seen.update(check_searches(rng, top))

print(seen)
assert set(seen) == FEATURES, set(seen) ^ FEATURES
assert min(seen.values()) >= 40, seen
