#!/usr/bin/env python3
"""Has real shells run random jobs, and compares what they ran with what the audit found."""
import os
import random
import re
import shlex
import shutil
import subprocess
from collections import defaultdict
from pathlib import Path

from harness import audit, open_scratch_folder

SCRATCH = open_scratch_folder()
TOP = Path(SCRATCH.name)
PATH = f"{TOP}/first:{TOP}/second"
NAMES = ["a", "b", "a b", "it's", 'q"', "$a", "a;b", "#a", "{", "50%", "a\\b", "*", "~", "A=1", "é"]
SHELLS = [shutil.which(name) for name in ("dash", "bash") if shutil.which(name)]


def add_programs(folder, names):
    """Each one says that it ran, on a descriptor that no job redirects."""
    (TOP / folder).mkdir(parents=True)
    for name in names:
        program = TOP / folder / name
        program.write_text('#!/bin/sh\nprintf "%s\\0" "$PWD" "$0" >&9\nexit $CODE\n')
        program.chmod(0o755)


def ran(shell, job, search_path=PATH):
    """The programs that run when all of them succeed, or when all of them fail."""
    programs = set()
    for code in "01":
        words = subprocess.run(
            ["/bin/sh", "-c", 'exec "$0" -c "$1" 9>&1 >/dev/null 2>&1', shell, job],
            env={"PATH": search_path, "CODE": code, "HOME": f"{TOP}/home"}, cwd=TOP / "home",
            stdin=subprocess.DEVNULL, stdout=subprocess.PIPE, text=True, timeout=20,
        ).stdout.split("\0")
        programs |= {os.path.realpath(os.path.join(*pair)) for pair in zip(words[::2], words[1::2])}
    return programs


def found_in(jobs, search_path=PATH):
    """For each job, the files that were found, or None if it was given up."""
    crontab = f"PATH={search_path}\n"
    crontab += "".join("@daily " + job.replace("%", "\\%") + "\n" for job in jobs)
    run = audit("-C", "-", input=crontab)
    found = defaultdict(set)
    for word, origins in re.findall(r"^[A-Z]+ (.*)\n((?:  from .*\n)+)", run.stdout, re.M):
        path = re.sub(r"'([^']*)'|\\(.)", lambda part: part[1] or part[2] or "", word)
        for number in re.findall(r"line (\d+)", origins):
            found[int(number)].add(os.path.realpath(path))
    for number in re.findall(r"^UNKNOWN line (\d+)", run.stdout, re.M):
        found[int(number)] = None
    return [found[number + 2] for number in range(len(jobs))]


def spell(rng, text):
    """Quotes each character in a random way. No backslash comes before a %, which cron would take."""
    # The test's own folder is left out, so that its name doesn't change which jobs are drawn.
    word = shlex.quote(str(TOP)) if text.startswith(str(TOP)) else ""
    for char in text.removeprefix(str(TOP)):
        ways = ['"\\' + char + '"' if char in '"$\\' else f'"{char}"']
        ways += [f"'{char}'"] * (char != "'") + ["\\" + char] * (char != "%")
        word += rng.choice(ways + [char] * 9 * (char.isalnum() or char in "/.%"))
    return word


def random_command(rng, folders):
    name = rng.choice(NAMES)
    if rng.random() < 0.2:
        words = [spell(rng, "sh"), spell(rng, rng.choice(folders) + name)]
    else:
        words = [spell(rng, rng.choice([""] + folders) + name)]
    words = ["B=" + spell(rng, rng.choice(NAMES))] * rng.randint(0, 1) + words
    words += rng.choices([spell(rng, rng.choice(NAMES)), "}", "a#b", "a$", "*"], k=rng.randint(0, 2))
    if rng.random() < 0.4:
        redirection = rng.choice([">/dev/null", "2>&1", "< /dev/null", "2>> '/dev/null'"])
        words.insert(rng.randint(0, len(words)), redirection)
    return rng.choice([" ", "\t", "  "]).join(words)


def random_job(rng):
    """A job that the audit should follow to its end."""
    folders = [f"{TOP}/work/"]
    if rng.random() < 0.3:
        commands = [random_command(rng, folders + ["./", "../home/"]) for _ in range(2)]
        return " && ".join([f"cd {spell(rng, folders[0])}", *commands])
    job = random_command(rng, folders)
    for _ in range(rng.randint(0, 3)):
        job += rng.choice([";", " ; ", "&", "&&", " && ", "|", "||"])
        job += rng.choice(["%s", "%s", "(%s)", "{ %s;}"]) % random_command(rng, folders)
    return job + rng.choice(["", ";", " # $a; b '"])


def random_scraps(rng):
    """Any jumble of the shell's syntax. Its redirections can only name /dev/null."""
    scraps = ["a ", "b ", "a", "./a ", f"{TOP}/work/b ", "sh ", " ", ";", "&&", "&& ", "||", "|"] * 4
    scraps += ["&", "(", ")", "{ ", "; }", "'", '"', "\\", "#", "$", "`", "*", "~/", "! ", "exec "]
    scraps += ["A=", "PATH=. ", "2", ">/dev/null ", "echo ", "true ", "cd ", "cd .. ", "../home/"]
    start = rng.choice(["", "a ", f"cd {TOP}/work && ", f"cd {TOP}/link/.. && "])
    return start + "".join(rng.choices(scraps, k=rng.randint(1, 8)))


def random_long_folder(rng):
    """A spelling of the folder `first`, in which a try for `a` is near Linux's limit, or far past it."""
    start = f"{TOP}/" + rng.choice(["", "é/../"])
    end = "first" + rng.choice(["", "/", "/."])
    room = rng.choice([*range(4093, 4099), 6000]) - len(f"{start}{end}/a".encode())
    filler = rng.choice(["./", "/", "home/../"])
    return start + "/" * (room % len(filler)) + filler * (room // len(filler)) + end


def build_tree():
    add_programs("first", NAMES[::2])
    for folder in ("second", "work", "home", "work/inner"):
        add_programs(folder, NAMES)
    (TOP / "first/b").touch()  # The search goes past it, since it has no execute bit.
    (TOP / "second/sh").symlink_to("/bin/sh")
    (TOP / "link").symlink_to("work/inner")
    (TOP / "é").mkdir()
    shutil.copy(TOP / "work/a", TOP / "a")


def check_plain_jobs(rng):
    """A job that keeps to the rules is followed to its end, and just what it runs is found."""
    jobs = ["a&>/dev/null b"] + [random_job(rng) for _ in range(400)]
    for job, found in zip(jobs, found_in(jobs)):
        assert found is not None, job
        for shell in SHELLS:
            # To sh, whose reading the audit follows, `&>` is a separator and then a redirection.
            meant = job.replace("&>", "& >") if shell.endswith("bash") else job
            assert ran(shell, meant) == found - {os.path.realpath("/bin/sh")}, (shell, job, found)


def check_jumbles(rng):
    """Whatever a job holds, it's given up or else everything that it runs is found."""
    jobs = [random_scraps(rng) for _ in range(2500)]
    running = 0
    for job, found in zip(jobs, found_in(jobs)):
        if found is not None:
            for shell in SHELLS:
                programs = ran(shell, job)
                assert programs <= found, (shell, job, programs, found)
            running += bool(programs)
    print(running, "jumbles were followed, and ran something")
    assert running >= 300


def check_long_folders_on_path(rng):
    """However a folder on PATH is spelled, the search goes just as far as some shell's does."""
    for _ in range(200):
        search_path = f"{random_long_folder(rng)}:{TOP}/second"
        programs = {f"{TOP}/first/a"}.union(*(ran(shell, "a", search_path) for shell in SHELLS))
        assert found_in(["a"], search_path) == [programs], search_path


def check_cd():
    """Wherever a cd takes a shell, the job is given up or else what runs from there is found."""
    jobs = [
        f"cd {TOP}/{way_in}{up * count}{onward} && {word}"
        for way_in in ("work", "work/inner", "work/a", "work/gone", "link", "link/a", "a", "gone/gone")
        for up in ("/..", "/.//..")
        for count in range(way_in.count("/") + 2)
        for onward in ("", "/", "/work", "/link", "/gone")
        for word in ("a", "./a")
    ]
    followed = 0
    for search_path in (f".:{PATH}", f":{PATH}"):
        for job, found in zip(jobs, found_in(jobs, search_path)):
            if found is not None:
                followed += ".." in job
                for shell in SHELLS:
                    programs = ran(shell, job, search_path)
                    assert programs <= found, (shell, job, programs, found)
    assert followed >= 40, followed


def check_redirections():
    """Each of sh's redirections takes one word with it, wherever it stands and however it's spaced."""
    words = {"<<": "true", "<<-": "true", "<&": "0", ">&": "2"}
    words |= dict.fromkeys(["<", ">", ">>", ">|", "<>"], "/dev/null")
    jobs = [
        job % f"{number}{operator}{blank}{word}"
        for operator, word in words.items()
        for number in ("", "3")
        for blank in ("", " ")
        for job in ("%s a", f"sh %s {TOP}/work/b", "a %s; b")
    ]
    for job, found in zip(jobs, found_in(jobs)):
        for shell in SHELLS:
            assert found and ran(shell, job) == found - {os.path.realpath("/bin/sh")}, (shell, job, found)


os.umask(0o022)
build_tree()
rng = random.Random(1)
check_plain_jobs(rng)
check_jumbles(rng)
check_long_folders_on_path(rng)
check_cd()
check_redirections()
