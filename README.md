# who-could-swap

A read-only script can still be replaced, if a folder above it is open to everyone. This Linux tool
follows each path that you give it, through every symbolic link, and judges the mode and owner of
every folder on the way, and of the file at the end. It explains each weakness, and proposes `chmod`
commands, with the one that protects the most paths first. It changes nothing itself.

## Running it

Build it with `stet release -o out/who-could-swap`. Then, as root:

    mkdir -p /tmp/demo/jobs /tmp/demo/cron
    touch /tmp/demo/jobs/backup /tmp/demo/cron/rotate
    ln -s ../jobs/backup /tmp/demo/cron/backup
    chmod 777 /tmp/demo/jobs
    out/who-could-swap -u 1000 -g 4 /tmp/demo/cron/*

prints

    Trusted users: 0, 1000. Trusted groups: 4.

    WEAK /tmp/demo/cron/backup
      through link /tmp/demo/cron/backup -> ../jobs/backup (owner 0)
      weakness: folder /tmp/demo/jobs (mode 0777, owner 0, group 0)
        Anyone can add, remove or replace its entries.
    SAFE /tmp/demo/cron/rotate

    Proposed changes, best first. None has been made.
      1. Protects 1 path, and makes 1 safe by itself (mode 0777 to 0755):
         chmod go-w /tmp/demo/jobs
    With every change made, 2 of 2 paths would be safe.

    Verdict: 1 safe, 1 weak, 0 unknown.
    This verdict rests on modes and owners alone, as they were during the audit.
    ACLs, capabilities, mounts and whatever the scripts read or run weren't examined.

| Option | What it does |
|-|-|
| `-u UID`, `--trust-user` | Trusts a user. Root is always trusted, and nobody else is, not even you |
| `-g GID`, `--trust-group` | Trusts a group's members. No group is trusted otherwise, not even 0 |
| `-l FILE`, `--list` | Audits each line of FILE too, or of standard input for `-` |
| `-v`, `--verbose` | Lists every folder that's crossed |

The first three can be repeated. A path is **weak** if someone untrusted owns or can write a folder
on the way, or the target. In a sticky folder such as /tmp, writing only counts if an untrusted user
owns the entry, or it's missing. A path with no weakness is **safe** if every step was inspected,
and otherwise **unknown**. Naming a folder doesn't audit the files in it, so name those too.

The null device's mode is no weakness, since nobody can change what's read from it. So a masked
systemd unit, which is a link to /dev/null, is as safe as the way there. That's the character device
with numbers 1, 3, whatever its name, and it still needs a trusted owner. Any other character device
that someone untrusted can write is weak. No change is proposed for one, and no change is counted as
making such a path safe: use a protected file instead.

It exits with 0 if every path is safe, 1 if any is weak, 3 if none is weak but some are unknown, and
2 for a bad command line, an unreadable list or lost output.

## How sure it is

**Proved,** of the steps that were recorded for a path:
- If an untrusted person could swap an entry on the way, or alter the target, the path is judged
  weak, and every such place is among its weaknesses. "Could" means by Linux's rules for modes,
  owners and sticky folders, as src/permissions.stet states them. Whoever owns or can write a target
  can alter it, except that for the null device only its owner counts.
- Unless every user is trusted, a path is only judged weak if an untrusted person could do one of
  those things, and one could at each place that has a weakness.
- A path is only judged safe if every lookup succeeded and its target was reached. If it was
  reached, and no weakness was found, it is judged safe.
- Each recorded folder, and the target, is where the walk began or was found in a recorded folder.
- A proposed mode adds no permission, and its command begins `chmod g-w`, `o-w` or `go-w`. Changes
  are in order of their counts of protected paths.
- No change is proposed for what was recorded as a character device or a link.
- Every report ends by saying that it rests on modes and owners alone.

**Only tested:** that the recorded steps are all those that Linux takes, that modes, owners, kinds
of file and device numbers are read correctly, the reason given for each weakness, which changes are
proposed and the counts beside them, the path in each command, the quoting of names, the rest of the
report's wording, and the exit codes. test/model.py compares audits of random trees on the real disk
with an independent model, and tries each proposed command.

**Checked on every run:** a path isn't safe unless Linux, given the whole path, reaches the same file.
The limits in package.stet keep the program from writing files or starting other programs.
