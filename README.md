# who-could-swap

A read-only script can still be replaced, if a folder above it is open to everyone. This Linux tool
follows each path that you give it, through every symbolic link, and judges the mode and owner of
every folder on the way, and of the file at the end. It explains each weakness, and proposes `chmod`
commands, with the one that protects the most paths first. It changes nothing itself.

## Running it

Build it with `stet release -o out/who-could-swap`. Then, as root:

    mkdir -p /tmp/demo/jobs /tmp/demo/cron
    touch /tmp/demo/jobs/backup /tmp/demo/cron/rotate
    ln -s ../jobs/backup /tmp/demo/cron/backup
    chmod 777 /tmp/demo/jobs
    out/who-could-swap -u 1000 -g 4 /tmp/demo/cron/*

prints

    Trusted users: 0, 1000. Trusted groups: 4.

    WEAK /tmp/demo/cron/backup
      through link /tmp/demo/cron/backup -> ../jobs/backup (owner 0)
      weakness: folder /tmp/demo/jobs (mode 0777, owner 0, group 0)
        Anyone can add, remove or replace its entries.
    SAFE /tmp/demo/cron/rotate

    Proposed changes, best first. None has been made.
      1. Protects 1 path, and makes 1 safe by itself (mode 0777 to 0755):
         chmod go-w /tmp/demo/jobs
    With every change made, 2 of 2 paths would be safe.

    Verdict: 1 safe, 1 weak, 0 unknown.
    This verdict rests on modes and owners alone, as they were during the audit.
    ACLs, capabilities, mounts and whatever the scripts read or run weren't examined.

| Option | What it does |
|-|-|
| `-u UID`, `--trust-user` | Trusts a user. Root is always trusted, and nobody else is, not even you |
| `-g GID`, `--trust-group` | Trusts a group's members. No group is trusted otherwise, not even 0 |
| `-l FILE`, `--list` | Audits each line of FILE too, or of standard input for `-` |
| `-c FILE`, `--crontab` | Audits a system crontab, and what its jobs run. See below |
| `-C FILE`, `--user-crontab` | The same, for a crontab with no user field |
| `-s`, `--show-lines` | Shows each crontab line that needs a look, with any password that it holds |
| `-v`, `--verbose` | Lists every folder that's crossed |

All but `-s` and `-v` can be repeated.

A path is **weak** if someone untrusted owns or can write a folder on the way, or the target, or
owns a link on the way. In a sticky folder such as /tmp, writing only counts if an untrusted user
owns the entry, or it's missing. A path with no weakness is **safe** if every step was inspected,
and otherwise **unknown**. One that's spelled with more than 4,095 bytes is never safe, since Linux
refuses it. Naming a folder doesn't audit the files in it, so name those too.

An untrusted user may have chosen where their link leads, so no change makes a path through it safe.
Check its target, and give it a trusted owner with `chown -h`. A link with a trusted owner that a
stranger has renamed can't be detected, so look at the links in any folder that was loose.

So that a maze of links can't use up the audit's memory, **a route has a limit of 16,384 bytes** from
the first link that someone untrusted owns. Each step from there on counts the full path of the folder
that it crosses, and the target of any link that it finds. Once they add up to more, the next step is
reported as not inspected. The path is weak by then, but may have more weaknesses further on. A route
with no such link is followed to its end. With `-v`, every step up to the limit is printed too.

Put `--` before a pattern such as `*`, or write `./*`. Otherwise a file that a stranger has named
`-h` or `-u1000` is taken for an option.

The null device's mode is no weakness, since nobody can change what's read from it. So a masked
systemd unit, which is a link to /dev/null, is as safe as the way there. That's the character device
with numbers 1, 3, whatever its name, and it still needs a trusted owner.

A path is weak if it ends at any other device, or a pipe, socket or sticky folder, that someone
untrusted can write. Other programs rely on their modes, so no change is proposed for them, and no
change is counted as making such a path safe: use a protected file or folder instead.

A stranger who can swap a step on the way to a file could point its `chmod` at any other. So a
change only gets its command if some audited path reaches its file or folder without first meeting a
weakness in another folder or a link. The command uses the name from the first such path. Any other
change is still ranked and counted, but has this line in place of its command:

    Held back until the way to it is mended and audited again: /srv/open/job

Run the commands that are given, and audit again. A deep, loose tree takes several audits, since
each one only gets as far as the first weakness on each path. Where that's an untrusted owner, no
command mends it. Change owners from the top down, since a stranger can redirect a `chown` too.

It exits with 0 if every path is safe, 1 if any is weak, 3 if none is weak but some are unknown, and
2 for a bad command line, an unreadable list or lost output.

## Crontabs

    out/who-could-swap -c /etc/crontab -c /etc/cron.d
    crontab -l | out/who-could-swap -C -

FILE is audited, and is only read if it's a safe, ordinary file. A folder means itself and then each
entry, and `-` is standard input. Of its lines, these are audited:

- The value of a SHELL setting.
- The program of each command in a job, apart from `cd`, `test`, `[`, `echo`, `true` and `exit`. A
  name without a slash is tried in each folder of the PATH setting, or of /usr/bin:/bin, up to the
  first ordinary file with all three execute bits, where each folder crossed has all three too. Any
  other ordinary file with an execute bit is audited and counts as found, but the search goes on.
  So it does after a try of more than 4,095 bytes. Other tries are audited if they're weak or
  couldn't be examined.
- The first argument of `sh`, `bash`, `dash`, `perl`, `php`, `python`, `ruby` or `node`, with any
  version number.
- The folder that `run-parts` is given, and each of its entries.

A relative path is joined to FOLDER if the job begins `cd FOLDER`, FOLDER is absolute, and only `&&`
and no other `cd` came since. A FOLDER with `..` in it also has to lead to a folder, through no link,
since sh drops `name/..` without looking at it. Under each path's heading are the lines that led to it:

    SAFE /usr/bin/nice
      from line 9 of /etc/crontab
    UNKNOWN line 9 of /etc/crontab
      not followed: audit the rest of it by hand.
    UNKNOWN jobs in /etc/cron.d/backup
      not read: it must be a safe, readable, ordinary file.

A line that's given up, or a crontab that isn't read, counts as an unknown path. The audit never
guesses. It keeps what it has found, and gives up the line at:

- a word with a `$` or backquote that sh would expand, an unclosed quote, or a leading `PATH=` word;
- a path to audit with a wildcard or `~` that sh would expand, any other relative path, or a name
  that isn't found;
- an interpreter whose first argument is missing or has a leading dash, or `run-parts` without one
  folder that can be listed;
- the arguments of `env`, `flock`, `ionice`, `nice`, `nohup`, `su`, `sudo`, `timeout` or `xargs`;
- anything that fits none of these rules, such as `if`, `exec` or a job with too few fields.

With `-c`, a job is given up, and nothing from it is audited, if its user has a slash or it has no
command at all, not even `true`. That's how a user's crontab often looks when it's given to `-c`. But
**a crontab of the wrong kind can still pass:** `-c` takes `@daily backup /home` for a job of the
user `backup`, and never looks for that program. `-C` takes a system job's user for its program.

**These aren't audited, so a job can pass in spite of them:** other programs' arguments, even if
they're run, as by `setsid /tmp/job`; `#!` lines, and whatever a script goes on to read or run; the
files in redirections; and settings other than SHELL and PATH, such as BASH_ENV. Times aren't checked.
A job's user changes nobody's trust, nor where a search of PATH ends. **A job can still pass if its
program fails to start for another reason,** such as its `#!` line, though sh may then go on along
PATH. Jobs are read as sh reads them, whatever SHELL is. If your cron has another default PATH, set
PATH in the crontab.

With `-s`, the crontab's line appears as it was when it was audited, under each `not followed`, and
under each `from line` of a weak or unknown path:

    UNKNOWN /srv/gone
      from line 7 of /etc/crontab
        | 0 3 * * * root /srv/gone --all
      not inspected: /srv/gone
        It doesn't exist.
    UNKNOWN line 9 of /etc/crontab
      not followed: audit the rest of it by hand.
        | @daily root nice '/srv/night job' >$LOG

It's the whole line as you wrote it, except that leading blanks are left out, any other tab is one
space, and whatever isn't safe to print is `�`. It always has four spaces and `| ` in front, and
none of the report's own lines do. The report is built in memory, and repeats a line under each weak or
unknown path that it leads to.

## How sure it is

The proofs are about what the audit saw on the disk. They rest on three short statements of how the
system behaves, which share no code with the audit: src/resolution.stet for how Linux follows a
path, src/permissions.stet for who can write where, and src/shell.stet for words and `chmod`. Those
can't be proved right, so read them. The scripts in test/ try the program on the real things.

**Proved, of the way to a path:**
- The steps that are judged are just those that Linux takes, in order, through every link, `.`, `..`
  and final slash, until a step can't be inspected or the path is cut short. A relative path is
  followed from the root, by way of the working folder, and is unknown if that can't be found.
- A path is only cut short past a link that someone untrusted owns, and is then judged weak. That
  it's cut just at the limit is only tested. What follows is about the steps before the cut.
- A path is only judged safe if every lookup succeeded, its target was reached, and it's spelled with
  at most 4,095 bytes. Such a path is judged safe if no weakness was found.

**Proved, of a verdict:**
- If an untrusted person could tamper with a path, it's judged weak, and every such place is among
  its weaknesses. They could if they can swap an entry on the way, own a link on the way, or can
  alter the target. Whoever owns or can write a target can alter it, except that for the null device
  only its owner counts.
- Unless every user is trusted, a path is only judged weak if an untrusted person could tamper with
  it, and one could at each place that has a weakness.

**Proved, of the changes:**
- Each ordinary file, or folder that isn't sticky, gets one change if it's weak for being writable.
  Nothing else gets any, so none is for a sticky folder, device, pipe, socket or link.
- A change that isn't held back is for a place that some audited path reaches before any untrusted
  person could swap an entry, and before any link of theirs. Every step of the name in its command
  is on that part of the way, so no untrusted person could swap one.
- A command takes write permission from the group or others of its own file, and does nothing else.
  It leaves no untrusted person but the owner able to write there, and a trusted group keeps its
  bits.
- A path is only counted as safe after one change, or after all of them, if it was wholly inspected
  and no untrusted person could then tamper with it. Unless every user is trusted, each such path is
  counted, except that a change gets no credit for one that's safe already.
- A change's count of protected paths has each path that an untrusted person could tamper with at
  its file, if the change shuts them all out there. The file's owner is left out of this. So long as
  two users aren't trusted, it has no other path.
- Changes are in order of the paths that they protect, and then of those that they make safe.

**Proved, of crontabs** (src/coverage.stet defines the terms):
- Each crontab that the audit comes to is either read or recorded as not read. A file is only read if
  it was judged a safe, ordinary one.
- Every line but a blank one or a comment is either given up, or followed as a setting or a job.
  Telling a setting from a job, splitting a job into its fields and commands, and noticing one of the
  wrong kind are only tested.
- Following a line records a SHELL setting's value, or each command's program and its script or
  `run-parts` folder. Telling which kind of program a word names, which commands to skip, and which
  folder a relative path is in are only tested.
- A search of PATH tries its folders in order, and leaves none out. It only succeeds if it has found
  an ordinary file with an execute bit, and has either tried every folder or come to a program that
  modes let everyone run, by a path of at most 4,095 bytes. It records each such file, and each try
  that an untrusted person could tamper with or that couldn't be examined. That each name gets a
  search, of the right PATH, that it goes no further than it has to, and that it allows for the
  second slash that dash puts after a folder's final one, are only tested.
- `-s` takes each line from the very contents that were audited, by its crontab and number. A line
  that's shown has no character that's unsafe to print, and begins with four spaces and `| `, as
  none of the report's own lines do.

**Proved, of the report:**
- Each audited path gets one line that begins SAFE, WEAK or UNKNOWN, with its own verdict. Then each
  line given up or crontab not read gets one that begins UNKNOWN. No name or crontab can add another.
- The lines that begin with five ASCII spaces are just the commands of the changes that aren't held
  back, in order. No line holds an ASCII control character.
- The name in a verdict's line or a command is one shell word, which bash reads back exactly. A shell
  without `$'…'` may read another name, but runs nothing more.
- It ends by saying that it rests on modes and owners alone.
- Apart from `--help`, the program only exits with 0 after writing a report with nothing weak or
  unknown in it. Once a report is written, it exits with 1 if a path is weak, and with 3 if none is
  but anything is unknown. If it accepts the command line and writes no report, it exits with 2.
- It has each path that was gathered for the audit, in order, and trusts just root and the numbers
  that were read.

**Gathering is only tested.** No proof says that everything you name reaches the report, so exit 0
rests on tests too. The tests cover collecting the paths, lists, crontabs and trusted numbers from the
command line; listing every entry of a folder of crontabs or a `run-parts` folder; and passing on
what was recorded from the crontabs, including the lines given up and the crontabs not read.

**Also only tested, of paths and changes:**
- That modes, owners, kinds of file, device numbers, links' targets and the working folder are read
  correctly, and that each path is judged by its own steps.
- The order of a path's weaknesses, and the reason given for each weakness or uninspected step.
- That a change is held back only if it has to be, which of a file's names it uses, and the order of
  changes that tie on both counts.
- That the modes, owners and counts are printed as they were worked out, the rest of the wording, and
  the exit code for a bad command line.

test/model.py compares audits of random trees on the real disk with an independent model, and tries
each proposed command. Its trees have links of both kinds, devices, pipes and sockets, and its paths
may be relative or end in a slash. test/names.py has bash and sh read commands for names with every
possible byte. test/growth.py checks that a step costs no more on a long route, and test/mazes.py that
2,000 links into either of two mazes take less than 10 seconds and 500 MB. Automounts, and a mount over
the working folder, are only tested on a simulated disk.

**Also only tested, of crontabs:**
- That files are read correctly, and that a crontab is left unread, or a line given up, only if it
  has to be.
- That a line leads to no other paths, the order of what's found, and the `from line` lines.
- That a path gets the same verdict in the report as it did in the search of PATH.
- That lines are shown just when `-s` is given and where they're due, each under its own number, and
  in its own spelling; and that `-s` leaves the rest of the report the same.

test/shells.py has dash and bash run random jobs, and compares what they ran with what was found.
test/model.py searches random PATHs in its trees. test/names.py gives crontabs hostile names and
contents, and tries `-s` on lines with every possible byte. No test runs a real cron, or a job as
another user.

**Checked on every run:** a path isn't safe unless Linux, given the whole path as you spelled it,
reaches the same file. A relative one isn't safe unless the working folder's name still leads to it.
A path in a command is absolute, so it can't pass for an option. The limits in package.stet keep the
program from writing files or starting other programs, and the compiler checks that it never tries.

Nothing covers what changes on the disk after it was looked at. A command names a path as it was
during the audit.
