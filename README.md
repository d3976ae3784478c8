# who-could-swap

A read-only script can still be replaced, if a folder above it is open to everyone. This Linux tool
finds such folders. You give it the paths that matter to you, or your crontabs, and say whom you
trust. It follows each path through every symbolic link, and judges the mode and owner of everything
on the way. Then it explains each weakness and proposes `chmod` commands. It changes nothing itself.

Anyone whom you don't trust is called a stranger below. Read the [limits](#limits) before you rely on
a verdict.

## Auditing some paths

Build the program, and then, as root, make a script in a loose folder and audit a link to it:

```sh
stet release -o out/who-could-swap
umask 022
mkdir -p /tmp/demo/jobs /tmp/demo/cron
touch /tmp/demo/jobs/backup /tmp/demo/cron/rotate
ln -s ../jobs/backup /tmp/demo/cron/backup
chmod 777 /tmp/demo/jobs
out/who-could-swap -u 1000 -g 4 /tmp/demo/cron/*
```

The audit prints this report:

```text
Trusted users: 0, 1000. Trusted groups: 4.

WEAK /tmp/demo/cron/backup
  through link /tmp/demo/cron/backup -> ../jobs/backup (owner 0)
  weakness: folder /tmp/demo/jobs (mode 0777, owner 0, group 0)
    Anyone can add, remove or replace its entries.
SAFE /tmp/demo/cron/rotate

Proposed changes, best first. None has been made.
  1. Protects 1 path, and makes 1 safe by itself (mode 0777 to 0755):
     chmod go-w /tmp/demo/jobs
With every change made, 2 of 2 paths would be safe.

Verdict: 1 safe, 1 weak, 0 unknown.
This verdict rests on modes and owners alone, as they were during the audit.
ACLs, capabilities, mounts and whatever the scripts read or run weren't examined.
```

A path is **weak** if a stranger owns or can write its target or a folder on the way, or owns a link
on the way. In a sticky folder such as /tmp, writing only counts if a stranger owns the entry, or it's
missing. A path with no weakness is **safe** if every step was inspected, and otherwise **unknown**.

Run the proposed commands **in bash**, and then audit again. A command is held back while a stranger
could redirect it, so a deep, loose tree takes several audits. No command mends an untrusted owner.
Change owners yourself, from the top down, since a stranger can redirect a `chown` too. For a link,
check its target first, and use `chown -h`.

| Option | What it does |
|-|-|
| `-u UID`, `--trust-user` | Trusts a user. Root is always trusted, and nobody else is, not even you. |
| `-g GID`, `--trust-group` | Trusts a group's members. No group is trusted otherwise, not even 0. |
| `-l FILE`, `--list` | Audits the path on each line of FILE too. |
| `-c FILE`, `--crontab` | Audits a system crontab, or a folder of them, and what the jobs run. |
| `-C FILE`, `--user-crontab` | Does the same for a crontab with no user field. |
| `-s`, `--show-lines` | Adds each crontab line that needs a look, with any password that it holds. Nothing else changes. |
| `-v`, `--verbose` | Lists every folder that's crossed. |

All but `-s` and `-v` can be repeated, and a FILE of `-` is standard input.

The program exits with 0 if every path is safe, 1 if any is weak, and 3 if none is weak but some are
unknown. It exits with 2 for a bad command line, an unreadable list or lost output.

## Auditing a crontab

Add a crontab to the same example, and audit it:

```sh
cat > /tmp/demo/crontab <<'END'
0 3 * * * root /tmp/demo/jobs/backup --all
0 4 * * * root /tmp/demo/cron/rotate >$LOG
END
out/who-could-swap -s -c /tmp/demo/crontab
```

Under each path, the report names the lines that led to it:

```text
Trusted users: 0. Trusted groups: none.

SAFE /tmp/demo/crontab
WEAK /tmp/demo/jobs/backup
  from line 1 of /tmp/demo/crontab
    | 0 3 * * * root /tmp/demo/jobs/backup --all
  weakness: folder /tmp/demo/jobs (mode 0777, owner 0, group 0)
    Anyone can add, remove or replace its entries.
SAFE /tmp/demo/cron/rotate
  from line 2 of /tmp/demo/crontab
UNKNOWN line 2 of /tmp/demo/crontab
  not followed: audit the rest of it by hand.
    | 0 4 * * * root /tmp/demo/cron/rotate >$LOG

Proposed changes, best first. None has been made.
  1. Protects 1 path, and makes 1 safe by itself (mode 0777 to 0755):
     chmod go-w /tmp/demo/jobs
With every change made, 3 of 4 paths would be safe.

Verdict: 2 safe, 1 weak, 1 unknown.
This verdict rests on modes and owners alone, as they were during the audit.
ACLs, capabilities, mounts and whatever the scripts read or run weren't examined.
```

For a real system, use `-c /etc/crontab -c /etc/cron.d`, or pipe `crontab -l` into `-C -`.

A crontab is only read if it's a safe, ordinary file. The audit then covers its SHELL setting, each
command's program, the script that an interpreter is given, and a `run-parts` folder with its entries.
It looks for a bare name along PATH, and reports the places on the way where a stranger could plant it.

The audit never guesses. At something that it can't follow, such as `$LOG` above, it keeps what it has
found and gives up the line, which you then have to check by hand. That line counts as an unknown
path, and so does a crontab that isn't read. [NOTES.md](NOTES.md) has the exact rules.

## What is proved

The proofs are about what the audit saw on the disk. They rest on three short statements of how the
system behaves, which share no code with the audit: src/resolution.stet for paths,
src/permissions.stet for who can write where, and src/shell.stet for words and `chmod`. Those can't be
proved right, so read them. The terms for crontabs are in src/coverage.stet and src/jobs.stet.

**Paths and verdicts**
- The steps that are judged are just those that Linux takes, in order, until one can't be inspected or
  the path is cut short. It's only cut short past a stranger's link, and is then weak. What follows is
  about the steps before the cut.
- A path is only safe if every lookup succeeded, its target was reached, and it's spelled with at most
  4,095 bytes. Such a path is safe if no weakness was found.
- A path is weak if a stranger could tamper with it, and each such place is among its weaknesses. To
  tamper is to swap an entry on the way, own a link on the way, or own or write the target. For the
  null device, only owning counts.
- Unless every user is trusted, no other path is weak, and no other place has a weakness.

**Changes**
- Each ordinary file, or folder that isn't sticky, gets one change if it's weak for being writable.
  Nothing else gets any.
- A command only takes write permission from the group or others of its own file. It leaves no
  stranger but the owner able to write there, and a trusted group keeps its bits.
- No stranger could swap a step of the name in a command.
- A path is only counted as safe after changes if it was wholly inspected and no stranger could then
  tamper with it. Unless every user is trusted, each such path is counted, though a change gets no
  credit for one that's safe already.
- A change counts as protecting each path that a stranger could tamper with at its file, if it shuts
  them all out there, apart from the file's owner. So long as two users aren't trusted, it counts no
  other path.
- Changes are in order of the paths that they protect, and then of those that they make safe.

**Crontabs**
- Each crontab that the audit comes to is read or recorded as not read. A file is only read if it was
  judged a safe, ordinary one.
- Every line but a blank one or a comment is given up or followed. Following it records a SHELL
  setting's value, or each command's program and its script or `run-parts` folder.
- A search of PATH tries its folders in order. It only succeeds if it has found an ordinary file with
  an execute bit, and has either tried every folder or come to a program that modes let everyone run,
  by a path of at most 4,095 bytes. It records each such file, and each try that a stranger could
  tamper with or that couldn't be examined.
- `-s` takes each line from the very contents that were audited. A shown line has no character that's
  unsafe to print, and begins with four spaces and `| `, as none of the report's own lines do.

**The report**
- It has each path that was gathered, in order, and trusts just root and the numbers that were read.
- Each path gets one line that begins with its own verdict, and each line given up or crontab not read
  gets one that begins UNKNOWN. No name or crontab can add another.
- The lines that begin with five ASCII spaces are just the commands that aren't held back, in order.
  No line holds an ASCII control character.
- The name in a verdict's line or a command is one shell word, which bash reads back exactly. Another
  shell may read another name, but runs nothing more.
- The report ends by saying that it rests on modes and owners alone.
- Apart from `--help`, the program only exits with 0 after writing a report with nothing weak or
  unknown in it. After any other report it exits with 1 or 3, as described above. If it accepts the
  command line and writes no report, it exits with 2.

Three things are checked on every run. A path isn't safe unless Linux, given it whole, reaches the same
file. A relative one isn't safe unless the working folder's name still leads there. A path in a command
is absolute, so it can't pass for an option. The compiler also checks that the program never writes a
file or starts another program.

## What is only tested

**No proof says that everything you name reaches the report,** so exit 0 rests on tests too. Only tests
cover reading the command line and its lists, listing folders, and passing on what the crontabs led to
or left out. These are only tested as well:

- The disk, the working folder and crontabs are read correctly, and each path is judged by its own steps.
- A route is cut short just at its limit.
- A change is held back only if it has to be, uses the right one of a file's names, and keeps its
  place in a tie.
- A line is rightly taken for a setting, a job or a job of the wrong kind, and split into fields and
  commands. The kind of each program, the commands to skip and the folder of a relative path are right.
- A crontab is left unread, or a line given up, only if it has to be, and a line leads to no other paths.
- Each name gets a search of the right PATH, which goes no further than it has to, allows for dash's
  second slash, and gives a path the verdict that the report does.
- Lines are shown just where they're due, in their own spelling, and `-s` changes nothing else.
- The report's numbers, reasons, `from line` lines and other wording are right, as are the order of
  what's found and the exit code for a bad command line.

`stet prove --thorough` checks the proofs, and `stet test --thorough --scripts` runs the tests. Those in
src/scenes/ run the whole program on a simulated machine, with a file for each rule. The scripts in
test/ compare it with a model on random real trees and with dash and bash on random jobs, and try
hostile names and large inputs. They check that 2,000 links into either of two mazes take less than 10
seconds and 500 MB, without `-v`. Mounts are only simulated, and no test runs a real cron, or a job as
another user.

## Limits

**A safe verdict only covers modes and owners, as they were during the audit.**
- ACLs, capabilities, mounts and later changes to the disk aren't examined.
- A swap that has already happened looks safe once the folder is closed. A stranger may have renamed
  one of your own files or links over the script, so look through any folder that was loose.
- Naming a folder doesn't audit the files in it, so name those too.

**The audit believes its input.**
- A list given to `-l` isn't itself audited, so a stranger who can write it can take paths out.
- Empty input passes if any other path is named, so a failure of `crontab -l` in a pipe can go unnoticed.
- A file that a stranger has named `-h` or `-u1000` is taken for an option. Put `--` before a pattern
  such as `*`, or write `./*`.
- A crontab of the wrong kind can pass. `-c` takes `@daily backup /home` for a job of the user `backup`,
  and `-C` takes a system job's user for its program. In an anacrontab, `-C` can take a `run-parts`
  folder for the program, and never look at its entries.

**A job can pass and still run a stranger's code.**
- Other programs' arguments aren't audited, even if they're run, as by `time`, `setsid` or `nodejs`.
- Nor is whatever a program goes on to read or run. That includes a `#!` line, the makefile in
  `cd /srv/open && make`, the `__main__.py` in `python3 /srv/app`, and what a script finds on the PATH
  that it inherits.
- A Python script in a sticky folder such as /tmp passes, though it can import a stranger's module from
  beside it.
- `su` and `xargs` pass with no arguments, though they still run something.
- The files in redirections aren't audited, though a stranger could plant a link for `>log` to write
  through. Nor are settings other than SHELL and PATH, such as BASH_ENV and LD_PRELOAD.
- Jobs are read as sh reads them, whatever SHELL is. So `printf -v PATH /srv/open; ls` passes, though
  bash would then look in /srv/open.
- If a program fails to start, as with a bad `#!` line, sh may go further along PATH than the audit did.
- The default PATH is taken to be /usr/bin:/bin. If your cron has another, set PATH in the crontab.
- Times aren't checked, and a job's user changes nobody's trust, nor where a search of PATH ends.

**The report needs some care.**
- **The proposed commands are for bash. Another shell can change the wrong file.** An odd name is
  written as `$'…'`, which dash reads as a relative path, and a stranger could plant a link there.
- A link's target that's padded with spaces can wrap on the screen, and look like a line of the report
  or a command. A script that reads the report isn't fooled.

**Long paths and mazes have a cost.**
- A path that's spelled with more than 4,095 bytes is never safe, since Linux refuses it.
- A route is cut short once it passes 16,384 bytes from a stranger's first link, so that a maze of
  links takes less memory. The path is weak by then, but may have more weaknesses further on.
- The report is built in memory. **With `-v`, a maze can take much more memory,** since every step up to
  that limit is printed for each link into it. `-s` repeats a line under each weak or unknown path that
  it leads to.
