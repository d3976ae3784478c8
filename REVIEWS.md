# Reviews

Since these were written, bugs 1 to 4 have been fixed, and gaps 1 and 6 closed. So has gap 3, apart from
a program that fails to start.

## 2027-01-07, of d877e0d

Tried, on the built program, as root: odd options; working folders with odd names, and a deleted one;
/proc, devices, hard links and loops; some 40 awkward jobs and settings; crontabs that were cut short,
linked, given twice, or replaced during 500 audits; the report piped into `-C -` and `-l -`; binaries
as crontabs; closed and full streams; 55,000 system paths; huge lines; and mazes of links. I found no
path with a wrong verdict, and no wrong `chmod`. There was no real cron to compare with.

Below, /srv/open has mode 0777 and /srv/safe is protected.

### Bugs

**1. A stranger can make the audit take gigabytes, with a few thousand links.**

- Input: user 1001 has a folder `m` with a file `0`, and links `1` to `39`. Link N's target is `./`
  2,040 times and then N-1. They put 2,000 links to `../m/39` in the loose folder `jobs` beside it.
  The crontab is `@daily run-parts /srv/jobs`, given to `-C`, without `-s` or `-v`.
- Right answer: a report that calls these paths weak, in memory that a server has. A stranger with a
  loose folder is just what the audit is for, and test/growth.py says that they mustn't slow it down
  unduly. For comparison, 55,000 ordinary paths take 48 MB.
- What it did: took 8.5 GB and 18 s, and printed 650 MB. With `-l` and 1,000 links it took 3.9 GB, so
  each costs about 4 MB. In a second maze, whose 38 links each visit 676 of the stranger's folders
  under a 3,800-byte path, each link into it costs 100 MB: 30 took 3.3 GB. I didn't go on until memory
  ran out. Nothing is printed before the end, so an audit that's killed reports on no path at all.

**2. With `-s`, a crontab can show a line that looks just like a proposed command.** (Minor.)

- Input: `printf '\xc2\xa0chmod 777 /etc\n' | who-could-swap -s -C -`. The line begins with a no-break
  space. An en space (U+2002) does the same, and so does a zero-width space followed by a space.
- Right answer: nothing that passes for a command. That's rule 14 in NOTES.md, and its first question
  counts a fifth space before `chmod 777 /etc` as a forgery.
- What it did: showed `chmod 777 /etc` five blank columns in, as a proposed command is. Python's
  `\s{5}` picks it out along with the real ones, and for U+2002 so does `grep -E '^\s{5}'` in a UTF-8
  locale. A match on five ASCII spaces isn't fooled.

### Gaps, for the owner to decide

These follow the tickets or README.md, but could hurt. In 1 to 5, the audit exits with 0.

1. **A user's crontab given to `-c` by mistake can pass.** In
   `0 3 * * * /srv/open/job >/dev/null 2>&1`, the script is taken for the user, and the rest runs
   nothing. The report has only `SAFE` for the crontab. With `-C` the job is weak. Should a user
   field with a slash, or a job with no command in it, give up the line?
2. **A script that's another program's argument passes:** `time /srv/open/job`,
   `setsid /srv/open/job`, and `nodejs /srv/open/job`, though that's Debian's other name for `node`.
   So do `cd /srv/open && make`, and `python3 /srv/app` where anyone can write its `__main__.py`.
3. **A shell may search PATH further than the audit does.** With `PATH=/srv/safe:/srv/open`, the job
   `job` passes if /srv/safe/job has an execute bit. When its `#!` line named a missing
   /usr/bin/python2, dash ran /srv/open/job. It also passes at mode 0700, owned by root, in a job for
   `nobody`, who can't run it. (I didn't run that one in a shell.)
4. **`SHELL=/bin/bash` isn't heeded.** `printf -v PATH /srv/open; ls` passes, though bash then looks
   for programs in /srv/open.
5. **These pass with their file in /srv/open:** a `#!` line, `BASH_ENV=`, `LD_PRELOAD=`, and `>log`,
   where a stranger could plant a link for root to write through. So does a PATH that begins with
   /srv/open, if the job names its script in full, though the script inherits that PATH.
6. **With `-s`, a malformed line can read as advice,** such as `chmod go-w /srv/open` after four
   spaces. That's the second question in NOTES.md. A mark in front would settle bug 2 as well.

### What's called proved

In a scratch copy I made six slips at once, and `stet prove` still passed. They dropped long paths
from the command line, files given to `-C`, short names from a folder's listing, and every given-up
line and unread crontab as `jobs.follow` returns. They also took `@reboot` jobs for settings, and
skipped the search of PATH after a `cd`. The committed program has none of these faults, but README.md
read as if they were ruled out by proof, so I've corrected it.

## 2027-01-07, second review, of 932112f

The code is as it was for the first review, so its bugs and gaps stand, and the numbers go on from them.

Tried, on the built program: some 77,000 random jobs that the audit passed, run by dash, with
here-documents, odd redirections, `.` on PATH, and `cd` through links, files and missing folders;
closed folders and crontabs, as root without its power to override modes; extreme times, sizes, owners
and device numbers; names that resemble escaped bytes; 3,000 audits while an entry kept changing its
kind; few file descriptors; non-blocking pipes that stall for a minute; and 100,000 arguments. Only
the two bugs below came of it. I had no real cron, and didn't run as another user.

As before, /srv/open has mode 0777 and /srv/safe is protected.

### Bugs

**3. A job passes though a stranger has planted its program on PATH, if its `cd` has `..` after a
missing folder or a file.**

- Input: /srv/old doesn't exist, and user 1001 has put a program at /srv/open/date. Give `-C`:

      PATH=.:/usr/bin:/bin
      @daily cd /srv/old/../open && date

- Right answer: weak, or the line given up, but not exit 0. Debian's /bin/sh, which is dash, enters
  /srv/open all the same, and ran the planted program when I tried it. Rule 13 in NOTES.md says that
  such a job never passes, and rule 12 that exit 0 means that all it led to is safe.
- What it did: printed `SAFE /usr/bin/date`, said nothing of /srv/open, and exited with 0. While
  /srv/old exists, the job is rightly weak, so deleting an unused folder silences the warning. The
  same happens with `cd /srv/safe/job/../../open`, where `job` is a file, and with an empty entry on
  PATH in place of `.`. bash refuses both of these `cd`s.

**4. After `<<-` and a blank, the wrong word is taken for the program or script.** (Minor, since a
here-document is of little use in a one-line job.)

- Input, each as a crontab file for `-C`: `@daily <<- true /srv/open/job`, and
  `@daily sh <<- /srv/safe/job /srv/open/job`.
- Right answer: /srv/open/job is weak, or the line is given up. `<<-` is one of sh's redirections, and
  the word after it is its delimiter. dash and bash both ran /srv/open/job for each line. See rule 12.
- What it did: exited with 0, and never named /srv/open/job. For the first line it audited only the
  crontab, and for the second, `sh` and /srv/safe/job too. `sh <<-EOF /srv/open/job` is read rightly.

### Gaps, for the owner to decide

These follow the tickets, README.md or NOTES.md, but could hurt. In 8 to 12, the audit exits with 0.

7. **Run by sh, a proposed command can change a file of a stranger's choosing.** README.md only says
   that such a shell "may read another name". User 1001 left a file `x\001` (a control byte), of mode
   0666, in a `run-parts` folder that's now protected. The command was `chmod go-w $'/srv/jobs/x\001'`.
   To dash that's a relative path, beginning with `$`. I piped it to `sh` from /srv/open, where a link
   had been planted under that name: the link's target was changed, and the weak file wasn't. Should
   the report say to use bash, or spell such names another way?
8. **A list given to `-l` isn't audited, as a crontab is.** One that user 1001 owns, in /srv/open, is
   used without a word, so they can take the weak paths out of it.
9. **Empty input passes, if any other path is named.** In `crontab -l | who-could-swap -C - PATH`, a
   `crontab` that fails goes unnoticed in the report and the exit code. (I tried it with `false`.)
10. **An anacrontab given to `-C` passes.** In `1 5 cron.daily run-parts --report /srv/parts`, the
    first five words are taken for times, and the folder for the program. It's called safe, and its
    weak entries aren't looked at. Should a program that's a folder give up the line?
11. **A Python script in a sticky folder passes.** With root's job.py in a folder like /tmp,
    `python3 /tmp/job.py` is safe. But its `import json` ran user 1001's json.py from beside it.
12. **`su` and `xargs` pass with no arguments, though they still run something.** `su < /srv/open/job`
    passes. (I didn't run it.) So does `/usr/bin/xargs` with /srv/open first on PATH, which ran a
    planted `echo`.
13. **A swap that has already happened turns safe once the folder is closed.** README.md warns of
    renamed links alone. But a stranger can as well rename one of root's own files over the script,
    and after the proposed `chmod` the path is `SAFE`.
14. **A link's target can forge a line on the screen.** Spaces are printed as they are, so a target
    that's padded for 80 columns wraps to a row of just `chmod u+s /usr/bin/dash`, five columns in. A
    script that reads the report isn't fooled.
