# Notes

## Open questions
None.

## Rules that must always hold
1. A path is never called safe if modes and owners let a stranger swap or change it, or if it goes
   through a stranger's link. That includes the way to the null device.
2. Every folder that's crossed on the way is judged, including those behind links, unless the path is
   cut short. That only happens past a stranger's link, when it's already weak.
3. A path with a step that wasn't inspected is never called safe.
4. The audit itself changes nothing. A proposed change only removes permissions, and only from an
   ordinary file or a folder that isn't sticky.
5. No command is given while modes and owners let a stranger swap a step of the name in it.
6. The change that protects the most paths comes first.
7. Every verdict says that it rests on modes and owners alone.
8. No file name or crontab can forge a line of the report, pass for the report's own words, or add a
   command to a proposed one.
9. No job is passed over in silence: exit 0 means that every line was followed to its end, and all
   that it led to is safe.
10. A job never passes if a stranger could plant its program on its PATH before the first one that
    modes let everyone run.
11. A crontab's line is only shown with `-s`, since it may hold a password. It's then the line that the
    report has just named, as it was when it was audited.

## Other rules

### Input
- A path or a crontab that's spelled the same way twice counts once. A crontab that's given to both
  `-c` and `-C` is read once, and followed both ways.
- A list's lines are taken exactly, apart from empty ones. A list with a NUL byte is refused, and so is
  an audit of no paths, or giving standard input to two of `-l`, `-c` and `-C`.
- A trusted group means that whoever writes as a member of it is trusted. Members aren't looked up.

### Paths
- Each folder is judged by itself. A loose one is weak even if the path only leaves it again, as in
  `open/../job`, and even below a folder that strangers can't enter, since they may hold it open or
  reach it by another mount.
- Writing in a folder takes both write and search permission, so a folder of mode 0722 isn't weak.
- A stranger's link is listed once for each of its names that a path meets, even if it's the 41st. It
  comes after the weaknesses that its folder has shown by then. A link's mode never matters.
- The null device is the character device 1, 3, whatever its name. So a masked systemd unit is as safe
  as the way there. A path is weak if it ends at any other device, or a pipe, socket or sticky folder,
  that a stranger can write. It gets advice, and no change counts as making it safe.
- The report calls a character device a device, and the other special files a block device, a pipe or
  a socket. A file with the sticky bit is an ordinary file. A name with unprintable bytes gets octal
  escapes.
- A relative path is judged from the root down, by way of the working folder's real path. It's unknown
  if that can't be found.
- An automounted folder is mounted by the audit, and judged by its own mode and owner, even at the end
  of a path.
- These are uninspected steps: a folder that can't be mounted, a 41st link, a link in /proc, whose
  target can depend on who follows it, and a place whose full path has more than 4,095 bytes. A
  folder's path is counted with a final slash.
- A path that's spelled with more than 4,095 bytes is still followed, so it's weak if its way or its
  target is. No change counts as making it safe. A path that's joined to a `cd` folder is counted whole.
- From a stranger's first link on, each step counts the full path of the folder that it crosses, and
  the target of any link that it finds, with four for a byte that isn't UTF-8. The step that passes
  the limit on a route is still judged, and so is the target if that was the last. The next step is
  reported as not inspected.

### Changes
- A change gets its command if some audited path reaches its file or folder without first meeting a
  weakness in another folder or a link. A path that stops at a file, as `job/` does, doesn't reach it.
  A change that's held back is still ranked and counted.
- A file with several names gets its change under the first name that needs one and is reached in that
  way, or else under the first that needs one. If its mode or group was different when another name
  was looked at, the change only counts there if it shuts the strangers out.
- Changes that tie on both counts stay in the order in which the paths met them.

### Crontabs
- A folder of crontabs means itself and then each entry, with an entry's jobs before the next entry.
  It's listed even if it's weak. Every entry counts, even one that cron or `run-parts` would ignore. A
  folder inside it counts as a crontab that wasn't read, and so does a folder that can't be listed.
- A crontab's blanks are spaces and tabs, and only a line feed ends a line. `\%` stands for `%`, even in
  quotes, but in `\\%` the `%` isn't escaped.
- A setting's name is one that sh accepts, and its value isn't expanded.
- A job's grammar isn't checked, so an unmatched parenthesis is just a separator. `&>` ends a command.
- The commands `cd`, `test`, `[`, `echo`, `true` and `exit` are skipped.
- The interpreters are `sh`, `bash`, `dash`, `perl`, `php`, `python`, `ruby` and `node`, with any version
  number, which may follow a dash. Their script is their first argument. The wrappers are `env`,
  `flock`, `ionice`, `nice`, `nohup`, `su`, `sudo`, `timeout` and `xargs`. Both kinds, and `run-parts`,
  are known in any folder.
- A relative path is joined to FOLDER if the job begins `cd FOLDER`, FOLDER is absolute and has no
  wildcard, and only `&&` and no other `cd` came since. A FOLDER with `..` in it also has to lead to a
  folder, through no link, since sh drops `name/..` without looking at it.
- `-s` shows a line under each `not followed`, and under each `from line` of a weak or unknown path. It
  leaves out leading blanks, and shows a space for any other tab. It shows U+FFFD for bytes that aren't
  UTF-8 and for each character that's unsafe to print, such as a carriage return, an escape or a mark
  that changes the direction of text. The rest of the line is kept, even blanks at its end.

### Where a line is given up
- A line is given up whole if it has a NUL byte, or is a job with too few fields or no command line.
- So is a setting with a name that sh doesn't accept, or whose opening quote isn't closed at its end.
  After such a line that may have set PATH, no name is found until PATH is set again.
- With `-c`, so is a job whose user has a slash, or that has only settings, redirections, separators or
  a comment, as a user's crontab often does when it's given to `-c`.
- A job is given up at a `$` or backquote that sh would expand, at `$'…'`, `$"…"` or `$[…]`, at an
  unclosed quote, at a leading `PATH=` word, and at a redirection with no word after it.
- It's given up at a path to audit with a wildcard or `~` that sh would expand, at a relative path that
  can't be joined to a folder, and at a name that isn't found.
- It's given up at a wrapper's arguments, at an interpreter whose first argument is missing or has a
  leading dash, and at `run-parts` without one folder that can be listed. That argument is audited even
  if it can't be listed.
- It's given up at sh's reserved words, and its builtins that run a command or change how one is found,
  such as `if`, `exec` and `export`, even if PATH has a program by that name. So it is at anything else
  that fits no rule.

### Searching PATH
- A search ends at the first ordinary file with all three execute bits, where each folder crossed has
  all three too. Any other ordinary file with an execute bit is audited and counts as found.
- Other tries are audited if they're weak or couldn't be examined, even if the name is never found. One
  with too many links, or that Linux doesn't confirm, couldn't be examined.
- A try of more than 4,095 bytes never ends a search, but is otherwise like any other. After a folder
  that ends in a slash, nor does one of just 4,095, since dash adds a second slash.
- A relative or empty folder on PATH makes a relative path, once the search comes to it. A folder that
  a shell reads specially, with a leading `~`, `%builtin` or `%func`, gives up the line there.
