# Notes

## Open questions
None.

## Rules that must always hold
1. A path is never called safe if modes and owners let someone I don't trust swap or change it.
2. Every folder that's crossed on the way to my script is judged, including those behind links, unless
   the path is cut short past a stranger's link.
3. A path with a step that wasn't inspected is never called safe.
4. A proposed change only removes permissions, and the audit itself changes nothing.
5. The change that protects the most paths comes first.
6. Every verdict says that it rests on modes and owners alone.
7. No file name can forge a line of the report, or add a command to a proposed one.
8. Only ordinary files, and folders that aren't sticky, ever get a change.
9. A path that ends at the null device is safe only if nobody untrusted could swap any step on the
   way.
10. A path through a link that someone untrusted owns is never called safe.
11. No command is given for a file or folder while modes and owners let someone untrusted swap a
    step of the name in it.
12. No job is passed over in silence: exit 0 means that every line was followed to its end, and all
    that it led to is safe.
13. A job never passes if someone untrusted could plant its program on its PATH before the first one
    that modes let everyone run.
14. No crontab can forge a line of the report, or have a line pass for the report's own words.
15. Each line that `-s` shows is the one that the report has just named, as it was when it was
    audited.
16. `-s` only adds lines: verdicts, changes, totals and exit codes stay the same.
17. No crontab's line is shown without `-s`, since it may hold a password.
18. A path is only cut short by the limit on a route when it's already weak.

## Other rules
- A change protects each path on which it closes a weakness, even if that path has others. How many
  it makes safe by itself breaks ties.
- A loose folder is weak even if the path only leaves it again, as in `open/../job`.
- The report calls a character device a device, and the other special files a block device, a pipe
  or a socket. A file with the sticky bit is an ordinary file.
- A trusted group means that whoever writes as a member of it is trusted. Members aren't looked up.
- Writing in a folder takes both write and search permission, so a folder of mode 0722 isn't weak.
- Each folder is judged by itself. A loose one is weak even below a folder that strangers can't
  enter, since they may hold it open or reach it by another mount.
- A stranger's link is listed once for each of its names that a path meets, even if it's the 41st.
  It comes after the weaknesses that its folder has shown by then. A sticky folder may show more
  later, for other entries. A link's mode never matters.
- A relative path is judged from the root down, by way of the working folder's real path. It's never
  safe if that now leads to another folder, as it does when something has been mounted there.
- A path that's spelled the same way twice counts once. A file with several names gets one change.
  It's chosen for the first name that needs one and is reached with no other weakness on the way. If
  there's none, it's held back, under the first name that needs one. If the file's mode or group was
  different when another name was looked at, it only counts there if it shuts the strangers out.
- A path that stops at a file, as `job/` does, doesn't reach it, and so doesn't release its command.
- Changes that tie on both counts stay in the order in which the paths met them.
- A change is still proposed for a file or folder that a stranger owns, though the path stays weak,
  and the changes behind it held back, until it has a trusted owner. A change of owner is only
  advised, and never given as a command.
- A link in /proc is an uninspected step, since where it leads can depend on who follows it. So is a
  41st link, and a place whose full path is longer than the 4,095 bytes that Linux accepts. A
  folder's path is counted with a final slash.
- A path that's spelled with more than 4,095 bytes is still followed, so it's weak if its way or its
  target is. No change counts as making it safe. A path that's joined to a `cd` folder is counted whole.
- The limit on a route is checked before each step, so the step that passes it is still judged, and so
  is the target if that was the last. A byte of a name that isn't UTF-8 counts as four.
- An automounted folder is mounted by the audit, and judged by its own mode and owner, even at the
  end of a path. One that can't be mounted is an uninspected step.
- A list's lines are taken exactly, apart from empty ones. A list with a NUL byte is refused, and so
  is an audit of no paths. A line that's given up, or a crontab that isn't read, counts as a path.
- A name with unprintable bytes is shown as `$'…'`, with octal escapes, which bash reads back.
- Standard input can serve only one of `-l`, `-c` and `-C`. Giving it to two is a bad command line.
- A crontab that's spelled the same way twice counts once. Given to both `-c` and `-C`, it's read
  once, and those contents are followed both ways.
- `-s` shows U+FFFD for each character that's unsafe to print, such as a carriage return, an escape
  or a mark that changes the direction of text, and for bytes that aren't UTF-8. Blanks at the end of
  a line are kept.
- A folder of crontabs is listed even if it's weak, and each entry's jobs come before the next entry.
  Every entry counts, even one that cron or `run-parts` would ignore. A folder inside it counts as a
  crontab that wasn't read, and so does a folder that can't be listed.
- A crontab's blanks are spaces and tabs, and only a line feed ends a line. A line with a NUL byte is
  given up, and so is a job with no command line.
- With `-c`, a job that has only settings, redirections, separators or a comment has no command.
- A setting's name is one that sh accepts, and its value isn't expanded. A setting with any other
  name, or whose opening quote isn't closed at its end, is given up. If it may have set PATH, no name
  is found until PATH is set again.
- `\%` stands for `%`, even in quotes. In `\\%` the `%` isn't escaped.
- A job is read as sh would read it, whatever SHELL is, so `&>` ends a command. Its grammar isn't
  checked, so an unmatched parenthesis is just a separator. A redirection with no word after it gives
  up the line, and so do `$'…'`, `$"…"` and `$[…]`, which bash expands.
- sh's reserved words, and its builtins that run a command or change how one is found, such as `if`,
  `exec` and `export`, give up the line even if PATH has a program by that name.
- `run-parts`, `env` and the like are known in any folder, as interpreters are. `env` and the like
  give up nothing if they have no arguments. A version number may follow a dash, as in `node-18`.
- Weak tries on PATH are audited even if the name is never found. A try with too many links, or one
  that Linux doesn't confirm, counts as one that couldn't be examined.
- A try that's too long is otherwise like any other: it counts as found if it leads to a program, and
  is passed by if nothing is there or could be planted. After a folder that ends in a slash, a try of
  just 4,095 bytes doesn't end the search either, since dash adds a second slash.
- A relative or empty folder on PATH makes a relative path, once the search comes to it. A folder
  that a shell reads specially, with a leading `~`, `%builtin` or `%func`, gives up the line there.
- The argument of `run-parts` is audited even if it can't be listed.
- Nothing is joined to a `cd` folder that has a wildcard.
