# Notes

## Open questions
- **What does it take to "protect" a path?** Here a change protects each path on which it closes a
  weakness, even if that path has others. The report also says how many it makes safe by itself,
  which breaks ties.
- **Should a sticky folder on the way be closed?** Taking write permission from /tmp would protect a
  stranger's link in it, and break the machine. So that's never proposed for a sticky folder that is
  only crossed. The weakness is reported, with advice.
- **Is a loose folder weak if the path only leaves it again, as in `open/../job`?** Its writers can't
  change where `..` leads, but the spec has every crossed folder judged, so it's reported.

## Rules that must always hold
1. A path is never called safe if modes and owners let someone I don't trust swap or change it.
2. Every folder that's crossed on the way to my script is judged, including those behind links.
3. A path with a step that wasn't inspected is never called safe.
4. A proposed change only removes permissions, and the audit itself changes nothing.
5. The change that protects the most paths comes first.
6. Every verdict says that it rests on modes and owners alone.
7. No file name can forge a line of the report, or add a command to a proposed one.

## Other rules
- A trusted group means that whoever writes as a member of it is trusted. Members aren't looked up.
- Writing in a folder takes both write and search permission, so a folder of mode 0722 isn't weak.
- Each folder is judged by itself. A loose one is weak even below a folder that strangers can't
  enter, since they may hold it open or reach it by another mount.
- A link's owner only matters in a sticky folder that strangers can write. Its mode never does.
- A relative path is judged from the root down, by way of the working folder's real path.
- A path that's spelled the same way twice counts once. A file with several names gets one change.
- Changes that tie on both counts stay in the order in which the paths met them.
- A change is still proposed for what a stranger owns, though the path stays weak until it has a
  trusted owner. A change of owner is only advised, and never given as a command.
- A link in /proc is an uninspected step, since where it leads can depend on who follows it. So is a
  41st link, and a place whose full path is longer than the 4,095 bytes that Linux accepts.
- A list's lines are taken exactly, apart from empty ones. A list with a NUL byte is refused, and so
  is an audit of no paths.
- A name with unprintable bytes is shown as `$'…'`, with octal escapes, which bash reads back.
