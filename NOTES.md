# Notes

## Open questions
- **What does it take to "protect" a path?** Here a change protects each path on which it closes a
  weakness, even if that path has others. The report also says how many it makes safe by itself,
  which breaks ties.
- **Should a sticky folder on the way be closed?** Taking write permission from /tmp would protect a
  stranger's link in it, and break the machine. So that's never proposed for a sticky folder that is
  only crossed. The weakness is reported, with advice.
- **Is a loose folder weak if the path only leaves it again, as in `open/../job`?** Its writers can't
  change where `..` leads, but the spec has every crossed folder judged, so it's reported.

## Rules that must always hold
1. A path is never called safe if modes and owners let someone I don't trust swap or change it.
2. Every folder that's crossed on the way to my script is judged, including those behind links.
3. A path with a step that wasn't inspected is never called safe.
4. A proposed change only removes permissions, and the audit itself changes nothing.
5. The change that protects the most paths comes first.
6. Every verdict says that it rests on modes and owners alone.
7. No file name can forge a line of the report, or add a command to a proposed one.

## Other rules
- A trusted group means that whoever writes as a member of it is trusted. Members aren't looked up.
- Writing in a folder takes both write and search permission, so a folder of mode 0722 isn't weak.
- Each folder is judged by itself. A loose one is weak even below a folder that strangers can't
  enter, since they may hold it open or reach it by another mount.
- A link's owner only matters in a sticky folder that strangers can write. Its mode never does.
