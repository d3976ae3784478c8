import ./samples { file, folder, link, resolve_in }
import ./trails { Gap, Trail }

test "a report gives the right owner, group and reason for each place" {
  tree = [
    folder("/"),
    folder("/tmp", 0o1777, owner: 7, group: 71),
    link("/tmp/job", "/job", owner: 8),
    file("/job", 0o664, owner: 9, group: 72),
    file("/log", 0o666, owner: 7, group: 70),
  ]

  trust = Trust { users: [7], groups: [70] }
  paths = ["/tmp/job", "/log"].map(path => Audited.of(path, resolve_in(tree, path), trust))
  expect render(paths, Jobs.new(), trust).text == """
    Trusted users: 0, 7. Trusted groups: 70.

    WEAK /tmp/job
      through link /tmp/job -> /job (owner 8)
      weakness: sticky folder /tmp (mode 1777, owner 7, group 71)
        Untrusted user 8 owns /tmp/job, and so can replace it. It needs a trusted owner.
      weakness: link /tmp/job -> /job (owner 8)
        Untrusted user 8 owns it, and may have chosen where it leads. Check its target, and give it a trusted owner.
      weakness: file /job (mode 0664, owner 9, group 72)
        Untrusted user 9 owns it, and can change it whatever its mode. It needs a trusted owner.
      weakness: file /job (mode 0664, owner 9, group 72)
        Anyone in group 72 can rewrite it.
    WEAK /log
      weakness: file /log (mode 0666, owner 7, group 70)
        Anyone outside group 70 can rewrite it.

    Proposed changes, best first. None has been made.
      1. Protects 1 path, and makes 1 safe by itself (mode 0666 to 0664):
         chmod o-w /log
      2. Protects 1 path, and makes 0 safe by itself (mode 0664 to 0644):
        Held back until the way to it is mended and audited again: /job
    With every change made, 1 of 2 paths would be safe.

    Verdict: 0 safe, 2 weak, 0 unknown.
    {basis}
    """
}

test "a stranger's maze is weak, and the report says where it stopped and why" {
  tree = [folder("/"), link("/maze", "./".repeat(2000) + "maze", owner: 8)]
  audited = Audited.of("/maze", resolve_in(tree, "/maze"), Trust {})
  lines = render([audited], Jobs.new(), Trust {}).text.lines().map(line => copy line)
  expect lines[2] == "WEAK /maze"
  expect lines.last_items(6)[..2] == [
    "  not inspected: /.",
    "    The route past an untrusted user's link is too long, so the audit didn't follow it further.",
  ]
}

test "a report says why a path with a loop, or one that changed, wasn't inspected" {
  (obstacle, reason): (Obstacle, Str) = each(
    (Obstacle.too_many_links, "The path has more links than Linux follows, or they form a loop."),
    (
      Obstacle.unconfirmed,
      "The names lead here, but Linux didn't. The path may have changed meanwhile.",
    ),
  )

  trail = Trail { crossings: [], end: :stopped(Gap { path: "/b", obstacle }) }
  expect render([Audited.of("/a", trail, Trust {})], Jobs.new(), Trust {}).text
    .contains("UNKNOWN /a\n  not inspected: /b\n    {reason}\n")
}
