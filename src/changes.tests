import ./nodes { Trust }
import ./samples { device, file, folder, link, resolve_in }

fn plan_for(tree: [Frozen<Node>], paths: [Str]) -> Plan {
  trust = Trust { groups: [70] }
  plan(paths.map(path => Audited.of(path, resolve_in(tree, path), trust)), trust)
}

fn summary(planned: Plan) -> List<Text> {
  planned.proposals.map(each => {
    change = each.change
    action = if change.is_held_back { "hold {change.node.path}" } else { change.command() }
    "{action} {each.paths_protected} {each.paths_made_safe}"
  })
}

test "changes are ranked by the paths they protect, and then by those they make safe" {
  tree = [
    folder("/"),
    folder("/a", 0o775),
    file("/a/x", 0o666),
    file("/a/y"),
    file("/b", 0o777, group: 70),
  ]

  planned = plan_for(tree, ["/a/x", "/b", "/a/y", "/a/gone"])
  expect summary(planned) == ["chmod g-w /a 3 1", "chmod o-w /b 1 1", "hold /a/x 1 0"]
  expect planned.proposals.map(each => each.change.new_mode()) == [0o755, 0o775, 0o644]
  expect planned.safe_afterward == 3
}

test "changes that tie stay in the order in which the paths met them" {
  tree = [folder("/"), file("/a", 0o666), file("/b", 0o666), file("/c", 0o666)]
  expect summary(plan_for(tree, ["/b", "/c", "/a"]))
    == ["chmod go-w /b 1 1", "chmod go-w /c 1 1", "chmod go-w /a 1 1"]
}

test "a file with two names gets one change" {
  original = file("/a", 0o666)
  tree = [folder("/"), original, Frozen.of(Node { ..original.value, path: "/b" })]
  expect summary(plan_for(tree, ["/a", "/b"])) == ["chmod go-w /a 2 2"]
}

test "a change isn't counted for a second name that was seen with other writers" {
  // The file's mode or group changed between the two looks, or its number went to a device.
  original = file("/a", 0o646, group: 70)
  later = each(
    Node { ..original.value, path: "/b", mode: 0o666, group: 71 },
    Node { ..original.value, path: "/b", kind: :device(1, 5) },
  )

  planned = plan_for([folder("/"), original, Frozen.of(later)], ["/a", "/b"])
  expect summary(planned) == ["chmod o-w /a 1 1"]
  expect planned.safe_afterward == 1
}

test "no mode makes up for an untrusted owner" {
  planned = plan_for([folder("/"), file("/a", 0o666, owner: 8), file("/b", owner: 8)], ["/a", "/b"])
  expect summary(planned) == ["chmod go-w /a 1 0"]
  expect planned.safe_afterward == 0
}

test "a device gets no change, and no change makes a path safe that it leaves weak" {
  tree = [
    folder("/"),
    folder("/a", 0o777),
    device("/a/null", 1, 3),
    device("/a/planted", 1, 3, owner: 8),
    device("/a/zero", 1, 5),
  ]

  planned = plan_for(tree, ["/a/null", "/a/planted", "/a/zero"])
  expect summary(planned) == ["chmod go-w /a 3 1"]
  expect planned.safe_afterward == 1
}

test "a sticky folder is never closed, even if it was itself named" {
  tree = [folder("/"), folder("/tmp", 0o1777), link("/tmp/job", "/job", owner: 8), file("/job")]
  expect summary(plan_for(tree, ["/tmp/job", "/tmp/gone"])) == []
  expect summary(plan_for(tree, ["/tmp/job", "/tmp/gone", "/tmp"])) == []
}

test "a file with the sticky bit still gets a change" {
  expect summary(plan_for([folder("/"), file("/a", 0o1666)], ["/a"])) == ["chmod go-w /a 1 1"]
}

test "a socket, pipe or block device gets no change, and keeps its path weak" {
  special = Node { ..file("/a/b", 0o666).value, kind: each(:socket, :pipe, :block_device) }
  planned = plan_for([folder("/"), folder("/a", 0o777), Frozen.of(special)], ["/a/b"])
  expect summary(planned) == ["chmod go-w /a 1 0"]
  expect planned.safe_afterward == 0
}

test "every kind of weakness on the way holds a change back" {
  tree = [
    folder("/"),
    file("/job", 0o666),
    folder("/open", 0o777),
    folder("/theirs", owner: 8),
    folder("/tmp", 0o1777),
    folder("/tmp/theirs", owner: 8),
    link("/planted", "job", owner: 8),
  ]

  path = each("/open/../job", "/theirs/../job", "/tmp/theirs/../../job", "/planted")
  expect summary(plan_for(tree, [path])).has("hold /job 1 0")
}

test "a place's own weaknesses, and later ones, don't hold its change back" {
  tree = [folder("/"), folder("/a", 0o777, owner: 8), link("/a/up", ".", owner: 8)]
  expect summary(plan_for(tree, [each("/a", "/a/../a", "/a/up", "/a/gone")]))
    == ["chmod go-w /a 1 0"]
  expect summary(plan_for([folder("/", 0o777)], ["/"])) == ["chmod go-w / 1 1"]
}

test "a change in a sticky folder is only held back if a stranger owns the entry" {
  tree = [
    folder("/"),
    folder("/tmp", 0o1777),
    file("/tmp/ours", 0o666),
    file("/tmp/theirs", 0o666, owner: 8),
  ]

  expect summary(plan_for(tree, ["/tmp/theirs", "/tmp/ours"]))
    == ["chmod go-w /tmp/ours 1 1", "hold /tmp/theirs 1 0"]
}

test "a command uses the first name that has a sound way to it, and keeps its rank" {
  original = file("/open/a", 0o666)
  names = ["/open/b", "/c", "/d"].map(path => Frozen.of(Node { ..original.value, path }))
  tree = [folder("/"), folder("/open", 0o777), original, file("/e", 0o666)] + names
  expect summary(plan_for(tree, ["/open/a", "/open/b"]))
    == ["chmod go-w /open 2 0", "hold /open/a 2 0"]
  expect summary(plan_for(tree, ["/open/a", "/d", "/c", "/open/b"]))
    == ["chmod go-w /d 4 2", "chmod go-w /open 2 0"]
  expect summary(plan_for(tree, ["/open/a", "/e", "/open/../e", "/c"]))
    == ["chmod go-w /c 2 1", "chmod go-w /e 2 1", "chmod go-w /open 2 0"]
}

test "a command is for what was seen by its own name" {
  // The file's group changed between the two looks, or its number went to a device.
  original = file("/open/a", 0o666)
  tree = [folder("/"), folder("/open", 0o777), original]
  regrouped = Frozen.of(Node { ..original.value, path: "/b", group: 70 })
  reused = Frozen.of(Node { ..original.value, path: "/b", kind: :device(1, 5) })
  expect summary(plan_for(tree + [regrouped], ["/open/a", "/b"])).has("chmod o-w /b 1 1")
  expect summary(plan_for(tree + [reused], ["/open/a", "/b"])).has("hold /open/a 1 0")
}
