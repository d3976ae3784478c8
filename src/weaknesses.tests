import ./samples { device, file, folder, link, resolve_in }
import ./trails { Gap, Lookup }

const trust = Trust { users: [7], groups: [70] }

// The flaws of a trail that makes one lookup, and ends at a well-protected file.
fn crossing_flaws(crossed: Frozen<Node>, lookup: Lookup = :found(file("/d/job"))) -> List<Flaw> {
  trail = Trail { crossings: [Crossing { folder: crossed, lookup }], end: :reached(file("/job")) }
  judge(trail, trust).weaknesses.map(weakness => weakness.flaw)
}

fn target_flaws(target: Frozen<Node>) -> List<Flaw> {
  judge(Trail { crossings: [], end: :reached(target) }, trust).weaknesses.map(each => each.flaw)
}

test "a folder is weak if strangers can write and search it" {
  expect crossing_flaws(folder("/d", 0o755)) == []
  expect crossing_flaws(folder("/d", 0o722)) == []
  expect crossing_flaws(folder("/d", 0o777)) == [:writable(:both)]
  expect crossing_flaws(folder("/d", 0o703)) == [:writable(:others)]
  expect crossing_flaws(folder("/d", 0o730)) == [:writable(:group)]
}

test "a trusted group may write, but others still may not" {
  expect crossing_flaws(folder("/d", 0o775, group: 70)) == []
  expect crossing_flaws(folder("/d", 0o775, group: 7)) == [:writable(:group)]
  expect crossing_flaws(folder("/d", 0o777, group: 70)) == [:writable(:others)]
}

test "a stranger's folder is weak whatever its mode" {
  expect crossing_flaws(folder("/d", each(0o555, 0o1777), owner: 70)) == [:untrusted_owner]
  expect crossing_flaws(folder("/d", owner: 7)) == []
}

test "a sticky folder protects only the entries that trusted users own" {
  sticky = folder("/d", 0o1777)
  planted = link("/d/job", "/job", owner: 8)
  expect crossing_flaws(sticky, :found(link("/d/job", "/job", owner: 7))) == []
  expect crossing_flaws(sticky, :dots) == []
  expect crossing_flaws(sticky, :found(planted)) == [:sticky_entry(planted), :untrusted_owner]
  expect crossing_flaws(sticky, :missing("/d/job")) == [:sticky_vacancy("/d/job")]
}

test "a stranger's entry in their own sticky folder isn't a second weakness" {
  expect crossing_flaws(folder("/d", 0o1777, owner: 8), :found(file("/d/job", owner: 8)))
    == [:untrusted_owner]
}

test "a stranger's link is weak even in a folder that they can't write" {
  closed = folder("/d", each(0o755, 0o1755))
  expect crossing_flaws(closed, :found(link("/d/job", "/job", owner: 8))) == [:untrusted_owner]
  expect crossing_flaws(closed, :found(link("/d/job", "/job", owner: 7))) == []
}

test "a stranger's link is listed once, after its folder, even in a loop" {
  tree = [
    folder("/"),
    folder("/d", each(0o755, 0o1777), owner: 8),
    link("/d/one", "/e/two", owner: 8),
    folder("/e", 0o777),
    link("/e/two", "/d/one", owner: 9),
  ]

  expect find(resolve_in(tree, "/d/one"), trust).map(each => copy each.node.path)
    == ["/d", "/d/one", "/e", "/e/two"]
}

test "a stranger's link is weak even if it's one too many to follow" {
  var tree: List<Frozen<Node>> = [folder("/"), file("/0"), link("/1", "0", owner: 8)]
  for n in 2..=41 { tree.push(link("/{n}", "{n - 1}")) }
  expect find(resolve_in(tree, "/41"), trust).map(each => copy each.node.path) == ["/1"]
}

test "the target is judged too, and the sticky bit doesn't help it" {
  expect target_flaws(file("/job", 0o755)) == []
  expect target_flaws(file("/job", 0o622)) == [:writable(:both)]
  expect target_flaws(file("/job", 0o444, owner: 8)) == [:untrusted_owner]
  expect target_flaws(folder("/jobs", 0o1777)) == [:writable(:both)]
}

test "the null device is known by its numbers, and not by its name" {
  expect target_flaws(device("/sink", 1, 3)) == []
  expect target_flaws(file("/dev/null", 0o666)) == [:writable(:both)]
  (major, minor) = each((1, 5), (4, 3), (3, 1))
  expect target_flaws(device("/dev/null", major, minor)) == [:writable(:both)]
}

test "a stranger's device is weak, even the null device" {
  expect target_flaws(device("/dev/null", 1, 3, owner: 8)) == [:untrusted_owner]
  expect target_flaws(device("/dev/zero", 1, 5, owner: 8)) == [:untrusted_owner, :writable(:both)]
}

test "a folder that's crossed twice is reported once" {
  crossing = Crossing { folder: folder("/d", 0o777), lookup: :dots }
  trail = Trail { crossings: [crossing, crossing], end: :reached(crossing.folder) }
  expect judge(trail, trust).weaknesses.size == 1
}

test "a trail that stops short is unknown, or weak for what was seen" {
  for (mode, verdict) in [(u16(0o755), Verdict.unknown), (u16(0o777), Verdict.weak)] {
    crossing = Crossing { folder: folder("/d", mode), lookup: :missing("/d/job") }
    trail = Trail {
      crossings: [crossing],
      end: :stopped(Gap { path: "/d/job", obstacle: :missing }),
    }

    expect judge(trail, trust).verdict == verdict
  }
}
