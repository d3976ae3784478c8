import ./samples { file, folder, link, resolve_in }

fn crossed(trail: Trail) -> List<Text> { trail.crossings.map(each => copy each.folder.path) }

fn sample(path: Str) -> Trail {
  tree = [
    folder("/"),
    folder("/a"),
    folder("/a/b"),
    file("/a/b/job"),
    folder("/c"),
    link("/c/absolute", "/a/b/job"),
    link("/c/relative", "../a/b"),
    link("/c/slash", "/a/b/job/"),
    link("/c/circle", "circle"),
  ]

  resolve_in(tree, path)
}

test "each folder above a file is crossed" {
  trail = sample(each("/a/b/job", "//a///b/job"))
  expect crossed(trail) == ["/", "/a", "/a/b"]
  expect trail.end == :reached(file("/a/b/job"))
  expect sample("/") == Trail { crossings: [], end: :reached(folder("/")) }
}

test "the folders behind a link are crossed" {
  expect crossed(sample("/c/absolute")) == ["/", "/c", "/", "/a", "/a/b"]
  expect crossed(sample("/c/relative/job")) == ["/", "/c", "/c", "/", "/a", "/a/b"]
}

test "two dots lead up from where a link went, and no higher than the root" {
  expect sample("/c/relative/..").end == :reached(folder("/a"))
  expect sample("/../../a").end == :reached(folder("/a"))
}

test "a trail stops at the first step that can't be inspected" {
  expect sample("/a/gone/../b/job").end == stop("/a/gone", :missing)
  expect sample("/a/secret/job").end == stop("/a/secret", :unreadable(:denied))
  expect crossed(sample(each("/a/gone/job", "/a/secret/job"))) == ["/", "/a"]
  expect sample(each("/a/b/job/", "/a/b/job/.", "/a/b/job/..", "/c/slash", "/c/absolute/")).end
    == stop("/a/b/job", :not_folder)
  expect sample("/c/circle").end == stop("/c/circle", :too_many_links)
  expect resolve_in([], "/a").end == stop("/", :missing)
}

test "forty links are followed, and no more" {
  var tree: List<Frozen<Node>> = [folder("/"), file("/0")]
  for n in 1..=41 { tree.push(link("/{n}", "{n - 1}")) }
  expect resolve_in(tree, "/40").end == :reached(file("/0"))
  expect resolve_in(tree, "/41").end == stop("/1", :too_many_links)
}

// Crosses /m once for each dot and once for jobs, behind a link that user 8 owns.
fn through_maze(dots: Size, trust: Trust = Trust {}, start: Str = "") -> Trail {
  maze = link("/m/in", "./".repeat(dots) + "jobs/run", owner: 8)
  tree = [folder("/"), folder("/m"), maze, folder("/m/jobs"), file("/m/jobs/run")]
  resolve_in(tree, "{start}/m/in", trust)
}

test "a route stops once it has more than 16,384 bytes from a stranger's link on" {
  // The link's step has 2 + 8 bytes, the one to jobs 2, and each dot adds 4.
  start = each("", "/.".repeat(20_000))
  expect through_maze(4093, start: start).end == :reached(file("/m/jobs/run"))
  expect through_maze(4094, start: start).end == stop("/m/jobs", :cut_short)
  expect through_maze(5000, start: start).end == stop("/m/.", :cut_short)
}

test "a route through trusted links is followed however long it is" {
  expect through_maze(20_000, Trust { users: [8] }).end == :reached(file("/m/jobs/run"))
}

test "a place is looked at once, however many paths cross it" {
  var survey = Survey.new(), asked = List<Text>()
  for path in ["/a/b", "/a/../a/c"] {
    _ = resolve(path, Trust {}, edit survey, at => {
      asked.push(at)
      :found(folder(at))
    })
  }

  expect asked == ["/", "/a", "/a/b", "/a/c"]
}
