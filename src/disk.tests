import system { FakeDisk }
import ./trails { Obstacle }

with Fs, Disk, FileInfo, FileControl = FakeDisk.new()

fn make_job() {
  io.make_folders("/here/jobs")
  io.save("/here/jobs/run", "")
  file_details.make_symlink("jobs/run", "/here/link")
}

test "modes, owners and links are read from the disk" {
  make_job()
  file_details.chmod("/here/jobs", 0o1775)
  file_details.chown("/here/jobs", 7, 70)
  var inspector = Inspector.new()
  trail = inspector.trace(each("/here/link", "link"), Trust {})
  expect trail.crossings.map(step => copy step.folder.path) == ["/", "/here", "/here", "/here/jobs"]
  jobs = trail.crossings[3].folder
  expect (jobs.mode, jobs.owner, jobs.group) == (0o1775, 7, 70)
  expect trail.end is :reached(target) and target.path == "/here/jobs/run"
}

test "a character device's numbers are read from the disk" {
  var inspector = Inspector.new()
  expect inspector.trace("/dev/null", Trust {}).end is :reached(target)
    and target.kind == :device(1, 3)
  expect inspector.trace("/dev/null/", Trust {}).end
    == :stopped(Gap { path: "/dev/null", obstacle: :not_folder })
}

test "a path that's too long keeps its target, unless it stops before that" {
  make_job()
  var inspector = Inspector.new()
  start = "/.".repeat(2048)
  expect inspector.trace("{start}/here/link", Trust {}).end is :too_long(target)
    and target.path == "/here/jobs/run"
  expect inspector.trace("{start}/here/gone", Trust {}).end
    == :stopped(Gap { path: "/here/gone", obstacle: :missing })
}

test "a folder that can't be searched leaves a gap" {
  make_job()
  file_details.chmod("/here/jobs", 0o600)
  var inspector = Inspector.new()
  expect inspector.trace("link", Trust {}).end
    == :stopped(Gap { path: "/here/jobs/run", obstacle: :unreadable(:denied) })
}

test "a link that can't be read leaves a gap" {
  make_job()
  FileInfo.read_link_in.answer_next(:failed(:denied))
  var inspector = Inspector.new()
  expect inspector.trace("link", Trust {}).end
    == :stopped(Gap { path: "/here/link", obstacle: :unreadable(:denied) })
}

test "a link that's swapped during the audit leaves a gap" {
  make_job()
  var inspector = Inspector.new()
  expect inspector.trace("link", Trust {}).is_complete()
  io.remove("/here/link")
  file_details.make_symlink("jobs", "/here/link")
  expect inspector.trace("link", Trust {}).end
    == :stopped(Gap { path: "/here/jobs/run", obstacle: :unconfirmed })
}

test "a relative path isn't reached if the working folder's name leads to another folder" {
  make_job()
  io.make_folders("/cover/jobs")
  io.save("/cover/jobs/run", "")
  file_details.make_symlink("/here/jobs/run", "/cover/link")

  // Linux still gives a folder's old name after something else has been mounted there.
  Disk.real_path.answer_next(:ok("/cover"))
  var inspector = Inspector.new()
  expect inspector.trace(each("jobs/run", "link"), Trust {}).end is :stopped(gap)
    and gap.obstacle == :unconfirmed
}

test "files on two disks are told apart, even with the same inode number" {
  make_job()
  metadata = file_details.metadata("/here/jobs/run", follow: false) else panic("it was just made")
  expect identity_of(metadata)
    != identity_of(unix.Metadata { ..metadata, device: metadata.device + 1 })
}

// Shows the folders in `unmounted` as Linux shows an automounter's, after stat(2). Each is a bare
// mount point of root's until a lookup goes past its name, if only by a final slash.
type Automounter { unmounted: List<Text> }

Automounter is FileInfo {
  forward stat_of,
    id_of,
    open_parent,
    read_folder,
    read_names,
    read_link_in,
    disk_space,
    get_attribute,
    read_attributes,
    check_access,
    has_writer_in,
    real_path_of,
    take_cause,
    forget_causes,
    are_new_files_private

  fn stat(edit self, at: system.At, follow: Bool) -> FileInfo.stat {
    :path(asked) = at else panic("the audit only looks by path")
    path: Text = if follow { asked.display() } else { asked.display().trim_suffix("/") }
    @unmounted.retain(folder => not path.starts_with("{folder}/"))
    answer = FileInfo.stat(at, follow)
    if answer is :ok(mounted) and @unmounted.has(path) {
      return :ok(unix.Metadata { ..mounted, mode: 0o755, user: 0, device: mounted.device + 1 })
    }

    answer
  }
}

test "an automounted folder has its own mode, and not its mount point's" {
  make_job()
  file_details.chmod("/here/jobs", 0o777)
  with FileInfo = Automounter { unmounted: ["/here/jobs"] } {
    var inspector = Inspector.new()
    folder = inspector.trace("/here/jobs", Trust {})
    job = inspector.trace("/here/jobs/run", Trust {})
    expect job.end is :reached(_) and job.crossings[2].folder.mode == 0o777
    expect folder.end is :reached(target) and target.mode == 0o777
  }
}

// Where a drawn path leads. Some of these only reach a folder through a link, or leave it again.
table Place | path: Str {
  top       | "/here"
  jobs      | "/here/jobs"
  inside    | "/here/jobs/."
  job       | "/here/jobs/run"
  gone      | "/here/jobs/gone"
  back_out  | "/here/jobs/.."
  job_link  | "/here/link"
  jobs_link | "/here/shortcut"
}

test "what's mounted, and what was audited before, make no difference to a trail" (
  places: List<Place>,
  is_top_mounted: Bool,
  are_jobs_mounted: Bool,
) {
  make_job()
  file_details.make_symlink("jobs", "/here/shortcut")
  file_details.chown("/here", 7, 70)
  file_details.chmod("/here/jobs", 0o777)
  expected = places.map(each => {
    var fresh = Inspector.new()
    fresh.trace(each.path, Trust {})
  })

  var unmounted = List<Text>()
  if not is_top_mounted { unmounted.push("/here") }
  if not are_jobs_mounted { unmounted.push("/here/jobs") }
  with FileInfo = Automounter { unmounted } {
    var inspector = Inspector.new()
    expect places.map(each => inspector.trace(each.path, Trust {})) == expected
  }
}

test "a folder that can't be mounted leaves a gap" {
  (reason, obstacle) = each(
    (system.FsError.denied, Obstacle.unreadable(:denied)),
    (system.FsError.missing, Obstacle.missing),
  )

  root = file_details.metadata("/", follow: false) else panic("there's always a root")
  FileInfo.stat.answer_next(:ok(root))
  FileInfo.stat.answer_next(:failed(reason))
  var inspector = Inspector.new()
  expect inspector.trace("/", Trust {}).end == :stopped(Gap { path: "/", obstacle })
}

test "a folder that's swapped for a link as it's entered doesn't pass for the link's target" {
  make_job()
  file_details.make_symlink("jobs", "/here/theirs")
  file_details.chown("/here/theirs", 8, none)
  var inspector = Inspector.new()
  _ = inspector.trace("/here", Trust {})

  // At the first look, it was still the stranger's folder.
  jobs = file_details.metadata("/here/jobs", follow: false) else panic("it was just made")
  FileInfo.stat.answer_next(:ok(unix.Metadata { ..jobs, user: 8 }))
  expect inspector.trace("/here/theirs/run", Trust {}).crossings[1].lookup is :found(entry)
    and entry.owner == 8
}
