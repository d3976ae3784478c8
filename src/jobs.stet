// What the crontabs were found to run, and what couldn't be followed.

// `crontab` is spelled as it was given, and the first line is 1.
pub data Line { crontab: Text, number: Size }

// What the administrator has to audit by hand.
pub type Omission = given_up(Line) | unread(crontab: Text)

// All are in the order found.
pub type Jobs {
  pub readonly paths: Map<Text, Set<Line>> = Map(),  // each with the lines that led to it
  pub readonly omissions: Set<Omission> = Set(),
  pub readonly contents: Map<Text, Frozen<List<u8>?>> = Map(),  // of each crontab, if it was read
}
  // Nothing that has been found is ever dropped.
  claim every method { @includes(old self) }

pub fn Jobs.new() -> Jobs { Jobs {} }

// Adds a path that a line leads to.
pub fn Jobs.record(edit self, path: Str, from: Line) {
  claim @leads(from, path)

  @paths.get_or_insert(path, Set()).add(from)
}

// Adds a crontab, or a folder of them, which is audited even if no line leads to it.
pub fn Jobs.record_source(edit self, path: Str) {
  claim @paths.has(path)

  if not @paths.has(path) { @paths[path] = Set() }
}

pub fn Jobs.omit(edit self, take omission: Omission) { @omissions.put(omission) }

// A crontab that's met again may have been edited since, but a `Line` has to name just one text.
pub fn Jobs.read_once(edit self, crontab: Str, read: fn() -> List<u8>?) -> Frozen<List<u8>?> {
  @contents.get_or_insert_by(crontab, () => Frozen.of(read()))
}

pub spec fn Jobs.includes(self, earlier: Jobs) -> Bool {
  (every omission: Omission {
    if earlier.omissions.has(omission) { @omissions.has(omission) }
  })
    and (every path: Text {
      if earlier.paths.has(path) { @paths.has(path) }
    })
    and (every crontab: Text {
      if earlier.contents.has(crontab) { @contents.get(crontab) == earlier.contents.get(crontab) }
    })
    and every path: Text, from: Line {
      if earlier.leads(from, path) { @leads(from, path) }
    }
}

pub spec fn Jobs.leads(self, from: Line, path: Text) -> Bool {
  @paths.get(path) is some(origins) and origins.has(from)
}

// The line as it was when its crontab was read.
pub spec fn Jobs.text_of(self, from: Line) -> [u8]? {
  contents = try @contents.get(from.crontab)
  text = try contents.value
  text.split('\n').list().get(from.number - 1)
}
