// Which scripts the paths after `--skip` cover. That goes by where each path leads, and not by how
// it's spelled.
import cli
import io
import system { Setting }
import ./paths { is_within }

// `full` is none if the path has a `..` that leads nowhere.
type Skip { given: Text, full: Text? }

pub type Skips { all: List<Skip> }

pub fn Skips.new(given: [cli.File]) -> Skips {
  Skips { all: given.map(file => Skip { given: file.text(), full: full_paths(file).last() }) }
}

// Returns a full path by way of each folder in a name, since a/link/b.py is below a, wherever the
// link leads. The last has no links in it, except that a link to a file is a file of its own.
fn full_paths(file: cli.File) -> List<Text> {
  var at: Setting = if file.text().starts_with("/") { "/" } else { "." }
  var all = List<Text>()
  for name in [copy at] + file.setting().split_settings("/") {
    if name == ".." { all.clear() }
    if name is not "" | "." { all = all.map(folder => "{folder}/{name}") }
    at = at.join_path(name)
    if io.stat("{at}")?.kind == :folder { all.push(io.real_path("{at}").trim_suffix("/")) }
  }

  all
}

// Where a script or a folder is, as each of its full paths.
pub type Location { full_paths: List<Text> }

// The disk is only asked if there's something to skip.
pub fn Skips.locate(self, file: cli.File) -> Location {
  Location { full_paths: if @all.is_empty() { [] } else { full_paths(file) } }
}

pub fn Location.inside(self, below: Str) -> Location {
  Location { full_paths: @full_paths.map(folder => "{folder}/{below}") }
}

pub fn Location.is_in(self, folder: Str) -> Bool {
  @full_paths.any(path => is_within(path, folder))
}

fn Skip.covers(self, location: Location) -> Bool {
  @full is some(folder) and location.is_in(folder)
}

// It's the skipped path itself, or goes on from that with a slash.
spec fn is_at_or_below(path: Str, skipped: Str) -> Bool {
  path.starts_with(skipped) and (path.size == skipped.size or path[skipped.size] == '/')
}

pub fn Skips.cover(self, location: Location) -> Bool {
  claim result == any skip in @all {
    skip.full is some(full) and any path in location.full_paths { is_at_or_below(path, full) }
  }

  @all.any(skip => skip.covers(location))
}

spec fn Skips.leads_to(self, full: Text) -> Bool {
  any skip in @all { skip.full == some(full) }
}

// All that matters is where the paths lead: not their order, their spelling or how often they come.
pub proof fn only_destinations_matter(a: Skips, b: Skips, script: Location) {
  require every full: Text { a.leads_to(full) == b.leads_to(full) }

  claim a.cover(script) == b.cover(script)

  prove every skip in a.all + b.all {
    if skip.full is some(full) { a.leads_to(full) and b.leads_to(full) }
  }
}

// Returns the paths, as they were given, that cover none of these scripts.
pub fn Skips.unmatched(self, scripts: [Location]) -> List<Text> {
  claim result.is_empty() == every skip in @all {
    any script in scripts { skip.covers(script) }
  }

  claim every skip in @all {
    result.has(skip.given) or any script in scripts { skip.covers(script) }
  }

  @all.filter(skip => not scripts.any(script => skip.covers(script))).map(skip => skip.given)
}
