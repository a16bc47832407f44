// Finds and reads the scripts that the command line names.
import cli
import file_details
import io
import system
import ./infer { Script }
import ./paths { max_links, tidy }
import ./skips { Location, Skips }
import ./steps
import ./syntax { Parser }
import ./walk/walk

fn last_name(path: Str) -> Str { path.cut_last('/').1 else path }

// These hold other people's code, whose settings would bury the scripts' own.
fn is_ignored(folder: Str) -> Bool {
  name = last_name(folder)
  name.starts_with(".") or name is "__pycache__" | "site-packages" | "node_modules" | "venv"
}

fn has_python_shebang(file: Path) -> Bool {
  var start = List<u8>()
  io.open(file).read_with(chunk => start.extend(chunk), max_bytes: 256)
  start.starts_with("#!") and start.cut('\n').0.contains("python")
}

fn is_script(entry: io.WalkEntry) -> Bool {
  name = last_name(entry.name)
  if name.starts_with(".") or entry.stat.kind is not :file | :link { return false }
  if name.ends_with(".py") or name.ends_with(".pyw") { return true }
  entry.stat.kind is :file and not name.has('.') and has_python_shebang(entry.path)
}

// A skipped script has no source, unless it turns out to be imported.
type Found { path: Path, is_skipped: Bool, source: List<u8>? }

// The same file may be reached by several paths.
fn is_among(script: Found, others: [Found]) -> Bool {
  for other in others {
    if other.source == script.source and io.is_same_file(other.path, script.path) { return true }
  }

  false
}

// Something that was named. `real` is its full path, which has no links in it.
type Root { path: Path, real: Text }

fn root_at(path: Path) -> Root { Root { path, real: io.real_path(path).trim_suffix("/") } }

// Returns none if this full path isn't within anything that was named.
fn reach(full: Str, roots: [Root]) -> Path? {
  for root in roots {
    if full == root.real { return root.path }
    if full.strip_prefix("{root.real}/") is some(below) { return root.path.inside(below) }
  }

  none
}

// Returns what a link leads to, with its full path, if that's there and within something that was
// named. The tool isn't allowed to follow a link out of its folder, so this goes by the paths that
// links hold.
fn destination(link: Link, named: [cli.File]) -> (io.Stat, Text)? {
  var roots = List<Root>()
  for file in named {
    // A broken link may be named, if it's skipped.
    if io.stat(file.path()) is not none { roots.push(root_at(file.path())) }
  }

  var at = root_at(link.folder).real
  var pending = steps.parts(link.below, "/").reversed()
  var followed = 0
  while pending.pop() is some(name) {
    if name is "" | "." { continue }
    next = if name == ".." { Text(at.cut_last('/').0) } else { "{at}/{name}" }
    leads_to_root = roots.any(root => "{root.real}/".starts_with("{next}/"))
    if leads_to_root or io.stat_no_follow(try reach(next, roots))?.kind != :link {
      at = next
      continue
    }

    followed += 1
    if followed > max_links { return none }
    target = system.decode_file_name(file_details.link_target(try reach(next, roots)))
    if target.starts_with("/") { at = "" }
    pending.append(steps.parts(target, "/").reversed())
  }

  (try io.stat(try reach(at, roots)), at)
}

// A link that was found at `below` in a folder that was named.
type Link { folder: Path, below: Text, is_skipped: Bool }

fn may_hide_scripts(
  link: Link,
  named: [cli.File],
  searched: [io.Stat],
  skipped: [Location],
) -> Bool {
  seen = destination(link, named) catch _ { none }
  (stat, full) = seen else return not last_name(link.below).has('.')
  is_searched = searched.any(folder => folder.is_same_file(stat))
  stat.kind is :folder and (not is_searched or skipped.any(script => script.is_in(full)))
}

// `links` names those that may lead to a folder that wasn't searched.
pub data Search { scripts: List<Script>, links: List<Text> }

// These paths were given after `--skip`, and cover no script.
pub data NothingToSkip { given: List<Text> }

// What has been seen so far. Scripts and links are kept by name.
type Searcher {
  skips: Skips,
  all: Map<Text, Found> = Map(),
  in_folders: Set<Text> = Set(),
  skipped: List<Location> = [],
  folders: List<io.Stat> = [],
  links: Map<Text, Link> = Map(),
  unread: Map<Text, io.Error> = Map(),  // skipped folders, by their last names
}

fn Searcher.add_script(edit self, name: Str, path: Path, location: Location) {
  // A name that isn't there is an error, even if it's skipped.
  is_skipped = @skips.cover(location) and io.stat_no_follow(path) is not none
  if is_skipped { @skipped.push(location) }
  @all[name] = Found { path, is_skipped, source: if is_skipped { none } else { io.read(path) } }
}

fn Searcher.search(edit self, folder: cli.File, location: Location) {
  entries = io.walk(folder.path(), below => not is_ignored(below), on_failure: (below, e) => {
    if not @skips.cover(location.inside(below)) { fail e }
    @unread[last_name(below)] = e
  })

  for entry in entries {
    (name, own) = (tidy("{folder.text()}/{entry.name}"), location.inside(entry.name))
    is_skipped = @skips.cover(own)
    may_be_script = is_script(entry) catch e {
      if is_skipped { true } else { fail e }
    }

    if may_be_script {
      @add_script(name, entry.path, own)
      @in_folders.add(name)
    } else if not is_ignored(entry.name) {
      if entry.stat.kind is :folder { @folders.push(entry.stat) }
      if entry.stat.kind is :link {
        @links[name] = Link { folder: folder.path(), below: entry.name, is_skipped }
      }
    }
  }
}

// A file that's named is always a script. A folder is searched for them.
pub fn read_all(named: [cli.File], to_skip: [cli.File]) -> Search {
  var seen = Searcher { skips: Skips.new(to_skip) }
  for file in named {
    location = seen.skips.locate(file)
    if io.stat(file.path()) is some(stat) and stat.kind is :folder {
      seen.folders.push(stat)
      seen.search(file, location)
    } else {
      seen.add_script(tidy(file.text()), file.path(), location)
    }
  }

  unmatched = seen.skips.unmatched(seen.skipped)
  if not unmatched.is_empty() { fail NothingToSkip { given: unmatched } }

  // A link or a folder that the scripts name may be their way to one that's skipped.
  in_use = if to_skip.is_empty() { Set<Text>() } else { read_imported(edit seen.all) }
  for name, error in seen.unread {
    if in_use.has(name) { fail error }
  }

  for file in named { _ = seen.links.swap_remove(tidy(file.text())) }
  links = seen.links.filter((_, link) => if in_use.has(last_name(link.below)) {
    may_hide_scripts(link, named, seen.folders, seen.skipped)
  } else {
    not link.is_skipped and may_hide_scripts(link, named, seen.folders, skipped: [])
  })

  searched = seen.all.filter((name, _) => seen.in_folders.has(name)).values()
  scripts = seen.all.filter_map((name, found) => Script {
    name,
    source: try found.source,
    is_alone: not (seen.in_folders.has(name) or is_among(found, searched)),
    is_skipped: found.is_skipped,
  })

  Search { scripts, links: links.keys() }
}

// A script that's never started still runs if it's imported, so its settings may be needed. Returns
// the names that the scripts which count may have for folders.
fn read_imported(edit all: Map<Text, Found>) -> Set<Text> {
  var names = Set<Text>()
  modules = walk.module_paths(all.keys())
  var importers = all.filter((_, found) => found.source is not none).keys()
  while not importers.is_empty() {
    forest = Parser.parse(importers.filter_map(name => copy all[name].source))
    names.add_all(walk.folder_names(forest))
    imported = walk.imported_modules(forest, importers, modules)
    importers = all
      .filter((name, found) => found.source is none and imported.has(walk.module_path(name)))
      .keys()
    for name in importers { all[name].source = io.read(all[name].path) }
  }

  names
}
