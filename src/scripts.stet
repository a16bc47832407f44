// Finds and reads the scripts that the command line names.
import cli
import file_details
import io
import system
import ./infer { Script }
import ./paths { max_links, tidy }
import ./skips { Location, Skips }
import ./steps
import ./syntax { Parser }
import ./walk/walk

fn last_name(path: Str) -> Str { path.cut_last('/').1 else path }

// These hold other people's code, whose settings would bury the scripts' own.
fn is_ignored(folder: Str) -> Bool {
  name = last_name(folder)
  name.starts_with(".") or name is "__pycache__" | "site-packages" | "node_modules" | "venv"
}

fn has_python_shebang(file: Path) -> Bool {
  var start = List<u8>()
  io.open(file).read_with(chunk => start.extend(chunk), max_bytes: 256)
  start.starts_with("#!") and start.cut('\n').0.contains("python")
}

fn is_script(entry: io.WalkEntry) -> Bool {
  name = last_name(entry.name)
  if name.starts_with(".") or entry.stat.kind is not :file | :link { return false }
  if name.ends_with(".py") or name.ends_with(".pyw") { return true }
  entry.stat.kind is :file and not name.has('.') and has_python_shebang(entry.path)
}

// A skipped script has no source, unless it turns out to be imported.
type Found { path: Path, source: List<u8>? }

fn Found.new(path: Path, is_skipped: Bool) -> Found {
  Found { path, source: if is_skipped { none } else { io.read(path) } }
}

// The same file may be reached by several paths.
fn is_among(script: Found, others: [Found]) -> Bool {
  for other in others {
    if other.source == script.source and io.is_same_file(other.path, script.path) { return true }
  }

  false
}

// Something that was named. `real` is its full path, which has no links in it.
type Root { path: Path, real: Text }

fn root_at(path: Path) -> Root { Root { path, real: io.real_path(path).trim_suffix("/") } }

// Returns none if this full path isn't within anything that was named.
fn reach(full: Str, roots: [Root]) -> Path? {
  for root in roots {
    if full == root.real { return root.path }
    if full.strip_prefix("{root.real}/") is some(below) { return root.path.inside(below) }
  }

  none
}

// Returns what a link leads to, with its full path, if that's there and within something that was
// named. The tool isn't allowed to follow a link out of its folder, so this goes by the paths that
// links hold.
fn destination(link: Link, named: [cli.File]) -> (io.Stat, Text)? {
  var roots = List<Root>()
  for file in named {
    // A broken link may be named, if it's skipped.
    if io.stat(file.path()) is not none { roots.push(root_at(file.path())) }
  }

  var at = root_at(link.folder).real
  var pending = steps.parts(link.below, "/").reversed()
  var followed = 0
  while pending.pop() is some(name) {
    if name is "" | "." { continue }
    next = if name == ".." { Text(at.cut_last('/').0) } else { "{at}/{name}" }
    leads_to_root = roots.any(root => "{root.real}/".starts_with("{next}/"))
    if leads_to_root or io.stat_no_follow(try reach(next, roots))?.kind != :link {
      at = next
      continue
    }

    followed += 1
    if followed > max_links { return none }
    target = system.decode_file_name(file_details.link_target(try reach(next, roots)))
    if target.starts_with("/") { at = "" }
    pending.append(steps.parts(target, "/").reversed())
  }

  (try io.stat(try reach(at, roots)), at)
}

// A link that was found at `below` in a folder that was named.
type Link { folder: Path, below: Text, is_skipped: Bool }

fn may_hide_scripts(
  link: Link,
  named: [cli.File],
  searched: [io.Stat],
  skipped: [Location],
) -> Bool {
  seen = destination(link, named) catch _ { none }
  (stat, full) = seen else return not last_name(link.below).has('.')
  is_searched = searched.any(folder => folder.is_same_file(stat))
  stat.kind is :folder and (not is_searched or skipped.any(script => script.is_in(full)))
}

// `links` names those that may lead to a folder that wasn't searched.
pub data Search { scripts: List<Script>, links: List<Text> }

// These paths were given after `--skip`, and cover no script.
pub data NothingToSkip { given: List<Text> }

// A file that's named is always a script. A folder is searched for them.
pub fn read_all(named: [cli.File], to_skip: [cli.File]) -> Search {
  skips = Skips.new(to_skip)
  var all = Map<Text, Found>(), in_folders = Set<Text>(), skipped = List<Location>()
  var folders = List<io.Stat>(), links = Map<Text, Link>(), unread = List<(Text, io.Error)>()
  for file in named {
    location = skips.locate(file)
    if io.stat(file.path()) is some(stat) and stat.kind is :folder {
      folders.push(stat)
    } else {
      is_skipped = skips.cover(location) and io.stat_no_follow(file.path()) is not none
      if is_skipped { skipped.push(location) }
      all[tidy(file.text())] = Found.new(file.path(), is_skipped)
      continue
    }

    entries = io.walk(
      file.path(),
      enter: below => not is_ignored(below),
      on_failure: (below, e) => {
        if not skips.cover(location.inside(below)) { fail e }
        unread.push((last_name(below), e))
      },
    )

    for entry in entries {
      name = tidy("{file.text()}/{entry.name}")
      is_skipped = skips.cover(location.inside(entry.name))
      if (is_script(entry) catch e {
        if is_skipped { true } else { fail e }
      }) {
        if is_skipped { skipped.push(location.inside(entry.name)) }
        all[name] = Found.new(entry.path, is_skipped)
        in_folders.add(name)
      } else if not is_ignored(entry.name) {
        if entry.stat.kind is :folder { folders.push(entry.stat) }
        if entry.stat.kind is :link {
          links[name] = Link { folder: file.path(), below: entry.name, is_skipped }
        }
      }
    }
  }

  unmatched = skips.unmatched(skipped)
  if not unmatched.is_empty() { fail NothingToSkip { given: unmatched } }

  // A link or a folder that the scripts name may be their way to one that's skipped.
  in_use = if skipped.is_empty() { Set<Text>() } else { read_imported(edit all) }
  if unread.first_where(((name, _)) => in_use.has(name)) is some((_, e)) { fail e }

  searched = all.filter((name, _) => in_folders.has(name)).values()
  scripts = all.filter_map((name, found) => Script {
    name,
    source: try found.source,
    is_alone: not (in_folders.has(name) or is_among(found, searched)),
  })

  for file in named { _ = links.swap_remove(tidy(file.text())) }
  links.retain((_, link) => {
    if in_use.has(last_name(link.below)) { return may_hide_scripts(link, named, folders, skipped) }
    not link.is_skipped and may_hide_scripts(link, named, folders, skipped: [])
  })

  Search { scripts, links: links.keys() }
}

// A script that's never started still runs if it's imported, so its settings may be needed. Returns
// the names that the scripts which count may have for folders.
fn read_imported(edit all: Map<Text, Found>) -> Set<Text> {
  var names = Set<Text>()
  modules = walk.module_paths(all.keys())
  var importers = all.filter((_, found) => found.source is not none).keys()
  while not importers.is_empty() {
    forest = Parser.parse(importers.filter_map(name => copy all[name].source))
    names.add_all(walk.folder_names(forest))
    imported = walk.imported_modules(forest, importers, modules)
    importers = all
      .filter((name, found) => found.source is none and imported.has(walk.module_path(name)))
      .keys()
    for name in importers { all[name].source = io.read(all[name].path) }
  }

  names
}
