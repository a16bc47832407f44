// Finds and reads the scripts that the command line names.
import cli
import io
import ./infer { Script }

// These hold other people's code, whose settings would bury the scripts' own.
fn is_skipped(folder: Str) -> Bool {
  name = folder.cut_last('/').1 else folder
  name.starts_with(".") or name is "__pycache__" | "site-packages" | "node_modules" | "venv"
}

fn has_python_shebang(file: Path) -> Bool {
  var start = List<u8>()
  io.open(file).read_with(chunk => start.extend(chunk), max_bytes: 256)
  start.starts_with("#!") and start.cut('\n').0.contains("python")
}

fn is_script(entry: io.WalkEntry) -> Bool {
  name = entry.name.cut_last('/').1 else entry.name
  if name.starts_with(".") or entry.stat.kind is not :file | :link { return false }
  if name.ends_with(".py") or name.ends_with(".pyw") { return true }
  entry.stat.kind is :file and not name.has('.') and has_python_shebang(entry.path)
}

// Drops the needless parts of a path such as ./a//b.py.
fn tidy(path: Str) -> Text {
  names = path.split('/').filter(name => name is not "" | ".").join("/")
  if path.starts_with("/") { "/{names}" } else { names }
}

type Found { path: Path, source: List<u8> }

// The same file may be reached by several paths.
fn is_among(script: Found, others: [Found]) -> Bool {
  for other in others {
    if other.source == script.source and io.is_same_file(other.path, script.path) { return true }
  }

  false
}

// A file that's named is always a script. A folder is searched for them.
pub fn read_all(named: [cli.File]) -> List<Script> {
  var all = Map<Text, Found>(), in_folders = Map<Text, Found>()
  for file in named {
    if io.stat(file.path())?.kind != :folder {
      all[tidy(file.text())] = Found { path: file.path(), source: io.read(file.path()) }
      continue
    }

    for entry in io.walk(file.path(), enter: below => not is_skipped(below)) {
      if is_script(entry) {
        name = tidy("{file.text()}/{entry.name}")
        found = Found { path: entry.path, source: io.read(entry.path) }
        all[name] = found
        in_folders[name] = found
      }
    }
  }

  searched = in_folders.values()
  all.map((name, found) => Script {
    name,
    source: found.source,
    is_alone: not (in_folders.has(name) or is_among(found, searched)),
  })
}
