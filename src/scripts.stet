// Finds and reads the scripts that the command line names.
import cli
import io
import ./infer { Script }

// These hold other people's code, whose settings would bury the scripts' own.
fn is_skipped(folder: Str) -> Bool {
  name = folder.cut_last('/').1 else folder
  name.starts_with(".") or name is "__pycache__" | "site-packages" | "node_modules" | "venv"
}

fn has_python_shebang(file: Path) -> Bool {
  var start = List<u8>()
  io.open(file).read_with(chunk => start.extend(chunk), max_bytes: 256)
  start.starts_with("#!") and start.cut('\n').0.contains("python")
}

fn is_script(entry: io.WalkEntry) -> Bool {
  name = entry.name.cut_last('/').1 else entry.name
  if name.starts_with(".") or entry.stat.kind is not :file | :link { return false }
  if name.ends_with(".py") or name.ends_with(".pyw") { return true }
  entry.stat.kind is :file and not name.has('.') and has_python_shebang(entry.path)
}

// Drops the needless parts of a path such as ./a//b.py.
fn tidy(path: Str) -> Text {
  names = path.split('/').filter(name => name is not "" | ".").join("/")
  if path.starts_with("/") { "/{names}" } else { names }
}

// A file that's named is always a script. A folder is searched for them.
pub fn read_all(named: [cli.File]) -> List<Script> {
  var sources = Map<Text, List<u8>>()
  for file in named {
    if io.stat(file.path())?.kind != :folder {
      sources[tidy(file.text())] = io.read(file.path())
      continue
    }

    for entry in io.walk(file.path(), enter: below => not is_skipped(below)) {
      if is_script(entry) {
        sources[tidy("{file.text()}/{entry.name}")] = io.read(entry.path)
      }
    }
  }

  sources.map((name, source) => Script { name, source })
}
