// Looks on this computer for the paths that a settings file names. No failure is passed on from
// that, since it would quote the path.
part of filled

pub type Sight =
  | there
  | missing
  | other_kind  // a folder in place of a file, or the other way round
  | unknown     // The path can't be worked out.

// `start` is the full path of the folder in which the scripts are started.
pub type Computer { start: Text }

pub fn Computer.starting_in(folder: Path) -> Computer fails io.Error {
  if io.stat(folder)?.kind != :folder { fail io.error(folder, :not_folder) }
  Computer { start: io.real_path(folder) }
}

pub fn Computer.look_for(self, file: Filled, spelling: Spelling, want: Want) -> Sight {
  text = @spell(file, spelling) else return :unknown
  if want is :store and text is "" | ":memory:" { return :there }
  if text.is_empty() { return :missing }
  path = join(@start, text)
  match (thing_at(path), want) {
    (:file, :folder) | (:folder, :file | :output | :store) => :other_kind
    (:file | :folder, _) => :there
    (:nothing, :output | :store | :destination) if thing_at(folder_of(path)) is :folder => :there
    else => :missing
  }
}

// Returns the path that a script would make, if that can be worked out.
fn Computer.spell(self, file: Filled, spelling: Spelling) -> Text? {
  match spelling {
    :written(text) => text
    :value(name) => if file.has_variable(name) { none } else { file.entries.get(name)?.value }
    :default(_, text) => text
    :unknown => none
    :changed(path, change) => @change(try @spell(file, path), change)
  }
}

fn Computer.change(self, path: Str, change: Change) -> Text? {
  match change {
    :tidied(step) => {
      :gives(:text(tidied)) = steps.apply(step, :text(path)) else return none
      tidied
    }
    :reworked => none
  }
}

// Python's `os.path.join`.
fn join(folder: Str, name: Str) -> Text {
  if name.starts_with("/") { return name }
  if folder.is_empty() or folder.ends_with("/") { folder + name } else { "{folder}/{name}" }
}

// Python's `os.path.dirname`.
fn folder_of(path: Str) -> Text {
  last_slash = path.find_last('/') else return ""
  last_letter = path.bytes[..last_slash].find_last_where(byte => byte != '/') else return "/"
  path[..last_letter + 1]
}

type Thing = nothing | file | folder | broken_link

// This is all that's ever learned about a path. One that can't be looked at counts as missing.
fn thing_at(text: Str) -> Thing {
  path = system.any_path(text)
  if (io.stat(path) catch _ { none }) is some(stat) {
    return if stat.kind is :folder { :folder } else { :file }
  }

  if (io.stat_no_follow(path) catch _ { none }) is none { :nothing } else { :broken_link }
}
