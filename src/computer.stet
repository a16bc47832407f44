// Looks on this computer for the paths that a settings file names. No failure is passed on from
// that, since it would quote the path.
part of filled

pub type Sight =
  | there
  | missing
  | other_kind  // a folder in place of a file, or the other way round
  | unknown     // The path can't be worked out.
  | address     // It's a web address, so it isn't looked for.

// `start` is the full path of the folder in which the scripts are started. `made` has what they may
// put at each full path, with the position of the making.
pub type Computer { start: Text, home: Text?, made: Map<Text, List<(Int, Thing)>> = Map() }

// Linux refuses a path that's this long.
const max_path_size = 4096

pub fn Computer.new(folder: Path, file: Filled, makings: [Making]) -> Computer {
  if io.stat(folder)?.kind != :folder { fail io.error(folder, :not_folder) }
  var computer = Computer {
    start: io.real_path(folder),
    home: (settings.path("HOME") catch _ { none })?.display(),
  }

  for at, making in makings {
    text = computer.spell(file, making.spelling) else continue
    if text.size < max_path_size { computer.note_made(at, text, making.product) }
  }

  computer
}

fn Computer.note_made(edit self, at: Int, text: Str, product: Product) {
  if product is :file and (text is "" | ":memory:" or text.ends_with("/")) { return }
  var path = tidy(join(@start, text))
  if product is :file { path = past_broken_links(path) }
  while normalize(path) != "/" {
    @made.get_or_insert(normalize(path), [])
      .push((at, if product is :file { :file } else { :folder }))
    if product is not :folders { break }
    path = dirname(path)
  }
}

// `is_made` says which of the makings have been done.
pub fn Computer.look_for(
  self,
  file: Filled,
  spelling: Spelling,
  want: Want,
  is_made: fn(Int) -> Bool,
  may_be_address: Bool = false,
) -> Sight {
  claim if result is :address { may_be_address }

  if may_be_address and @is_address(file, spelling) { return :address }
  text = @spell(file, spelling) else return :unknown
  if want is :store and text is "" | ":memory:" { return :there }
  if text.is_empty() { return :missing }
  path = past_broken_links(@without_detours(join(@start, text), is_made))
  match (@thing_at(path, is_made), want) {
    (:file, :folder) | (:folder, :file | :output | :store) => :other_kind
    (:file | :folder, _) => :there
    (:nothing, :output | :store | :destination) if @thing_at(dirname(path), is_made) is :folder =>
      :there
    else => :missing
  }
}

// Each piece is asked, since the whole may not be known, or pathlib may have dropped a slash.
fn Computer.is_address(self, file: Filled, spelling: Spelling) -> Bool {
  spelling.pieces().any(piece => @spell(file, piece) is some(text) and text.contains("://"))
}

// The disk can't say where a `..` leads from a folder that's yet to be made.
fn Computer.without_detours(self, path: Str, is_made: fn(Int) -> Bool) -> Text {
  if path.size >= max_path_size { return path }
  var direct = ""
  for name in steps.parts(path, "/")[1..] {
    is_detour =
      name == ".." and thing_on_disk(direct) is :nothing and @thing_at(direct, is_made) is :folder
    direct = if is_detour { dirname(tidy(direct)) } else { "{direct}/{name}" }
  }

  direct
}

// A script can only make something where there's nothing yet, in a folder.
fn Computer.thing_at(self, path: Str, is_made: fn(Int) -> Bool) -> Thing {
  found = thing_on_disk(path)
  if found is not :nothing or path.size >= max_path_size { return found }
  (_, made) = @made.get(normalize(path))?.first_where(((at, _)) => is_made(at)) else return :nothing
  if @thing_at(dirname(tidy(path)), is_made) is :folder { made } else { :nothing }
}

// Returns the path that a script would make, if that can be worked out.
fn Computer.spell(self, file: Filled, spelling: Spelling) -> Text? {
  match spelling {
    :written(text) => text
    :value(name) => if file.has_variable(name) { none } else { file.entries.get(name)?.value }
    :default(_, text) => text
    :unknown | :below(_, _) => none
    :added(start, end) => (try @spell(file, start)) + (try @spell(file, end))
    :joined(folder, name) => {
      end = try @spell(file, name)
      if end.starts_with("/") { end } else { join(try @spell(file, folder), end) }
    }
    :changed(path, change) => @change(file, try @spell(file, path), change)
  }
}

fn Computer.change(self, file: Filled, path: Str, change: Change) -> Text? {
  match change {
    :tidied(taken) => {
      :gives(:text(tidied)) = steps.run(taken, :text(path)) else return none
      tidied
    }
    :as_object => or_current(tidy(path))
    :home_expanded => {
      rest = path.strip_prefix("~") else return path
      if rest.is_empty() { return @home }
      if rest.starts_with("/") { (try @home) + rest } else { none }  // It's another user's.
    }
    :variables_expanded => if path.has('$') { none } else { path }
    :normalized => if path.is_empty() { path } else { normalize(path) }
    :started_in(_) if path is "" | ":memory:" or path.starts_with("/") => path
    :started_in(folder) => {
      full = join(@start, try @spell(file, folder))
      is_there = thing_on_disk(full) is :folder or @made.has(normalize(full))
      if is_there { join(full, path) } else { path }
    }
    :absolute => join(@start, path)
    :parent => dirname(path)
    :reworked => none
  }
}

// Python's `os.path.normpath`.
fn normalize(path: Str) -> Text {
  var names = List<Str>()
  for name in path.split('/') {
    if name is "" | "." { continue }
    if name != ".." or names.last() is some("..") {
      names.push(name)
    } else if names.pop() is none and not path.starts_with("/") {
      names.push(name)
    }
  }

  or_current(join(if path.starts_with("/") { "/" } else { "" }, names.join("/")))
}

// Python's `os.path.dirname`.
fn dirname(path: Str) -> Text {
  last_slash = path.find_last('/') else return ""
  last_letter = path.bytes[..last_slash].find_last_where(byte => byte != '/') else return "/"
  path[..last_letter + 1]
}

// Writing to a broken link makes the file that it leads to.
fn past_broken_links(path: Str) -> Text {
  var at = Text(path)
  for _ in 0..paths.max_links {
    if thing_on_disk(at) is not :broken_link { break }
    target = file_details.link_target(system.any_path(at)) catch _ { break }
    at = join(dirname(at), system.decode_file_name(target))
  }

  at
}

type Thing = nothing | file | folder | broken_link

// A path that can't be looked at counts as missing.
fn thing_on_disk(text: Str) -> Thing {
  path = system.any_path(text)
  if (io.stat(path) catch _ { none }) is some(stat) {
    return if stat.kind is :folder { :folder } else { :file }
  }

  if (io.stat_no_follow(path) catch _ { none }) is none { :nothing } else { :broken_link }
}
