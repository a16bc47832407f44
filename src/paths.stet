// The paths that the scripts make from settings. Nothing here comes from a settings file.
import ./logic { Condition, Logic, Variable }
import ./sheet { Place }
import ./steps { Step, Test }
import ./trace { may_be_same_program }

// How a script makes a path.
pub type Spelling =
  | written(Text)
  | value(name: Text)
  | default(name: Text, text: Text?)  // none if it isn't written out
  | unknown
  | added(Spelling, Spelling)   // as text
  | joined(Spelling, Spelling)  // as by os.path.join
  // by names that are only known at run time, or just one
  | below(folder: Spelling, is_direct: Bool)
  | changed(Spelling, Change)

pub type Change =
  | tidied(List<Step>)
  | as_object  // by pathlib, which drops needless dots and slashes
  | home_expanded
  | variables_expanded
  | normalized            // which also drops each name that comes before a ..
  | started_in(Spelling)  // the folder that the script has changed into
  | absolute
  | parent
  | reworked  // in a way that isn't followed

// Returns this spelling and all that it's made from, from left to right.
pub fn Spelling.pieces(self) -> List<Spelling> {
  inner: List<Spelling> = match self {
    :written(_) | :value(_) | :default(_, _) | :unknown => []
    :added(start, end) | :joined(start, end) => start.pieces() + end.pieces()
    :below(path, _) | :changed(path, _) => path.pieces()
  }

  [self] + inner
}

// Returns the settings whose values are in it.
pub fn Spelling.values(self) -> List<Text> {
  @pieces().filter_map(piece => if piece is :value(name) { some(copy name) } else { none })
}

// Returns the settings whose defaults are in it.
pub fn Spelling.defaults(self) -> List<Text> {
  @pieces().filter_map(piece => if piece is :default(name, _) { some(copy name) } else { none })
}

pub fn Spelling.names(self) -> List<Text> { @values() + @defaults() }

// Returns the path as a report gives it, with each setting's name in place of its value.
pub fn Spelling.shown(self) -> Text {
  match self {
    :written(text) | :value(text) | :default(text, _) => text
    :unknown => ""
    :added(:unknown, end) => end.shown().trim_prefix("/")
    :added(start, end) => start.shown() + end.shown()
    :joined(folder, name) => join(folder.shown(), name.shown())
    :below(path, _) | :changed(path, _) => path.shown()
  }
}

// Returns its text, if nothing is done with that but to make a Path of it.
pub fn Spelling.written_out(self) -> Text? {
  match self {
    :written(text) => text
    :changed(path, :as_object) => or_current(try path.written_out())
    else => none
  }
}

// Python's `+`.
pub fn Spelling.plus(self, end: Spelling) -> Spelling {
  match (self, end) {
    (_, :written("")) => copy self
    (:written(""), _) => end
    (:written(first), :written(second)) => :written(first + second)
    (:below(folder, is_direct), _) => :below(copy folder, is_direct and end.last_folder() is none)
    (_, :below(folder, is_direct)) => @plus(folder).with_unknown_name(is_direct)
    (_, :unknown) => (@last_folder() else :unknown).with_unknown_name(is_direct: true)
    (:unknown, _) if end.names().is_empty() => :unknown
    else => :added(copy self, copy end)
  }
}

// Python's `os.path.join`.
pub fn Spelling.join(self, name: Spelling) -> Spelling {
  match (self, name) {
    (_, :written(text)) if text.starts_with("/") => name
    (:below(folder, _), _) => :below(copy folder, false)
    (_, :below(folder, is_direct)) => @join(folder).with_unknown_name(is_direct)
    (_, :unknown) => @with_unknown_name(is_direct: true)
    (:unknown, _) if name.names().is_empty() => :unknown
    else => :joined(copy self, copy name)
  }
}

pub fn Spelling.after(self, change: Change) -> Spelling {
  match (self, change) {
    (:unknown, _) | (:below(_, false), :parent) | (:below(_, _), :reworked) => self
    (:below(folder, true), :parent) => folder
    (:below(folder, is_direct), _) => :below(folder.after(change), is_direct)
    else => :changed(copy self, copy change)
  }
}

// An empty folder is the current one, which the dot allows for.
fn Spelling.with_unknown_name(self, is_direct: Bool) -> Spelling {
  if self is :unknown { self } else { :below(@join(:written(".")), is_direct) }
}

// Returns what comes before the last slash that the script puts in.
fn Spelling.last_folder(self) -> Spelling? {
  match self {
    :written(text) => :written(text[..(try text.find_last('/')) + 1])
    :added(start, end) =>
      end.last_folder().map(folder => start.plus(folder)) else start.last_folder()
    :joined(start, end) => start.join(end.last_folder() else :written(""))
    :below(folder, _) => folder
    :changed(_, :parent | :reworked) | :value(_) | :default(_, _) | :unknown => none
    :changed(path, change) => (try path.last_folder()).after(change)
  }
}

// Takes a pattern's wildcards for names that are only known at run time.
pub fn Spelling.as_pattern(self) -> Spelling {
  match self {
    :written(text) if text.find_in(wildcards) is some(at) =>
      Spelling.written(text[..at]).plus(:unknown)
    :added(start, end) => start.as_pattern().plus(end.as_pattern())
    :joined(folder, name) => folder.as_pattern().join(name.as_pattern())
    :below(folder, _) => folder.as_pattern().with_unknown_name(is_direct: false)
    :changed(path, change) => path.as_pattern().after(change)
    :written(_) | :value(_) | :default(_, _) | :unknown => self
  }
}

const wildcards = ascii_set("*?[")

// Linux takes any more than this for a loop.
pub const max_links = 40

// Python's `os.path.join`.
pub fn join(folder: Str, name: Str) -> Text {
  if name.starts_with("/") { return name }
  if folder.is_empty() or folder.ends_with("/") { folder + name } else { "{folder}/{name}" }
}

// Drops the needless parts of a path such as ./a//b.py.
pub fn tidy(path: Str) -> Text {
  names = path.split('/').filter(name => name is not "" | ".").join("/")
  if path.starts_with("/") { "/{names}" } else { names }
}

// What a script needs to find at a path. A store is a database or a log, which may have no file.
pub table Want | words: Str {
  file         | "an existing file"
  folder       | "an existing folder"
  anything     | "an existing file"
  output       | "a file in an existing folder"
  store        | "a file in an existing folder"
  destination  | "a file in an existing folder"
}

// A line is reached under this condition, once this many of `Paths.makings` have been passed.
pub data Visit { when: Condition, program: Int?, makings: Int }

// `folders` is a folder and any that are missing above it.
pub type Product = file | folder | folders

pub data Making { spelling: Spelling, product: Product, visit: Visit }

// How a path gets to its use. What another library does with one isn't known.
pub type Route = known_use | other_library

// One visit to a line that uses a path. It's reported with the setting that has this `name`.
// `if_missing` and `if_other_kind` are the parts of the visit where that would go uncaught.
pub data Access {
  spelling: Spelling,
  shown: Text,
  name: Text,
  want: Want,
  route: Route,
  visit: Visit,
  if_missing: Condition,
  if_other_kind: Condition,
  place: Place,
}

// A script finds out whether a path is as it wants, by a test or by catching an error. The variable
// is the answer. Queries share one only if no choice of settings leads to both.
pub data Query { variable: Variable, spelling: Spelling, shown: Text, want: Want, visit: Visit }

// Whether it's about the same path, a folder above that or something in it.
pub fn Query.bears_on(self, access: Access) -> Bool {
  may_be_same_program(@visit.program, access.visit.program)
    and (is_within(@shown, access.shown) or is_within(access.shown, @shown))
}

pub fn is_within(path: Str, folder: Str) -> Bool {
  path.strip_prefix(folder) is some(rest) and (rest.is_empty() or rest.starts_with("/"))
}

// `logic` and `tests` say what the conditions mean.
pub data Paths {
  logic: Logic = Logic.new(),
  tests: Map<Variable, Test> = Map(),
  accesses: List<Access> = [],
  makings: List<Making> = [],
  queries: List<Query> = [],
  // where a script stops or gives up, if the answer to each query is no
  dead_ends: Map<Variable, List<Condition>> = Map(),
}

pub fn or_current(path: Str) -> Text {
  if path.is_empty() { "." } else { path }
}
