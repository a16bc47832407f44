// The paths that the scripts make from settings. Nothing here comes from a settings file.
import ./logic { Condition, Logic, Variable }
import ./sheet { Place }
import ./steps { Step, Test }

// How a script makes a path.
pub type Spelling =
  | written(Text)
  | value(name: Text)
  | default(name: Text, text: Text?)  // none if it isn't written out
  | unknown
  | changed(Spelling, Change)

pub type Change =
  | tidied(Step)
  | reworked  // in a way that isn't followed

// Returns this spelling and all that it's made from, from left to right.
pub fn Spelling.pieces(self) -> List<Spelling> {
  inner: List<Spelling> = match self {
    :written(_) | :value(_) | :default(_, _) | :unknown => []
    :changed(path, _) => path.pieces()
  }

  [self] + inner
}

// Returns the settings whose values are in it.
pub fn Spelling.values(self) -> List<Text> {
  @pieces().filter_map(piece => if piece is :value(name) { some(copy name) } else { none })
}

// Returns the settings whose defaults are in it.
pub fn Spelling.defaults(self) -> List<Text> {
  @pieces().filter_map(piece => if piece is :default(name, _) { some(copy name) } else { none })
}

pub fn Spelling.names(self) -> List<Text> { @values() + @defaults() }

// Returns the path as a report gives it, with each setting's name in place of its value.
pub fn Spelling.shown(self) -> Text {
  match self {
    :written(text) | :value(text) | :default(text, _) => text
    :unknown => ""
    :changed(path, _) => path.shown()
  }
}

// What a script needs to find at a path. A store is a database or a log, which may have no file.
pub table Want | words: Str {
  file         | "an existing file"
  folder       | "an existing folder"
  anything     | "an existing file"
  output       | "a file in an existing folder"
  store        | "a file in an existing folder"
  destination  | "a file in an existing folder"
}

// One visit to a line that uses a path. It's reported with the setting that has this `name`.
pub data Access {
  spelling: Spelling,
  shown: Text,
  name: Text,
  want: Want,
  when: Condition,
  place: Place,
}

// `logic` and `tests` say what the conditions mean.
pub data Paths {
  logic: Logic = Logic.new(),
  tests: Map<Variable, Test> = Map(),
  accesses: List<Access> = [],
}
