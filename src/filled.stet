// A filled-in settings file. Its text stays in this module: every public function answers with a
// Bool, a number or a Sight, so no report can quote it. That goes for names too, since a line of a
// password such as `c2VjcmV0==` looks like one. package.stet lists the functions that others may
// call.
part computer

import file_details
import io
import settings
import system
import ./paths { Change, Making, Product, Spelling, Want, join, or_current, tidy }
import ./steps { Step, Test }

// `is_quoted` tells `NAME=""` from a line that was left blank. A value that `has_variable`, as in
// `${HOME}/data`, depends on what loads the file.
type Entry { line: Int, value: Text, is_quoted: Bool, has_variable: Bool }

pub type Filled {
  entries: Map<Text, Entry> = Map(),
  pub readonly malformed_lines: List<Int> = [],
  pub readonly replaced_lines: List<Int> = [],  // those that a later line sets again
}

pub fn read(path: Path) -> Filled fails io.Error { parse(io.read_text(path)) }

pub fn parse(text: Str) -> Filled {
  var file = Filled {}, next = 0
  lines = text.trim_prefix("\u{feff}").lines()
  while next < lines.size {
    start = next
    next += 1
    line = lines[start].trim_start()
    if line.is_empty() or line.starts_with("#") { continue }

    (before, after) = without_export(line).cut('=')
    name = before.trim()
    if not name.is_empty()
        and after is some(rest)
        and read_value(rest, lines, edit next) is some(entry) {
      if file.entries.get(name) is some(earlier) { file.replaced_lines.push(earlier.line) }
      file.entries[name] = Entry { ..entry, line: start + 1 }
    } else {
      file.malformed_lines.push(start + 1)
    }
  }

  file
}

fn without_export(line: Str) -> Str {
  rest = line.trim_prefix("export")
  if rest.get(0) is some(' ' | '\t') { rest } else { line }
}

// Reads what follows an = sign. A quoted value may go on into `lines[next..]`.
fn read_value(rest: Str, lines: [Str], edit next: Int) -> Entry? {
  written = rest.trim_start()
  if written.get(0) is not some('"' | '\'') {
    value = rest.cut_text(" #").0.cut_text("\t#").0.trim()
    return Entry { line: 0, value, is_quoted: false, has_variable: value.contains("$\{") }
  }

  quote = written[0]
  var inside = "", piece = written[1..], following = next
  loop {
    if closing_quote(piece, quote) is some(end) {
      tail = piece[end + 1..].trim()
      if not (tail.is_empty() or tail.starts_with("#")) { return none }
      inside.add(piece[..end])
      break
    }

    inside.add("{piece}\n")
    piece = try lines.get(following)
    following += 1
  }

  next = following
  if quote == '\'' {
    return Entry { line: 0, value: inside, is_quoted: true, has_variable: false }
  }

  Entry { line: 0, value: unescape(inside), is_quoted: true, has_variable: inside.contains("$\{") }
}

fn closing_quote(text: Str, quote: u8) -> Int? {
  var at = 0
  while at < text.size {
    if text[at] == quote { return at }
    at += if quote == '"' and text[at] == '\\' { 2 } else { 1 }
  }

  none
}

fn unescape(text: Str) -> Text {
  text.split_text("\\\\").map(part => part.replace("\\\"", "\"").replace("\\n", "\n")).join("\\")
}

pub fn Filled.line_of(self, name: Str) -> Int? { @entries.get(name)?.line }

// Whether there's a line for the setting, with nothing after its = sign.
pub fn Filled.is_left_blank(self, name: Str) -> Bool {
  @entries.get(name) is some(entry) and entry.value.is_empty() and not entry.is_quoted
}

pub fn Filled.has_variable(self, name: Str) -> Bool { @entries.get(name)?.has_variable == true }

// Returns none if that can't be told.
pub fn Filled.passes(self, test: Test) -> Bool? {
  entry = @entries.get(test.name) else return test.passes(none)
  if entry.has_variable and test.steps != [:exists] { none } else { test.passes(entry.value[..]) }
}

pub fn Filled.raises(self, name: Str, taken: [Step]) -> Bool {
  entry = @entries.get(name) else return false
  not entry.has_variable and steps.run(taken, :text(entry.value)) is :raises
}

// Returns whether the value is a word for yes or for no.
pub fn Filled.meaning(self, name: Str) -> Bool? {
  steps.meaning((try @entries.get(name)).value.trim())
}

// Returns the lines that set none of these names, each with the position of the likeliest meant.
pub fn Filled.strays(self, names: [Text]) -> List<(Int, Int?)> {
  var found = List<(Int, Int?)>()
  for name, entry in @entries {
    if names.has(name) { continue }
    distances = names.map(known => distance(name.upper_ascii(), known.upper_ascii()))
    nearest = distances.find_min_by(edits => edits)
    is_close = nearest is some(at) and distances[at] <= min(2, names[at].size / 3)
    found.push((entry.line, if is_close { nearest } else { none }))
  }

  found
}

// Returns how many bytes have to be added, dropped or changed to turn `a` into `b`.
fn distance(a: [u8], b: [u8]) -> Int {
  var row = List.filled_by(b.size + 1, at => at)
  for byte in a {
    var diagonal = row[0]
    row[0] += 1
    for at, other in b {
      changed = if byte == other { diagonal } else { diagonal + 1 }
      diagonal = row[at + 1]
      row[at + 1] = min(changed, min(row[at], row[at + 1]) + 1)
    }
  }

  row[b.size]
}
