// Looks for the paths that the scripts would use, given a file's values, and says which are
// lacking.
part of review

// `line` is the one that sets the access's setting.
type Look { sight: Sight, line: Int? }

// All that's learned by looking. `looks` follows the sheet's accesses, and has none for those that
// weren't looked for. `given` has the answer to each test of a setting, if that can be told.
pub type Survey { looks: List<Look?> = [], given: Map<Variable, Bool> = Map() }

pub fn Survey.empty() -> Survey { Survey {} }

// What's wrong with a path.
pub type Lack = needed | not_looked_for

pub fn survey(known: Sheet, file: Filled, folder: Path) -> Survey {
  computer = Computer.starting_in(folder)
  var found = Survey {}
  for variable, test in known.paths.tests {
    if file.passes(test) is some(passes) { found.given[variable] = passes }
  }

  excused = troubled_settings(known, findings(known, file))
  for access in known.paths.accesses {
    if is_in_use(access, file, excused) and known.paths.logic.may_hold(access.when, found.given) {
      sight = computer.look_for(file, access.spelling, access.want)
      found.looks.push(Look { sight, line: file.line_of(access.name) })
    } else {
      found.looks.push(none)
    }
  }

  found
}

// Returns the settings that have a problem, or whose value depends on another variable.
fn troubled_settings(known: Sheet, found: [Finding]) -> Set<Text> {
  var names = Set<Text>()
  for finding in found {
    match finding {
      :flawed(at, _, flaw) if finding.is_problem() or flaw is :has_variable =>
        names.add(known.settings[at].name)
      :rejected(at) => names.extend(known.rejections[at].names)
      else => {}
    }
  }

  names
}

// A handler's default seems to be reached even if its setting has a value, since the walk allows
// for errors that it can't see.
fn is_in_use(access: Access, file: Filled, excused: Set<Text>) -> Bool {
  not access.spelling.names().any(name => excused.has(name))
    and not access.spelling.defaults()
      .any(name => file.passes(Test { name, steps: [:strip] }) == true)
}

fn path_finding(at: Int, look: Look) -> Finding? {
  match look.sight {
    :there => none
    :unknown => :lacking(at, look.line, :not_looked_for)
    :missing | :other_kind => :lacking(at, look.line, :needed)
  }
}

// Each path, as shown, is reported at its first problem, or else at its first warning.
fn path_findings(paths: Paths, found: Survey) -> List<Finding> {
  var all = List<(Int, Finding)>()
  for at, looked in found.looks {
    if looked is some(look) and path_finding(at, look) is some(finding) { all.push((at, finding)) }
  }

  all.sort_by(((at, finding)) => (not finding.is_problem(), paths.accesses[at].place))
  var first = Map<Text, Finding>()
  for (at, finding) in all { _ = first.get_or_insert(paths.accesses[at].shown, finding) }
  first.values()
}

// Puts the findings about a setting's paths just after its own.
fn in_order(known: Sheet, found: [Finding]) -> List<Finding> {
  found.sorted_by(finding => match finding {
    :flawed(at, _, _) => (0, known.settings[at].name[..])
    :lacking(at, _, _) => (0, known.paths.accesses[at].name[..])
    :rejected(_) | :malformed(_) | :replaced(_) | :stray(_, _) => (1, "")
  })
}
