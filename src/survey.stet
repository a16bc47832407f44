// Looks for the paths that the scripts would use, given a file's values, and says which are
// lacking.
part of review

// `line` is the one that sets the access's setting.
type Look { sight: Sight, line: Int? }

// All that's learned by looking. `looks` follows the sheet's accesses, and has none for those that
// weren't looked for. `given` has the answer to each test of a setting, if that can be told,
// and `answers` to each query.
pub type Survey {
  looks: List<Look?> = [],
  given: Map<Variable, Bool> = Map(),
  answers: Map<Variable, Bool> = Map(),
}

pub fn Survey.empty() -> Survey { Survey {} }

// What's wrong with a path. A script may get by without one that's only `wanted`.
pub type Lack = needed | wanted | not_looked_for

pub fn survey(known: Sheet, file: Filled, folder: Path) -> Survey {
  computer = Computer.new(folder, file, known.paths.makings)
  var found = Survey {}
  for variable, test in known.paths.tests {
    if file.passes(test) is some(passes) { found.given[variable] = passes }
  }

  excused = troubled_settings(known, findings(known, file))
  for variable, query in known.paths.queries {
    if not found.may_reach(known.paths, query.visit.when) { continue }
    sight = computer.look_for(
      file,
      query.spelling,
      query.want,
      at => found.is_made(known.paths, at, query.visit),
    )
    if sight is not :unknown { found.answers[variable] = sight is :there }
  }

  for access in known.paths.accesses {
    if is_in_use(access, file, excused) and found.may_reach(known.paths, access.visit.when) {
      sight = computer.look_for(
        file,
        access.spelling,
        access.want,
        at => found.is_made(known.paths, at, access.visit),
      )
      found.looks.push(Look { sight, line: file.line_of(access.name) })
    } else {
      found.looks.push(none)
    }
  }

  found
}

// Whether the file's values allow a condition, whatever is on the computer.
fn Survey.may_reach(self, paths: Paths, condition: Condition) -> Bool {
  paths.logic.may_hold(condition, no, variable => @given.get(variable))
}

// Whether a script is sure to have passed this one of the makings, if it gets to a visit.
fn Survey.is_made(self, paths: Paths, at: Int, later: Visit) -> Bool {
  making = paths.makings[at].visit
  if at >= later.makings or not may_be_same_program(making.program, later.program) { return false }

  // If what's on the computer keeps the script from the visit, this asks what would come before it.
  is_reached = paths.logic.may_hold(later.when, no, variable => @value_of(variable))
  ignored = if is_reached { [] } else { paths.logic.support(later.when) }
  not paths.logic.may_hold(later.when, making.when, variable => {
    if ignored.has(variable) { @given.get(variable) } else { @value_of(variable) }
  })
}

fn Survey.value_of(self, variable: Variable) -> Bool? {
  @given.get(variable) else @answers.get(variable)
}

// Whether a script may fail for lack of a path, or stop or give up because it finds that out. What
// it finds out about other paths doesn't count.
fn Survey.is_fatal(self, paths: Paths, access: Access, failing: Condition) -> Bool {
  var answers = Map<Variable, Bool>(), fatal: List<Condition> = [failing]
  for variable, is_found in @answers {
    if not paths.queries[variable].bears_on(access) { continue }
    answers[variable] = is_found
    if not is_found { fatal.extend(paths.queries[variable].dead_ends) }
  }

  fatal.any(
    when => paths.logic.may_hold(
      when,
      no,
      variable => @given.get(variable) else answers.get(variable),
    )
  )
}

// Returns the settings that have a problem, or whose value depends on another variable.
fn troubled_settings(known: Sheet, found: [Finding]) -> Set<Text> {
  var names = Set<Text>()
  for finding in found {
    match finding {
      :flawed(at, _, flaw) if finding.is_problem() or flaw is :has_variable =>
        names.add(known.settings[at].name)
      :rejected(at) => names.extend(known.rejections[at].names)
      else => {}
    }
  }

  names
}

// A handler's default seems to be reached even if its setting has a value, since the walk allows
// for errors that it can't see.
fn is_in_use(access: Access, file: Filled, excused: Set<Text>) -> Bool {
  not access.spelling.names().any(name => excused.has(name))
    and not access.spelling.defaults()
      .any(name => file.passes(Test { name, steps: [:strip] }) == true)
}

fn Survey.lack_of(self, paths: Paths, access: Access, sight: Sight) -> Lack? {
  failing = match sight {
    :there => return none
    :unknown => return :not_looked_for
    :missing => access.if_missing
    :other_kind => access.if_other_kind
  }

  if @is_fatal(paths, access, failing) { :needed } else { :wanted }
}

// Each path, as shown, is reported at its first problem, or else at its first warning.
fn path_findings(paths: Paths, found: Survey) -> List<Finding> {
  var all = List<(Int, Finding)>()
  for at, looked in found.looks {
    look = looked else continue
    lack = found.lack_of(paths, paths.accesses[at], look.sight) else continue
    all.push((at, :lacking(at, look.line, lack)))
  }

  all.sort_by(((at, finding)) => (not finding.is_problem(), paths.accesses[at].place))
  var first = Map<Text, Finding>()
  for (at, finding) in all { _ = first.get_or_insert(paths.accesses[at].shown, finding) }
  first.values()
}

// Puts the findings about a setting's paths just after its own.
fn in_order(known: Sheet, found: [Finding]) -> List<Finding> {
  found.sorted_by(finding => match finding {
    :flawed(at, _, _) => (0, known.settings[at].name[..])
    :lacking(at, _, _) => (0, known.paths.accesses[at].name[..])
    :rejected(_) | :malformed(_) | :replaced(_) | :stray(_, _) => (1, "")
  })
}
