// Looks for the paths that the scripts would use, given a file's values, and says which are
// lacking.
part of review

// `line` is the one that sets the access's setting.
type Look { sight: Sight, line: Int? }

// All that's learned by looking. `looks` follows the sheet's accesses, and has none for those that
// weren't looked for. `given` has the answer to each test of a setting, if that can be told,
// and `answers` to each query.
pub type Survey {
  looks: List<Look?> = [],
  given: Map<Variable, Bool> = Map(),
  answers: Map<Variable, Bool> = Map(),
  asked: Map<Text, List<Variable>> = Map(),  // those answered, by the first name in their path
}

pub fn Survey.empty() -> Survey { Survey {} }

// What's wrong with a path.
pub type Lack =
  | needed
  | insisted_on(query: Variable)  // The script's own test asks for more than its use does.
  | wanted                        // The script may get by without it.
  | not_looked_for

pub fn survey(known: Sheet, file: Filled, folder: Path) -> Survey {
  computer = Computer.new(folder, file, known.paths.makings)
  var found = Survey {}
  for variable, test in known.paths.tests {
    if file.passes(test) is some(passes) { found.given[variable] = passes }
  }

  excused = troubled_settings(known, findings(known, file))
  for variable, query in known.paths.queries {
    if not found.may_reach(known.paths, query.visit.when) { continue }
    sight = computer.look_for(
      file,
      query.spelling,
      query.want,
      at => found.is_made(known.paths, at, query.visit),
    )
    if sight is :unknown { continue }
    found.answers[variable] = sight is :there
    found.asked.get_or_insert(first_name(query.shown), []).push(variable)
  }

  for access in known.paths.accesses {
    if is_in_use(access, file, excused) and found.may_reach(known.paths, access.visit.when) {
      sight = computer.look_for(
        file,
        access.spelling,
        access.want,
        at => found.is_made(known.paths, at, access.visit),
      )
      found.looks.push(Look { sight, line: file.line_of(access.name) })
    } else {
      found.looks.push(none)
    }
  }

  found
}

// Whether the file's values allow a condition, whatever is on the computer.
fn Survey.may_reach(self, paths: Paths, condition: Condition) -> Bool {
  paths.logic.may_hold(condition, no, variable => @given.get(variable))
}

// Whether a script is sure to have passed this one of the makings, if it gets to a visit.
fn Survey.is_made(self, paths: Paths, at: Int, later: Visit) -> Bool {
  making = paths.makings[at].visit
  if at >= later.makings or not may_be_same_program(making.program, later.program) { return false }

  // If what's on the computer keeps the script from the visit, this asks what would come before it.
  is_reached = paths.logic.may_hold(later.when, no, variable => @value_of(variable))
  ignored = if is_reached { [] } else { paths.logic.support(later.when) }
  not paths.logic.may_hold(later.when, making.when, variable => {
    if ignored.has(variable) { @given.get(variable) } else { @value_of(variable) }
  })
}

fn Survey.value_of(self, variable: Variable) -> Bool? {
  @given.get(variable) else @answers.get(variable)
}

// What a script finds out about other paths has no bearing on whether it fails for this one.
fn Survey.answers_about(self, paths: Paths, access: Access) -> Map<Variable, Bool> {
  asked = @asked.get(first_name(access.shown)) else []
  Map.of(
    asked.filter(variable => paths.queries[variable].bears_on(access)),
    variable => (variable, @answers[variable]),
  )
}

fn first_name(shown: Str) -> Str { shown.cut('/').0 }

fn Survey.may_happen(self, paths: Paths, when: Condition, answers: Map<Variable, Bool>) -> Bool {
  paths.logic.may_hold(when, no, variable => @given.get(variable) else answers.get(variable))
}

// Returns the queries whose answer makes the script stop or give up.
fn Survey.refusals(self, paths: Paths, answers: Map<Variable, Bool>) -> List<Variable> {
  answers.keys().filter(variable => {
    not answers[variable]
      and paths.queries[variable].dead_ends.any(when => @may_happen(paths, when, answers))
  })
}

// Returns the settings that have a problem, or whose value depends on another variable.
fn troubled_settings(known: Sheet, found: [Finding]) -> Set<Text> {
  var names = Set<Text>()
  for finding in found {
    match finding {
      :flawed(at, _, flaw) if finding.is_problem() or flaw is :has_variable =>
        names.add(known.settings[at].name)
      :rejected(at) => names.extend(known.rejections[at].names)
      else => {}
    }
  }

  names
}

// A handler's default seems to be reached even if its setting has a value, since the walk allows
// for errors that it can't see.
fn is_in_use(access: Access, file: Filled, excused: Set<Text>) -> Bool {
  not access.spelling.names().any(name => excused.has(name))
    and not access.spelling.defaults()
      .any(name => file.passes(Test { name, steps: [:strip] }) == true)
}

fn Survey.lack_of(self, paths: Paths, access: Access, sight: Sight) -> Lack? {
  answers = @answers_about(paths, access)
  refusals = @refusals(paths, answers)
  if sight is :there | :unknown {
    insisted =
      refusals.first_where(variable => is_within(access.shown, paths.queries[variable].shown))
    if insisted is some(variable) { return :insisted_on(variable) }
    return if sight is :unknown { :not_looked_for } else { none }
  }

  failing = if sight is :missing { access.if_missing } else { access.if_other_kind }
  if refusals.is_empty() and not @may_happen(paths, failing, answers) { :wanted } else { :needed }
}

// What one access lacks, and how that path is shown.
type Shortfall { at: Int, line: Int?, lack: Lack, shown: Text, place: Place }

fn shortfalls(paths: Paths, found: Survey) -> List<Shortfall> {
  var all = List<Shortfall>()
  for at, looked in found.looks {
    look = looked else continue
    access = paths.accesses[at]
    lack = found.lack_of(paths, access, look.sight) else continue
    shown = if lack is :insisted_on(variable) {
      paths.queries[variable].shown
    } else {
      access.shown
    }

    all.push(Shortfall { at, line: look.line, lack, shown, place: access.place })
  }

  all
}

table precedence(lack: Lack) -> Int {
  :needed                    => 0
  :insisted_on(_)            => 1
  :wanted or :not_looked_for => 2
}

// Each path, as shown, is reported at its first problem, or else at its first warning.
fn path_findings(paths: Paths, found: Survey) -> List<Finding> {
  var first = Map<Text, Shortfall>()
  for next in shortfalls(paths, found).sorted_by(one => (precedence(one.lack), one.place)) {
    _ = first.get_or_insert(next.shown, next)
  }

  first.values().sorted_by(one => one.place).map(one => Finding.lacking(one.at, one.line, one.lack))
}

// Puts the findings about a setting's paths just after its own.
fn in_order(known: Sheet, found: [Finding]) -> List<Finding> {
  found.sorted_by(finding => match finding {
    :flawed(at, _, _) => (0, known.settings[at].name[..])
    :lacking(at, _, _) => (0, known.paths.accesses[at].name[..])
    :rejected(_) | :malformed(_) | :replaced(_) | :stray(_, _) => (1, "")
  })
}
