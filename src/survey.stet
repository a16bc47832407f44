// Looks for the paths that the scripts would use, given a file's values, and says which are
// lacking.
part of review

// `line` is the one that sets the access's setting.
type Look { sight: Sight, line: Int? }

// All that's learned by looking. `looks` follows the sheet's accesses, and has none for those that
// weren't looked for. `given` has the answer to each test of a setting, if that can be told,
// and `answers` to each query.
pub type Survey {
  looks: List<Look?> = [],
  given: Map<Variable, Bool> = Map(),
  answers: Map<Variable, Bool> = Map(),
  asked: Map<Text, List<Int>> = Map(),  // those answered, by the first name in their path
}

pub fn Survey.empty() -> Survey { Survey {} }

// What's wrong with a path.
pub type Lack =
  | needed
  | insisted_on(query: Int)  // The script's own test asks for more than its use does.
  | wanted                   // The script may get by without it.
  | not_looked_for

pub fn survey(known: Sheet, file: Filled, folder: Path) -> Survey {
  computer = Computer.new(folder, file, known.paths.makings)
  var found = Survey {}
  for variable, test in known.paths.tests {
    if file.passes(test) is some(passes) { found.given[variable] = passes }
  }

  excused = troubled_settings(known, findings(known, file))
  queries = known.paths.queries
  for variable, sharing in List
      .filled_by(queries.size, at => at)
      .group_by(at => queries[at].variable) {
    [only] =
      sharing.filter(at => found.may_reach(known.paths, queries[at].visit.when)) else continue
    query = queries[only]
    sight = computer.look_for(
      file,
      query.spelling,
      query.want,
      at => found.is_made(known.paths, at, query.visit),
    )
    if sight is :unknown { continue }
    found.answers[variable] = sight is :there
    found.asked.get_or_insert(first_name(query.shown), []).push(only)
  }

  for access in known.paths.accesses {
    if is_in_use(access, file, excused) and found.may_reach(known.paths, access.visit.when) {
      sight = computer.look_for(
        file,
        access.spelling,
        access.want,
        at => found.is_made(known.paths, at, access.visit),
      )
      found.looks.push(Look { sight, line: file.line_of(access.name) })
    } else {
      found.looks.push(none)
    }
  }

  found
}

// Whether the file's values allow a condition, whatever is on the computer.
fn Survey.may_reach(self, paths: Paths, condition: Condition) -> Bool {
  paths.logic.may_hold(condition, no, variable => @given.get(variable))
}

// Whether a script is sure to have passed this one of the makings, if it gets to a visit.
fn Survey.is_made(self, paths: Paths, at: Int, later: Visit) -> Bool {
  making = paths.makings[at].visit
  if at >= later.makings or not may_be_same_program(making.program, later.program) { return false }

  // If what's on the computer keeps the script from the visit, this asks what would come before it.
  is_reached = paths.logic.may_hold(later.when, no, variable => @value_of(variable))
  ignored = if is_reached { [] } else { paths.logic.support(later.when) }
  not paths.logic.may_hold(later.when, making.when, variable => {
    if ignored.has(variable) { @given.get(variable) } else { @value_of(variable) }
  })
}

fn Survey.value_of(self, variable: Variable) -> Bool? {
  @given.get(variable) else @answers.get(variable)
}

fn first_name(shown: Str) -> Str { shown.cut('/').0 }

// Returns the settings that have a problem, or whose value depends on another variable.
fn troubled_settings(known: Sheet, found: [Finding]) -> Set<Text> {
  var names = Set<Text>()
  for finding in found {
    match finding {
      :flawed(at, _, flaw) if finding.is_problem() or flaw is :has_variable =>
        names.add(known.settings[at].name)
      :rejected(at) => names.extend(known.rejections[at].names)
      else => {}
    }
  }

  names
}

// A handler's default seems to be reached even if its setting has a value, since the walk allows
// for errors that it can't see.
fn is_in_use(access: Access, file: Filled, excused: Set<Text>) -> Bool {
  not access.spelling.names().any(name => excused.has(name))
    and not access.spelling.defaults()
      .any(name => file.passes(Test { name, steps: [:strip] }) == true)
}

// What a script finds out about other paths has no bearing on whether it fails for this one.
fn Survey.queries_about(self, paths: Paths, access: Access) -> List<Int> {
  asked = @asked.get(first_name(access.shown)) else return []
  asked.filter(at => paths.queries[at].bears_on(access))
}

fn Survey.may_happen(self, paths: Paths, when: Condition, heeded: Set<Variable>) -> Bool {
  paths.logic.may_hold(when, no, variable => {
    if heeded.has(variable) { @value_of(variable) } else { @given.get(variable) }
  })
}

// Whether the answer to a query makes the script stop or give up.
fn Survey.is_refused(self, paths: Paths, query: Query, heeded: Set<Variable>) -> Bool {
  not @answers[query.variable]
    and paths.dead_ends[query.variable].any(when => @may_happen(paths, when, heeded))
}

fn Survey.lack_of(self, paths: Paths, access: Access, sight: Sight) -> Lack? {
  related = @queries_about(paths, access)
  heeded = Set.of(related.map(at => paths.queries[at].variable))
  refused = related.filter(at => @is_refused(paths, paths.queries[at], heeded))
  if sight is :there | :unknown {
    insisted = refused.first_where(at => is_within(access.shown, paths.queries[at].shown))
    if insisted is some(at) { return :insisted_on(at) }
    return if sight is :unknown { :not_looked_for } else { none }
  }

  failing = if sight is :missing { access.if_missing } else { access.if_other_kind }
  if refused.is_empty() and not @may_happen(paths, failing, heeded) { :wanted } else { :needed }
}

// What one access lacks, and how that path is shown.
type Shortfall { at: Int, line: Int?, lack: Lack, shown: Text, place: Place }

fn shortfalls(paths: Paths, found: Survey) -> List<Shortfall> {
  var all = List<Shortfall>()
  for at, looked in found.looks {
    look = looked else continue
    access = paths.accesses[at]
    lack = found.lack_of(paths, access, look.sight) else continue
    shown = if lack is :insisted_on(query) { paths.queries[query].shown } else { access.shown }

    all.push(Shortfall { at, line: look.line, lack, shown, place: access.place })
  }

  all
}

table precedence(lack: Lack) -> Int {
  :needed                    => 0
  :insisted_on(_)            => 1
  :wanted or :not_looked_for => 2
}

// Each path, as shown, is reported at its first problem, or else at its first warning.
fn path_findings(paths: Paths, found: Survey) -> List<Finding> {
  var first = Map<Text, Shortfall>()
  for next in shortfalls(paths, found).sorted_by(one => (precedence(one.lack), one.place)) {
    _ = first.get_or_insert(next.shown, next)
  }

  first.values().sorted_by(one => one.place).map(one => Finding.lacking(one.at, one.line, one.lack))
}

// Puts the findings about a setting's paths just after its own.
fn in_order(known: Sheet, found: [Finding]) -> List<Finding> {
  found.sorted_by(finding => match finding {
    :flawed(at, _, _) => (0, known.settings[at].name[..])
    :lacking(at, _, _) => (0, known.paths.accesses[at].name[..])
    :rejected(_) | :malformed(_) | :replaced(_) | :stray(_, _) => (1, "")
  })
}
