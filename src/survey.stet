// Looks for the paths that the scripts would use, given a file's values, and says which are
// lacking.
part of review

// `line` is the one that sets the access's setting.
type Look { sight: Sight, line: Int? }

// All that's learned by looking. `looks` follows the sheet's accesses, and has none for those that
// weren't looked for. `given` has the answer to each test of a setting, if that can be told,
// and `answers` to each query.
pub type Survey {
  looks: List<Look?> = [],
  given: Map<Variable, Bool> = Map(),
  answers: Map<Variable, Bool> = Map(),
  asked: Map<Text, List<Int>> = Map(),  // those answered, by the first name in their path
}

pub fn Survey.empty() -> Survey { Survey {} }

// What's wrong with a path.
pub type Lack =
  | needed
  | insisted_on(query: Int)  // The script's own test asks for more than its use does.
  | wanted                   // The script may get by without it.
  | not_looked_for

// Whether a world has all the answers that were found.
spec fn Survey.allows(self, paths: Paths, world: World) -> Bool {
  paths.logic.fits(world)
    and every variable, passes in @given { world.variables.has(variable) == passes }
    and every variable, is_found in @answers { world.variables.has(variable) == is_found }
}

pub fn survey(known: Sheet, file: Filled, folder: Path) -> Survey {
  // It only looks.
  claim never uses files except [io.stat, io.stat_no_follow, io.real_path, file_details.link_target]

  // Each path that my file's values may lead a script to use is looked for, unless it's excused.
  claim if succeeds {
    every world: World {
      every at, access in known.paths.accesses {
        if goes_with(file, known.paths, world)
            and world.has(access.visit.when)
            and is_in_use(access, file, troubled_settings(known, findings(known, file))) {
          result.looks.get(at) is some(some(_))
        }
      }
    }
  }

  // Only what goes to another library is let off as a web address.
  claim if succeeds {
    every at, access in known.paths.accesses {
      if result.looks.get(at) is some(some(look)) and look.sight is :address {
        access.route is not :known_use
      }
    }
  }

  computer = Computer.new(folder, file, known.paths.makings)
  var found = Survey { given: test_results(known.paths, file) }
  found.answer_queries(known.paths, file, computer)
  looks =
    found.look_for_all(known.paths, file, computer, troubled_settings(known, findings(known, file)))
  Survey { ..found, looks }
}

spec fn goes_with(file: Filled, paths: Paths, world: World) -> Bool {
  paths.logic.fits(world) and every variable, test in paths.tests {
    if file.passes(test) is some(passes) { world.variables.has(variable) == passes }
  }
}

fn test_results(paths: Paths, file: Filled) -> Map<Variable, Bool> {
  claim every variable, passes in result {
    paths.tests.get(variable) is some(test) and file.passes(test) == passes
  }

  var results = Map<Variable, Bool>()
  for variable, test in paths.tests {
    if file.passes(test) is some(passes) { results[variable] = passes }
  }

  results
}

// They're answered in order, since one may decide what's made before the next.
fn Survey.answer_queries(edit self, paths: Paths, file: Filled, computer: Computer) {
  claim identical(@given, old @given)

  positions = List.filled_by(paths.queries.size, at => at)
  for variable, sharing in positions.group_by(at => paths.queries[at].variable) {
    [only] = sharing.filter(at => @may_reach(paths, paths.queries[at].visit.when)) else continue
    query = paths.queries[only]
    sight =
      computer.look_for(file, query.spelling, query.want, at => @is_made(paths, at, query.visit))
    if sight is :unknown { continue }
    @answers[variable] = sight is :there
    @asked.get_or_insert(first_name(query.shown), []).push(only)
  }
}

fn Survey.look_for_all(
  self,
  paths: Paths,
  file: Filled,
  computer: Computer,
  excused: Set<Text>,
) -> List<Look?> {
  claim result.size == paths.accesses.size
  claim every at, access in paths.accesses {
    (result[at] is not none)
      == (is_in_use(access, file, excused) and @may_reach(paths, access.visit.when))
  }

  claim every at, access in paths.accesses {
    if result[at] is some(look) and look.sight is :address { access.route is not :known_use }
  }

  var looks = List<Look?>()
  for access in paths.accesses {
    if is_in_use(access, file, excused) and @may_reach(paths, access.visit.when) {
      sight = computer.look_for(
        file,
        access.spelling,
        access.want,
        at => @is_made(paths, at, access.visit),
        may_be_address: access.route is not :known_use,
      )
      looks.push(Look { sight, line: file.line_of(access.name) })
    } else {
      looks.push(none)
    }
  }

  looks
}

// Whether the file's values allow a condition, whatever is on the computer.
fn Survey.may_reach(self, paths: Paths, condition: Condition) -> Bool {
  claim every world: World {
    if paths.logic.fits(world)
        and world.has(condition)
        and every variable, passes in @given { world.variables.has(variable) == passes } {
      result
    }
  }

  paths.logic.may_hold(condition, no, variable => @given.get(variable))
}

// Whether a script is sure to have passed this one of the makings, if it gets to a visit.
fn Survey.is_made(self, paths: Paths, at: Int, later: Visit) -> Bool {
  making = paths.makings[at].visit
  if at >= later.makings or not may_be_same_program(making.program, later.program) { return false }

  // If what's on the computer keeps the script from the visit, this asks what would come before it.
  is_reached = paths.logic.may_hold(later.when, no, variable => @value_of(variable))
  ignored = if is_reached { [] } else { paths.logic.support(later.when) }
  not paths.logic.may_hold(later.when, making.when, variable => {
    if ignored.has(variable) { @given.get(variable) } else { @value_of(variable) }
  })
}

fn Survey.value_of(self, variable: Variable) -> Bool? {
  @given.get(variable) else @answers.get(variable)
}

fn first_name(shown: Str) -> Str { shown.cut('/').0 }

// Returns the settings that have a problem, or whose value depends on another variable.
fn troubled_settings(known: Sheet, found: [Finding]) -> Set<Text> {
  var names = Set<Text>()
  for finding in found {
    match finding {
      :flawed(at, _, flaw) if finding.is_problem() or flaw is :has_variable =>
        names.add(known.settings[at].name)
      :rejected(at) => names.extend(known.rejections[at].names)
      else => {}
    }
  }

  names
}

// A handler's default seems to be reached even if its setting has a value, since the walk allows
// for errors that it can't see.
fn is_in_use(access: Access, file: Filled, excused: Set<Text>) -> Bool {
  not access.spelling.names().any(name => excused.has(name))
    and not access.spelling.defaults()
      .any(name => file.passes(Test { name, steps: [:strip] }) == true)
}

// What a script finds out about other paths has no bearing on whether it fails for this one.
fn Survey.queries_about(self, paths: Paths, access: Access) -> List<Int> {
  asked = @asked.get(first_name(access.shown)) else return []
  asked.filter(at => paths.queries[at].bears_on(access))
}

fn Survey.may_happen(self, paths: Paths, when: Condition, heeded: Set<Variable>) -> Bool {
  paths.logic.may_hold(when, no, variable => {
    if heeded.has(variable) { @value_of(variable) } else { @given.get(variable) }
  })
}

// Whether the answer to a query makes the script stop or give up.
fn Survey.is_refused(self, paths: Paths, query: Query, heeded: Set<Variable>) -> Bool {
  not @answers[query.variable]
    and paths.dead_ends[query.variable].any(when => @may_happen(paths, when, heeded))
}

fn Survey.lack_of(self, paths: Paths, access: Access, sight: Sight) -> Lack? {
  claim if sight is :missing | :other_kind { result is some(:needed | :wanted) }

  // A web address gets no warning.
  claim if sight is :address { result is none or result is some(:needed) }
  claim if sight is :unknown { result is some(:insisted_on(_) | :not_looked_for) }
  claim every world: World {
    if @allows(paths, world) and is_fatal(access, sight, world) { result is some(:needed) }
  }

  related = @queries_about(paths, access)
  heeded = Set.of(related.map(at => paths.queries[at].variable))
  refused = related.filter(at => @is_refused(paths, paths.queries[at], heeded))
  if sight is :address {
    return if refused.is_empty() { none } else { :needed }
  }

  if sight is :there | :unknown {
    insisted = refused.first_where(at => is_within(access.shown, paths.queries[at].shown))
    if insisted is some(at) { return :insisted_on(at) }
    return if sight is :unknown { :not_looked_for } else { none }
  }

  failing = if sight is :missing { access.if_missing } else { access.if_other_kind }
  if refused.is_empty() and not @may_happen(paths, failing, heeded) { :wanted } else { :needed }
}

// What one access lacks, and how that path is shown.
type Shortfall { at: Int, line: Int?, lack: Lack, shown: Text }

spec fn is_shown_as(paths: Paths, at: Int, lack: Lack, shown: Str) -> Bool {
  if lack is :insisted_on(asked) {
    paths.queries.get(asked) is some(query) and query.shown == shown
  } else {
    paths.accesses.get(at) is some(access) and access.shown == shown
  }
}

fn shortfalls(paths: Paths, found: Survey) -> List<Shortfall> {
  claim every one in result { is_shown_as(paths, one.at, one.lack, one.shown) }
  claim every at, looked in found.looks {
    if looked is some(look) and found.lack_of(paths, paths.accesses[at], look.sight) is some(lack) {
      any one in result { one.at == at and one.lack == lack }
    }
  }

  var all = List<Shortfall>()
  for at, looked in found.looks {
    look = looked else continue
    access = paths.accesses[at]
    lack = found.lack_of(paths, access, look.sight) else continue
    shown = if lack is :insisted_on(query) { paths.queries[query].shown } else { access.shown }
    all.push(Shortfall { at, line: look.line, lack, shown })
  }

  all
}

table precedence(lack: Lack) -> Int {
  :needed                    => 0
  :insisted_on(_)            => 1
  :wanted or :not_looked_for => 2
}

// Keeps each path's first problem, or else its first warning.
fn first_of_each(all: [Shortfall]) -> List<Shortfall> {
  claim every kept in result { all.has(kept) }
  claim every one in all {
    any kept in result {
      kept.shown == one.shown and precedence(kept.lack) <= precedence(one.lack)
    }
  }

  var first = Map<Text, Shortfall>()
  for at, next in all {
    invariant every shown, kept in first { kept.shown == shown and all.has(kept) }
    invariant every one in all[..at] {
      first.get(one.shown) is some(kept) and precedence(kept.lack) <= precedence(one.lack)
    }

    if first.get(next.shown) is some(kept) and precedence(kept.lack) <= precedence(next.lack) {
      continue
    }

    first[next.shown] = next
  }

  first.values()
}

fn by_place(paths: Paths, all: [Shortfall]) -> List<Shortfall> {
  all.sorted_by(one => paths.accesses[one.at].place)
}

spec fn reports_path(paths: Paths, found: [Finding], shown: Str) -> Bool {
  any finding in found {
    finding is :lacking(at, _, lack) and is_shown_as(paths, at, lack, shown)
  }
}

// Whether a script fails in this world, for want of what was seen at an access.
spec fn is_fatal(access: Access, sight: Sight, world: World) -> Bool {
  (sight is :missing and world.has(access.if_missing))
    or (sight is :other_kind and world.has(access.if_other_kind))
}

// Each path that wasn't seen to be there, or to be a web address, is reported, and there's a
// problem if a script fails for it. One that can't be worked out may instead have a problem about a
// folder above it.
spec fn tells_all(paths: Paths, looked: Survey, found: [Finding]) -> Bool {
  every at, access in paths.accesses {
    if looked.looks.get(at) is some(some(look)) and look.sight is not :there | :address {
      (reports_path(paths, found, access.shown) or (look.sight is :unknown and has_problem(found)))
        and every world: World {
          if looked.allows(paths, world) and is_fatal(access, look.sight, world) {
            has_problem(found)
          }
        }
    }
  }
}

fn path_findings(paths: Paths, found: Survey) -> List<Finding> {
  claim tells_all(paths, found, result)

  all = shortfalls(paths, found)
  prove every at, access in paths.accesses {
    every world: World {
      if found.looks.get(at) is some(some(look))
          and found.allows(paths, world)
          and is_fatal(access, look.sight, world) {
        any one in all { one.lack is :needed }
      }
    }
  }

  as_findings(paths, all)
}

fn as_findings(paths: Paths, all: [Shortfall]) -> List<Finding> {
  proved require every one in all { is_shown_as(paths, one.at, one.lack, one.shown) }
  claim every one in all { reports_path(paths, result, one.shown) }
  claim every one in all {
    if one.lack is :needed | :insisted_on(_) { has_problem(result) }
  }

  kept = by_place(paths, first_of_each(by_place(paths, all)))
  prove every one in kept { is_shown_as(paths, one.at, one.lack, one.shown) }
  prove every one in all {
    any other in kept {
      other.shown == one.shown and precedence(other.lack) <= precedence(one.lack)
    }
  }

  kept.map(one => Finding.lacking(one.at, one.line, one.lack))
}

// Puts the findings about a setting's paths just after its own.
fn in_order(known: Sheet, found: [Finding]) -> List<Finding> {
  claim every finding in found { result.has(finding) }

  found.sorted_by(finding => match finding {
    :flawed(at, _, _) => (0, known.settings[at].name[..])
    :lacking(at, _, _) => (0, known.paths.accesses[at].name[..])
    :rejected(_) | :malformed(_) | :replaced(_) | :stray(_, _) => (1, "")
  })
}
