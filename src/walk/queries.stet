// Where a script finds out whether a path is there, and what it does if it isn't. Each answer is a
// variable that isn't opaque, since the check can find out too.
part of walk

// Returns the part of the path where the script finds what it wants.
fn Walker.query(edit self, spelling: Spelling, want: Want) -> Condition fails TooComplex {
  if spelling is :unknown { return @maybe() }
  if spelling is :below(folder, _) { return @both(@query(folder, :folder), @maybe()) }
  variable = @variable_for_query()
  shown = paths.tidy(spelling.shown())
  @seen.paths.queries.push(Query { variable, spelling, shown, want, visit: @visit() })
  @both(@path, @seen.logic.holds(variable))
}

// The latest query's variable, with the settings under which it's in use.
type Asked { visit: Int, variable: Variable, when: Condition }

// A setting's value and its default share a variable. With one each, the conditions would double
// in size for every path.
fn Walker.variable_for_query(edit self) -> Variable {
  reach = @project(@path)
  when = @seen.logic.forget(reach, @queries_in(reach))
  var asked = match copy @asked {
    some(last) if last.visit == @counts.visits and @both(last.when, when) == no => last
    else => Asked {
      visit: @counts.visits,
      variable: @seen.logic.add_variable(is_opaque: false),
      when: no,
    }
  }

  asked.when = @either(asked.when, when)
  @asked = asked
  @seen.paths.dead_ends[asked.variable] = []
  asked.variable
}

// Stands for `os.path.exists` and its like.
fn Walker.test_path(edit self, path: Value, want: Want) -> Value {
  @inputs.clear()
  @each_case(@rooted(@or_unknown(path)), (walker, case) => {
    walker.boolean(walker.query(walker.spelling_of(case), want))
  })
}

fn Walker.queries_in(self, condition: Condition) -> List<Variable> {
  if @seen.paths.queries.is_empty() { return [] }
  @seen.logic.support(condition).filter(variable => @seen.paths.dead_ends.has(variable))
}

fn Walker.rests_on_query(self, condition: Condition) -> Bool {
  not @queries_in(condition).is_empty()
}

// In `if not exists(path): download(url, path)`, the library may well make what's missing.
fn Walker.note_mended(edit self, value: Value) {
  for case in value {
    spelling = @spelling_of(case)
    if spelling.names().is_empty() { continue }
    (shown, when) = (paths.tidy(spelling.shown()), @both(@path, case.when))
    for variable in @queries_in(when) {
      if @both(when, @seen.logic.holds(variable)) != no { continue }
      if not @seen.paths.queries.any(query => query.variable == variable and query.shown == shown) {
        continue
      }

      mended = @either(@process.mended.get(shown) else no, when)
      @process.mended[shown] = mended
    }
  }
}

fn Walker.find_dead_ends(edit self) {
  @judge_each_stop((walker, stop, ending) => walker.note_dead_ends(stop, ending))
}

// A stop is a dead end where a no makes it certain, and a yes wouldn't. A script that only stops
// after some later event has carried on.
fn Walker.note_dead_ends(edit self, stop: Stop, ending: Ending?) {
  queries = @queries_in(stop.path)
  if queries.is_empty() { return }
  going_on = @without(stop.base, stop.path)
  events = @seen.logic.support(going_on)
    .filter(variable => not @seen.tests.has(variable) and not @seen.paths.dead_ends.has(variable))
  for variable in queries {
    is_found = @seen.logic.holds(variable)
    stopped = @without(stop.path, is_found)
    if stopped == no { continue }
    later = [variable] + events.filter(event => event > variable)
    if_found = @seen.logic.forget(@both(going_on, is_found), later)
    if_missing = @seen.logic.forget(@without(going_on, is_found), later)
    way = @both(stopped, @without(if_found, if_missing))
    if way == no { continue }
    when = if ending is some(early) { @idle_on(way, [variable], early) } else { way }
    @seen.paths.dead_ends[variable].push(when)
  }
}
