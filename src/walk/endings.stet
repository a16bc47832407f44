// Where a script gives up without an error: for lack of a setting whose value it would use, it only
// prints or logs, and then exits with 0 or returns from `main`.
//
// Whether a value is used is only known once all is walked, so the endings are judged last.
part of walk

// `work` is the stretch of `Endings.work` that its job had done, and `defaults` counts those that
// had been found.
type Ending { stop: Stop, program: Int?, work: (Int, Int), defaults: Int }

// `printed_at` is where the value was only printed or logged, or none if more was done with it.
type ValueUse { program: Int?, printed_at: Condition? }

type Endings {
  found: List<Ending> = [],
  work: List<Condition> = [],  // where a library was called for more than a message, in order
  uses: Map<Text, Set<ValueUse>> = Map(),
}

// The answer to a test of a setting isn't its value.
fn values_in(case: Case) -> List<LookupId> {
  match case.shape {
    :reading(lookup, taken) if not taken.any(step => step.is_test()) => [lookup]
    :built(ingredients) => ingredients.map(ingredient => ingredient.lookup)
    else => []
  }
}

fn Walker.note_value_used(edit self, value: Value) {
  printed_at: Condition? = if @body.is_printing { @path } else { none }
  for lookup in value.flat_map(values_in) {
    Lookup { name, program, is_option, .. } = copy @seen.lookups[lookup]
    if is_option { @seen.lookups[lookup].is_used = true }
    @endings.uses.get_or_insert(name, Set()).add(ValueUse { program, printed_at })
  }
}

fn Walker.note_printed(edit self, arguments: Arguments) -> Value {
  for value in arguments.positional {
    @note_value_used(value)
    @note_other_purpose(value)
  }

  @unknown()
}

fn Walker.add_ending(edit self) {
  if @path == no or @path == @base { return }
  @endings.found.push(Ending {
    stop: @stop_here(@base),
    program: @process.program,
    work: (@job.work_before, @endings.work.size),
    defaults: @seen.defaults.size,
  })
}

// These faults come after all others, so that a script that fails is said to fail.
fn Walker.judge_endings(edit self) {
  for ending in copy @endings.found {
    @run_job(ending.stop.place, walker => walker.judge_ending(ending))
  }
}

fn Walker.judge_ending(edit self, ending: Ending) {
  if not @seen.names_in(ending.stop.path).any(name => @would_use(name, ending)) { return }
  causes = needs.causes_of(edit @seen, ending.stop)
  for cause in causes {
    for name in cause.blamed {
      if not @would_use(name, ending) or @has_stand_in(name, ending, cause, causes) { continue }
      when = @where_idle(name, ending, cause)
      @seen.faults.push(Fault { name, when, place: ending.stop.place, reason: :ends_early })
    }
  }
}

// Printing a value only counts once the script has got past the ending.
fn Walker.would_use(edit self, name: Str, ending: Ending) -> Bool {
  for use in @endings.uses.get(name)?.keys() else [] {
    if not may_be_same_program(use.program, ending.program) { continue }
    printed_at = use.printed_at else return true
    if @both(printed_at, ending.stop.path) == no { return true }
  }

  false
}

// Whether it's what takes the setting's place that ends the script, as some of its own values
// would. That may be a default such as "off", or something that only the running script knows, as
// with `rows = fetch(url) if url else load()` and then `if not rows: return`.
fn Walker.has_stand_in(self, name: Str, ending: Ending, cause: Cause, all: [Cause]) -> Bool {
  by_value = all.filter(other => other.cube.any(((variable, holds)) => {
    test = @seen.tests.get(variable) else return false
    test.name == name and (holds or not needs.is_about_presence(test))
  }))

  if by_value.is_empty() { return false }
  is_by_own_chance = cause.cube.any(pair => {
    not @seen.tests.has(pair.0) and not by_value.any(other => other.cube.has(pair))
  })

  is_by_own_chance or @seen.defaults[..ending.defaults].any(((id, default)) => {
    @seen.lookups[id].name == name
      and may_be_same_program(@seen.lookups[id].program, ending.program)
      and default.fallback != :literal(:text(""))
  })
}

// Returns the settings under which a cause leads to the ending with no work done on the way. The
// way starts at the test that found the setting to be absent, or its worked-out default to be None.
fn Walker.where_idle(edit self, name: Str, ending: Ending, cause: Cause) -> Condition {
  doubts = @seen.lookups.filter_map(lookup => {
    if lookup.name == name and cause.cube.has((try lookup.doubt, true)) {
      lookup.doubt
    } else {
      none
    }
  })

  tests = if doubts.is_empty() { @seen.variables_of(name) } else { doubts }
  @idle_on(@both(ending.stop.path, @seen.logic.of_cube(cause.cube)), tests, ending)
}

fn Walker.idle_on(edit self, way: Condition, tests: [Variable], ending: Ending) -> Condition {
  var idle = @project(way)
  for at in reverse ending.work.0..ending.work.1 {
    work = @endings.work[at]
    on_the_way = @both(work, way)
    if on_the_way == no { continue }
    avoidable = @seen.logic.forget(@without(ending.stop.base, work), tests)
    if @both(on_the_way, avoidable) == no { break }  // It came before the test.
    idle = @without(idle, @project(on_the_way))
  }

  idle
}
