// Where a script stops itself, by raising an exception or exiting.
part of walk

fn Walker.stop_here(edit self, base: Condition) -> Stop {
  // Blurring would hide that the lack of a path makes a stop certain.
  path = if @follows_paths { @path } else { @blurred_path(base) }
  Stop { path, base, first_chance: @first_chance, place: @place(@at) }
}

fn Walker.add_stop(edit self, base: Condition) {
  if @path == no { return }
  stop = @stop_here(base)
  @seen.stops.add(stop)
  for name in @names_behind(@path) {
    @note_halt(name)
    for identity in @job.identities_found.keys() {
      note(edit @evidence.refused, identity, name, @path)
    }
  }
}

// The script ends on this path, which depends on the setting, though the walk carries on.
fn Walker.note_halt(edit self, name: Str) {
  halted = @either(@job.halted.get(name) else no, @path)
  @job.halted[name] = halted
}

// The script is running again under this condition, whatever the setting had stopped.
fn Walker.resume(edit self, name: Str, condition: Condition) {
  elsewhere = @without(@job.halted.get(name) else return, condition)
  @job.halted[name] = elsewhere
}

fn Walker.throw(edit self, exception: Str, base: Condition) -> Value {
  if not @is_caught(exception, origin: none) { @add_stop(base) }
  @unknown()
}

// Reads something that may not have been assigned everywhere.
fn Walker.or_throw(edit self, value: Value, exception: Str) -> Value {
  entry = @path
  _ = @only_where(@without(entry, @coverage(value)), walker => walker.throw(exception, entry))
  @or_unknown(value)
}

// A function that ends by raising doesn't really return None, so nothing is to be blamed for that.
fn Walker.run_raise(edit self, exception: Str) -> Value {
  value = @throw(exception, @base)
  var frame = @job.frames.pop() else return value
  frame.raised = @either(frame.raised, @path)
  @job.frames.push(frame)
  value
}

fn is_success(code: Case) -> Bool {
  code.shape is :constant(:null | :integer(0) | :boolean(false))
}

// Exiting with 0 ends the path, so what follows it isn't needed. It's the tests that lead here that
// may make it an early ending, and not those that picked the code.
fn Walker.exit(edit self, code: Value) -> Value {
  @note_exit_code(code)
  if code.any(is_success) { @add_ending() }

  // As in `if count: sys.exit(count)`, where it makes no difference which code is picked.
  always_fails = code.all(case => not is_success(case) and case.shape is not :unknown | :argument)
  if always_fails and @body.nesting is :in_test_of_settings {
    @add_stop(@base)
    return @unknown()
  }

  // The same goes for a code that's worked out from what's absent, as in `sys.exit(missing[0])`.
  if code.all(has_absences) and @body.nesting is :in_test_of_settings {
    absences = @what_leads_to(@path, @base).union(recorded_lineage(code).absences())
    @add_stop_perhaps(@base, computed_from(absences))
    return @unknown()
  }

  base = if code.size > 1 { @path } else { @base }
  @each_case(code, (walker, case) => {
    match case.shape {
      _ if is_success(case) => walker.path = no
      :unknown | :argument => walker.add_stop_perhaps(base, case.lineage)
      else => walker.add_stop(base)
    }

    walker.unknown()
  })
}

fn Walker.add_stop_perhaps(edit self, base: Condition, lineage: Lineage) {
  whole = replace(edit @path, @guess(if @is_past_no_work() { lineage } else { :work }))
  @add_stop(base)
  @path = whole
}

// Runs a job for each stop with an error, and then for each ending, with its stop.
fn Walker.judge_each_stop(edit self, judge: fn(edit Walker, Stop, Ending?) fails TooComplex) {
  for stop in @seen.stops.keys() {
    @run_job(stop.place, walker => judge(edit walker, stop, none))
  }

  for ending in copy @endings.found {
    @run_job(ending.stop.place, walker => judge(edit walker, ending.stop, ending))
  }
}

// Where the current line is, among the `if` statements of its function.
type Nesting = outside | in_test_of_settings | in_other_test

// Decides whether a stop in either branch is caused by this test alone, or also by those around it.
// In `if not token: if is_late(): raise`, the token is one of the causes.
fn Walker.enter_branch(edit self, is_true: Condition) {
  is_false = @without(@path, is_true)
  if is_true == no or is_false == no { return }

  is_about_settings = @project(is_true) != @project(is_false)
  if @body.nesting is :outside or (is_about_settings and @body.nesting is :in_other_test) {
    @base = @path
  }

  @body.nesting = if is_about_settings {
    :in_test_of_settings
  } else if @body.nesting is :outside {
    :outside
  } else {
    :in_other_test
  }
}

// A test of a setting has only one outcome here, so it's the tests before it that decided that.
fn Walker.blame_earlier_tests(edit self) {
  tested = @seen.tested_in(@base)
  @base = @seen.logic.forget(copy @base, tested)
}
