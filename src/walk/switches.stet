// A helper's True or False is only picked by tests, but it counts as made from a setting if the
// setting's words decide which it is.
part of walk

// What a running function has done that bears on that.
type Deliberation {
  // The settings that it has tested, each with the opaque variables for tests of its words.
  tested: Map<LookupId, List<Variable>> = Map(),
  answers: Set<(Bool, Condition)> = Set(),  // where it wrote out each Bool, or got it from a call
  work: Set<Condition> = Set(),             // where it called a library, after testing a setting
}

// Notes a test of `value`, for which the variables from `first` on were made.
fn Walker.note_test(edit self, value: Value, first: Variable) {
  opaque_tests = List
    .filled_by(@seen.logic.next_variable() - first, at => first + at)
    .filter(variable => not @seen.tests.has(variable))
  edit frame = @job.frames.last() else return
  var sources = Set<Source>()
  for case in value { add_sources(edit sources, case) }
  for source in sources {
    :words(lookup) = source else continue
    frame.deliberation.tested.get_or_insert(lookup, []).extend(opaque_tests)
  }
}

fn Walker.note_answers(edit self, value: Value) {
  if @job.frames.is_empty() { return }
  for answer in [true, false] {
    when = @coverage(value.filter(case => case.shape == :constant(:boolean(answer))))
    if when != no {
      @job.frames[@job.frames.size - 1].deliberation.answers.add((answer, when))
    }
  }
}

fn is_answer(case: Case, answer: Bool) -> Bool {
  case.origin is none and case.shape == :constant(:boolean(answer))
}

// Marks the Bools that a function returns as made from each setting whose words decide them.
fn Walker.mark_switches(edit self, deliberation: Deliberation, take returned: Value) -> Value {
  on = @coverage(returned.filter(case => is_answer(case, true)))
  off = @coverage(returned.filter(case => is_answer(case, false)))
  if on == no or off == no { return returned }

  for lookup, opaque_tests in deliberation.tested {
    name = copy @seen.lookups[lookup].name
    tests = @seen.word_tests_of(name) + opaque_tests
    if tests.is_empty() { continue }
    whole = @both(@coverage(returned), @seen.is_filled(name))
    if not (@decides(tests, on, whole) and @decides(tests, off, whole)) { continue }

    made_on = @without(@both(whole, on), @only_picked(deliberation, name, true))
    made_off = @without(@both(whole, off), @only_picked(deliberation, name, false))
    reports_work =
      deliberation.work.any(when => @without(made_on, when) == no and @both(made_off, when) == no)
    if made_on == no or made_off == no or reports_work { continue }

    made = @either(made_on, made_off)
    for edit case in returned {
      if is_answer(case, true) or is_answer(case, false) {
        _ = case.sources.get_or_insert(:setting(lookup), made)
        _ = case.sources.get_or_insert(:words(lookup), made)
      }
    }
  }

  returned
}

// Whether some outcome of these tests is enough to narrow `whole` to `part`.
fn Walker.decides(edit self, tests: [Variable], part: Condition, whole: Condition) -> Bool {
  (inside, outside) = (@both(whole, part), @without(whole, part))
  others = (@seen.logic.support(inside) + @seen.logic.support(outside)).filter(
    variable => not tests.has(variable)
  )
  @without(inside, @seen.logic.forget(outside, others)) != no
}

// In `if mode == "test": return False` and then `return True`, an absent setting gets the very
// True that other words get. That's only picked by the test, and is no default.
fn Walker.only_picked(edit self, deliberation: Deliberation, name: Str, answer: Bool) -> Condition {
  var shared = no, if_set = no
  for (given, when) in deliberation.answers {
    if given != answer { continue }
    if @without(when, @seen.is_set(name)) == no {
      if_set = @either(if_set, when)
    } else {
      shared = @either(shared, when)
    }
  }

  @without(shared, if_set)
}

// Returns the settings whose words decide a Bool.
fn Walker.switches_in(edit self, case: Case) -> List<LookupId> {
  if case.shape is not :constant(:boolean(_)) { return [] }
  case.sources.filter_map((source, part) => {
    :words(lookup) = source else return none
    if @both(case.when, part) == no { none } else { some(lookup) }
  })
}

// Whether a helper is looking up words in something like `{"yes": True, "no": False}`.
fn Walker.is_table_of_answers(self, id: ObjectId) -> Bool {
  not @job.frames.is_empty() and @holds_only_answers(id)
}

fn Walker.holds_only_answers(self, id: ObjectId) -> Bool {
  not @objects[id].slots.is_empty()
    and @objects[id].slots.all((_, value) => only_literal(value) is some(:boolean(_)))
}
