// A guess is the outcome of testing an unknown value that shows a setting to be absent, as in
// `if missing[:3]`. It isn't known which way the test goes, so if either can stop the script, the
// setting is required.
part of walk

// Returns a part of the path, as `maybe` does, for a test of something that has this lineage.
// A guess is an assumption, so it's never blurred with the outcome of work.
fn Walker.guess(edit self, lineage: Lineage) -> Condition {
  :absent(lost) = lineage else return @maybe()
  @guesses[@seen.logic.next_variable()] = lost
  @both(@path, @seen.add_assumption())
}

fn Walker.rests_on_guess(self, condition: Condition) -> Bool {
  not @guesses.is_empty() and @seen.logic.support(condition).any(variable => @guesses.has(variable))
}

// Whether the script gets here whatever comes of its work.
fn Walker.is_past_no_work(self) -> Bool { @seen.logic.opaque_depth(@path) == 0 }

// These faults come last, so that a fault that was followed is the one that's shown.
fn Walker.judge_guesses(edit self) {
  if @guesses.is_empty() { return }
  @judge_each_stop((walker, stop, ending) => walker.blame_absences(stop, ending))
}

fn Walker.blame_absences(edit self, stop: Stop, ending: Ending?) {
  if not @rests_on_guess(stop.path) { return }
  for cause in needs.causes_of(edit @seen, stop) {
    variables = cause.cube.map(pair => pair.0)
    guesses = variables.filter(variable => @guesses.has(variable))
    last = guesses.max() else continue

    // Something else has to go wrong after the guess, such as a request.
    if variables.any(variable => variable > last and not @seen.tests.has(variable)) { continue }
    way = @both(stop.path, @seen.logic.of_cube(cause.cube))
    reach = if ending is some(early) { @idle_on(way, guesses, early) } else { @project(way) }
    reason: Reason = if ending is none { :stops } else { :ends_early }
    for Absence { name, when } in guesses.flat_map(guess => @guesses[guess].keys()) {
      if ending is some(early) and not @would_use(name, early) { continue }
      @seen.faults.push(Fault { name, when: @both(when, reach), place: stop.place, reason })
    }
  }
}
