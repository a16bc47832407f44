// Works out when each setting is required, in as few words as will do.
part proofs/implied

import ./logic { Condition, Cube, Logic, Variable, World, no, yes }
import ./sheet { Conversion, Fact, Need, Outcomes, Rejection }
import ./steps { Step, Test }
import ./syntax { Literal }
import ./trace { Fault, Lookup, Run, Stop, Trace, Use }

// Each setting's faults, with conditions that are only about other settings.
pub type Faults = Map<Text, List<Fault>>

// A combination of tests that's enough to cause a stop.
pub data Cause {
  stop: Stop,
  cube: Cube,
  tested: List<Text>,  // the settings that it's about
  blamed: List<Text>,  // those whose absence is to blame
  is_certain: Bool,    // nothing that happens later can avoid the stop
}

pub spec fn Cause.occurs(self, world: World) -> Bool {
  world.has(@stop.path) and world.is_in(@cube)
}

pub spec fn goes_wrong(faults: [Fault], name: Str, world: World) -> Bool {
  any fault in faults { fault.name == name and world.has(fault.when) }
}

pub spec fn is_blamed(causes: [Cause], name: Str, world: World) -> Bool {
  any cause in causes {
    cause.occurs(world) and any blamed in cause.blamed { blamed == name }
  }
}

pub spec fn is_explained(stop: Stop, causes: [Cause], world: World) -> Bool {
  any cause in causes { cause.stop == stop and cause.occurs(world) }
}

pub spec fn has_fault(faults: Faults, name: Str, world: World) -> Bool {
  faults.get(name) is some(own) and any fault in own { world.has(fault.when) }
}

// Whether one value of each setting could give these outcomes, as far as `implied` can tell.
pub spec fn is_possible(outcomes: Outcomes) -> Bool {
  every a: Test {
    every b: Test {
      if a.name == b.name and outcomes.passes(a) and implied(a, b) is some(passes) {
        outcomes.passes(b) == passes
      }
    }
  }
}

pub fn faults_by_name(edit seen: Trace, causes: [Cause]) -> Faults {
  claim if succeeds { seen.extends(old seen) }
  claim if succeeds {
    every run: Run {
      if seen.allows(run) {
        every name: Text {
          if run.outcomes.lacks(name)
              and (goes_wrong(seen.faults, name, run.world) or is_blamed(causes, name, run.world)) {
            has_fault(result, name, run.world)
          }
        }
      }
    }
  }

  var by_name = Faults()
  faults = faults_of_stops(edit seen, causes) + seen.faults
  for at, fault in faults {
    invariant every run: Run {
      every done in faults[..at] {
        if seen.allows(run) and run.outcomes.lacks(done.name) and run.world.has(done.when) {
          has_fault(by_name, done.name, run.world)
        }
      }
    }

    when = seen.if_absent(seen.without_assumptions(fault.when), fault.name)
    if when != no {
      by_name.get_or_insert(fault.name, []).push(Fault { ..fault, when })
    }
  }

  by_name
}

// Returns the causes of each stop that depends on a setting.
pub fn causes(edit seen: Trace) -> List<Cause> {
  claim if succeeds { seen.extends(old seen) }
  claim if succeeds {
    every run: Run {
      if seen.allows(run) and is_possible(run.outcomes) {
        every stop in seen.stops {
          if depends_on_settings(old seen, stop) and run.world.has(stop.path) {
            is_explained(stop, result, run.world)
          }
        }
      }
    }
  }

  var found = List<Cause>()
  stops = seen.stops.keys().filter(stop => depends_on_settings(seen, stop))
  for at, stop in stops {
    invariant every run: Run {
      if seen.allows(run) and is_possible(run.outcomes) {
        every done in stops[..at] {
          if run.world.has(done.path) { is_explained(done, found, run.world) }
        }
      }
    }

    found.append(causes_of(edit seen, stop))
  }

  found
}

fn depends_on_settings(seen: Trace, stop: Stop) -> Bool { not seen.tested_in(stop.path).is_empty() }

pub fn causes_of(edit seen: Trace, stop: Stop) -> List<Cause> {
  claim if succeeds { seen.extends(old seen) }
  claim if succeeds {
    every run: Run {
      if seen.allows(run) and is_possible(run.outcomes) and run.world.has(stop.path) {
        is_explained(stop, result, run.world)
      }
    }
  }

  seen.logic.start_job()
  cubes = simplest_cover(
    edit seen,
    stop.path,
    seen.logic.either(stop.path, seen.logic.opposite(stop.base)),
  )
  cubes.map(cube => Cause {
    stop,
    cube,
    tested: Set.of(facts(seen, cube).map(fact => fact.test.name)).keys(),
    blamed: blamed(seen, stop, cube),
    is_certain: is_certain(seen, stop, cube),
  })
}

// Returns the settings under which a cause may occur.
fn reach(edit seen: Trace, cause: Cause) -> Condition {
  seen.logic.start_job()
  seen.logic.project(seen.logic.both(cause.stop.path, seen.logic.of_cube(cause.cube)))
}

// A default's being None is no later event, even if it's only tested later.
fn is_certain(seen: Trace, stop: Stop, cause: Cube) -> Bool {
  cause.all(((variable, holds)) => {
    seen.tests.has(variable)
      or (variable < stop.first_chance
        and (seen.kept.has(variable) or not seen.assumptions.has(variable)))
      or (holds and seen.lookups.any(lookup => lookup.doubt == variable))
  })
}

// A default that the script itself doubts only counts where the cause says that it's there.
fn lacks_default(lookup: Lookup, cause: Cube) -> Bool {
  not lookup.has_default or (lookup.doubt is some(is_none) and not cause.has((is_none, false)))
}

fn faults_of_stops(edit seen: Trace, causes: [Cause]) -> List<Fault> {
  claim if succeeds { seen.extends(old seen) }
  claim if succeeds {
    every run: Run {
      if seen.allows(run) {
        every name: Text {
          if is_blamed(causes, name, run.world) { goes_wrong(result, name, run.world) }
        }
      }
    }
  }

  var faults = List<Fault>()
  for cause in causes {
    when = reach(edit seen, cause)
    faults.append(cause.blamed.map(name => Fault {
      name,
      when,
      place: cause.stop.place,
      reason: :stops,
    }))
  }

  faults
}

// Returns the settings whose absence is to blame. Those that have a default or are only tested are
// blamed last, since `if not dry_run and not token: raise` asks for a token, and not for a dry run.
fn blamed(seen: Trace, stop: Stop, cause: Cube) -> List<Text> {
  // A default's being None only matters if its setting is absent, though the cause may not say so.
  doubted = seen.lookups.filter_map(lookup => {
    if not cause.has((try lookup.doubt, true)) { return none }
    Fact { test: Test { name: lookup.name, steps: [:exists] }, holds: false }
  })

  tested = facts(seen, cause) + doubted
  suspects = Set.of(tested.map(fact => fact.test.name))
    .filter(name => not tested.any(fact => fact.test.name == name and fact.holds))
    .keys()
  bare = suspects.filter(
    name => seen.lookups.any(lookup => lookup.name == name and lacks_default(lookup, cause))
  )
  used = bare.filter(name => {
    seen.lookups.any(lookup => lookup.name == name and (lookup.is_used or lookup.is_option))
      or cause.any(((variable, holds)) => holds and seen.kept.get(variable)?.has(name) == true)
  })

  if not is_certain(seen, stop, cause) { return used }

  // One setting only excuses the others if the cause is that it's absent, and not that it has some
  // other value.
  for group in [used, bare] {
    absent = group.filter(
      name => tested.any(fact => fact.test.name == name and is_about_presence(fact.test))
    )
    if not absent.is_empty() { return absent }
  }

  suspects
}

pub fn is_about_presence(test: Test) -> Bool {
  test.steps.all(step => step is :exists or step.is_tidying())
}

pub fn of_setting(edit seen: Trace, faults: Faults, name: Str) -> List<Need> {
  claim if succeeds { seen.extends(old seen) }
  claim if succeeds {
    every run: Run {
      if seen.allows(run) and is_possible(run.outcomes) and has_fault(faults, name, run.world) {
        run.outcomes.meet_any(result)
      }
    }
  }

  seen.logic.start_job()
  needed = when_needed(edit seen, faults, name)
  allowed = when_harmless(edit seen, faults, name, needed)
  cubes = simplest_cover(edit seen, needed, allowed)
  spec covered = seen
  var needs = List<Need>()
  for at, cube in cubes {
    invariant seen.extends(covered)
    invariant every run: Run {
      if seen.allows(run) and run.world.is_in_any(cubes[..at]) { run.outcomes.meet_any(needs) }
    }

    fault = first_fault_in(edit seen.logic, faults[name], cube)
    needs.push(Need { when: facts(seen, cube), place: fault.place, reason: fault.reason })
  }

  needs.sorted_by(need => need.place)
}

// Where the settings are wrong anyway, it does no harm to ask for this one too. That turns
// "when the required setting A is set" into "always".
fn when_harmless(edit seen: Trace, faults: Faults, name: Str, needed: Condition) -> Condition {
  claim if succeeds { seen.extends(old seen) }

  var allowed = needed
  others = seen.names_in(needed)
  for other in others {
    also_needed = seen.if_absent(when_needed(edit seen, faults, other), name)
    if others.has_all(seen.names_in(also_needed)) {
      is_missing = seen.logic.without(also_needed, seen.passes(other, []))
      allowed = seen.logic.either(allowed, is_missing)
    }
  }

  allowed
}

fn first_fault_in(edit logic: Logic, faults: [Fault], cube: Cube) -> Fault {
  claim if succeeds {
    every world: World {
      if logic.fits(world) { (old logic).fits(world) }
    }
  }

  situation = logic.of_cube(cube)
  for fault in faults {
    if logic.both(fault.when, situation) != no { return fault }
  }

  panic("a cover has no needless cube")
}

// Whether the settings alone are enough to stop a script, whichever of them is blamed.
pub spec fn is_refused(causes: [Cause], world: World) -> Bool {
  any cause in causes {
    cause.is_certain and not cause.tested.is_empty() and cause.occurs(world)
  }
}

pub fn rejections(edit seen: Trace, causes: [Cause]) -> List<Rejection> {
  claim if succeeds { seen.extends(old seen) }
  claim if succeeds {
    every run: Run {
      if seen.allows(run) and is_possible(run.outcomes) and is_refused(causes, run.world) {
        run.outcomes.are_rejected(result)
      }
    }
  }

  var found = List<Rejection>()
  for at, cause in causes {
    invariant every run: Run {
      if seen.allows(run) and is_possible(run.outcomes) and is_refused(causes[..at], run.world) {
        run.outcomes.are_rejected(found)
      }
    }

    if cause.is_certain and not cause.tested.is_empty() {
      found.append(rejections_for(edit seen, cause))
    }
  }

  Set.of(found).keys()
}

fn rejections_for(edit seen: Trace, cause: Cause) -> List<Rejection> {
  claim if succeeds { seen.extends(old seen) }
  claim if succeeds {
    every run: Run {
      if seen.allows(run) and is_possible(run.outcomes) and cause.occurs(run.world) {
        run.outcomes.are_rejected(result)
      }
    }
  }

  when = seen.without_assumptions(reach(edit seen, cause))
  cubes = simplest_cover(edit seen, when, when)
  cubes.map(cube => Rejection {
    names: cause.tested,
    when: facts(seen, cube),
    place: cause.stop.place,
  })
}

pub fn conversions(edit seen: Trace, uses: [Use]) -> List<Conversion> {
  claim if succeeds { seen.extends(old seen) }

  var found = List<Conversion>()
  for use in uses {
    if use.steps.last()?.is_conversion() != true { continue }
    when = seen.without_assumptions(use.when)
    for cube in simplest_cover(edit seen, when, when) {
      found.push_unique(Conversion {
        steps: copy use.steps,
        when: facts(seen, cube),
        place: use.place,
      })
    }
  }

  // What's wrong with a whole value, such as its number of parts, is what gets reported.
  found.sorted_by(conversion => steps.takes_apart(conversion.steps))
}

fn when_needed(edit seen: Trace, faults: Faults, name: Str) -> Condition {
  claim if succeeds { seen.extends(old seen) }
  claim if succeeds {
    every run: Run {
      if seen.allows(run) { run.world.has(result) == has_fault(faults, name, run.world) }
    }
  }

  var union = no
  if faults.get(name) is some(own) {
    for at, fault in own {
      invariant every run: Run {
        if seen.allows(run) {
          run.world.has(union) == any done in own[..at] { run.world.has(done.when) }
        }
      }

      union = seen.logic.either(union, fault.when)
    }
  }

  union
}

fn facts(seen: Trace, cube: Cube) -> List<Fact> {
  claim every run: Run {
    if seen.allows(run) and run.world.is_in(cube) { run.outcomes.bear_out(result) }
  }

  cube.filter_map(((variable, holds)) => Fact { test: try seen.tests.get(variable), holds })
}

// Covers `lower` within `upper`, ignoring what can't happen, such as a setting with two values.
fn simplest_cover(edit seen: Trace, lower: Condition, upper: Condition) -> List<Cube> {
  claim if succeeds { seen.extends(old seen) }
  claim if succeeds {
    every run: Run {
      if seen.allows(run) and is_possible(run.outcomes) and run.world.has(lower) {
        run.world.is_in_any(result)
      }
    }
  }

  impossible =
    contradictions(edit seen, Set.of(seen.tested_in(lower) + seen.tested_in(upper)).keys())
  seen.logic.cover(seen.logic.without(lower, impossible), seen.logic.either(upper, impossible))
}

// Returns where these tests contradict each other.
fn contradictions(edit seen: Trace, variables: [Variable]) -> Condition {
  claim if succeeds { seen.extends(old seen) }
  claim if succeeds {
    every run: Run {
      if seen.allows(run) and is_possible(run.outcomes) { not run.world.has(result) }
    }
  }

  var impossible = no
  for _, related in variables.group_by(variable => seen.tests[variable].name) {
    for a in related {
      for b in related {
        if a != b and implied(seen.tests[a], seen.tests[b]) is some(passes) {
          impossible =
            seen.logic.either(impossible, seen.logic.of_cube([(a, true), (b, not passes)]))
        }
      }
    }
  }

  impossible
}

// Returns whether a value that passes `a` passes `b`, if that's the same for all such values.
fn implied(a: Test, b: Test) -> Bool? {
  if b.steps == [:exists] { return true }
  if b.steps.is_empty() and a.passes("") == false { return true }

  [.., :one_of(ours)] = a.steps else return none
  [.., :one_of(theirs)] = b.steps else return none
  if a.steps[..a.steps.size - 1] != b.steps[..b.steps.size - 1] { return none }
  common = ours.count(choice => steps.is_among(choice, theirs))
  if common == ours.size { true } else if common == 0 { false } else { none }
}
