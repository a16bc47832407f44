// Works out when each setting is required, in as few words as will do.
import ./logic { Condition, Cube, Variable, no, yes }
import ./sheet { Conversion, Fact, Need, Rejection }
import ./steps { Test }
import ./trace { Fault, Lookup, Stop, Trace, Use }

// Each setting's faults, with conditions that are only about other settings.
type Faults = Map<Text, List<Fault>>

pub fn faults_by_name(edit seen: Trace) -> Faults {
  var by_name = Faults()
  for fault in faults_of_stops(edit seen) + seen.faults {
    when = seen.if_absent(fault.when, fault.name)
    if when != no {
      by_name.get_or_insert(fault.name, []).push(Fault { ..fault, when })
    }
  }

  by_name
}

// Returns each combination of tests that's enough to cause a stop.
fn causes(edit seen: Trace, stop: Stop) -> List<Cube> {
  if seen.tested_in(stop.path).is_empty() { return [] }
  seen.logic.start_job()
  simplest_cover(edit seen, stop.path, seen.logic.either(stop.path, seen.logic.opposite(stop.base)))
}

// A default's being None is no later event, even if it's only tested later.
fn is_certain(seen: Trace, stop: Stop, cause: Cube) -> Bool {
  cause.all(((variable, holds)) => {
    seen.tests.has(variable)
      or variable < stop.first_chance
      or (holds and seen.lookups.any(lookup => lookup.doubt == variable))
  })
}

// A default that the script itself doubts only counts where the cause says that it's there.
fn lacks_default(lookup: Lookup, cause: Cube) -> Bool {
  not lookup.has_default or (lookup.doubt is some(is_none) and not cause.has((is_none, false)))
}

fn faults_of_stops(edit seen: Trace) -> List<Fault> {
  var faults = List<Fault>()
  for stop in seen.stops.keys() {
    for cause in causes(edit seen, stop) {
      when = seen.logic.project(seen.logic.both(stop.path, seen.logic.of_cube(cause)))
      for name in blamed(seen, stop, cause) {
        faults.push(Fault { name, when, place: stop.place, reason: :stops })
      }
    }
  }

  faults
}

// Returns the settings whose absence is to blame. Those that have a default or are only tested are
// blamed last, since `if not dry_run and not token: raise` asks for a token, and not for a dry run.
fn blamed(seen: Trace, stop: Stop, cause: Cube) -> List<Text> {
  // A default's being None only matters if its setting is absent, though the cause may not say so.
  doubted = seen.lookups.filter_map(lookup => {
    if not cause.has((try lookup.doubt, true)) { return none }
    Fact { test: Test { name: lookup.name, steps: [:exists] }, holds: false }
  })

  tested = facts(seen, cause) + doubted
  suspects = Set.of(tested.map(fact => fact.test.name))
    .filter(name => not tested.any(fact => fact.test.name == name and fact.holds))
    .keys()
  bare = suspects.filter(
    name => seen.lookups.any(lookup => lookup.name == name and lacks_default(lookup, cause))
  )
  used = bare.filter(name => seen.lookups.any(lookup => lookup.name == name and lookup.is_used))
  if not is_certain(seen, stop, cause) { return used }

  // One setting only excuses the others if the cause is that it's absent, and not that it has some
  // other value.
  for group in [used, bare] {
    absent = group.filter(
      name => tested.any(fact => fact.test.name == name and is_about_presence(fact.test))
    )
    if not absent.is_empty() { return absent }
  }

  suspects
}

fn is_about_presence(test: Test) -> Bool {
  test.steps.all(step => step is :exists or step.is_tidying())
}

pub fn of_setting(edit seen: Trace, faults: Faults, name: Str) -> List<Need> {
  seen.logic.start_job()
  needed = when_needed(edit seen, faults, name)

  // Where the settings are wrong anyway, it does no harm to ask for this one too. That turns
  // "when the required setting A is set" into "always".
  var allowed = needed
  others = seen.names_in(needed)
  for other in others {
    also_needed = seen.if_absent(when_needed(edit seen, faults, other), name)
    if others.has_all(seen.names_in(also_needed)) {
      is_missing = seen.logic.without(also_needed, seen.passes(other, []))
      allowed = seen.logic.either(allowed, is_missing)
    }
  }

  var needs = List<Need>()
  for cube in simplest_cover(edit seen, needed, allowed) {
    situation = seen.logic.of_cube(cube)
    fault = faults[name].first_where(fault => seen.logic.both(fault.when, situation) != no)
      else panic("a cover has no needless cube")
    needs.push(Need { when: facts(seen, cube), place: fault.place, reason: fault.reason })
  }

  needs.sorted_by(need => need.place)
}

pub fn rejections(edit seen: Trace) -> List<Rejection> {
  var found = Set<Rejection>()
  for stop in seen.stops.keys() {
    for cause in causes(edit seen, stop) {
      names = Set.of(facts(seen, cause).map(fact => fact.test.name)).keys()
      if names.is_empty() or not is_certain(seen, stop, cause) { continue }
      when = seen.logic.project(seen.logic.both(stop.path, seen.logic.of_cube(cause)))
      for cube in simplest_cover(edit seen, when, when) {
        found.add(Rejection { names: copy names, when: facts(seen, cube), place: stop.place })
      }
    }
  }

  found.keys()
}

pub fn conversions(edit seen: Trace, uses: [Use]) -> List<Conversion> {
  var found = List<Conversion>()
  for use in uses {
    if use.steps.last()?.is_conversion() != true { continue }
    for cube in simplest_cover(edit seen, use.when, use.when) {
      found.push_unique(Conversion {
        steps: copy use.steps,
        when: facts(seen, cube),
        place: use.place,
      })
    }
  }

  found
}

fn when_needed(edit seen: Trace, faults: Faults, name: Str) -> Condition {
  var union = no
  if faults.get(name) is some(own) {
    for fault in own { union = seen.logic.either(union, fault.when) }
  }

  union
}

fn facts(seen: Trace, cube: Cube) -> List<Fact> {
  cube.filter_map(((variable, holds)) => Fact { test: try seen.tests.get(variable), holds })
}

// Covers `lower` within `upper`, ignoring what can't happen, such as a setting with two values.
fn simplest_cover(edit seen: Trace, lower: Condition, upper: Condition) -> List<Cube> {
  var impossible = no
  variables = Set.of(seen.tested_in(lower) + seen.tested_in(upper)).keys()
  for _, related in variables.group_by(variable => seen.tests[variable].name) {
    for a in related {
      for b in related {
        if a != b and implied(seen.tests[a], seen.tests[b]) is some(passes) {
          impossible =
            seen.logic.either(impossible, seen.logic.of_cube([(a, true), (b, not passes)]))
        }
      }
    }
  }

  seen.logic.cover(seen.logic.without(lower, impossible), seen.logic.either(upper, impossible))
}

// Returns whether a value that passes `a` passes `b`, if that's the same for all such values.
fn implied(a: Test, b: Test) -> Bool? {
  if b.steps == [:exists] { return true }
  if b.steps.is_empty() and a.passes("") == false { return true }

  [.., :one_of(ours)] = a.steps else return none
  [.., :one_of(theirs)] = b.steps else return none
  if a.steps[..a.steps.size - 1] != b.steps[..b.steps.size - 1] { return none }
  common = ours.count(choice => theirs.any(other => steps.is_equal(choice, other)))
  if common == ours.size { true } else if common == 0 { false } else { none }
}
