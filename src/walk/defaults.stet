// Finding defaults. However a script spells one, the result is the same: a value that's a setting's
// text where it's set, and something else where it isn't.
part of walk

// Records the defaults in a value whose cases have just been joined, and marks them with their
// origin, so that neither they nor what's worked out from them is recorded again.
fn Walker.note_defaults(edit self, take value: Value) -> Value {
  // In `A or B or "x"`, the "x" is B's default, so the later readings go first.
  for case in reverse copy value {
    :reading(lookup, taken) = case.shape else continue
    Lookup { has_default, doubt, .. } = copy @seen.lookups[lookup]
    if value.size == 1 or (has_default and doubt is none) { continue }

    name = copy @seen.lookups[lookup].name
    rescues = @rescues_in(case.when).filter(chance => @rescues[chance].has(name))
    whatever_its_value = @seen.logic.forget(case.when, @seen.variables_of(name) + rescues)
    is_absent = @without(whatever_its_value, @seen.is_set(name))
    chosen = value.filter(
      other => is_fresh(other, lookup, taken)
        and (not has_default or is_backup(other, taken))
        and @both(other.when, is_absent) != no
        and not @is_rival(other, name, rescues)
    )
    if chosen.is_empty() { continue }

    // A default usually stands in for a blank setting too.
    fresh = @stand_in(lookup, @within(chosen, whatever_its_value))
    @add_defaults(lookup, fresh.filter(other => not @is_past_stop(other, name)))
    value = @within(value, @without(yes, @coverage(fresh)))
    @merge(edit value, fresh.map(other => Case { ..other, origin: lookup }))
  }

  value
}

// Whether `other` could be the default for a reading. One that's a test can only default to a Bool.
fn is_fresh(other: Case, lookup: LookupId, taken: [Step]) -> Bool {
  is_test = taken.any(step => step.is_test())
  other.origin is none and match other.shape {
    :constant(:boolean(_)) => true
    :reading(id, _) => id != lookup and not is_test
    else => not is_test
  }
}

// Whether `other` is written out, and so can't have been worked out from an unknown default.
fn is_backup(other: Case, taken: [Step]) -> Bool {
  other.shape is :constant(_) | :reading(_, _) and not taken.any(step => step.is_test())
}

// Another setting that may be chosen even when this one is filled in isn't its default.
fn Walker.is_rival(edit self, other: Case, name: Str, rescues: [Variable]) -> Bool {
  if other.shape is not :reading(_, _) { return false }
  when = @seen.logic.assume_false(other.when, rescues)
  @both(when, @both(@seen.is_set(name), @seen.passes(name, []))) != no
}

// The walk carries on past the point where the script ends. A real default is also there when the
// script goes on, with the setting absent or blank.
fn Walker.is_past_stop(edit self, other: Case, name: Str) -> Bool {
  going_on = @without(other.when, @halted.get(name) else return false)
  @both(going_on, @either(@seen.has_value(name, none), @seen.has_value(name, ""))) == no
}

fn Walker.add_defaults(edit self, lookup: LookupId, cases: [Case]) {
  name = copy @seen.lookups[lookup].name
  if cases.any(case => case.origin is none and may_be_none(case)) {
    @seen.lookups[lookup].has_unknown_default = true
  }

  others = cases.filter_map(case => {
    :reading(other, _) = case.shape else return none
    Fallback.setting(@seen.lookups[other].name)
  })

  fallbacks = if others.is_empty() { cases.filter_map(case => @fallback_of(case)) } else { others }
  for fallback in fallbacks {
    if fallback == :setting(name) { continue }
    @seen.defaults.push((lookup, Default { fallback, place: @place_naming(name) }))
  }
}

fn Walker.fallback_of(edit self, case: Case) -> Fallback? {
  match case.shape {
    :constant(:null) | :argument => none
    :constant(literal) => :literal(literal)
    :object(id) if @objects[id].kind is :list and @items_of(id).is_empty() => :literal(:text(""))
    else => :computed
  }
}

fn may_be_none(case: Case) -> Bool { case.shape is :unknown | :external(_) | :argument }

fn Walker.is_unknown_default(self, case: Case) -> Bool {
  case.origin is some(lookup) and @seen.lookups[lookup].has_unknown_default and may_be_none(case)
}

// Notes that the script tests this case. If it's an unknown default, returns where that's None.
fn Walker.doubt(edit self, case: Case) -> Condition {
  if not @is_unknown_default(case) { return no }
  lookup = case.origin else panic("a default has an origin")
  variable = @seen.lookups[lookup].doubt else @seen.logic.add_variable(is_opaque: true)
  @seen.lookups[lookup].doubt = variable
  @both(@path, @seen.logic.holds(variable))
}
