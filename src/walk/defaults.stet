// Finding defaults. However a script spells one, the result is the same: a value that's made from
// a setting where that's set, and something else where it isn't.
part of walk

// The part of a value that's made from a setting. It has the steps from the setting's text, if the
// walk knows them all. It's `is_test` if it is, or has been, a Bool. It `may_be_work` if it could
// be the outcome of something that a library did with the setting.
type Portion {
  lookup: LookupId,
  when: Condition,
  steps: List<Step>? = none,
  is_test: Bool = false,
  may_be_work: Bool = false,
}

// Whether a value may be one thing in some places, and another elsewhere.
fn is_mixed(value: Value) -> Bool {
  value.size > 1 or value.any(case => case.sources.any((_, part) => part != yes))
}

// Records the defaults in a value whose cases have just been joined, and marks them with their
// origin, so that neither they nor what's worked out from them is recorded again.
fn Walker.note_defaults(edit self, take value: Value) -> Value {
  if not is_mixed(value) { return value }
  portions = @portions_of(value)
  var of_results = Set<DefaultId>()

  // Settings that went into a value together share its default. But in `A or B or "x"`, the "x" is
  // B's alone, so the portions that wait on more settings go first.
  groups = portions.group_by(portion => portion.when).values()
  for group in reverse groups.sorted_by(together => @seen.names_in(together[0].when).size) {
    unmarked = copy value
    for portion in group {
      first = @seen.defaults.size
      fresh = @find_defaults(portion, unmarked)
      if portion.steps is none {
        for id in first..@seen.defaults.size { of_results.add(id) }
      }

      if fresh.is_empty() { continue }
      value = @within(value, @without(yes, @coverage(fresh)))
      @merge(edit value, fresh)
    }
  }

  var blurred = @blur_sources(value)
  for edit case in blurred { case.defaults.add_all(of_results) }
  blurred
}

// Wherever a script hasn't set a variable of its environment, that still has the setting's value.
// So `if "A" not in os.environ: os.environ["A"] = "x"` gives a default as any other `if` would.
fn Walker.note_own_default(edit self, entries: ObjectId, name: Str) {
  var value = @within(@slot(entries, name), @path)
  is_own = @coverage(value)
  if is_own == @path or value.all(case => case.origin is not none) { return }
  lookup = @seen.lookups.find_last_where(known => {
    known.name == name and known.program == @process.program and not known.has_default
  }) else return

  is_kept = @without(@both(@path, @seen.is_set(name)), is_own)
  @merge(edit value, [Case { when: is_kept, shape: :reading(lookup, []) }])
  noted = @within(@note_defaults(value), is_own)
  stored = @overwrite(@slot(entries, name), noted)
  @objects[entries].slots[name] = stored
}

fn Walker.portions_of(edit self, value: Value) -> List<Portion> {
  var portions = List<Portion>()
  for case in value {
    if case.shape is :reading(lookup, taken) {
      is_test = taken.any(step => step.is_test())

      // A default's own parts aren't further defaults, so a part counts as any other result does.
      known = if steps.takes_apart(taken) { none } else { some(copy taken) }
      portions.push(Portion { lookup, when: case.when, steps: known, is_test })
      continue
    }

    // Nothing can stand in for a part that's there whether or not its setting is.
    is_test = case.shape is :constant(:boolean(_))
    var involved = Map<Condition, Set<Text>>()
    for source in @sources_of([case]) {
      :setting(lookup) = source else continue
      when = @part_from(source, case)
      if not involved.has(when) { involved[when] = @names_behind(when) }
      if involved[when].has(@seen.lookups[lookup].name)
          and (not is_test or has_both_answers(value, source)) {
        may_be_work =
          @worked_with.has(lookup) and @without(when, @part_from(:words(lookup), case)) != no
        portions.push(Portion { lookup, when, is_test, may_be_work })
      }
    }
  }

  portions
}

// A Bool that's the same whatever the setting says, as in `a is not None or …`, only tests it.
fn has_both_answers(value: Value, source: Source) -> Bool {
  [true, false].all(answer => {
    value.any(case => case.shape == :constant(:boolean(answer)) and case.sources.has(source))
  })
}

// Records a portion's defaults, and returns all the cases that stand in for it.
fn Walker.find_defaults(edit self, portion: Portion, value: Value) -> Value {
  lookup = portion.lookup
  Lookup { name, has_default, doubt, .. } = copy @seen.lookups[lookup]
  if has_default and doubt is none { return [] }

  among = if portion.steps is none { @without(yes, @made_from_setting(value, name)) } else { yes }
  if value.all(other => other.origin is not none or @both(other.when, among) == no) { return [] }

  // Nothing stands in for what a handler was left with, when the body failed to replace it.
  rescues = @rescues_in(portion.when).filter(chance => {
    @rescues[chance].has(name) and @seen.logic.assume_false(portion.when, [chance]) != no
  })

  whatever_its_value = @seen.logic.forget(portion.when, @seen.variables_of(name) + rescues)
  is_absent = @both(among, @without(whatever_its_value, @seen.is_set(name)))
  chosen = value.filter(
    other => @is_fresh(other, portion)
      and (not has_default or is_backup(other, portion))
      and @both(other.when, is_absent) != no
      and not @is_rival(other, portion, rescues)
  )
  if chosen.is_empty() { return [] }

  // A default usually stands in for a blank setting too.
  fresh = @stand_in(lookup, @within(chosen, @both(among, whatever_its_value)))
  @add_defaults(lookup, fresh.filter(other => not @is_made_up(other, portion)))

  // What stands in for the outcome of work doesn't replace the setting's own empty default.
  if portion.may_be_work { @seen.lookups[lookup].keeps_empty = true }

  // In `auth = Login(user) if user else None`, the None isn't a lookup's. A library may want it.
  fresh.map(other => {
    if portion.steps is not none {
      return Case { ..other, origin: lookup, is_no_number: @is_no_number(other, portion) }
    }

    if @is_nothing(other) { other } else { Case { ..other, origin: lookup, is_split_off: true } }
  })
}

// Whether `other` is the None of `int(t) if t else None`. A helper that's given the setting's name
// does that for any setting, so its None doesn't show that this one may be left out.
fn Walker.is_no_number(self, other: Case, portion: Portion) -> Bool {
  lookup = @seen.lookups[portion.lookup]
  portion.steps?.last() is some(:to_integer | :to_number)
    and other.shape is :constant(:null)
    and not @is_marker(other)
    and not @job.frames.any(
      frame => frame.is_given(lookup.name) and @place(frame.site) == lookup.place
    )
}

// Whether `other` could be the default for a portion.
fn Walker.is_fresh(edit self, other: Case, portion: Portion) -> Bool {
  if other.origin is not none { return false }
  if other.shape is :reading(id, _) and id == portion.lookup { return false }

  taken = portion.steps else return @is_marker(other) or not @is_nothing(other)
  if not portion.is_test { return true }
  if other.shape is :constant(:boolean(_)) and @switches_in(other).is_empty() { return true }

  // In `a == "1" or ready()`, the other side also answers where the test fails.
  name = copy @seen.lookups[portion.lookup].name
  is_tested = if steps.reads_words(taken) { @seen.is_filled(name) } else { @seen.is_set(name) }
  not @is_nothing(other) and @both(other.when, is_tested) == no
}

// Whether this is None, a marker, or several results that are all None.
fn Walker.is_nothing(self, case: Case) -> Bool {
  @is_marker(case) or match case.shape {
    :constant(literal) => literal is :null
    :object(id) if @objects[id].items.size > 1 =>
      @objects[id].items.all(item => only_literal(item) == :null)
    else => false
  }
}

// Whether `other` is written out, and so can't have been worked out from an unknown default.
fn is_backup(other: Case, portion: Portion) -> Bool {
  other.shape is :constant(_) | :reading(_, _) and not portion.is_test
}

// Another setting that may be chosen even when this one could be isn't its default.
fn Walker.is_rival(edit self, other: Case, portion: Portion, rescues: [Variable]) -> Bool {
  if other.shape is not :reading(_, _) { return false }
  is_set = @seen.is_set(copy @seen.lookups[portion.lookup].name)
  when = @seen.logic.assume_false(other.when, rescues)
  @both(when, @both(is_set, @project(portion.when))) != no
}

// The walk makes up what a loop's earlier turns left, and carries on past the point where the
// script ends. A real default is also there when the script goes on, with the setting absent or
// blank.
fn Walker.is_made_up(edit self, other: Case, portion: Portion) -> Bool {
  name = copy @seen.lookups[portion.lookup].name
  unreal = @either(@job.halted.get(name) else no, other.sources.get(:earlier_turn) else no)
  real = @without(other.when, unreal)
  if @both(real, @seen.has_value(name, none)) != no { return false }

  // In `run(mode) if mode == "live" else "skipped"`, a blank is just one more word.
  @both(real, @seen.has_value(name, "")) == no
    or (portion.steps is none and @both(real, @seen.is_filled(name)) != no)
}

fn Walker.add_defaults(edit self, lookup: LookupId, cases: [Case]) {
  name = copy @seen.lookups[lookup].name
  if cases.any(case => case.origin is none and may_be_none(case)) {
    @seen.lookups[lookup].has_unknown_default = true
  }

  others = cases.flat_map(case => @settings_in(case)).map(other => copy @seen.lookups[other].name)
  own = if others.is_empty() {
    copy cases
  } else {
    @within(copy cases, @without(yes, @seen.is_set(name)))
      .filter(case => not @belongs_to(others, case))
  }

  fallbacks =
    others.map(other => Fallback.setting(other)) + own.filter_map(case => @fallback_of(case))
  for fallback in fallbacks {
    if fallback == :setting(name) { continue }
    @seen.defaults.push((lookup, Default { fallback, place: @place_naming(name) }))
  }
}

// Returns the settings whose value a case is.
fn Walker.settings_in(edit self, case: Case) -> List<LookupId> {
  if whole_reading(case) is some(lookup) { [lookup] } else { @switches_in(case) }
}

// Whether a case is the value of one of these settings, its default, or made up past its stop. In
// `os.getenv("A", os.getenv("B", "x"))`, the "x" is B's alone.
fn Walker.belongs_to(edit self, others: [Text], case: Case) -> Bool {
  case.origin is not none
    or not @settings_in(case).is_empty()
    or others.any(other => @without(case.when, @job.halted.get(other) else no) == no)
}

fn Walker.fallback_of(edit self, case: Case) -> Fallback? {
  match case.shape {
    :constant(:null) | :argument => none
    :constant(literal) => :literal(literal)
    :object(id) if @objects[id].kind is :list and @items_of(id).is_empty() => :literal(:text(""))
    else => :computed
  }
}

// The script puts this case to use.
fn Walker.keep_if_empty(edit self, case: Case) {
  lookup = case.origin else return
  if @fallback_of(case) == :literal(:text("")) { @seen.lookups[lookup].keeps_empty = true }
}

fn may_be_none(case: Case) -> Bool { case.shape is :unknown | :external(_) | :argument }

fn Walker.is_unknown_default(self, case: Case) -> Bool {
  case.origin is some(lookup) and @seen.lookups[lookup].has_unknown_default and may_be_none(case)
}

// Notes that the script tests this case. If it's an unknown default, returns where that's None.
fn Walker.doubt(edit self, case: Case) -> Condition {
  if not @is_unknown_default(case) { return no }
  lookup = case.origin else panic("a default has an origin")
  variable = @seen.lookups[lookup].doubt else @seen.logic.add_variable(is_opaque: true)
  @seen.lookups[lookup].doubt = variable
  @both(@path, @seen.logic.holds(variable))
}
