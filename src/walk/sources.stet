// Which settings a value is made from, where the walk can't follow how.
//
// An operation's whole result is made from each setting in its operands, even where that's absent.
// So what's worked out from a default is never taken for another one.
part of walk

type Source =
  | setting(LookupId)
  | words(LookupId)  // beside that, if nothing on the way could have done work with the text
  | earlier_turn     // what's made up for a variable that a loop may have changed, until it's read

// Unknown values share a case, so each source has the part of its case that came from it.
type Sources = Map<Source, Condition>

// Whether a node of this form makes a new value from its operands. A branch only picks one.
fn is_operation(form: Form) -> Bool {
  form is :attribute(_, _)
    | :subscript(_, _)
    | :call(_, _)
    | :comparison(_, _, _)
    | :negation(_)
    | :plus(_, _)
    | :divided(_, _)
    | :bitwise(_, _, _)
    | :formatted(_)
    | :yielded(_)
    | :other(_)
}

fn made_from(take value: Value, sources: Set<Source>) -> Value {
  for edit case in value {
    if case.shape is :reading(_, _) or case.origin is not none { continue }
    for source in sources { case.sources[source] = yes }
  }

  value
}

// An object's sources are left out, since one of its parts needn't be made from the others.
fn add_sources(edit sources: Set<Source>, case: Case) {
  if case.origin is some(lookup) and case.shape is not :constant(:null) {
    sources.add(:setting(lookup))
  }

  match case.shape {
    :reading(lookup, _) => sources.extend([:setting(lookup), :words(lookup)])
    :object(_) => {}
    else => for source, _ in case.sources { sources.add(source) }
  }
}

// Returns all that went into a value, including what an object holds.
fn Walker.sources_of(self, value: Value) -> Set<Source> {
  var sources = Set<Source>()
  for case in value {
    add_sources(edit sources, case)
    :object(id) = case.shape else continue
    sources.add_all(@objects[id].sources)
    sources.extend(case.sources.keys())
  }

  sources
}

// Returns the part of a case that came from a source.
fn Walker.part_from(edit self, source: Source, case: Case) -> Condition {
  if case.shape is :object(id) and @objects[id].sources.has(source) { return case.when }
  @both(case.when, case.sources.get(source) else no)
}

// Returns where a value is made from any lookup of a setting.
fn Walker.made_from_setting(edit self, value: Value, name: Str) -> Condition {
  var union = no
  for case in value {
    for source in @sources_of([case]) {
      if source is :setting(lookup) and @seen.lookups[lookup].name == name {
        part = if case.shape is :reading(_, _) { case.when } else { @part_from(source, case) }
        union = @either(union, part)
      }
    }
  }

  union
}

// The current operation uses the whole of this value.
fn Walker.take_in(edit self, value: Value) { @inputs.add_all(@sources_of(value)) }

fn Walker.note_held(edit self, id: ObjectId, value: Value) {
  if @objects[id].kind is not :list | :dictionary | :instance { return }
  sources = @sources_of(value)
  @objects[id].sources.add_all(sources)
}

// Returns the sources of one case that stands for both of these.
fn Walker.joined_sources(edit self, a: Case, b: Case) -> Sources {
  var joined = Sources()
  for source, in_a in a.sources {
    in_b = b.sources.get(source) else no
    joined[source] = if in_a == in_b {
      in_a
    } else {
      @either(@both(a.when, in_a), @both(b.when, in_b))
    }
  }

  for source, in_b in b.sources {
    if not joined.has(source) { joined[source] = @both(b.when, in_b) }
  }

  joined
}

// Whether `other` has a name, and takes the place of `case` where a setting that went into it is
// absent. It then has to keep that name, since it may turn out to be a marker.
fn Walker.is_named_stand_in(edit self, other: Case, case: Case) -> Bool {
  other.identity is not none and case.sources.any((source, _) => {
    :setting(lookup) = source else return false
    if other.sources.has(source) { return false }
    is_set = @seen.is_set(copy @seen.lookups[lookup].name)
    @without(other.when, is_set) != no
      and (@without(case.when, is_set) == no or not @rescues_in(other.when).is_empty())
  })
}
