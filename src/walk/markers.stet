// Markers for "no default", as in `def env(name, default=MISSING)`. Where one stands in for an
// absent setting, it becomes a None that keeps its identity. So it's no default, and using it
// doesn't cope.
//
// `object()` and `...` are always markers. A class or an imported name may as well be a real
// default, and only what the scripts go on to do with it can tell. So a first walk gathers that
// evidence, and if it shows any markers, the scripts are walked again.
part of walk

// What a script can recognize a value by. One that's `named` has the assignment that first held it.
type Identity = new_object(visit: Int) | named(NodeId) | external(Text)

// How much a test for a value says. Real defaults are often compared with `==`, and seldom with
// `is`. A class that holds nothing is good for nothing else.
type Hint = weak | strong | conclusive

// A test for a value. `function` is the one that made it, if the value is a default there.
type Probe { identity: Identity, hint: Hint, function: NodeId? }

// Where something happened to each value, for the sake of each setting.
type Occasions = Map<Identity, Map<Text, Set<Condition>>>

type Evidence {
  probes: Set<Probe> = Set(),
  offered: Occasions = Map(),    // it stood in for the setting
  used: Occasions = Map(),       // and was then put to use
  refused: Occasions = Map(),    // the script stopped, after it was found
  readers: Set<NodeId> = Set(),  // the functions that have been given a setting's name to read
}

fn note(edit occasions: Occasions, identity: Identity, name: Str, when: Condition) {
  occasions.get_or_insert(identity, Map()).get_or_insert(name, Set()).add(when)
}

fn identity_of(case: Case) -> Identity? {
  if case.identity is none and case.shape is :external(name) { return :external(name) }
  case.identity
}

fn Walker.is_marker(self, case: Case) -> Bool {
  identity = identity_of(case) else return false
  identity is :new_object(_) | :external("Ellipsis" | "NotImplemented") or @markers.has(identity)
}

// Gives an identity to a value that's being assigned at the top of a script or a class.
fn Walker.name_value(edit self, take value: Value) -> Value {
  is_at_top = @objects[@body.scope].kind is :module | :class and @job.turns.is_empty()
  [case] = value else return value
  if not is_at_top or case.origin is not none or case.identity is not none { return value }
  match case.shape {
    :constant(:null) | :reading(_, _) | :built(_) | :external(_) | :argument => return value
    :object(id) if @objects[id].kind is :instance => {
      class = @objects[id].bases[0]
      @objects[class].named_instances.push(:named(@at))
    }
    :constant(_) | :object(_) | :function(_) | :unknown => {}
  }

  [Case { ..case, identity: :named(@at) }]
}

// These cases take the place of the setting where it's absent.
fn Walker.stand_in(edit self, lookup: LookupId, cases: Value) -> Value {
  name = copy @seen.lookups[lookup].name
  cases.map(case => {
    identity = identity_of(case) else return case
    if @is_marker(case) { return Case { ..case, shape: :constant(:null), identity } }
    when = @without(case.when, @seen.is_set(name))
    if when != no { note(edit @evidence.offered, identity, name, when) }
    case
  })
}

// A library's lookup, such as `saved.get(name, MISSING)`, may hand back the marker that it's given.
fn Walker.or_marker(edit self, take value: Value, fallback: Value?) -> Value {
  for case in fallback else [] {
    if @is_marker(case) { value = @or_else(@within([case], @maybe()), value) }
  }

  value
}

// A marker may be true or false. Once the script has stopped for it, it's as false as None.
fn Walker.truth_of_marker(edit self, case: Case) -> Condition {
  (some(identity), some(lookup)) = (case.identity, case.origin) else return @maybe()
  @both(@maybe(), @unrefused(identity, copy @seen.lookups[lookup].name, case.when))
}

// Returns what's left of `condition` where the script doesn't stop for this value and setting.
fn Walker.unrefused(edit self, identity: Identity, name: Str, condition: Condition) -> Condition {
  var left = condition
  for refusal in @evidence.refused.get(identity)?.get(name)?.keys() else [] {
    if left == no { break }
    left = @without(left, refusal)
  }

  left
}

// Answers `a is b` or `a == b`, if their identities decide it.
fn Walker.compare_identities(edit self, a: Case, relation: Relation, b: Case) -> Value? {
  is_same = identity_of(a) is not none and identity_of(a) == identity_of(b)
  @note_probe(b, relation, is_found: is_same)

  // In `a is None`, it isn't `a` that's being looked for.
  if relation is :same and b.shape is not :constant(:null) { @note_probe(a, relation, is_same) }

  has_marker = @is_marker(a) or @is_marker(b)
  if has_marker and not @may_be(a, marker: b) and not @may_be(b, marker: a) {
    return @constant(:boolean(is_same))
  }

  // A default that came from a library may be a marker, whether or not that's been found out.
  if has_marker or (relation is :same and not is_same) { _ = @doubt(a) }
  if has_marker { return @unknown() }
  if a.shape is :constant(_) or b.shape is :constant(_) { return none }
  if is_same {
    // What a library's name holds may change, so `==` could be comparing its old and new values.
    is_default =
      a.origin is not none or b.origin is not none or @defaulted_in(identity_of(b)) is not none
    return if relation is :same or is_default { @answer_about(a, yes) } else { none }
  }

  // A setting's text may equal something that's named or imported, but is never that very thing.
  has_text = a.shape is :reading(_, []) or b.shape is :reading(_, [])
  has_thing = identity_of(a) is not none or identity_of(b) is not none
  if relation is :same and has_text and has_thing { @constant(:boolean(false)) } else { none }
}

// A library may return a marker of its own, but not to a helper that borrows it for a default.
fn Walker.may_be(self, other: Case, marker: Case) -> Bool {
  if @is_marker(other) { return false }
  identity = identity_of(marker)
  is_a_librarys = identity is some(:external(name)) and name != "Ellipsis"
  other.shape is :argument
    or (other.shape is :unknown and is_a_librarys and @defaulted_in(identity) is none)
}

// Stands for `isinstance(value, class)`, which is another way to test for a marker of that class.
fn Walker.is_instance(edit self, value: Value, class: Value) -> Value {
  named: List<Identity> = match class {
    [Case { shape: :object(id), .. }] => copy @objects[id].named_instances
    else => []
  }

  var is_named = no
  for identity in named {
    is_found = @coverage(@within(value.filter(case => case.identity == identity), @path))
    @note_probe(Case { when: @path, shape: :unknown, identity }, :equal, is_found != no)
    is_named = @either(is_named, is_found)
  }

  if named.any(identity => @markers.has(identity)) { return @boolean(is_named) }
  is_true = @either(is_named, @maybe())
  sought = @builtins_in(class)
  @each_case(value, (walker, case) => {
    if walker.is_any_of(case, sought) is some(is_so) {
      return walker.answer_about(case, if is_so { yes } else { no })
    }

    if walker.is_unknown_default(case) {
      return walker.answer_about(case, walker.without(is_true, walker.doubt(case)))
    }

    walker.boolean(if case.shape is :constant(:null) { no } else { is_true })
  })
}

// Returns the running function, if one of its parameters has this default.
fn Walker.defaulted_in(self, identity: Identity?) -> NodeId? {
  function = try @job.frames.last()?.function
  defaults = @objects[function.closure].slots
  has_it = defaults.any((_, value) => value.any(case => identity_of(case) == identity))
  if has_it { function.node } else { none }
}

// Notes a test for `sought`, if that's found, or if it's a default in the running function.
fn Walker.note_probe(edit self, sought: Case, relation: Relation, is_found: Bool) {
  identity = identity_of(sought) else return
  function = @defaulted_in(identity)
  if not is_found and (function is none or sought.origin is not none or @seeks_parameter()) {
    return
  }

  if is_found { @job.identities_found.add(identity) }
  if @is_marker(sought) { return }
  hint: Hint = match (sought.shape, relation) {
    (:constant(_), :same) => :weak
    (:constant(_), _) => return
    (:object(id), _) if @holds_nothing(id) => :conclusive
    (_, :same) => :strong
    else => :weak
  }

  @evidence.probes.add(Probe { identity, hint, function })
}

// In `text == word`, it's the caller who says what's sought, whatever the default of `word` is.
fn Walker.seeks_parameter(self) -> Bool {
  :comparison(_, :equal, right) = @forest.nodes[@at].form else return false
  @forest.nodes[right].form is :variable(name) and @objects[@body.scope].slots.has(name)
}

fn Walker.holds_nothing(self, id: ObjectId) -> Bool {
  @objects[id].kind is :class | :instance
    and @objects[id].slots.all((name, _) => name.starts_with("__"))
    and @objects[id].bases.all(base => @holds_nothing(base))
}

// Whether a node of this form only tests, stores or returns its operands.
fn leaves_unused(form: Form) -> Bool {
  form is :comparison(_, _, _)
    | :both(_, _)
    | :either(_, _)
    | :negation(_)
    | :branch(_, _, _)
    | :assignment(_, _)
    | :sequence(_)
    | :dictionary(_)
    | :leave_function(_)
    | :block(_)
}

// A `try` that's there to get a value may yet drop this one, so what's done in it doesn't count.
fn Walker.note_used(edit self, case: Case) {
  lookup = case.origin else return
  identity = identity_of(case) else return
  if @around.catchers.any(catcher => attempt_at(@forest, catcher.attempt).only_assigns) { return }
  when = @both(case.when, @path)
  note(edit @evidence.used, identity, @seen.lookups[lookup].name, when)
}

// Says for each of a value's occasions whether the script stops for it there.
fn Walker.refusals(
  edit self,
  identity: Identity,
  occasions: Map<Text, Set<Condition>>?,
) -> List<Bool> {
  var are_refused = List<Bool>()
  for name, conditions in occasions else Map() {
    for when in conditions { are_refused.push(@unrefused(identity, name, when) == no) }
  }

  are_refused
}

// Whether the scripts stop for this value or drop it, where they'd use a real default.
fn Walker.shows_marker(edit self, probe: Probe) -> Bool {
  identity = probe.identity
  offered = @refusals(identity, copy @evidence.offered.get(identity))

  // Every call may have given a real default, so that the helper's own never stood in.
  if offered.is_empty() {
    return probe.function is some(node) and @evidence.readers.has(node)
  }

  is_used = @refusals(identity, copy @evidence.used.get(identity)).has(false)
  is_refused = offered.has(true)
  match probe.hint {
    :weak => is_refused and not is_used
    :strong => is_refused or not is_used
    :conclusive => true
  }
}

fn Walker.find_markers(edit self) -> Set<Identity> {
  Set.of(@evidence.probes.keys().filter(probe => @shows_marker(probe)).map(probe => probe.identity))
}
