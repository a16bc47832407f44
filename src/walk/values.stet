// Values that depend on conditions, and the objects that hold them.
part of walk

type Shape =
  | constant(Literal)
  | reading(LookupId, List<Step>)  // a setting's text, after these steps
  | built(List<Ingredient>)        // text that was put together from parts
  | external(Text)                 // something from outside the scripts, such as os.environ or int
  | object(ObjectId)
  | function(Callable)
  | argument  // an unknown that came from a caller who can't be seen
  | unknown

// `origin` is the lookup for whose absent setting this value stands in.
// A None that has an `identity` is really a marker.
// It has a `class` if its shape would mislead, as bytes are followed as text, and `float(3)` as 3.
type Case {
  when: Condition,
  shape: Shape,
  origin: LookupId? = none,
  identity: Identity? = none,
  class: Builtin? = none,
  sources: Sources = Map(),
  is_split_off: Bool = false,  // it's the default of a value whose steps the walk doesn't know
  is_no_number: Bool = false,  // it's the script's own None, in place of a setting's number
  is_true: Bool = false,       // it's known to be true, though its shape doesn't say
  spelling: Spelling? = none,  // how it was made as a path, if its shape doesn't say
  lineage: Lineage = :work,    // how it came about, if it's unknown
  // those that stand in for a result, in the value that it's from
  defaults: Set<DefaultId> = Set(),
}

// No two cases hold at once. An expression's cases cover the whole path, but a variable's leave out
// where it wasn't assigned.
type Value = List<Case>

type ObjectId = Int
type ObjectKind = module | scope | list | dictionary | class | instance

type Object {
  kind: ObjectKind,
  slots: Map<Text, Value> = Map(),
  items: List<Value> = [],
  sources: Set<Source> = Set(),  // of all that has been put in it
  depth: Int = 0,  // the opaque depth of the path that made a list
  is_shuffled: Bool = false,  // a list's items may be in another order
  open: Condition = no,  // where it may hold more than is known
  intact: Condition = no,  // where that has left a dictionary's known entries as they were
  lineage: Lineage = :work,  // that of what it holds that isn't known
  escaped: Condition = no,  // where all that it now holds has escaped
  bases: List<ObjectId> = [],  // an instance's class, or a class's bases
  fields: List<Text> = [],  // a class's annotated attributes
  instances: Map<(NodeId, Condition), ObjectId> = Map(),  // a class's, by where they were made
  named_instances: List<Identity> = [],
  module_path: Text? = none,
  parent: ObjectId? = none,                  // the surrounding scope
  outer_names: Map<Text, ObjectId> = Map(),  // where its global and nonlocal variables are
}

fn Walker.add_object(edit self, take object: Object) -> ObjectId {
  @objects.push(object)
  @objects.size - 1
}

fn Walker.both(edit self, a: Condition, b: Condition) -> Condition { @seen.logic.both(a, b) }
fn Walker.either(edit self, a: Condition, b: Condition) -> Condition { @seen.logic.either(a, b) }
fn Walker.without(edit self, a: Condition, b: Condition) -> Condition { @seen.logic.without(a, b) }
fn Walker.project(edit self, a: Condition) -> Condition { @seen.logic.project(a) }

fn Walker.certain(self, take shape: Shape, origin: LookupId? = none) -> Value {
  [Case { when: @path, shape, origin }]
}

fn Walker.constant(self, literal: Literal) -> Value { @certain(:constant(literal)) }
fn Walker.unknown(self) -> Value { @certain(:unknown) }

fn Walker.merge(edit self, edit value: Value, take more: Value) {
  for case in take more {
    if case.when == no { continue }
    match value.find_where(known => @is_alike(known, case)) {
      some(at) => {
        value[at].sources = @joined_sources(value[at], case)
        value[at].defaults.add_all(case.defaults)
        value[at].lineage.allow_for(case.lineage)
        value[at].when = @either(value[at].when, case.when)
        if value[at].identity != case.identity { value[at].identity = none }
      }
      none => value.push(case)
    }
  }
}

// Only the identity of what may be a marker is worth a case of its own.
fn Walker.is_alike(edit self, a: Case, b: Case) -> Bool {
  if a.shape != b.shape or a.origin != b.origin or a.class != b.class { return false }
  if a.is_no_number != b.is_no_number or a.spelling != b.spelling { return false }
  if a.is_true != b.is_true { return false }
  a.identity == b.identity
    or not (@is_marker(a) or @is_marker(b) or @is_named_stand_in(a, b) or @is_named_stand_in(b, a))
}

fn Walker.within(edit self, value: Value, condition: Condition) -> Value {
  var kept = List<Case>()
  for case in value {
    when = @both(case.when, condition)
    if when != no { kept.push(Case { ..case, when }) }
  }

  kept
}

fn Walker.coverage(edit self, value: Value) -> Condition {
  var union = no
  for case in value { union = @either(union, case.when) }
  union
}

// Returns `value` on this path, with `fallback` wherever it has no case.
fn Walker.or_else(edit self, value: Value, fallback: Value) -> Value {
  var whole = @within(value, @path)
  @merge(edit whole, @within(fallback, @without(@path, @coverage(whole))))
  whole
}

fn Walker.or_unknown(edit self, value: Value) -> Value { @or_else(value, @unknown()) }

// Returns `new` on this path, and `previous` elsewhere.
fn Walker.overwrite(edit self, previous: Value, new: Value) -> Value {
  var value = @within(new, @path)
  if not previous.is_empty() { @merge(edit value, @within(previous, @without(yes, @path))) }
  value
}

fn Walker.slot(self, object: ObjectId, name: Str) -> Value {
  @objects[object].slots.get(name) else []
}

// Returns an object's items and attributes, and those that it may inherit more from.
fn Walker.held_by(self, id: ObjectId) -> List<Value> {
  bases = @objects[id].bases.map(base => @certain(:object(base)))
  @objects[id].items + @objects[id].slots.values() + bases
}

fn Walker.store(edit self, object: ObjectId, name: Str, value: Value) {
  @note_overwritten(object, name)
  @note_replaced(object, name)
  @note_held(object, value)
  stored = @overwrite(@slot(object, name), value)
  @objects[object].slots[name] = stored
  @objects[object].escaped = no
  @job.written.push((object, name))
}

// Runs `action` on the part of the path where `condition` holds, and then rejoins the rest.
fn Walker.only_where(
  edit self,
  condition: Condition,
  action: fn(edit Walker) -> Value fails TooComplex,
) -> Value {
  (inside, outside) = (@both(@path, condition), @without(@path, condition))
  if inside == no { return [] }
  @path = inside
  value = action(edit self)
  @path = @either(@path, outside)
  value
}

fn Walker.each_case(
  edit self,
  value: Value,
  action: fn(edit Walker, Case) -> Value fails TooComplex,
) -> Value {
  var results = List<Case>()
  entry = @path
  for case in value {
    @before_cases = entry
    @merge(edit results, @only_where(case.when, walker => action(edit walker, case)))
  }

  results
}

// Hands a value to code that can't be followed, which can't be trusted to cope with None.
fn Walker.escape(edit self, value: Value) fails TooComplex {
  _ = @each_case(value, (walker, case) => {
    walker.escape_case(case)
    []
  })
}

fn Walker.escape_case(edit self, case: Case) {
  if @forest.nodes[@at].form is not :comparison(_, _, _) {
    @note_used(case)
    @keep_if_empty(case)
    @note_other_purpose([case])
  }

  @note_value_used([case])
  match case.shape {
    :constant(:null) => if case.origin is some(lookup) {
      @add_fault(lookup, :passed_on)
      _ = @reach_handler("TypeError", lookup)
    }
    :reading(lookup, _) => @seen.lookups[lookup].is_used = true
    :built(ingredients) => @escape_text(ingredients)
    :external(name) => if reads_environment(name) { @add_gap(:all_settings) }
    :object(id) => {
      @take_in([case])
      @escape_object(id)
    }
    :function(function) => {
      @hand_over([case])
      @call_back(function)
    }
    :constant(_) | :argument | :unknown => {}
  }
}

// Stands for an operation that isn't understood.
fn Walker.consume(edit self, operands: [Value]) -> Value {
  @note_risk(@path)
  for operand in operands { @escape(operand) }
  @unfollowed()
}
