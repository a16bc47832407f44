// The scripts' own classes, and their instances.
part of walk

// How a function in a class is bound when it's looked up.
type Binding = method | static_method | class_method | property

table binding_of(decorator: Str) -> Binding? {
  "staticmethod"                            => :static_method
  "classmethod"                             => :class_method
  "property" or "functools.cached_property" => :property
  else                                      => none
}

fn Walker.define_class(edit self, definition: Class) -> Value {
  var class = Object { kind: :class, parent: @body.scope }
  for base in definition.bases.flat_map(base => @evaluate(base)) {
    if base.shape is :external(name) and name.ends_with("BaseSettings") { @add_gap(:other_code) }
    if base.shape is :object(id) {
      class.bases.push(id)
      class.fields.extend(@objects[id].fields)
    }
  }

  for field in definition.fields { class.fields.push_unique(field) }
  id = @add_object(class)
  _ = @evaluate_in(id, definition.body)
  @certain(:object(id))
}

// Returns an object's own attribute, or else its class's or a base's. There's no case where it has
// none.
fn Walker.member(edit self, id: ObjectId, name: Str) -> Value fails TooComplex {
  own = @slot(id, name)
  if @without(@path, @coverage(own)) == no { return @within(own, @path) }
  @or_else(own, @inherited(id, name))
}

fn Walker.inherited(edit self, id: ObjectId, name: Str) -> Value {
  var found = List<Case>()
  for base in copy @objects[id].bases { found = @or_else(found, @member(base, name)) }
  found
}

// Whether the scripts give an object this attribute on any path.
fn Walker.defines(self, id: ObjectId, name: Str) -> Bool {
  @objects[id].slots.has(name) or @objects[id].bases.any(base => @defines(base, name))
}

// One that the scripts never assign must come from somewhere that can't be seen.
fn Walker.defined_attribute(edit self, id: ObjectId, name: Str) -> Value {
  found = @member(id, name)
  is_all_seen = @defines(id, name) and not @defines(id, "__getattr__")
  if is_all_seen { @or_throw(found, "AttributeError") } else { @or_unknown(found) }
}

fn Walker.object_attribute(edit self, id: ObjectId, name: Str) -> Value {
  if name == "__dict__" and not @defines(id, name) {
    @escape_object(id)
    return @unfollowed()
  }

  found = @defined_attribute(id, name)
  is_from_class = @objects[id].kind is :class or not @objects[id].slots.has(name)
  if is_from_class { @bind_to(id, found) } else { found }
}

fn Walker.bind_to(edit self, id: ObjectId, member: Value) -> Value {
  is_instance = @objects[id].kind is :instance
  @each_case(@or_unknown(member), (walker, case) => {
    :function(function) = case.shape else return [case]
    if function.receiver is not none { return [case] }
    bound = Callable { ..function, receiver: id }
    match function.binding {
      :property if is_instance => walker.call_function(bound, Arguments {})
      :method if is_instance => walker.certain(:function(bound))
      :class_method => {
        class = if is_instance { walker.objects[id].bases[0] } else { id }
        walker.certain(:function(Callable { ..function, receiver: class }))
      }
      else => [case]
    }
  })
}

// Stands for `super().name`.
fn Walker.super_attribute(edit self, name: Str) -> Value {
  function = @job.frames.last()?.function else return @unknown()
  (some(class), some(receiver)) = (function.owner, function.receiver) else return @unknown()
  @bind_to(receiver, @inherited(class, name))
}

fn Walker.assign_attribute(edit self, owner: Value, name: Str, value: Value) {
  _ = @each_case(owner, (walker, case) => {
    match case.shape {
      :object(id) => walker.store(id, name, value)
      :constant(:null) => _ = walker.crash(case.origin, "AttributeError")
      else => walker.escape(value)
    }

    []
  })
}

fn Walker.instantiate(edit self, class: ObjectId, arguments: Arguments) -> Value {
  id = @add_object(Object { kind: :instance, bases: [class], sources: copy @inputs })
  (instance, reach) = (@certain(:object(id)), @project(@path))
  _ = @objects[class].instances.get_or_insert((@at, reach), id)

  fields = copy @objects[class].fields
  if not @member(id, "__init__").is_empty() {
    _ = @call(@object_attribute(id, "__init__"), arguments)
  } else if fields.is_empty() and (arguments.positional.size + arguments.keywords.size) > 0 {
    return @call_unknown(arguments)  // A library's class, such as Enum, takes them.
  } else {
    // It's a dataclass or a NamedTuple.
    for position, field in fields {
      if arguments.get(position, field) is some(value) { @store(id, field, value) }
    }

    _ = @call(@object_attribute(id, "__post_init__"), Arguments {})
  }

  instance
}

// Runs a method that wasn't seen to be called, on the instances that were seen to be made.
fn Walker.call_back_method(edit self, function: Callable, class: ObjectId) {
  if function.binding is :class_method {
    return @call_back(Callable { ..function, receiver: class })
  }

  if @objects[class].instances.is_empty() {
    _ = @instantiate(class, Arguments { has_more: true })
    if function_at(@forest, function.node).title == "__init__" { return }
  }

  for (_, reach), id in copy @objects[class].instances {
    _ = @only_where(reach, walker => {
      walker.call_back(Callable { ..function, receiver: id })
      []
    })
  }
}

// Stands for `SimpleNamespace(…)`.
fn Walker.new_namespace(edit self, arguments: Arguments) -> Value {
  _ = @call_unknown(arguments)
  id = @add_object(Object { kind: :scope })
  for name, value in arguments.keywords { @store(id, name, value) }
  @certain(:object(id))
}

// Stands for `dataclasses.field(…)`.
fn Walker.field_default(edit self, arguments: Arguments) -> Value {
  if arguments.keywords.get("default_factory") is some(factory) {
    return @call(factory, Arguments {})
  }

  arguments.keywords.get("default") else @unknown()
}

// Stands for `getattr(owner, key, fallback)`.
fn Walker.named_attribute(edit self, owner: Value, key: Value, fallback: Value?) -> Value {
  name = only_text(key) else return @consume([owner, key, fallback else []])
  @each_case(owner, (walker, case) => {
    (some(given), :object(id)) = (fallback, case.shape) else return walker.attribute([case], name)
    is_there = walker.coverage(walker.member(id, name))
    is_missing = if walker.defines(id, name) { yes } else { walker.maybe() }
    found = walker.only_where(is_there, inner => inner.attribute([case], name))
    walker.or_unknown(walker.or_else(found, walker.within(given, is_missing)))
  })
}

// Stands for `hasattr(owner, key)`.
fn Walker.has_attribute(edit self, owner: Value, key: Value) -> Value {
  @each_case(owner, (walker, case) => {
    if case.shape is :object(id) and only_text(key) is some(name) and walker.defines(id, name) {
      return walker.boolean(walker.coverage(walker.member(id, name)))
    }

    walker.consume([[case], key])
  })
}
