// The scripts' own functions. Each call is followed into the function's body.
part of walk

type Callable {
  node: NodeId,
  closure: ObjectId,
  owner: ObjectId?,  // the class that it was defined in
  binding: Binding = :method,
  receiver: ObjectId? = none,
}

fn Callable.is_method(self) -> Bool { @owner is not none }

// What the walk has learned about the scripts' functions.
type Functions {
  called: Set<NodeId> = Set(),
  uncalled: Map<NodeId, List<Definition>> = Map(),
  helpers: Set<NodeId> = Set(),  // those that have led to a lookup
  handed_over: Set<Definition> = Set(),  // those that a library has, and that are yet to be run
  exposed: Set<(ObjectId, Condition)> = Set(),  // the objects with methods that a library has had
  idle_work: Map<NodeId, Int?> = Map(),  // spent in each, until it involves a setting
}

// `texts` are the text arguments, in capitals, any of which may be a setting's name.
type Frame {
  function: Callable,
  site: NodeId,
  texts: List<Text>,
  returned: Value = [],
  yielded: Lineage = :computed,  // that of what a generator gives
  raised: Condition = no,        // where the walk has carried on past a `raise`
  lookup: LookupId? = none,      // its latest lookup of one of `texts`
  deliberation: Deliberation = Deliberation {},
}

fn Frame.is_given(self, name: Str) -> Bool { @texts.any(text => name.upper_ascii().contains(text)) }

fn function_at(forest: Forest, id: NodeId) -> read Function {
  :function(function) = forest.nodes[id].form else panic("a callable's node is a function")
  function
}

fn Walker.define_function(edit self, id: NodeId) -> Value {
  forest = @forest

  // Defaults are evaluated now, and kept in a scope between the function and its surroundings.
  // A method doesn't see its class's variables.
  owner: ObjectId? = if @objects[@body.scope].kind is :class { @body.scope } else { none }
  parent = if owner is none { some(@body.scope) } else { @objects[@body.scope].parent }
  closure = @add_object(Object { kind: :scope, parent })
  for parameter in function_at(forest, id).parameters {
    if parameter.fallback is some(fallback) {
      @store(closure, parameter.label, @evaluate(fallback))
    }
  }

  function = Callable { node: id, closure, owner }
  if not @functions.called.has(id) and not @dormant.has(id) {
    // Another program may have defined it under other settings.
    when = @project(@path)
    var definitions = List<Definition>()
    for earlier in @functions.uncalled.swap_remove(id) else [] {
      if @without(earlier.when, when) != no { definitions.push(earlier) }
    }

    @functions.uncalled[id] = definitions + [Definition { function, when }]
  }

  @certain(:function(function))
}

// A library's decorator is assumed to leave the function as it is, but it may keep it to call
// later.
fn Walker.decorate(edit self, written: NodeId, defined: NodeId) -> Value {
  (decorator, definition) = (@evaluate(written), @evaluate(defined))

  // A property is still read by its getter.
  if @forest.nodes[written].form is :attribute(property, "setter" | "deleter") {
    return @evaluate(copy property)
  }

  @each_case(decorator, (walker, case) => match case.shape {
    :function(_) => walker.call([case], Arguments { positional: [definition] })
    :external(name) if binding_of(name) is some(binding) => walker.rebind(definition, binding)
    :object(id) if walker.objects[id].kind is :class and walker.defines(id, "__call__") =>
      definition
    else => {
      if not only_wraps(walker.forest, written) { walker.hand_over(definition) }
      definition
    }
  })
}

fn Walker.rebind(edit self, definition: Value, binding: Binding) -> Value {
  [Case { shape: :function(plain), .. }] = definition else return definition
  function = Callable { ..plain, binding }
  if edit @functions.uncalled.get(function.node) is some(waiting) {
    for edit one in waiting { one.function.binding = binding }
  }

  @certain(:function(function))
}

// Following every call takes exponential time, so a function that has taken this much work
// without involving a setting is from then on treated like a library's.
const max_idle_work = 50_000

fn Walker.call_function(edit self, function: Callable, arguments: Arguments) -> Value
    fails TooComplex {
  if @is_running(function) { return @call_again(function, arguments) }
  if @is_idle(function, arguments) { return @call_unknown(arguments) }

  (work, sightings) = (@work(), @counts.sightings)
  value = @run_function(function, arguments)
  idle = @functions.idle_work.get(function.node) else some(0)
  @functions.idle_work[function.node] = if @counts.sightings == sightings {
    idle.map(sum => sum + @work() - work)
  } else {
    none
  }

  value
}

fn Walker.work(self) -> Int { @counts.visits + @seen.logic.work() }

// A helper that's given a name, and returns None where that's absent, returns it for that reason.
fn Walker.result_of(edit self, frame: Frame) -> Value {
  lookup = frame.lookup else return frame.returned
  is_set = @seen.is_set(copy @seen.lookups[lookup].name)
  var value = @within(frame.returned, is_set)
  for case in @stand_in(lookup, @within(frame.returned, @without(yes, is_set))) {
    origin = if case.shape is :constant(:null) and case.origin is none {
      some(lookup)
    } else {
      case.origin
    }

    @merge(edit value, [Case { ..case, origin }])
  }

  value
}

fn Walker.is_idle(edit self, function: Callable, arguments: Arguments) -> Bool {
  some(some(idle)) = @functions.idle_work.get(function.node) else return false
  if idle <= max_idle_work { return false }

  // After a test of a setting, the function may be the one that stops the script.
  values = arguments.positional + arguments.keywords.values()
  @project(@base) == @project(@path) and not values.any(value => @involves_settings(value))
}

fn Walker.run_function(edit self, function: Callable, arguments: Arguments) -> Value {
  forest = @forest
  definition = function_at(forest, function.node)
  @functions.called.add(function.node)
  _ = @functions.uncalled.swap_remove(function.node)

  (locals, mark) =
    (@add_object(Object { kind: :scope, parent: function.closure }), @job.written.size)
  outer = replace(edit @body, Body { scope: locals, is_printing: prints(definition.title) })
  @job.frames.push(Frame { function, site: @at, texts: texts_in(arguments) })
  var given = copy arguments
  if function.receiver is some(receiver) { given.positional.insert(0, @certain(:object(receiver))) }
  @bind(definition.parameters, function.closure, given)
  _ = @evaluate(definition.body)
  _ = @leave_function(
    @within(@constant(:null), @without(yes, @job.frames[@job.frames.size - 1].raised))
  )

  frame = copy @job.frames[@job.frames.size - 1]
  returned = @mark_switches(frame.deliberation, @result_of(frame))
  @path = @coverage(returned)
  value = if definition.is_generator {
    @with_lineage(@unknown(), frame.yielded)
  } else {
    @note_defaults(returned)
  }

  if not definition.is_generator { @inputs.clear() }  // What it returns has its own sources.
  _ = @job.frames.pop()
  @note_answers(value)
  @job.written.append(@job.written.split_off(mark).filter(((object, _)) => object != locals))
  @body = outer
  value
}

// Two functions that one decorator made share a node, and may well call each other. But a function
// can also make and call new copies of itself without end.
fn Walker.is_running(self, function: Callable) -> Bool {
  same_node = @job.frames.filter_map(frame => {
    if frame.function.node == function.node { some(frame.function.closure) } else { none }
  })

  same_node.has(function.closure) or same_node.size >= 4
}

// A recursive call isn't followed. It could read other settings, if it's given other names.
fn Walker.call_again(edit self, function: Callable, arguments: Arguments) -> Value {
  if not texts_in(arguments).is_empty() and @functions.helpers.has(function.node) {
    @add_gap(:computed_name)
  }

  @call_unknown(arguments)
}

fn texts_in(arguments: Arguments) -> List<Text> {
  cases = (arguments.positional + arguments.keywords.values()).flat_map(value => value)
  cases.filter_map(case => only_text([case])?.upper_ascii()).filter(text => not text.is_empty())
}

fn Walker.bind(edit self, parameters: [Parameter], defaults: ObjectId, arguments: Arguments) {
  for position, parameter in parameters {
    label = parameter.label
    value = match parameter.kind {
      :positional | :keyword_only => {
        given = arguments.get(if parameter.kind is :positional { position } else { -1 }, label)
        given else @default_argument(@slot(defaults, label), arguments.has_more)
      }
      :extra_positional => @new_list(Contents {
        items: arguments.positional.last_items(max(arguments.positional.size - position, 0)),
        others: if arguments.has_more { @certain(:argument) } else { [] },
      })
      :extra_keywords => {
        keywords = arguments.keywords.filter((name, _) => not parameters.any(p => p.label == name))
        @new_dictionary(entries_in(Arguments { keywords, has_more: arguments.has_more }))
      }
    }

    @store(@body.scope, label, value)
  }
}

fn Walker.default_argument(edit self, fallback: Value, may_be_given: Bool) -> Value {
  is_left_out = if may_be_given { @maybe() } else { yes }
  @or_else(@within(fallback, is_left_out), @certain(:argument))
}

fn Walker.run_return(edit self, value: Value) -> Value {
  if @job.frames.last() is some(frame)
      and function_at(@forest, frame.function.node).title == "main" {
    @add_ending()
  }

  @leave_function(value)
}

fn Walker.run_yield(edit self, value: Value) -> Value {
  var lineage = @lineage_from([value])
  if lineage is not :work {
    lineage.allow_for(computed_from(@what_leads_to(@path, @base)))
  }

  if edit @job.frames.last() is some(frame) { frame.yielded.allow_for(lineage) }
  @consume([value])
}

fn Walker.leave_function(edit self, value: Value) -> Value {
  // Python's parser lets this by, but not its compiler.
  if @job.frames.is_empty() { return @unknown() }
  returned = @overwrite(copy @job.frames[@job.frames.size - 1].returned, @or_unknown(value))
  @job.frames[@job.frames.size - 1].returned = returned
  @path = no
  []
}

// Returns the line that names a setting: the call of a helper, and not the lookup inside it.
fn Walker.place_naming(self, name: Str) -> Place {
  var written = name.upper_ascii(), node = @at
  for frame in reverse @job.frames {
    own_texts = function_at(@forest, frame.function.node).texts
    if own_texts.any(text => text.equals_no_case_ascii(written)) { break }
    written =
      frame.texts.filter(text => written.contains(text)).max_by(text => text.size) else break
    node = frame.site
  }

  @place(node)
}

fn Walker.read_variable(edit self, name: Str) -> Value {
  var next: ObjectId? = @body.scope
  while next is some(scope) {
    if @objects[scope].slots.has(name) {
      var whole = @or_throw(@slot(scope, name), "NameError")
      for edit case in whole { _ = case.sources.swap_remove(:earlier_turn) }
      return whole
    }

    next = @objects[scope].parent
  }

  @certain(:external(name))
}

fn Walker.write_variable(edit self, name: Str, value: Value) {
  @store(@objects[@body.scope].outer_names.get(name) else @body.scope, name, value)
}

// Stands for `global` and `nonlocal`.
fn Walker.declare_outer(edit self, names: [Text], is_global: Bool) -> Value {
  for name in names {
    var scope = @body.scope
    while @objects[scope].parent is some(parent) {
      scope = parent
      if not is_global and @objects[scope].slots.has(name) { break }
    }

    @objects[@body.scope].outer_names[name] = scope
  }

  @unknown()
}
