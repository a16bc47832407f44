// Functions that a library has been given. It may call them at any time, or never.
part of walk

// A function, and where it may be called.
type Definition { function: Callable, when: Condition }

// Whether a decorator is known to call its function only when the script does.
fn only_wraps(forest: Forest, decorator: NodeId) -> Bool {
  match forest.nodes[decorator].form {
    :call(callee, _) => only_wraps(forest, callee)
    :attribute(_, name) | :variable(name) => name is "cache" | "lru_cache" | "cached" | "wraps"
      | "contextmanager" | "asynccontextmanager" | "retry" | "on_exception" | "abstractmethod"
      | "overload" | "override" | "final"
    else => false
  }
}

fn Walker.hand_over(edit self, value: Value) {
  for case in @within(value, @path) {
    :function(function) = case.shape else continue
    @functions.handed_over.add(Definition { function, when: case.when })
  }
}

// A scheduler or a server calls its functions once the script has set everything else up.
fn Walker.run_handed_over(edit self) {
  var done = Set<NodeId>()
  while not @functions.handed_over.is_empty() {
    // A function may hand over new copies of itself without end.
    waiting = replace(edit @functions.handed_over, Set())
      .keys()
      .filter(next => not done.has(next.function.node))
    var undecided = List<Definition>()
    for next in waiting {
      done.add(next.function.node)
      foregone = @counts.foregone_tests
      @run_definition(next, is_unused: false)
      if @counts.foregone_tests != foregone { undecided.push(next) }
    }

    // As in a loop, their tests may go another way after what they've all left behind.
    for next in undecided { @run_definition(next, is_unused: false) }
  }
}

// Every dictionary has a `get`, so that only counts with what could be a setting's name.
fn Walker.note_blind_call(edit self, method: Str, arguments: Arguments) {
  if method == "get" {
    key = only_text(arguments.get(0) else []) else return
    if key != key.upper_ascii() or key == key.lower_ascii() { return }
  }

  @process.blind_calls.add(method)
}

// What's unknown may be an object that a library has handed back, as a thread does its arguments.
// This runs each method that may have been called that way, unless it's among `done`.
fn Walker.run_exposed(edit self, first_object: ObjectId, edit done: Set<NodeId>) {
  loop {
    for (id, when) in @functions.exposed.keys().filter(((id, _)) => id >= first_object) {
      for method in @methods_of(id, @process.blind_calls) {
        if not done.has(method.node) {
          @functions.handed_over.add(Definition { function: method, when })
        }
      }
    }

    if @functions.handed_over.is_empty() { return }
    for next in @functions.handed_over { done.add(next.function.node) }
    @run_handed_over()
  }
}

// Returns the methods with these names that an object has or inherits.
fn Walker.methods_of(self, id: ObjectId, wanted: Set<Text>) -> List<Callable> {
  var found = List<Callable>()
  for base in @objects[id].bases { found.append(@methods_of(base, wanted)) }
  for name, value in @objects[id].slots {
    if not wanted.has(name) { continue }
    for case in value {
      if case.shape is :function(function) { found.push(function) }
    }
  }

  if @objects[id].kind is :instance {
    for edit method in found {
      if method.binding is :method and method.owner is not none { method.receiver = id }
    }
  }

  found
}

fn Walker.run_definition(edit self, definition: Definition, is_unused: Bool) {
  function = definition.function
  if @seen.gaps.has(Gap { place: @place(function.node), kind: :too_complex }) { return }
  @path = definition.when
  @at = function.node
  @run_job(@place(function.node), walker => {
    walker.job.is_unused_helper = is_unused
    needs_receiver = function.receiver is none and function.binding is not :static_method
    if needs_receiver and function.owner is some(class) {
      walker.call_back_method(function, class)
    } else {
      walker.call_back(function)
    }
  })
}

// Returns the function that a library is given, with the arguments that it's to hand back, as in
// `Thread(target=job, args=(token,))` and `partial(job, token)`.
fn Walker.job_in(edit self, arguments: Arguments) -> (Callable, Arguments)? {
  all = arguments.positional + arguments.keywords.values()
  at = try all.find_where(value => value is [Case { shape: :function(_), .. }])
  :function(job) = all[at][0].shape else panic("it was found by its shape")
  var given = Arguments { has_more: true }
  if called_name(@forest, @at) is "partial" | "do" | "submit" | "register" {
    positional = arguments.positional.last_items(max(arguments.positional.size - at - 1, 0))
    given = Arguments { ..arguments, positional, has_more: true }
  }

  if arguments.keywords.get("args") is some([list]) { given.positional = try @exact_items(list) }
  if arguments.keywords.get("kwargs") is some(named) { @spread_keywords(named, edit given) }
  (job, given)
}

// A job may stop at an absent setting that it's handed back.
fn Walker.hand_back(edit self, arguments: Arguments) {
  (job, given) = @job_in(arguments) else return
  values = given.positional + given.keywords.values()
  if values.any(value => @lineage_from([value]) is :absent(_)) { @call_back(job, given) }
}

// Runs a function as a library would, with arguments that aren't known, and perhaps not at all.
fn Walker.call_back(
  edit self,
  function: Callable,
  given: Arguments = Arguments { has_more: true },
) {
  if @is_running(function) { return }
  entry = replace(edit @path, @maybe())
  outer_base = replace(edit @base, @path)
  outer_around = replace(edit @around, Surroundings { objects_before_loop: @objects.size })
  @during_operation(walker => walker.escape(walker.call_function(function, given)))
  @around = outer_around
  @base = outer_base
  @path = entry
}

// Runs code in the middle of the current operation, which only learns whether that did any work.
fn Walker.during_operation(edit self, action: fn(edit Walker) fails TooComplex) {
  (inputs, work) = (copy @inputs, @endings.work.size)
  operation = replace(edit @operation, Operation {})
  action(edit self)
  @inputs = inputs
  @operation = operation
  if @endings.work.size > work { @operation.has_done_work = true }
}
