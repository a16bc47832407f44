// Functions that a library has been given. It may call them at any time, or never.
part of walk

// A function, and where it may be called.
type Definition { function: Callable, when: Condition }

// Whether a decorator is known to call its function only when the script does.
fn only_wraps(forest: Forest, decorator: NodeId) -> Bool {
  match forest.nodes[decorator].form {
    :call(callee, _) => only_wraps(forest, callee)
    :attribute(_, name) | :variable(name) => name is "cache" | "lru_cache" | "cached" | "wraps"
      | "contextmanager" | "asynccontextmanager" | "retry" | "on_exception" | "setter"
      | "abstractmethod" | "overload" | "override" | "final"
    else => false
  }
}

fn Walker.hand_over(edit self, value: Value) {
  for case in @within(value, @path) {
    :function(function) = case.shape else continue
    @handed_over.add(Definition { function, when: case.when })
  }
}

// A scheduler or a server calls its functions once the script has set everything else up.
fn Walker.run_handed_over(edit self) {
  var done = Set<NodeId>()
  while not @handed_over.is_empty() {
    // A function may hand over new copies of itself without end.
    waiting =
      replace(edit @handed_over, Set()).keys().filter(next => not done.has(next.function.node))
    for next in waiting {
      done.add(next.function.node)
      @run_definition(next, is_unused: false)
    }
  }
}

fn Walker.run_definition(edit self, definition: Definition, is_unused: Bool) {
  function = definition.function
  @path = definition.when
  @at = function.node
  @is_in_unused_helper = is_unused
  @run_job(@place(function.node), walker => {
    needs_receiver = function.receiver is none and function.binding is not :static_method
    if needs_receiver and function.owner is some(class) {
      walker.call_back_method(function, class)
    } else {
      walker.call_back(function)
    }
  })

  @is_in_unused_helper = false
}

// Runs a function as a library would, with arguments that aren't known, and perhaps not at all.
fn Walker.call_back(edit self, function: Callable) {
  if @is_running(function) { return }
  entry = replace(edit @path, @maybe())
  outer_base = replace(edit @base, @path)
  outer_catchers = replace(edit @catchers, [])
  inputs = copy @inputs
  @escape(@call_function(function, Arguments { has_more: true }))
  @inputs = inputs
  @path = entry
  @base = outer_base
  @catchers = outer_catchers
}
