// `try` statements, and when catching an exception counts as coping.
part of walk

// A `try` whose body is running.
type Catcher {
  attempt: NodeId,
  depth: Int,               // how many frames there were
  caught: List<Condition>,  // where each handler has been reached
  at_risk: Condition = no,  // where something that isn't followed may have raised
}

fn attempt_at(forest: Forest, id: NodeId) -> read Attempt {
  :attempt(attempt) = forest.nodes[id].form else panic("a catcher's node is a try")
  attempt
}

fn names(handler: Handler, exception: Str) -> Bool {
  handler.exceptions.has(exception)
    or (exception == "KeyError" and handler.exceptions.has("LookupError"))
}

fn catches_all(handler: Handler) -> Bool {
  handler.exceptions.is_empty()
    or handler.exceptions.any(name => name is "Exception" | "BaseException")
}

// A script that catches an error and drops its work hasn't coped: the reminders still aren't sent.
// So a `try` only counts if it's there to get a value.
fn copes(attempt: Attempt, handler: Handler, exception: Str, is_in_same_function: Bool) -> Bool {
  attempt.only_assigns
    and (is_in_same_function or (names(handler, exception) and handler.gives_value))
}

// Raises an exception. If a handler copes with it, this ends the path and returns true.
fn Walker.is_caught(edit self, exception: Str) -> Bool {
  forest = @forest
  for at in reverse 0..@catchers.size {
    attempt = attempt_at(forest, @catchers[at].attempt)
    first = attempt.handlers.find_where(
      handler => names(handler, exception) or catches_all(handler)
    ) else continue
    if not copes(attempt, attempt.handlers[first], exception, @catchers[at].depth == @frames.size) {
      return false
    }

    caught = @either(@catchers[at].caught[first], @path)
    @catchers[at].caught[first] = caught
    @path = no
    return true
  }

  false
}

fn Walker.note_risk(edit self, condition: Condition) {
  var catcher = @catchers.pop() else return
  catcher.at_risk = @either(catcher.at_risk, @project(condition))
  @catchers.push(catcher)
}

fn Walker.run_attempt(edit self, id: NodeId) -> Value {
  forest = @forest
  attempt = attempt_at(forest, id)
  (entry, outer_base) = (@path, @base)
  @catchers.push(Catcher {
    attempt: id,
    depth: @frames.size,
    caught: attempt.handlers.map(_ => no),
  })

  _ = @evaluate(attempt.body)
  catcher = @catchers.pop() else panic("the catcher was pushed above")
  @note_risk(catcher.at_risk)

  var finished = @path, handled = no, unclaimed = entry
  for caught in catcher.caught { unclaimed = @without(unclaimed, caught) }
  for at, handler in attempt.handlers {
    @path = @both(unclaimed, catcher.at_risk)
    by_chance = @maybe()
    unclaimed = @without(unclaimed, by_chance)
    finished = @without(finished, by_chance)

    // No setting is to blame for an error that the walk didn't see.
    @path = @either(catcher.caught[at], by_chance)
    @base = if catcher.caught[at] == no { @path } else { entry }
    _ = @evaluate(handler.body)
    handled = @either(handled, @path)
  }

  @base = outer_base
  @path = finished
  _ = @evaluate(attempt.otherwise)
  going_on = @either(@path, handled)

  // A `finally` also runs on the paths that have returned.
  @path = entry
  _ = @evaluate(attempt.finally)
  @path = @both(@path, going_on)
  @unknown()
}
