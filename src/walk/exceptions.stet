// `try` statements, and when catching an exception counts as coping.
part of walk

// A `try` whose body is running.
type Catcher {
  attempt: NodeId,
  depth: Int,               // how many frames there were
  objects: Int,             // and how many objects
  caught: List<Condition>,  // where each handler has been reached
  at_risk: Condition = no,  // where something that isn't followed may have raised
  unsure: Condition = no,   // the same, apart from importing one of the scripts
  replaced: Map<(ObjectId, Text), Replaced> = Map(),
  missed: List<Map<Text, Condition>>,  // where each handler catches a setting's absence
  overwritten: Map<(ObjectId, Text), Value> = Map(),  // what slots held when the body first failed
}

// What a slot still holds if the body fails before it's assigned, and where that may happen.
type Replaced { value: Value = [], when: Condition = no }

fn attempt_at(forest: Forest, id: NodeId) -> read Attempt {
  :attempt(attempt) = forest.nodes[id].form else panic("a catcher's node is a try")
  attempt
}

// Whether `except name` catches an exception, other than by catching them all.
fn covers(name: Str, exception: Str) -> Bool {
  name == exception
    or (name == "LookupError" and exception is "KeyError" | "IndexError")
    or (name is "OSError" | "IOError" and exception == "FileNotFoundError")
}

fn catches_all(handler: Handler) -> Bool {
  handler.exceptions.is_empty()
    or handler.exceptions.any(name => name is "Exception" | "BaseException")
}

// A script that catches an error and drops its work hasn't coped: the reminders still aren't sent.
// So a `try` only counts if it's there to get a value.
fn copes(attempt: Attempt, handler: Handler, exception: Str, is_in_same_function: Bool) -> Bool {
  if not attempt.only_assigns { return false }
  if handler.exceptions.any(name => covers(name, exception)) {
    return is_in_same_function or handler.gives_value
  }

  // A handler for any error is there for the work's sake, if the body does any.
  is_in_same_function
    and (handler.gives_fallback or attempt.calls.all(call => role_of(call).gets_value))
}

// Raises an exception. If a handler copes with it, this ends the path and returns true.
fn Walker.is_caught(edit self, exception: Str, origin: LookupId?) -> Bool {
  forest = @forest
  (at, first) = @reach_handler(exception, origin) else return false
  attempt = attempt_at(forest, @around.catchers[at].attempt)
  is_for_path = origin is none and @rests_on_query(@path)
  if not is_for_path
      and not copes(
        attempt,
        attempt.handlers[first],
        exception,
        @around.catchers[at].depth == @job.frames.size,
      ) {
    at_risk = @either(@around.catchers[at].at_risk, @project(@path))
    @around.catchers[at].at_risk = at_risk
    return false
  }

  @go_to_handler(at, first)
  true
}

fn Walker.go_to_handler(edit self, catcher: Int, handler: Int) {
  caught = @either(@around.catchers[catcher].caught[handler], @path)
  @around.catchers[catcher].caught[handler] = caught
  @path = no
}

// Returns the positions of the catcher that would get an error here, and of its handler. `catches`
// says whether a name after `except` is one for that error.
fn Walker.handler_for(self, catches: fn(Str) -> Bool) -> (Int, Int)? {
  for at, catcher in reverse @around.catchers {
    first = attempt_at(@forest, catcher.attempt).handlers.find_where(handler => {
      catches_all(handler) or handler.exceptions.any(name => catches(name))
    })

    if first is some(handler) { return (at, handler) }
  }

  none
}

// Notes what's missing for the handler that would get an exception here, and returns its positions.
fn Walker.reach_handler(edit self, exception: Str, origin: LookupId?) -> (Int, Int)? {
  (at, first) = try @handler_for(name => covers(name, exception))
  for name in @missing_names(origin) {
    missed = @either(@around.catchers[at].missed[first].get(name) else no, @path)
    @around.catchers[at].missed[first][name] = missed
  }

  (at, first)
}

// Returns the settings whose absence may be why an exception is raised here.
fn Walker.missing_names(edit self, origin: LookupId?) -> List<Text> {
  if origin is some(lookup) { return [@seen.lookups[lookup].name] }
  @seen.names_in(@path).keys().filter(name => @seen.if_absent(copy @path, name) != no)
}

// The walk carries on through a body that has failed, but its handler sees what was there before.
fn Walker.note_overwritten(edit self, object: ObjectId, name: Str) {
  for at in 0..@around.catchers.size {
    if @around.catchers[at].missed.all(missed => missed.is_empty()) { continue }
    previous = @slot(object, name)
    _ = @around.catchers[at].overwritten.get_or_insert((object, name), previous)
  }
}

// Notes a setting's value that's about to be replaced, if a `try` may have failed by now.
fn Walker.note_replaced(edit self, object: ObjectId, name: Str) {
  var unsure = no
  for at in reverse 0..@around.catchers.size {
    unsure = @either(unsure, @around.catchers[at].unsure)
    if unsure == no or object >= @around.catchers[at].objects { continue }
    var replaced = @around.catchers[at].replaced.get((object, Text(name))) else Replaced {}
    when = @without(unsure, replaced.when)
    previous = @within(@member(object, name), when)

    // Where the script hasn't set a variable of its environment, that's the setting's own.
    is_supplied = object == @process.supplied
    is_setting = not @settings_held(previous).is_empty()
      or (previous.size > 1 and @involves_settings(previous))
    if not is_supplied and not is_setting { continue }
    replaced.when = @either(replaced.when, if is_supplied { when } else { @coverage(previous) })
    @merge(edit replaced.value, previous)
    @around.catchers[at].replaced[(object, Text(name))] = replaced
  }
}

// Returns a part of the path, as `maybe` does, where these settings aren't replaced after all.
// That's an assumption, or a later test of them could go either way whatever they are, and be
// blurred.
fn Walker.may_keep(edit self, settings: List<Text>) -> Condition {
  if settings.is_empty() or not @follows_absences() { return @maybe() }
  @seen.kept[@seen.logic.next_variable()] = settings
  @both(@path, @seen.add_assumption())
}

// Returns the settings whose own values a value may be, or hold.
fn Walker.settings_held(self, value: Value) -> List<Text> {
  var found = List<Text>(), pending = copy value, opened = Set<ObjectId>()
  while pending.pop() is some(case) {
    if whole_reading(case) is some(lookup) { found.push(@seen.lookups[lookup].name) }
    :object(id) = case.shape else continue
    if opened.has(id) { continue }
    opened.add(id)
    for held in @held_by(id) { pending.extend(held) }
  }

  found
}

fn Walker.settings_replaced(self, catcher: Catcher) -> List<Text> {
  var settings = List<Text>()
  for (object, name), replaced in catcher.replaced {
    if object == @process.supplied { settings.push(name) }
    settings.append(@settings_held(replaced.value))
  }

  settings
}

// A handler is taken to be reached before the body has replaced those values.
fn Walker.put_back(edit self, slots: Map<(ObjectId, Text), Replaced>) {
  for (object, name), replaced in slots {
    _ = @only_where(replaced.when, walker => {
      walker.store(object, name, replaced.value)
      []
    })
  }
}

// Whether one of the stops from this position on is sure to end the script under a condition.
fn Walker.has_stopped(edit self, first: Int, condition: Condition) -> Bool {
  @seen.stops.size > first
    and @seen.stops.keys()[first..].any(stop => @without(condition, stop.path) == no)
}

// A handler that's reached by `chance` also runs where these settings are absent. Even if that
// isn't coping, the script does go on, so what's left in their place is a default.
fn Walker.rescue(edit self, catcher: Catcher, missed: Map<Text, Condition>, chance: Variable) {
  if missed.is_empty() { return }
  @rescues[chance] = Set.of(missed.keys())
  for name in missed.keys() { @resume(name, @both(@path, missed[name])) }
  for (object, label), previous in catcher.overwritten {
    for source in @sources_of(@slot(object, label)) {
      :setting(lookup) = source else continue
      when = missed.get(@seen.lookups[lookup].name) else continue
      _ = @only_where(when, walker => {
        walker.store(object, label, walker.or_else(previous, walker.certain(:unknown, lookup)))
        []
      })
    }
  }
}

// Returns the variables in a condition that lead to a handler of a setting's absence.
fn Walker.rescues_in(self, condition: Condition) -> List<Variable> {
  if @rescues.is_empty() { return [] }
  @seen.logic.support(condition).filter(variable => @rescues.has(variable))
}

// Returns the settings that a condition depends on, if only by way of a handler.
fn Walker.names_behind(self, condition: Condition) -> Set<Text> {
  var involved = @seen.names_in(condition)
  for chance in @rescues_in(condition) { involved.add_all(@rescues[chance]) }
  involved
}

fn Walker.note_risk(edit self, condition: Condition) { @add_risks(condition, unsure: condition) }

fn Walker.add_risks(edit self, at_risk: Condition, unsure: Condition) {
  var catcher = @around.catchers.pop() else return
  catcher.at_risk = @either(catcher.at_risk, @project(at_risk))
  catcher.unsure = @either(catcher.unsure, @project(unsure))
  @around.catchers.push(catcher)
}

fn Walker.run_attempt(edit self, id: NodeId) -> Value {
  forest = @forest
  attempt = attempt_at(forest, id)
  (entry, outer_base) = (@path, @base)
  @around.catchers.push(Catcher {
    attempt: id,
    depth: @job.frames.size,
    objects: @objects.size,
    caught: attempt.handlers.map(_ => no),
    missed: attempt.handlers.map(_ => Map<Text, Condition>()),
  })

  _ = @evaluate(attempt.body)
  catcher = @around.catchers.pop() else panic("the catcher was pushed above")
  @add_risks(catcher.at_risk, catcher.unsure)

  var finished = @path, handled = no, unclaimed = entry
  for caught in catcher.caught { unclaimed = @without(unclaimed, caught) }
  var left_by_body = copy catcher.replaced
  for (object, name), edit replaced in left_by_body { replaced.value = @slot(object, name) }
  for at, handler in attempt.handlers {
    @path = @both(unclaimed, catcher.at_risk)
    (chance, by_chance) = (@seen.logic.next_variable(), @may_keep(@settings_replaced(catcher)))
    @path = by_chance
    @put_back(catcher.replaced)
    @rescue(catcher, catcher.missed[at], chance)
    unclaimed = @without(unclaimed, by_chance)
    finished = @without(finished, by_chance)

    // No setting is to blame for an error that the walk didn't see.
    @path = @either(catcher.caught[at], by_chance)
    @base = if catcher.caught[at] == no { @path } else { entry }
    stops = @seen.stops.size
    _ = @evaluate(handler.body)

    // The walk carries on after a stop, but the script doesn't get to use what was put back.
    if not left_by_body.is_empty() and @has_stopped(stops, by_chance) {
      _ = @only_where(by_chance, walker => {
        walker.put_back(left_by_body)
        []
      })
    }

    handled = @either(handled, @path)
  }

  @base = outer_base
  @path = finished
  _ = @evaluate(attempt.otherwise)
  going_on = @either(@path, handled)

  // A `finally` also runs on the paths that have returned.
  @path = entry
  _ = @evaluate(attempt.finally)
  @path = @both(@path, going_on)
  @unknown()
}
