// A safety net for operations that the walk doesn't follow, such as `missing[:3]`. If Python works
// out a result by itself, from something that shows a setting to be absent, the result keeps that
// absence. A test of the result is then a guess, and if a guess can stop the script, the setting is
// required. What a library has worked on, or been mixed with, is the outcome of work, and keeps
// none.
part of walk

// Under this condition, a value is different because this setting is absent.
type Absence { name: Text, when: Condition }

type Absences = Set<Absence>

// How an unknown value came about.
type Lineage =
  | computed          // Python worked it out, from nothing that shows an absence
  | work              // it's the outcome of work, or nothing is known of it
  | absent(Absences)  // Python worked it out from these, of which there's at least one

fn computed_from(take absences: Absences) -> Lineage {
  if absences.is_empty() { :computed } else { :absent(absences) }
}

fn Lineage.absences(self) -> Absences {
  if self is :absent(all) { all } else { Absences() }
}

// Allows for one more thing that a value may be or hold. An absence outranks work, so that a list
// of what's missing still shows it if the list may also hold the failure of a request.
fn Lineage.allow_for(edit self, other: Lineage) {
  match other {
    :computed => {}
    :work => if self is :computed { self = :work }
    :absent(more) => if edit self is :absent(known) { known.add_all(more) } else { self = other }
  }
}

// Returns the lineage that these cases already have, whichever of them holds.
fn recorded_lineage(value: Value) -> Lineage {
  var all = Lineage.computed
  for case in value { all.allow_for(case.lineage) }
  all
}

// Only the walk for settings decides what's required. In the walk for paths an absence would be of
// no use, and each guess would add to conditions that are already larger.
fn Walker.follows_absences(self) -> Bool { not @follows_paths }

// The operation that's being evaluated. A call's first operand is its function, or its receiver.
type Operation { operands: List<Value> = [], is_followed: Bool = true, has_done_work: Bool = false }

// Returns the result of an operation that isn't followed.
fn Walker.unfollowed(edit self) -> Value {
  @operation.is_followed = false
  @unknown()
}

fn has_absences(case: Case) -> Bool { case.lineage is :absent(_) }

// Whether a library's function only works out a value from those that it's given.
fn only_computes(function: Str) -> Bool {
  match function.cut('.') {
    ("os", some(rest)) => rest is "path.basename" | "path.dirname" | "path.expanduser"
      | "path.expandvars" | "path.join" | "path.split" | "path.splitext" | "fspath"
    ("urllib", some(rest)) => rest.starts_with("parse.")
    ("email", some(rest)) => rest.starts_with("utils.")
    (first, _) => first is "abs" | "all" | "any" | "bool" | "bytes" | "dict" | "dir" | "divmod"
      | "enumerate" | "filter" | "float" | "format" | "frozenset" | "getattr" | "hasattr" | "int"
      | "iter" | "len" | "list" | "map" | "max" | "min" | "next" | "range" | "repr" | "reversed"
      | "round" | "set" | "sorted" | "str" | "sum" | "tuple" | "vars" | "zip" | "ast" | "base64"
      | "collections" | "copy" | "dataclasses" | "functools" | "heapq" | "itertools" | "json"
      | "math" | "operator" | "pprint" | "re" | "shlex" | "statistics" | "string" | "textwrap"
      | "types"
  }
}

// Whether this is a method of Python's own text or collections, that only answers about them.
fn only_answers(method: Str) -> Bool {
  only_converts(method)
    or method.starts_with("is")
    or method is "copy" | "count" | "decode" | "difference" | "elements" | "empty" | "encode"
      | "find" | "format" | "get" | "getvalue" | "group" | "groups" | "index" | "intersection"
      | "items" | "keys" | "most_common" | "partition" | "pop" | "qsize" | "removeprefix"
      | "removesuffix" | "replace" | "rpartition" | "rsplit" | "swapcase" | "total" | "union"
      | "values" | "_asdict"
}

// Whether it's work to call a case, or else this method of it.
fn Walker.is_work(self, callee: Case, method: Str?) -> Bool {
  match callee.shape {
    :external(name) => not only_computes(if method is some(own) { "{name}.{own}" } else { name })
    :object(id) => @objects[id].kind is not :list | :dictionary
    :function(_) => true
    :unknown | :argument => has_absences(callee) and not only_answers(method else "")
    :constant(_) | :reading(_, _) | :built(_) => false
  }
}

// Marks the result of a node's operation with what went into it.
fn Walker.mark_result(edit self, value: Value, id: NodeId, operation: Operation) -> Value {
  forest = @forest
  form = forest.nodes[id].form
  if form is :call(callee, _) {
    method: Str? = if forest.nodes[callee].form is :attribute(_, name) { name } else { none }
    return @mark_result_of_call(value, method, operation)
  }

  joins_text = form is :plus(_, _) | :formatted(_)
  @with_lineage(value, @lineage_from(operation.operands, joins_text))
}

fn Walker.mark_result_of_call(
  edit self,
  value: Value,
  method: Str?,
  operation: Operation,
) -> Value {
  callee = operation.operands.first() else return value
  if operation.is_followed or operation.has_done_work { return value }
  if callee.any(case => @is_work(case, method)) { return value }

  // A library's function, or the module that it's in, is no part of what it works on.
  first = if callee.all(case => case.shape is :external(_)) { 1 } else { 0 }
  @with_lineage(value, @lineage_from(operation.operands[first..]))
}

// Gives each unknown case the part of a lineage that can apply to it. Work leaves it as it is.
fn Walker.with_lineage(edit self, value: Value, lineage: Lineage) -> Value {
  if lineage is :work { return value }
  absences = lineage.absences()
  var marked = copy value
  for edit case in marked {
    if case.shape is not :unknown | :argument | :built(_) { continue }
    reach = @project(case.when)
    var kept = Absences()
    for absence in absences {
      when = @both(absence.when, reach)
      if when != no { kept.add(Absence { ..absence, when }) }
    }

    case.lineage = computed_from(kept)
  }

  marked
}

// Returns the lineage of a value that Python works out from all of these. It's the outcome of work
// if any of them is.
fn Walker.lineage_from(edit self, operands: [Value], joins_text: Bool = false) -> Lineage {
  if not @follows_absences() { return :work }
  var all = Lineage.computed
  for operand in operands {
    var opened = Set<ObjectId>()
    own = @examine_value(@within(operand, @path), edit opened, joins_text)
    if own is :work { return :work }
    all.allow_for(own)
  }

  all
}

// Finds what shows in a value, or in anything that it holds.
fn Walker.examine_value(
  edit self,
  value: Value,
  edit opened: Set<ObjectId>,
  joins_text: Bool = false,
) -> Lineage fails TooComplex {
  var found = Lineage.computed
  for case in value {
    found.allow_for(match case.shape {
      :unknown | :argument | :built(_) => case.lineage
      :external(name) => if only_computes(name) { :computed } else { :work }

      // An empty text leaves no mark on the text that it's joined to.
      :constant(_) if joins_text and is_empty_default(case) => :computed
      :constant(literal) if @may_show_absence(case, literal) =>
        computed_from(@what_decides(case.when, @path))
      :object(id) if not opened.has(id) => @examine_object(case, id, edit opened)
      else => :computed
    })
  }

  found.allow_for(computed_from(@what_drops_item(value)))
  found
}

fn Walker.examine_object(
  edit self,
  holder: Case,
  id: ObjectId,
  edit opened: Set<ObjectId>,
) -> Lineage {
  opened.add(id)
  var found: Lineage = if @is_open(id) { copy @objects[id].lineage } else { :computed }
  for stored in @held_by(id) {
    item = as_part_of(@within(stored, holder.when), holder)
    found.allow_for(@examine_value(item, edit opened))
  }

  found
}

// Whether a constant may show that a setting is absent. A real default doesn't, and nor does a text
// that's only picked by a test.
fn Walker.may_show_absence(self, case: Case, literal: Literal) -> Bool {
  lookup = case.origin else return literal is not :text(_) or literal == :text("")
  match literal {
    :null | :text("") | :boolean(_) => not @seen.lookups[lookup].has_default
    :integer(0) => not @has_real_default(lookup)
    else => false
  }
}

fn Walker.has_real_default(self, lookup: LookupId) -> Bool {
  @seen.defaults.any(((id, default)) => id == lookup and default.fallback != :literal(:text("")))
}

// Returns the absences that decide whether an item is in its list.
fn Walker.what_drops_item(edit self, item: Value) -> Absences {
  if item.all(case => case.origin is not none) { return Absences() }  // It's part of a default.
  is_there = @coverage(item)
  var found = @what_decides(is_there, @path)
  for case in item {
    :reading(lookup, taken) = case.shape else continue
    if not taken.has(:each_part) or @has_real_default(lookup) { continue }
    name = copy @seen.lookups[lookup].name
    elsewhere = @without(@project(@path), @project(is_there))
    found.add(Absence { name, when: @without(elsewhere, @seen.is_set(name)) })
  }

  found
}

// Returns the absences that decide whether `part` of `whole` holds.
fn Walker.what_decides(edit self, part: Condition, whole: Condition) -> Absences {
  if part == whole { return Absences() }
  @what_leads_to(part, whole).union(@what_leads_to(@without(whole, part), whole))
}

// Returns the absences that lead to `part` of `whole`. There are none if the script may also get
// there with all filled in, so `not sms or token` doesn't call for SMS.
fn Walker.what_leads_to(edit self, part: Condition, whole: Condition) -> Absences {
  (inside, all) = (@project(part), @project(whole))
  var found = Absences(), all_filled = all
  if inside == all or not @follows_absences() { return found }
  settings = @seen.names_in(inside)
  for name in settings {
    narrower = @both(all_filled, @seen.has_value(name, "word"))
    if narrower != no { all_filled = narrower }
  }

  if @both(inside, all_filled) != no { return found }
  for name in settings {
    elsewhere = @both(@without(all, inside), @seen.has_value(name, "word"))
    is_mended = @seen.logic.forget(elsewhere, @seen.variables_of(name))
    when = @both(@without(inside, @seen.is_set(name)), is_mended)
    if when != no and @seen.lookups.any(lookup => lookup.name == name and not lookup.has_default) {
      found.add(Absence { name, when })
    }
  }

  found
}

fn adds_to(method: Str) -> Bool {
  method is "add" | "append" | "appendleft" | "extend" | "insert" | "put" | "update" | "write"
}

// Returns how a variable, or a part of one, is written.
fn written_as(forest: Forest, id: NodeId) -> Text? {
  match forest.nodes[id].form {
    :variable(name) => name
    :attribute(owner, name) => "{try written_as(forest, owner)}.{name}"
    :subscript(owner, key) if forest.nodes[key].form is :literal(literal) =>
      "{try written_as(forest, owner)}[{steps.text_of(literal)}]"
    :subscript(owner, _) => "{try written_as(forest, owner)}[]"
    else => none
  }
}

// Notes a change to `target`, if that's in a library's object such as a deque. The walk has no such
// objects, so it goes by how the target is written.
fn Walker.note_changed(edit self, owner: Value, target: NodeId, value: Value) fails TooComplex {
  if not owner.any(case => case.shape is :unknown) { return }
  absences = @what_leads_to(@path, @base).union(@lineage_from([value]).absences())
  if absences.is_empty() { return }
  forest = @forest
  @changed.get_or_insert(written_as(forest, target) else return, Set()).add_all(absences)
  if value.is_empty() and forest.nodes[target].form is :subscript(whole, _) {
    @note_changed(owner, whole, value: [])
  }
}

fn Walker.recall_changes(self, edit value: Value, id: NodeId) {
  lineage = computed_from(@changed.get(written_as(@forest, id) else return) else return)
  for edit case in value {
    if case.shape is :unknown { case.lineage.allow_for(lineage) }
  }
}

// Returns a part of the path, as `maybe` does, for a test of something that has this lineage.
// A guess isn't opaque, so it's never blurred with the outcome of work.
fn Walker.guess(edit self, lineage: Lineage) -> Condition {
  :absent(lost) = lineage else return @maybe()
  @guessed[@seen.logic.next_variable()] = lost
  @both(@path, @seen.add_guess())
}

fn Walker.rests_on_guess(self, condition: Condition) -> Bool {
  not @guessed.is_empty() and @seen.logic.support(condition).any(variable => @guessed.has(variable))
}

// Whether the script gets here whatever comes of its work.
fn Walker.is_past_no_work(self) -> Bool { @seen.logic.opaque_depth(@path) == 0 }

// These faults come last, so that a fault that was followed is the one that's shown.
fn Walker.judge_guesses(edit self) {
  if @guessed.is_empty() { return }
  for stop in @seen.stops.keys() {
    @run_job(stop.place, walker => walker.blame_absences(stop, ending: none))
  }

  for ending in copy @endings.found {
    @run_job(ending.stop.place, walker => walker.blame_absences(ending.stop, ending))
  }
}

fn Walker.blame_absences(edit self, stop: Stop, ending: Ending?) {
  if not @rests_on_guess(stop.path) { return }
  for cause in needs.causes_of(edit @seen, stop) {
    variables = cause.cube.map(pair => pair.0)
    guesses = variables.filter(variable => @guessed.has(variable))
    last = guesses.max() else continue

    // Something else has to go wrong after the guess, such as a request.
    if variables.any(variable => variable > last and not @seen.tests.has(variable)) { continue }
    way = @both(stop.path, @seen.logic.of_cube(cause.cube))
    reach = if ending is some(early) { @idle_on(way, guesses, early) } else { @project(way) }
    reason: Reason = if ending is none { :stops } else { :ends_early }
    for Absence { name, when } in guesses.flat_map(guess => @guessed[guess].keys()) {
      if ending is some(early) and not @would_use(name, early) { continue }
      @seen.faults.push(Fault { name, when: @both(when, reach), place: stop.place, reason })
    }
  }
}
