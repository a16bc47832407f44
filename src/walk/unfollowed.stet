// A safety net for operations that the walk doesn't follow, such as `missing[:3]`. If Python works
// out a result by itself, from something that shows a setting to be absent, the result keeps that
// absence in its lineage, and a test of it is a guess. What a library has worked on, or been mixed
// with, is the outcome of work, and keeps none.
part of walk

// The operation that's being evaluated. A call's first operand is its function, or its receiver.
type Operation { operands: List<Value> = [], is_followed: Bool = true, has_done_work: Bool = false }

fn Walker.add_operand(edit self, value: Value) {
  for case in value { add_sources(edit @inputs, case) }
  @operation.operands.push(value)
}

// Returns the result of an operation that isn't followed.
fn Walker.unfollowed(edit self) -> Value {
  @operation.is_followed = false
  @unknown()
}

// Marks the result of a node's operation with what went into it.
fn Walker.mark_result(edit self, value: Value, id: NodeId, operation: Operation) -> Value {
  forest = @forest
  form = forest.nodes[id].form
  if form is :call(callee, _) {
    method: Str? = if forest.nodes[callee].form is :attribute(_, name) { name } else { none }
    return @mark_result_of_call(value, method, operation)
  }

  @with_lineage(value, @lineage_from(operation.operands, is_joined: joins_text(form)))
}

fn Walker.mark_result_of_call(
  edit self,
  value: Value,
  method: Str?,
  operation: Operation,
) -> Value {
  callee = operation.operands.first() else return value
  if operation.is_followed or operation.has_done_work { return value }
  if callee.any(case => @is_work(case, method)) { return value }

  // A library's function, or the module that it's in, is no part of what it works on.
  first = if callee.all(case => case.shape is :external(_)) { 1 } else { 0 }
  @with_lineage(value, @lineage_from(operation.operands[first..]))
}

// Gives each unknown case the part of a lineage that can apply to it. Work leaves it as it is.
fn Walker.with_lineage(edit self, value: Value, lineage: Lineage) -> Value {
  if lineage is :work { return value }
  absences = lineage.absences()
  var marked = copy value
  for edit case in marked {
    if case.shape is not :unknown | :argument | :built(_) { continue }
    reach = @project(case.when)
    var kept = Absences()
    for absence in absences {
      when = @both(absence.when, reach)
      if when != no { kept.add(Absence { ..absence, when }) }
    }

    case.lineage = computed_from(kept)
  }

  marked
}

// Returns the lineage of a value that Python works out from all of these. It's the outcome of work
// if any of them is.
fn Walker.lineage_from(edit self, operands: [Value], is_joined: Bool = false) -> Lineage {
  if not @follows_absences() { return :work }
  var all = Lineage.computed
  for operand in operands {
    var opened = Set<ObjectId>()
    own = @examine_value(@within(operand, @path), edit opened, is_joined)
    if own is :work { return :work }
    all.allow_for(own)
  }

  all
}

// Finds what shows in a value, or in anything that it holds.
fn Walker.examine_value(
  edit self,
  value: Value,
  edit opened: Set<ObjectId>,
  is_joined: Bool = false,
) -> Lineage fails TooComplex {
  var found = Lineage.computed
  for case in value {
    found.allow_for(match case.shape {
      :unknown | :argument | :built(_) => case.lineage
      :external(name) => if only_computes(name) { :computed } else { :work }

      // An empty text leaves no mark on the text that it's joined to.
      :constant(_) if is_joined and is_empty_default(case) => :computed
      :constant(literal) if @may_show_absence(case, literal) =>
        computed_from(@what_decides(case.when, @path))
      :object(id) if not opened.has(id) => @examine_object(case, id, edit opened)
      else => :computed
    })
  }

  found.allow_for(computed_from(@what_drops_item(value)))
  found
}

fn Walker.examine_object(
  edit self,
  holder: Case,
  id: ObjectId,
  edit opened: Set<ObjectId>,
) -> Lineage {
  opened.add(id)
  var found: Lineage = if @is_open(id) { copy @objects[id].lineage } else { :computed }
  for stored in @held_by(id) {
    item = as_part_of(@within(stored, holder.when), holder)
    found.allow_for(@examine_value(item, edit opened))
  }

  found
}

// Whether a constant may show that a setting is absent. A real default doesn't, and nor does a text
// that's only picked by a test.
fn Walker.may_show_absence(self, case: Case, literal: Literal) -> Bool {
  lookup = case.origin else return literal is not :text(_) or literal == :text("")
  match literal {
    :null | :text("") | :boolean(_) => not @seen.lookups[lookup].has_default
    :integer(0) => not @has_real_default(lookup)
    else => false
  }
}

fn Walker.has_real_default(self, lookup: LookupId) -> Bool {
  @seen.defaults.any(((id, default)) => id == lookup and default.fallback != :literal(:text("")))
}
