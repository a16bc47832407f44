// Changes to a library's objects, as in `if not token: missing.append("TOKEN")` for a deque. The
// walk has no such objects, so it goes by how the changed thing is written.
part of walk

fn adds_to(method: Str) -> Bool {
  method is "add" | "append" | "appendleft" | "extend" | "insert" | "put" | "update" | "write"
}

// Returns how a variable, or a part of one, is written.
fn written_as(forest: Forest, id: NodeId) -> Text? {
  match forest.nodes[id].form {
    :variable(name) => name
    :attribute(owner, name) => "{try written_as(forest, owner)}.{name}"
    :subscript(owner, key) if forest.nodes[key].form is :literal(literal) =>
      "{try written_as(forest, owner)}[{steps.text_of(literal)}]"
    :subscript(owner, _) => "{try written_as(forest, owner)}[]"
    else => none
  }
}

// Notes a change to `target`, if that's in a library's object.
fn Walker.note_changed(edit self, owner: Value, target: NodeId, value: Value) fails TooComplex {
  if not owner.any(case => case.shape is :unknown) { return }
  absences = @what_leads_to(@path, @base).union(@lineage_from([value]).absences())
  if absences.is_empty() { return }
  forest = @forest
  @process.changed.get_or_insert(written_as(forest, target) else return, Set()).add_all(absences)
  if value.is_empty() and forest.nodes[target].form is :subscript(whole, _) {
    @note_changed(owner, whole, value: [])
  }
}

// Gives a node's value the absences that led to changes in it.
fn Walker.recall_changes(self, edit value: Value, id: NodeId) {
  if @process.changed.is_empty() { return }
  lineage = computed_from(@process.changed.get(written_as(@forest, id) else return) else return)
  for edit case in value {
    if case.shape is :unknown { case.lineage.allow_for(lineage) }
  }
}
