// A value that's split and unpacked straight away, as in `host, port = server.split(":")`.
part of walk

// Returns the nodes whose value goes straight into a fixed number of names, with that number.
fn unpacked_nodes(forest: Forest) -> Map<NodeId, Int> {
  var counts = Map<NodeId, Int>()
  for id, node in reverse forest.nodes {
    match node.form {
      :assignment(targets, source) => for target in targets {
        :sequence(items) = forest.nodes[target].form else continue
        if items.all(item => item is :plain(_)) { counts[source] = items.size }
      }
      :branch(_, then, otherwise) => {
        count = copy counts.get(id) else continue
        counts[then] = count
        counts[otherwise] = count
      }
      else => {}
    }
  }

  counts
}

// Returns what the current call of a text's method asks of it, if that's a split that's unpacked.
fn Walker.unpacking_step(self, method: Str, arguments: Arguments) -> Step? {
  if method is not "split" | "rsplit" or arguments.has_more { return none }
  count = try @unpacked.get(@at)
  separator = try only_text(try arguments.get(0, "sep"))
  given = arguments.get(1, "maxsplit") else @constant(:integer(-1))
  :integer(max_splits) = try only_literal(given) else return none
  :unpack(separator, max_splits, count)
}

// Only a whole value is checked, since the tests of a list's items aren't worked out.
fn Walker.note_unpacking(edit self, text: Case, method: Str, arguments: Arguments) {
  :reading(lookup, taken) = text.shape else return
  step = @unpacking_step(method, arguments) else return
  if taken.all(earlier => earlier.is_tidying()) { @add_use_at(@place(@at), lookup, taken + [step]) }
}
