// The parts of a value that's split, as in `host, port = server.split(":")`.
part of walk

// Returns the nodes whose value goes straight into a fixed number of names, with that number.
fn unpacked_nodes(forest: Forest) -> Map<NodeId, Int> {
  var counts = Map<NodeId, Int>()
  for id, node in reverse forest.nodes {
    match node.form {
      :assignment(targets, source) => for target in targets {
        :sequence(items) = forest.nodes[target].form else continue
        if items.all(item => item is :plain(_)) { counts[source] = items.size }
      }
      :branch(_, then, otherwise) => {
        count = copy counts.get(id) else continue
        counts[then] = count
        counts[otherwise] = count
      }
      else => {}
    }
  }

  counts
}

// Returns how a call of a text's method splits it, if that's written out.
fn cut_by(method: Str, arguments: Arguments) -> Cut? {
  if arguments.has_more { return none }
  separator = try only_text(try arguments.get(0, "sep"))
  is_from_end = method is "rsplit" | "rpartition"
  if separator.is_empty() { return none }
  if method is "partition" | "rpartition" {
    return Cut { separator, is_from_end, keeps_separator: true }
  }

  if method is not "split" | "rsplit" { return none }
  given = arguments.get(1, "maxsplit") else return Cut { separator, is_from_end }
  :integer(max_splits) = try only_literal(given) else return none
  Cut { separator, max_splits, is_from_end }
}

// Only a whole value is checked, since the tests of a list's items aren't worked out.
fn Walker.note_unpacking(edit self, text: Case, cut: Cut) {
  :reading(lookup, taken) = text.shape else return
  count = copy @unpacked.get(@at) else return
  if not cut.keeps_separator and taken.all(earlier => earlier.is_tidying()) {
    @add_use_at(@place(@at), lookup, taken + [:unpack(cut.separator, cut.max_splits, count)])
  }
}

// If a case is a setting that has been split, returns what a step on those parts gives.
fn Walker.of_parts(self, list: Case, step_for: fn(Cut) -> Step) -> Value? {
  :reading(lookup, taken) = list.shape else return none
  cut = match try taken.last() {
    :split(separator) => Cut { separator }
    :cut(given) => copy given
    else => return none
  }

  @certain(:reading(lookup, taken[..taken.size - 1] + [step_for(cut)]), list.origin)
}

// Returns what one of the targets gets, when something that isn't a known list is unpacked.
fn Walker.unpacked_item(self, list: Case, targets: [Argument], at: Int) -> Value {
  star = targets.find_where(target => target is :starred(_))
  if star == at { return @unknown() }
  index = if star is some(before) and before < at { at - targets.size } else { at }
  count: Int? = if star is none { targets.size } else { none }
  @of_parts(list, cut => :one_part(cut, index, count)) else @unknown()
}

// Returns the lookup whose value a case is, unless that has been taken apart.
fn whole_reading(case: Case) -> LookupId? {
  :reading(lookup, taken) = case.shape else return none
  if steps.takes_apart(taken) { none } else { lookup }
}
