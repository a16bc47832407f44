// The parts of a value that's split, as in `host, port = server.split(":")`.
part of walk

// Returns the nodes whose value goes straight into a fixed number of names, with that number.
fn unpacked_nodes(forest: Forest) -> Map<NodeId, Int> {
  var counts = Map<NodeId, Int>()
  for id, node in reverse forest.nodes {
    match node.form {
      :assignment(targets, source) => for target in targets {
        :sequence(items) = forest.nodes[target].form else continue
        if items.all(item => item is :plain(_)) { counts[source] = items.size }
      }
      :branch(_, then, otherwise) => {
        count = copy counts.get(id) else continue
        counts[then] = count
        counts[otherwise] = count
      }
      else => {}
    }
  }

  counts
}

// What's known of how a call of a text's method splits it. All are none if it's no split.
type Splitting {
  exact: Cut? = none,     // if it's at a separator, and all of its arguments are written out
  as_list: Cut? = none,   // if it's a `split` with no limit by position. Its keywords are ignored.
  of_empty: Cut? = none,  // if enough is known to split the empty text, whatever the limit is
}

fn splitting_of(method: Str, arguments: Arguments) -> Splitting {
  keeps_separator = method is "partition" | "rpartition"
  if not keeps_separator and method is not "split" | "rsplit" { return Splitting {} }
  is_from_end = method is "rsplit" | "rpartition"
  unlimited = only_text(arguments.get(0, "sep") else []).map(separator => Cut { separator })
  limit: Literal? = match arguments.get(1, "maxsplit") {
    some(given) if not keeps_separator => only_literal(given)
    else => :integer(-1)
  }

  is_exact = not arguments.has_more and unlimited?.separator != ""
  Splitting {
    exact: if is_exact and limit is some(:integer(max_splits)) {
      unlimited.map(cut => Cut { ..cut, max_splits, is_from_end, keeps_separator })
    } else {
      none
    },
    as_list: match (method, arguments.positional.size) {
      ("split", 0) => Cut { separator: "" }
      ("split", 1) => unlimited
      else => none
    },
    of_empty: if keeps_separator { none } else { unlimited },
  }
}

// Only a whole value is checked, since the tests of a list's items aren't worked out.
fn Walker.note_unpacking(edit self, text: Case, cut: Cut) {
  :reading(lookup, taken) = text.shape else return
  count = copy @unpacked.get(@at) else return
  if not cut.keeps_separator and taken.all(earlier => earlier.is_tidying()) {
    @add_use_at(@place(@at), lookup, taken + [:unpack(cut, count)])
  }
}

// If a case is a setting that has been split, returns what a step on those parts gives.
fn Walker.of_parts(self, list: Case, step_for: fn(Cut) -> Step) -> Value? {
  :reading(lookup, taken) = list.shape else return none
  (:split(cut) | :cut(cut)) = try taken.last() else return none
  @certain(:reading(lookup, taken[..taken.size - 1] + [step_for(cut)]), list.origin)
}

// Returns what one of the targets gets, when something that isn't a known list is unpacked.
fn Walker.unpacked_item(self, list: Case, targets: [Argument], at: Int) -> Value {
  star = targets.find_where(target => target is :starred(_))
  if star == at { return @unknown() }
  index = if star is some(before) and before < at { at - targets.size } else { at }
  count: Int? = if star is none { targets.size } else { none }
  @of_parts(list, cut => :one_part(cut, index, count)) else @unknown()
}

// Returns the lookup whose value a case is, unless that has been taken apart.
fn whole_reading(case: Case) -> LookupId? {
  :reading(lookup, taken) = case.shape else return none
  if steps.takes_apart(taken) { none } else { lookup }
}
