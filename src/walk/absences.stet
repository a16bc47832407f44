// What shows that a setting is absent, in a value or in a part of the path.
part of walk

// Under this condition, a value is different because this setting is absent.
type Absence { name: Text, when: Condition }

type Absences = Set<Absence>

// How an unknown value came about.
type Lineage =
  | computed          // Python worked it out, from nothing that shows an absence
  | work              // it's the outcome of work, or nothing is known of it
  | absent(Absences)  // Python worked it out from these, of which there's at least one

fn computed_from(take absences: Absences) -> Lineage {
  if absences.is_empty() { :computed } else { :absent(absences) }
}

fn Lineage.absences(self) -> Absences {
  if self is :absent(all) { all } else { Absences() }
}

// Allows for one more thing that a value may be or hold. An absence outranks work, so that a list
// of what's missing still shows it if the list may also hold the failure of a request.
fn Lineage.allow_for(edit self, other: Lineage) {
  match other {
    :computed => {}
    :work => if self is :computed { self = :work }
    :absent(more) => if edit self is :absent(known) { known.add_all(more) } else { self = other }
  }
}

// Returns the lineage that these cases already have, whichever of them holds.
fn recorded_lineage(value: Value) -> Lineage {
  var all = Lineage.computed
  for case in value { all.allow_for(case.lineage) }
  all
}

fn has_absences(case: Case) -> Bool { case.lineage is :absent(_) }

// Only the walk for settings decides what's required. So the walk for paths has no use for
// absences, and makes no assumptions about them, which would only add to its conditions.
fn Walker.follows_absences(self) -> Bool { not @follows_paths }

// Returns the absences that decide whether an item is in its list.
fn Walker.what_drops_item(edit self, item: Value) -> Absences {
  if item.all(case => case.origin is not none) { return Absences() }  // It's part of a default.
  is_there = @coverage(item)
  var found = @what_decides(is_there, @path)
  for case in item {
    :reading(lookup, taken) = case.shape else continue
    if not taken.has(:each_part) or @has_real_default(lookup) { continue }
    name = copy @seen.lookups[lookup].name
    elsewhere = @without(@project(@path), @project(is_there))
    found.add(Absence { name, when: @without(elsewhere, @seen.is_set(name)) })
  }

  found
}

// Returns the absences that decide whether `part` of `whole` holds.
fn Walker.what_decides(edit self, part: Condition, whole: Condition) -> Absences {
  if part == whole { return Absences() }
  @what_leads_to(part, whole).union(@what_leads_to(@without(whole, part), whole))
}

// Returns the absences that lead to `part` of `whole`. There are none if the script may also get
// there with all filled in, so `not sms or token` doesn't call for SMS.
fn Walker.what_leads_to(edit self, part: Condition, whole: Condition) -> Absences {
  (inside, all) = (@project(part), @project(whole))
  var found = Absences(), all_filled = all
  if inside == all or not @follows_absences() { return found }
  settings = @seen.names_in(inside)
  for name in settings {
    narrower = @both(all_filled, @seen.has_value(name, "word"))
    if narrower != no { all_filled = narrower }
  }

  if @both(inside, all_filled) != no { return found }
  for name in settings {
    elsewhere = @both(@without(all, inside), @seen.has_value(name, "word"))
    is_mended = @seen.logic.forget(elsewhere, @seen.variables_of(name))
    when = @both(@without(inside, @seen.is_set(name)), is_mended)
    if when != no and @seen.lookups.any(lookup => lookup.name == name and not lookup.has_default) {
      found.add(Absence { name, when })
    }
  }

  found
}
