// Reading the environment, and what goes wrong when a setting is absent.
part of walk

const environment = "os.environ"

// A copy has the same settings, but writing to it doesn't change the original. Its name says which
// dictionary holds what has been put in it.
fn copy_name(own_entries: ObjectId) -> Text { "os.environ.copy({own_entries})" }

fn own_entries_of(name: Str) -> ObjectId? {
  (try (try name.strip_prefix("os.environ.copy(")).strip_suffix(")")).to_int()
}

fn is_environment(name: Str) -> Bool {
  name is "os.environb" or name == environment or own_entries_of(name) is not none
}

// Returns the usual name of an attribute of something from outside the scripts.
fn external_name(owner: Str, attribute: Str) -> Text {
  match (owner, attribute) {
    (_, "os") => "os"  // Any module that imports it has it.
    ("posix", "environ") => "os.environb"
    ("nt", "environ") => environment
    else => "{owner}.{attribute}"
  }
}

// Whether this is the environment, or a function that reads it.
fn reads_environment(name: Str) -> Bool {
  name is "os.getenv" | "os.getenvb" or is_environment(name) or is_environment(name.cut_last('.').0)
}

fn is_only_environment(value: Value) -> Bool {
  not value.is_empty() and value.all(case => case.shape is :external(name) and is_environment(name))
}

// Returns a dictionary for what a script puts in its environment, or in a copy of it.
fn Walker.new_environment(edit self) -> ObjectId {
  id = @add_object(Object { kind: :dictionary })
  @environments.add(id)
  id
}

// Stands for `{**defaults, **os.environ, "A": "x"}`, which takes entries as `new_dictionary` does.
fn Walker.copy_environment(edit self, entries: [(Value?, Value)]) -> Value {
  id = @new_environment()
  for (key, value) in entries {
    if key is not none or not is_only_environment(value) {
      @escape(value)
      @update(id, [(key, value)])
      continue
    }

    for name, fallback in copy @objects[id].slots {
      _ = @only_where(@coverage(fallback), walker => {
        walker.store(id, name, walker.look_up(environment, walker.constant(:text(name)), fallback))
        []
      })
    }

    for case in value {
      if case.shape is :external(name) and own_entries_of(name) is some(other) {
        @put_all(id, [Case { when: case.when, shape: :object(other) }])
      }
    }
  }

  @certain(:external(copy_name(id)))
}

// Calls `action` with each name that `key` may be.
fn Walker.each_name(
  edit self,
  key: Value,
  action: fn(edit Walker, Str) -> Value fails TooComplex,
) -> Value {
  @each_case(key, (walker, case) => {
    for frame in walker.job.frames { walker.functions.helpers.add(frame.function.node) }
    if case.shape is :constant(:text(name)) { return action(edit walker, name) }
    walker.escape_case(case)
    if not (case.shape is :argument and walker.job.is_unused_helper) {
      walker.add_gap(:computed_name)
    }

    walker.unknown()
  })
}

fn Walker.add_lookup(edit self, name: Str) -> LookupId {
  @counts.sightings += 1
  @resume(name, @path)
  for frame in @job.frames {
    if frame.is_given(name) { @evidence.readers.add(frame.function.node) }
  }

  @seen.lookups.push(Lookup { name, place: @place_naming(name), program: @process.program })
  @seen.lookups.size - 1
}

fn Walker.add_use(edit self, lookup: LookupId, take taken: List<Step>) {
  place = if steps.takes_apart(taken) {
    @place(@at)
  } else {
    @place_naming(@seen.lookups[lookup].name)
  }

  @add_use_at(place, lookup, taken)
}

fn Walker.add_use_at(edit self, take place: Place, lookup: LookupId, take taken: List<Step>) {
  Lookup { name, place: lookup_place, .. } = copy @seen.lookups[lookup]
  use = Use { steps: taken, when: @project(@path), place, lookup_place }
  @seen.uses.get_or_insert(name, Set()).add(use)
}

// With no `fallback`, an absent setting raises KeyError.
fn Walker.look_up(edit self, owner: Str, key: Value, fallback: Value?) -> Value {
  @each_name(key, (walker, name) => {
    var value = walker.supplied_value(owner, name)
    is_external = walker.without(yes, walker.coverage(value))
    walker.merge(
      edit value,
      walker.only_where(is_external, inner => inner.look_up_name(name, fallback)),
    )
    value
  })
}

// The script sets a variable itself, so later lookups don't see the settings file.
fn Walker.supply(edit self, owner: Str, key: Value, value: Value) {
  if own_entries_of(owner) is some(id) {
    @escape(value)  // A copy is usually for a child process.
    return @put(id, key, value)
  }

  text = @refuse_none(value)
  name = only_text(key) else return @escape(text)
  @store(@process.supplied, name, text)
  if @is_in_program() {
    @process.suppliers[name] = @place(@at).script
  } else {
    _ = @process.suppliers.swap_remove(name)
  }
}

// Stands for `os.environ.update(…)`.
fn Walker.supply_all(edit self, owner: Str, arguments: Arguments) -> Value {
  result = @call_unknown(arguments)
  given = @add_object(Object { kind: :dictionary })
  @update(given, entries_in(arguments))
  for name, value in copy @objects[given].slots {
    text = value.filter(case => case.shape is not :constant(:null))  // A None is already a fault.
    _ = @only_where(@coverage(text), walker => {
      walker.supply(owner, walker.constant(:text(name)), text)
      []
    })
  }

  result
}

// A program that sets a variable for another script may only be a test or a demo of it, so that
// script may also run without.
fn Walker.supplied_value(edit self, owner: Str, name: Str) -> Value {
  is_for_another =
    @process.suppliers.get(name) is some(script) and script != @place_naming(name).script
  value = @within(@slot(@process.supplied, name), if is_for_another { @maybe() } else { @path })
  if own_entries_of(owner) is some(id) { @or_else(@slot(id, name), value) } else { value }
}

fn Walker.look_up_name(edit self, name: Str, fallback: Value?) -> Value {
  lookup = @add_lookup(name)
  is_set = @seen.is_set(name)
  var value = @within(@certain(:reading(lookup, [])), is_set)
  if edit @job.frames.last() is some(frame) {
    if frame.is_given(name) { frame.lookup = lookup }
  }

  absent = match fallback {
    some(given) => {
      cases = @stand_in(lookup, @within(given, @path))
      @add_defaults(lookup, cases)
      has_default = cases.any(case => case.shape is not :constant(:null | :text("")))
      @seen.lookups[lookup].has_default = has_default
      cases.map(case => Case { ..case, origin: case.origin else lookup })
    }
    none => @only_where(@without(@path, is_set), walker => walker.crash(lookup, "KeyError"))
  }

  @merge(edit value, @within(absent, @without(@path, is_set)))
  value
}

// Python raises an exception here, because of what `origin` gave.
fn Walker.crash(edit self, origin: LookupId?, exception: Str) -> Value {
  if @is_caught(exception, origin) { return [] }
  reason: Reason = if exception == "KeyError" { :no_fallback } else { :bad_operand }
  if origin is some(lookup) {
    @add_fault(lookup, reason)
    @note_halt(copy @seen.lookups[lookup].name)
  } else {
    @add_stop(@before_cases)
  }

  @certain(:unknown, origin)
}

fn Walker.add_fault(edit self, lookup: LookupId, reason: Reason) {
  name = @seen.lookups[lookup].name
  fault = Fault { name, when: @project(@path), place: @place_naming(name), reason }
  @seen.faults.push(fault)
}

fn Walker.call_environment(edit self, owner: Str, method: Str, arguments: Arguments) -> Value {
  key = arguments.get(0, "key") else @unknown()
  match method {
    "get" => @look_up(owner, key, arguments.get(1, "default") else @constant(:null))
    "pop" => @look_up(owner, key, arguments.get(1, "default"))
    "setdefault" if arguments.get(1) is some(fallback) => {
      value = @look_up(owner, key, fallback)
      @supply(owner, key, value)
      value
    }
    "update" => @supply_all(owner, arguments)
    "copy" => @copy_environment([(none, @certain(:external(owner)))])
    else => {
      @add_gap(:all_settings)
      @call_unknown(arguments)
    }
  }
}

const name_characters = ascii_set_where(c => c is 'A'..='Z' | 'a'..='z' | '0'..='9' | '_')

// Whether this text is neither written out in the scripts nor a setting's own value.
fn Walker.is_unseen_text(self, case: Case) -> Bool {
  if case.shape is :constant(_) | :reading(_, _) { return false }
  if case.shape is :argument { return not @job.is_unused_helper }
  lookups = @sources_of([case]).keys().filter_map(source => {
    if source is :setting(lookup) { some(lookup) } else { none }
  })

  lookups.is_empty() or lookups.any(lookup => @worked_with.has(lookup))
}

// Stands for `os.path.expandvars`, which leaves a `$NAME` as it is if the setting is absent.
fn Walker.expand_variables(edit self, value: Value) -> Value {
  if value.any(case => @is_unseen_text(case)) { @add_gap(:computed_name) }
  var ingredients = copy value
  for case in value {
    :constant(:text(text)) = case.shape else continue
    for piece in steps.parts(text, "$")[1..] {
      rest = piece.trim_prefix("\{")
      name = rest[..rest.skip(0, name_characters)]
      if name.is_empty() { continue }
      key = @within(@constant(:text(name)), case.when)
      ingredients.append(@to_text(@look_up(environment, key, @constant(:null))))
    }
  }

  @mix(ingredients)
}
