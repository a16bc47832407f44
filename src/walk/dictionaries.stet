// Dictionaries, whose entries are followed if their keys are text that's known.
part of walk

// A larger table is data, and not a list of a setting's choices.
const max_choices = 32

fn Walker.dictionary_in(self, case: Case) -> ObjectId? {
  :object(id) = case.shape else return none
  if @objects[id].kind is :dictionary { id } else { none }
}

// Builds a dictionary from entries, of which one with no key is a whole `**dictionary`.
fn Walker.new_dictionary(edit self, entries: [(Value?, Value)]) -> Value {
  if entries.any(((key, value)) => key is none and is_only_environment(value)) {
    return @copy_environment(entries)
  }

  id = @add_object(Object { kind: :dictionary })
  @update(id, entries)
  @certain(:object(id))
}

fn Walker.update(edit self, id: ObjectId, entries: [(Value?, Value)]) {
  for (key, value) in entries {
    if key is some(known) { @put(id, known, value) } else { @put_all(id, value) }
  }
}

// Returns the entries that `dict(…)` or `update(…)` is given.
fn entries_in(arguments: Arguments) -> List<(Value?, Value)> {
  var entries = List<(Value?, Value)>()
  for value in arguments.positional { entries.push((none, value)) }
  for label, value in arguments.keywords {
    key: Value = [Case { when: yes, shape: :constant(:text(label)) }]
    entries.push((key, value))
  }

  if arguments.has_more { entries.push((none, [Case { when: yes, shape: :unknown }])) }
  entries
}

fn Walker.put(edit self, id: ObjectId, key: Value, value: Value) {
  @note_held(id, key + value)
  _ = @each_case(key, (walker, case) => {
    if case.shape is :constant(:text(name)) {
      walker.store(id, name, value)
      return []
    }

    held = if case.shape is :constant(_) { walker.lineage_from([value]) } else { case.lineage }
    walker.hold_unknown(id, if walker.is_past_no_work() { held } else { :work })
    walker.lose_track(id)
    walker.consume([[case], value])
  })
}

// Returns the keys and values in a list such as `zip(names, values)`, if they're all known.
fn Walker.pairs_in(edit self, list: Case) -> List<(Value, Value)>? {
  var pairs = List<(Value, Value)>()
  for item in try @exact_items(list) {
    [only] = item else return none
    [key, value] = try @exact_items(only) else return none
    pairs.push((key, value))
  }

  pairs
}

fn Walker.put_all(edit self, id: ObjectId, source: Value) {
  @note_held(id, source)
  _ = @each_case(source, (walker, case) => {
    if walker.pairs_in(case) is some(pairs) {
      for (key, value) in pairs { walker.put(id, key, value) }
      return []
    }

    other = walker.dictionary_in(case) else {
      walker.hold_unknown(id, walker.lineage_from([[case]]))
      walker.open_to_changes(id)
      return walker.consume([[case]])
    }

    if walker.is_open(other) { walker.open_to_changes(id) }
    for key, value in copy walker.objects[other].slots {
      _ = walker.only_where(walker.coverage(value), inner => {
        inner.store(id, key, value)
        []
      })
    }

    []
  })
}

// Entries that aren't known are put in a dictionary, and may or may not replace its settings.
fn Walker.open_to_changes(edit self, id: ObjectId) {
  settings = @settings_held(@certain(:object(id)))
  if not settings.is_empty() and @objects[id].open == no {
    outer = replace(edit @path, yes)
    @objects[id].intact = @may_keep(settings)
    @path = outer
  }

  @open_up(id, @path)
}

// Returns what's stored under `key`, with no case where there's nothing.
fn Walker.entry(edit self, id: ObjectId, key: Value) -> Value {
  var found = @each_case(key, (walker, case) => match case.shape {
    :constant(:text(name)) => walker.within(walker.slot(id, name), walker.path)
    :constant(_) => {
      walker.operation.is_followed = false  // Only the entries under a text are kept.
      []
    }
    :reading(_, _) if walker.objects[id].slots.size <= max_choices =>
      walker.entry_chosen_by(id, case)
    else => walker.consume([[case], walker.certain(:object(id))])
  })

  // An unknown change may have added the entry, or replaced it.
  if @is_open(id) {
    is_changed = @without(@maybe(), @objects[id].intact)
    found = @within(found, @without(yes, is_changed))
    @merge(edit found, @within(@unknown_item(id), is_changed))
  }

  found
}

// Stands for a table such as `SENDERS[mode]`, whose keys are the setting's choices.
fn Walker.entry_chosen_by(edit self, id: ObjectId, reading: Case) -> Value {
  if not @holds_only_answers(id) { @note_value_used([reading]) }
  var found = List<Case>(), left = @path
  for key, value in copy @objects[id].slots {
    is_chosen = @both(left, @truth(@apply_case(reading, :one_of([:text(key)]))))
    @merge(edit found, @within(value, is_chosen))
    left = @without(left, is_chosen)
  }

  found
}

fn Walker.required_entry(edit self, id: ObjectId, key: Value) -> Value {
  entry = @path
  var found = @entry(id, key)
  is_absent = if @is_open(id) { no } else { @without(@path, @coverage(found)) }
  @merge(edit found, @only_where(is_absent, walker => walker.throw("KeyError", entry)))
  @or_else(found, @unknown_item(id))
}

fn Walker.call_dictionary_method(
  edit self,
  id: ObjectId,
  method: Str,
  arguments: Arguments,
) -> Value {
  whole = @certain(:object(id))
  fallback = arguments.get(1) else @constant(:null)
  match method {
    "get" if arguments.get(0) is some(key) and @is_table_of_answers(id) =>
      @note_defaults(@or_else(made_from(@entry(id, key), @sources_of(key)), fallback))
    "get" if arguments.get(0) is some(key) => @or_else(@entry(id, key), fallback)
    "setdefault" if arguments.get(0) is some(key) => {
      value = @or_else(@entry(id, key), fallback)
      @put(id, key, value)
      value
    }
    "keys" => whole
    "copy" => @new_dictionary([(none, whole)])
    "values" | "items" => @list_entries(id, with_keys: method == "items")
    "update" => {
      @update(id, entries_in(arguments))
      @unknown()
    }
    else => {
      @lose_track_in_method(id)
      @call_unknown(arguments)
    }
  }
}

fn Walker.list_entries(edit self, id: ObjectId, with_keys: Bool) -> Value {
  var entries = Contents { others: if @is_open(id) { @unknown_item(id) } else { [] } }
  for key, value in copy @objects[id].slots {
    pair = Contents { items: [@constant(:text(key)), value] }
    entries.items.push(if with_keys { @within(@new_list(pair), @coverage(value)) } else { value })
  }

  @new_list(entries)
}

// Stands for `f(**value)`.
fn Walker.spread_keywords(edit self, value: Value, edit arguments: Arguments) {
  if value is [only] and @dictionary_in(only) is some(id) {
    for key, stored in copy @objects[id].slots { arguments.keywords[key] = @or_unknown(stored) }
    if @is_open(id) { arguments.has_more = true }
  } else {
    @escape(value)
    arguments.has_more = true
  }
}
