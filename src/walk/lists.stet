// Lists, tuples and sets, and the loops over them. An item is only there where its cases hold, so
// `[name for name in NAMES if not os.getenv(name)]` is empty just when all of them are set.
part of walk

// `others` stands for any number of further items, and is empty if all are known.
type Contents { items: List<Value> = [], others: Value = [] }

// Where the current turn of a loop has met a `break`, and where a `continue`.
type Turn { left: Condition = no, skipped: Condition = no }

fn Walker.new_list(edit self, take contents: Contents) -> Value {
  id = @add_object(Object { kind: :list, depth: @seen.logic.opaque_depth(@path) })
  @extend(id, contents)
  @certain(:object(id))
}

fn Walker.extend(edit self, list: ObjectId, contents: Contents) {
  @note_held(list, contents.others)
  for item in contents.items {
    @note_held(list, item)
    present = @blur(item)
    if @is_clutter(list, present) {
      @open_up(list, @path)
    } else {
      @objects[list].items.push(present)
    }
  }

  @note_change(list)
  if not contents.others.is_empty() {
    @escape(contents.others)
    @hold_unknown(list, recorded_lineage(contents.others))
    @open_up(list, @coverage(contents.others))
  }
}

fn Walker.open_up(edit self, id: ObjectId, condition: Condition) {
  open = @either(@objects[id].open, @project(condition))
  @objects[id].open = open
}

fn Walker.is_open(edit self, id: ObjectId) -> Bool { @both(@objects[id].open, @path) != no }

fn Walker.note_change(edit self, id: ObjectId) {
  @objects[id].escaped = no

  // The walk makes one turn of a loop over unknown items, and that may stand for many.
  if id < @around.objects_before_loop { @open_up(id, @path) }
}

fn Walker.contents(edit self, value: Value) -> Contents {
  var found = Contents {}
  found.others = @each_case(value, (walker, case) => match case.shape {
    :object(id) if walker.objects[id].kind is :list | :dictionary => {
      found.items.append(walker.items_of(id).map(item => as_part_of(item, case)))
      walker.within(walker.unknown_item(id), walker.objects[id].open)
    }
    :reading(_, [.., :split(_)]) => walker.apply_case(case, :each_part)
    :constant(:null) => walker.crash(case.origin, "TypeError")
    :argument => [case]
    else => walker.with_lineage(walker.consume([[case]]), walker.lineage_from([[case]]))
  })

  @take_in(value)
  found.others = made_from(found.others, @sources_of(value))
  @forget_work(edit found.others)
  found
}

// Returns something that an open list or dictionary may hold.
fn Walker.unknown_item(edit self, id: ObjectId) -> Value {
  @with_lineage(@unknown(), copy @objects[id].lineage)
}

// Something of this lineage is about to be among what an object holds that isn't known.
fn Walker.hold_unknown(edit self, id: ObjectId, lineage: Lineage) {
  if @objects[id].open == no { @objects[id].lineage = :computed }
  @objects[id].lineage.allow_for(lineage)
}

// The items of a default aren't further defaults.
fn as_part_of(take item: Value, whole: Case) -> Value {
  for edit case in item {
    if case.shape is not :constant(:null) { case.origin = case.origin else whole.origin }
  }

  item
}

// A dictionary's items are its keys.
fn Walker.items_of(edit self, id: ObjectId) -> List<Value> {
  var items = copy @objects[id].items
  for key in @objects[id].slots.keys() {
    items.push([Case { when: @coverage(@slot(id, key)), shape: :constant(:text(key)) }])
  }

  items.map(item => @within(item, @path)).filter(item => not item.is_empty())
}

// Returns a list's items, if each is sure to be at its position.
fn Walker.exact_items(edit self, case: Case) -> List<Value>? {
  :object(id) = case.shape else return none
  if @objects[id].kind is :list { @whole_items(id) } else { none }
}

fn Walker.whole_items(edit self, id: ObjectId) -> List<Value>? {
  if @objects[id].is_shuffled or @is_open(id) { return none }
  items = @items_of(id)
  if items.all(item => @coverage(item) == @path) { items } else { none }
}

fn Walker.evaluate_sequence(edit self, written: [Argument]) -> Value {
  var all = Contents {}
  for item in written {
    match item {
      :plain(id) => all.items.push(@evaluate(id))
      :starred(id) => {
        Contents { items, others } = @contents(@evaluate(id))
        all.items.append(items)
        all.others.append(others)
      }
      else => panic("a list has no keywords")
    }
  }

  @new_list(all)
}

fn Walker.unpack(edit self, targets: [Argument], value: Value) {
  sources = if value is [only] and @exact_items(only)?.size == targets.size {
    Set<Source>()
  } else {
    @sources_of(value)
  }

  _ = @each_case(value, (walker, case) => {
    walker.expect_items(case, targets.count(target => target is :plain(_)), "ValueError")
    items = walker.exact_items(case) else []
    is_exact = items.size == targets.size and targets.all(target => target is :plain(_))
    if not is_exact { walker.escape_case(case) }
    lineage: Lineage = if is_exact { :work } else { walker.lineage_from([[case]]) }
    for at, target in targets {
      (:plain(id) | :starred(id)) = target else panic("a list has no keywords")
      item = if is_exact {
        items[at]
      } else {
        walker.with_lineage(walker.unpacked_item(case, targets, at), lineage)
      }

      walker.assign(id, made_from(item, sources))
    }

    []
  })
}

fn Walker.item_at(edit self, list: Case, index: Value) -> Value {
  if only_literal(index) is some(:integer(at)) {
    @expect_items(list, if at < 0 { -at } else { at.saturating_add(1) }, "IndexError")
    if @exact_items(list) is some(items)
        and items.get(if at < 0 { items.size + at } else { at }) is some(item) {
      return item
    }

    if @of_parts(list, cut => :one_part(cut, at, none)) is some(part) {
      _ = @consume([[list]])
      return part
    }
  }

  @consume([[list], index])
}

fn Walker.call_list_method(edit self, list: ObjectId, method: Str, arguments: Arguments) -> Value {
  match (method, copy arguments.positional) {
    ("append" | "add", [item]) => @extend(list, Contents { items: [item] })
    ("extend" | "update", [more]) => @extend(list, @contents(more))
    ("insert", [_, item]) => {
      @extend(list, Contents { items: [item] })
      @objects[list].is_shuffled = true
    }
    ("sort" | "reverse", []) => {
      _ = @consume([@certain(:object(list))] + arguments.keywords.values())
      @objects[list].is_shuffled = true
    }
    ("copy", []) => return @new_list(@contents(@certain(:object(list))))
    else => {
      @lose_track_in_method(list)
      for value in arguments.positional { @note_held(list, value) }
      _ = @call_unknown(arguments)
    }
  }

  @unknown()
}

// Something has changed an object in a way that isn't followed.
fn Walker.lose_track(edit self, id: ObjectId) {
  @escape_object(id)
  items = (copy @objects[id].items).map(item => @overwrite(item, []))
  @objects[id].items = items
  for key in @objects[id].slots.keys() { @store(id, key, []) }
  @open_up(id, @path)
}

// The same, where one of its own methods has changed it, or may have.
fn Walker.lose_track_in_method(edit self, id: ObjectId) {
  var held = @lineage_from([@certain(:object(id))])
  if held is not :work { held.allow_for(computed_from(@what_decides(@path, @base))) }
  @hold_unknown(id, held)
  @lose_track(id)
}

fn Walker.escape_object(edit self, id: ObjectId) {
  reach = @project(@path)
  if @without(reach, @objects[id].escaped) == no { return }
  escaped = @either(reach, @objects[id].escaped)
  @objects[id].escaped = escaped
  if @objects[id].kind is :instance | :class | :module { @functions.exposed.add((id, reach)) }
  for base in copy @objects[id].bases { @escape_object(base) }

  // A library may call a function that's in a list, but seldom every method of an object.
  has_methods = @objects[id].kind is :class | :module
  for value in @objects[id].items + @objects[id].slots.values() {
    @escape(value.filter(case => not (has_methods and case.shape is :function(_))))
  }
}

// Returns where `test` is true of some item.
fn Walker.any_item(
  edit self,
  contents: Contents,
  test: fn(edit Walker, Value) -> Value fails TooComplex,
) -> Condition {
  var found = if contents.others.is_empty() {
    no
  } else {
    @both(@guess(recorded_lineage(contents.others)), @coverage(contents.others))
  }

  for stored in contents.items {
    item = @blur(stored)
    verdict = @only_where(@coverage(item), walker => test(edit walker, item))
    found = @truth(@blur(@boolean(@either(found, @truth(verdict)))))
  }

  found
}

fn Walker.is_filled(edit self, id: ObjectId) -> Condition {
  @any_item(@contents(@certain(:object(id))), (walker, _) => walker.constant(:boolean(true)))
}

fn Walker.count(edit self, contents: Contents) -> Value {
  total = @add_up(contents.items.map(item => @one_where(@coverage(@blur(item)))))
  if contents.others.is_empty() { return total }
  lineage = recorded_lineage(contents.others)
  @or_else(@within(total, @guess(lineage)), @with_lineage(@unknown(), lineage))
}

fn Walker.is_item(edit self, wanted: Value, container: Case) -> Value {
  contents = @contents([container])
  literals = contents.items.filter_map(item => {
    if @coverage(item) == @path { only_literal(item) } else { none }
  })

  is_plain = contents.others.is_empty() and literals.size == contents.items.size
  has_marker = wanted.any(case => @is_marker(case))
  if is_plain
      and not has_marker
      and wanted.all(case => case.shape is :constant(_) | :reading(_, _)) {
    return @apply(wanted, :one_of(literals))
  }

  if not contents.others.is_empty() { @mark_used(wanted) }
  @boolean(@any_item(contents, (walker, item) => walker.compare(wanted, :equal, item)))
}

fn Walker.mark_used(edit self, value: Value) {
  for case in value {
    if case.shape is :reading(lookup, _) { @seen.lookups[lookup].is_used = true }
  }
}

// Stands for `map(function, items)`.
fn Walker.map_items(edit self, function: Value, contents: Contents) -> Value {
  var mapped = Contents { items: contents.items.map(item => @map_item(function, item)) }
  @repeatedly(walker => { mapped.others = walker.map_item(function, contents.others) })
  @new_list(mapped)
}

fn Walker.map_item(edit self, function: Value, item: Value) -> Value {
  outer = replace(edit @operation, Operation { operands: [function, item] })
  value =
    @only_where(@coverage(item), walker => walker.call(function, Arguments { positional: [item] }))
  @mark_result_of_call(value, method: none, replace(edit @operation, outer))
}

fn Walker.run_loop(edit self, repeat: Loop) -> Value {
  contents = if repeat.items is some(items) {
    @contents(@evaluate(items))
  } else {
    Contents { others: @unknown() }
  }

  var left = no
  for item in contents.items { left = @either(left, @run_turn(repeat, @blur(item))) }
  if not contents.others.is_empty() {
    // An earlier turn may have changed these.
    for name in repeat.changes {
      _ = @only_where(@maybe(), walker => {
        walker.write_variable(name, made_from(walker.unknown(), Set.of([Source.earlier_turn])))
        []
      })
    }

    @repeatedly(walker => {
      item = walker.within(contents.others, walker.guess(recorded_lineage(contents.others)))
      left = walker.either(left, walker.run_turn(repeat, item))
    })
  }

  _ = @evaluate(repeat.otherwise)
  @path = @either(@path, left)
  @unknown()
}

// Runs code that may run any number of times. If a test in it could only go one way, it's run once
// more, since it may have left something behind that changes that. Doing so at every visit would
// take exponential time in nested loops.
fn Walker.repeatedly(edit self, turn: fn(edit Walker) fails TooComplex) {
  visit = (@at, @project(@path))
  foregone = @counts.foregone_tests
  outer = replace(edit @around.objects_before_loop, @objects.size)
  turn(edit self)
  if @counts.foregone_tests != foregone and not @job.repeated.has(visit) {
    @job.repeated.add(visit)
    turn(edit self)
  }

  @around.objects_before_loop = outer
}

// Runs the body where `item` is there, and returns where it left the loop.
fn Walker.run_turn(edit self, repeat: Loop, item: Value) -> Condition {
  @job.turns.push(Turn {})
  _ = @only_where(@coverage(item), walker => {
    if repeat.target is some(target) { walker.assign(target, item) }
    walker.evaluate(repeat.body)
  })

  turn = @job.turns.pop() else panic("the turn was pushed above")
  @path = @either(@path, turn.skipped)
  turn.left
}

fn Walker.end_turn(edit self, leaves_loop: Bool) -> Value {
  // Only Python's compiler refuses a stray `break`.
  var turn = @job.turns.pop() else return @unknown()
  if leaves_loop {
    turn.left = @either(turn.left, @path)
  } else {
    turn.skipped = @either(turn.skipped, @path)
  }

  @job.turns.push(turn)
  @path = no
  []
}
