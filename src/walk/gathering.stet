// The ways in which a script gathers its settings, or its answers about them, into one value.
part of walk

// Whether a case is True or False, though the walk may not know which.
fn is_boolean(case: Case) -> Bool {
  case.shape is :constant(:boolean(_)) or (case.shape is :reading(_, [.., last]) and last.is_test())
}

// Stands for `left & right` and `left | right`.
fn Walker.combine(edit self, left: Value, operator: Bitwise, right: Value) -> Value {
  all = left + right
  if operator is :either and all.all(case => @is_list(case)) { return @join(left, right) }
  are_numbers = all.all(case => case.shape is :constant(:integer(_)))
  if are_numbers and left.size * right.size <= max_combinations {
    return @combine_numbers(left, operator, right)
  }

  // The other side may be the 1 or the 0 that the answers start from, or the outcome of some work.
  are_answers = (left.all(is_boolean) or right.all(is_boolean))
    and all.all(case => is_boolean(case) or case.shape is :unknown | :constant(:integer(0 | 1)))
  if not are_answers { return @consume([left, right]) }
  (first, second) = (@truth(left), @truth(right))
  @boolean(if operator is :both { @both(first, second) } else { @either(first, second) })
}

fn Walker.combine_numbers(edit self, left: Value, operator: Bitwise, right: Value) -> Value {
  @each_case(left, (outer, a) => {
    outer.each_case(right, (walker, b) => {
      (:constant(:integer(x)), :constant(:integer(y))) = (a.shape, b.shape) else return []
      walker.constant(:integer(if operator is :both { x & y } else { x | y }))
    })
  })
}

fn Walker.is_list(self, case: Case) -> Bool {
  case.shape is :object(id) and @objects[id].kind is :list
}

// Stands for `sum(items, start)`. Returns none unless each is a Bool or a known whole number.
fn Walker.sum(edit self, items: Value, start: Value) -> Value? {
  [Case { shape: :object(id), .. }] = items else return none
  terms = [start] + @items_of(id)
  is_known =
    terms.all(term => term.all(case => is_boolean(case) or case.shape is :constant(:integer(_))))
  if @is_open(id) or not is_known { return none }
  @take_in(items)
  @add_up(terms.map(term => @each_case(term, (walker, case) => {
    if is_boolean(case) { walker.one_where(walker.truth([case])) } else { [case] }
  })))
}

fn Walker.one_where(edit self, condition: Condition) -> Value {
  @apply(@boolean(condition), :to_integer)
}

// A term adds nothing where it has no case.
fn Walker.add_up(edit self, terms: [Value]) -> Value {
  // The total starts afresh at each turn of a loop.
  outer = replace(edit @around.objects_before_loop, 0)
  zero = @constant(:integer(0))
  var total = copy zero
  for term in terms { total = @blur(@join(total, @or_else(term, zero))) }
  @around.objects_before_loop = outer
  total
}

// Stands for `separator.join(items)`, of which all that's worked out is whether it's empty.
fn Walker.join_items(edit self, items: Value) -> Value {
  text = @certain(:built([]))
  [Case { shape: :object(_), .. }] = items else return text
  contents = @contents(items)
  present = contents.items.map(item => @or_else(item, @constant(:text(""))))
  if not present.any(item => item.size > 1 and @involves_settings(item)) { return text }

  has_words = @any_item(contents, (_, item) => item)
  is_empty = @without(@path, @any_item(contents, (walker, _) => walker.constant(:boolean(true))))
  var value = @within(text, has_words).map(case => Case { ..case, is_true: true })
  @merge(edit value, @within(@constant(:text("")), is_empty))
  @or_else(value, text)
}

// Returns a list's items or a dictionary's keys, if each is sure to be at its position.
fn Walker.items_in_order(edit self, value: Value) -> List<Value>? {
  [only] = value else return none
  @take_in(value)
  id = @dictionary_in(only) else return @exact_items(only)
  @whole_items(id)
}

// Stands for `zip(*columns)`. Returns none unless it's known which items go together.
fn Walker.zip(edit self, columns: [Value]) -> Value? {
  known = columns.filter_map(column => @items_in_order(column))
  if known.size != columns.size { return none }
  var rows = List<Value>()
  for at in 0..(try known.map(column => column.size).min()) {
    rows.push(@new_list(Contents { items: known.map(column => column[at]) }))
  }

  @new_list(Contents { items: rows })
}

// Stands for `enumerate(items, start)`, as `zip` does.
fn Walker.enumerate(edit self, items: Value, start: Value) -> Value? {
  :integer(first) = try only_literal(start) else return none
  var numbers = List<Value>()
  for at in 0..(try @items_in_order(items)).size {
    numbers.push(@constant(:integer(try first.checked_add(at))))
  }

  @zip([@new_list(Contents { items: numbers }), items])
}
