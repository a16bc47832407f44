// Tests, comparisons and the branches that they choose between.
part of walk

// Returns a part of the path that depends on something that only the running script knows.
fn Walker.maybe(edit self) -> Condition {
  variable = @seen.logic.add_variable(is_opaque: true)
  @both(@path, @seen.logic.holds(variable))
}

fn Walker.boolean(edit self, is_true: Condition) -> Value {
  @or_else([Case { when: is_true, shape: :constant(:boolean(true)) }], @constant(:boolean(false)))
}

// The answer to a test of a stand-in stands in for the same setting.
fn Walker.answer_about(edit self, case: Case, is_true: Condition) -> Value {
  @boolean(is_true).map(answer => Case { ..answer, origin: case.origin })
}

// Returns the part of the path where Python takes `value` to be true.
fn Walker.truth(edit self, value: Value) -> Condition fails TooComplex {
  var union = no
  for case in @within(value, @path) {
    is_true = match case.shape {
      :constant(:null) if @is_marker(case) => @truth_of_marker(case)
      :constant(literal) => if steps.is_true(literal) { yes } else { no }
      :reading(lookup, taken) => {
        @add_use(lookup, taken + [:to_boolean])
        @truth_of_reading(lookup, taken)
      }
      :object(id) if @objects[id].kind is :list | :dictionary => @is_filled(id)
      _ if case.is_true => yes
      :function(_) => yes
      :object(_) => yes
      else => @without(@guess(case.lineage), @doubt(case))
    }

    union = @either(union, @both(case.when, is_true))
  }

  union
}

// Tests that mean the same should share a variable, so the last steps are simplified first.
fn Walker.truth_of_reading(edit self, lookup: LookupId, taken: [Step]) -> Condition {
  if taken.any(step => step is :split(_) | :cut(_) | :parse_json) { return @maybe() }
  earlier = taken.first_items(max(taken.size - 1, 0))
  match taken.last() {
    some(:to_boolean | :lower | :upper | :length) => @truth_of_reading(lookup, earlier)
    some(:negate | :one_of([:text("")])) => @without(yes, @truth_of_reading(lookup, earlier))
    else => {
      // Saying that such a value isn't blank keeps the walk off paths where it would have to be.
      name = copy @seen.lookups[lookup].name
      fails_if_blank = steps.run(taken, :text("")) is :gives(outcome) and not steps.is_true(outcome)
      is_possible = if fails_if_blank { @seen.passes(name, []) } else { yes }
      @both(is_possible, @seen.passes(name, copy taken))
    }
  }
}

// Evaluates a node whose value only matters as true or false.
fn Walker.decide(edit self, id: NodeId) -> Condition fails TooComplex {
  forest = @forest
  match forest.nodes[id].form {
    :negation(operand) => {
      is_true = @decide(operand)
      @without(@path, is_true)
    }
    :both(left, right) => @decide_where(@decide(left), right)
    :either(left, right) => {
      first = @decide(left)
      @either(first, @decide_where(@without(yes, first), right))
    }
    else => {
      (first_variable, value) = (@seen.logic.next_variable(), @evaluate(id))
      is_true = @truth(value)
      @note_test(value, first_variable)
      is_true
    }
  }
}

fn Walker.decide_where(edit self, condition: Condition, id: NodeId) -> Condition {
  @truth(@only_where(condition, walker => walker.boolean(walker.decide(id))))
}

fn Walker.run_branch(edit self, condition: NodeId, then: NodeId, otherwise: NodeId) -> Value {
  (first_variable, sightings) = (@seen.logic.next_variable(), @counts.sightings)
  is_true = @decide(condition)
  (entry, outer_base, outer_nesting, outer_chance) = (@path, @base, @body.nesting, @first_chance)
  is_foregone = is_true == no or is_true == @path
  is_about_setting = @counts.sightings != sightings
  if is_about_setting {
    @first_chance = first_variable
    if is_foregone { @blame_earlier_tests() }
  }

  @enter_branch(is_true)
  var value = @only_where(is_true, walker => walker.evaluate(then))
  @merge(edit value, @only_where(@without(yes, is_true), walker => walker.evaluate(otherwise)))
  @base = outer_base
  @body.nesting = outer_nesting
  other_side = @forest.nodes[if is_true == no { then } else { otherwise }].form
  if is_foregone and (other_side != :block([]) or @path != entry) { @counts.foregone_tests += 1 }

  // A branch that's never taken here may be the `return` that would have avoided a later stop.
  if @path == entry and not (is_about_setting and is_true == no) { @first_chance = outer_chance }
  value
}

// `a or b` keeps `a` if it's true, and `a and b` keeps it if it's false.
fn Walker.short_circuit(edit self, left: NodeId, right: NodeId, keeps_true: Bool) -> Value {
  first = @evaluate(left)
  is_true = @truth(first)
  kept = if keeps_true { is_true } else { @without(@path, is_true) }
  var value = @within(first, kept)
  second = @only_where(@without(yes, kept), walker => walker.evaluate(right))

  // After `token = args.token or os.getenv("TOKEN")`, only the setting can leave it false.
  if keeps_true and @involves_settings(second) {
    for edit case in value { case.is_true = case.is_true or case.shape is :unknown }
  }

  @merge(edit value, second)
  value
}

// `not` and `bool` accept anything, and don't pass it on.
fn Walker.apply_truth(edit self, value: Value, step: Step) -> Value {
  @each_case(value, (walker, case) => {
    if walker.is_marker(case) {
      return walker.apply(walker.answer_about(case, walker.truth([case])), step)
    }

    if case.shape is :constant(_) | :reading(_, _) { return walker.apply_case(case, step) }
    walker.apply(walker.boolean(walker.truth([case])), step)
  })
}

fn Walker.compare(edit self, left: Value, relation: Relation, right: Value) -> Value {
  @each_case(right, (walker, b) => match relation {
    :member => walker.is_member(left, b)
    :equal | :same => walker.each_case(left, (inner, a) => {
      inner.compare_identities(a, relation, b) else inner.is_equal(a, b)
    })
    :less => walker.is_ordered(left, b, :less, flipped: :greater)
    :at_most => walker.is_ordered(left, b, :at_most, flipped: :at_least)
    :greater => walker.is_ordered(left, b, :greater, flipped: :less)
    :at_least => walker.is_ordered(left, b, :at_least, flipped: :at_most)
  })
}

fn Walker.is_equal(edit self, a: Case, b: Case) -> Value {
  match (a.shape, b.shape) {
    (:unknown | :argument | :external(_), :constant(literal)) => @is_unknown_equal(a, literal)
    (:constant(literal), :unknown | :argument | :external(_)) => @is_unknown_equal(b, literal)
    (:constant(_), :constant(literal)) => @apply_case(a, :one_of([literal]))
    (_, :constant(:null)) | (:constant(:null), _) => @constant(:boolean(false))
    (:reading(_, _), :constant(literal)) => @apply_case(a, :one_of([literal]))
    (:constant(literal), :reading(_, _)) => @apply_case(b, :one_of([literal]))
    else => @consume([[a], [b]])
  }
}

fn Walker.is_unknown_equal(edit self, case: Case, literal: Literal) -> Value {
  if not @is_unknown_default(case) { return @unfollowed() }
  is_none = @doubt(case)
  @answer_about(case, if literal is :null { is_none } else { @without(@maybe(), is_none) })
}

fn Walker.is_ordered(edit self, left: Value, b: Case, order: Order, flipped: Order) -> Value {
  @each_case(left, (walker, a) => match (a.shape, b.shape) {
    (_, :constant(:null)) => walker.crash(b.origin, "TypeError")
    (_, :constant(limit)) => walker.apply_case(a, :ordered(order, limit))
    (:constant(limit), :reading(_, _)) => walker.apply_case(b, :ordered(flipped, limit))
    else => walker.consume([[a], [b]])
  })
}

fn Walker.is_member(edit self, item: Value, container: Case) -> Value {
  match container.shape {
    :external(name) if is_environment(name) =>
      @each_name(item, (walker, key) => walker.is_set(name, key))
    :constant(_) | :reading(_, _) if only_text(item) is some(piece) =>
      @apply_case(container, :contains(piece))
    :object(id) if @objects[id].kind is :list | :dictionary => @is_item(item, container)
    else => @consume([item, [container]])
  }
}

fn Walker.is_set(edit self, owner: Str, name: Str) -> Value {
  @add_use(@add_lookup(name), [:exists])
  @boolean(@either(@seen.is_set(name), @coverage(@supplied_value(owner, name))))
}
