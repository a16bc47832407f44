// Joining text, as in `prefix + name` and f-strings, and adding numbers.
part of walk

// Beyond this many combinations, the result of joining two values is treated as unknown text.
const max_combinations = 256

// A lookup that went into some text. `when_none` is where it went in as "None".
type Ingredient { lookup: LookupId, when_none: Condition }

fn joins_text(form: Form) -> Bool { form is :plus(_, _) | :formatted(_) }

fn Walker.plus(edit self, left: Value, right: Value) -> Value {
  @join(@refuse_none(left), @refuse_none(right))
}

fn Walker.refuse_none(edit self, value: Value) -> Value {
  @each_case(value, (walker, case) => {
    if case.shape is :constant(:null) { walker.crash(case.origin, "TypeError") } else { [case] }
  })
}

fn Walker.format(edit self, parts: [Value]) -> Value {
  var text = @constant(:text(""))
  for part in parts { text = @join(text, @to_text(part)) }
  text
}

// `str(None)` doesn't crash, so the harm is only done if the text is then used.
fn Walker.to_text(edit self, value: Value) -> Value fails TooComplex {
  @each_case(value, (walker, case) => match case.shape {
    _ if walker.has_own_spelling(case) => walker.respelled([case], walker.spelling_of(case))
    :constant(:null) if case.origin is some(lookup) =>
      walker.certain(:built([Ingredient { lookup, when_none: walker.path }]), lookup)
    :constant(literal) => walker.certain(:constant(:text(steps.text_of(literal))), case.origin)
    :reading(_, _) | :built(_) | :argument => of_class([case], none)
    :object(id) => {
      walker.take_in([case])
      held = walker.objects[id].items + walker.objects[id].slots.values()
      walker.mix(
        walker.to_text(
          held.flat_map(item => copy item).filter(inner => inner.shape is not :object(_))
        )
      )
    }
    :external(_) => walker.consume([[case]])
    else => walker.unfollowed()
  })
}

fn Walker.join(edit self, left: Value, right: Value) -> Value {
  if only_text(left) == "" { return right }
  if left.size * right.size > max_combinations { return @mix(left + right) }
  @each_case(left, (outer, a) => {
    outer.each_case(right, (walker, b) => walker.spell_sum(walker.join_cases(a, b), a, b))
  })
}

fn Walker.join_cases(edit self, a: Case, b: Case) -> Value {
  match (a.shape, b.shape) {
    (:constant(:text(start)), :constant(:text(end)))
      if start.size + end.size <= steps.max_text_size => @constant(:text(start + end))
    (:constant(:integer(x)), :constant(:integer(y))) if x.checked_add(y) is some(sum) => {
      // In a loop over unknown items, this one addition stands for any number of them.
      @or_unknown(
        @within(
          @constant(:integer(sum)),
          if @around.objects_before_loop > 0 { @maybe() } else { yes },
        )
      )
    }
    (:object(_), _) | (_, :object(_)) => {
      (first, second) = (@contents([a]), @contents([b]))
      @new_list(Contents {
        items: first.items + second.items,
        others: first.others + second.others,
      })
    }
    (:constant(_), :argument) | (:argument, :constant(_)) => @certain(:argument)
    else => @mix([a, b])
  }
}

// Returns unknown text that remembers which lookups went into it.
fn Walker.mix(edit self, cases: [Case]) -> Value {
  var when_none = Map<LookupId, Condition>()
  for case in cases {
    match case.shape {
      :reading(lookup, _) => _ = when_none.get_or_insert(lookup, no)
      :built(ingredients) => for ingredient in ingredients {
        earlier = when_none.get(ingredient.lookup) else no
        when_none[ingredient.lookup] = @either(earlier, ingredient.when_none)
      }
      else => {}
    }
  }

  @operation.is_followed = false
  @certain(:built(when_none.map((lookup, when) => Ingredient { lookup, when_none: when })))
}

fn Walker.escape_text(edit self, ingredients: [Ingredient]) {
  for ingredient in ingredients {
    @seen.lookups[ingredient.lookup].is_used = true
    _ = @only_where(ingredient.when_none, walker => {
      walker.add_fault(ingredient.lookup, :passed_on)
      []
    })
  }
}

// Stands for `pattern.format(…)`, of which only a plain `{}` is worked out.
fn Walker.format_method(edit self, pattern: Case, arguments: Arguments) -> Value {
  values = arguments.positional + arguments.keywords.values()
  pieces = steps.parts(only_text([pattern]) else "\{", "\{}")
  if pieces.size != values.size + 1 or pieces.any(piece => piece.has('{')) {
    return @mix([pattern] + values.flat_map(value => @to_text(value)))
  }

  var text = @constant(:text(pieces[0]))
  for at, value in values {
    text = @join(@join(text, @to_text(value)), @constant(:text(pieces[at + 1])))
  }

  text
}
