// Attributes, subscripts, calls and conversions.
part of walk

// `has_more` is true after a `*` or `**` whose contents aren't known.
type Arguments {
  positional: List<Value> = [],
  keywords: Map<Text, Value> = Map(),
  has_more: Bool = false,
}

fn Arguments.get(self, position: Int, label: Str = "") -> Value? {
  if @positional.get(position) is some(value) { return value }
  try @keywords.get(label)
}

fn only_literal(value: Value) -> Literal? {
  [Case { shape: :constant(literal), .. }] = value else return none
  literal
}

fn only_text(value: Value) -> Text? {
  :text(text) = try only_literal(value) else return none
  text
}

fn Walker.evaluate_arguments(edit self, written: [Argument]) -> Arguments {
  var arguments = Arguments {}
  for argument in written {
    match argument {
      :plain(id) if arguments.has_more => @escape(@evaluate(id))  // Its position isn't known.
      :plain(id) => arguments.positional.push(@evaluate(id))
      :starred(id) => {
        value = @evaluate(id)
        if value is [only] and @exact_items(only) is some(items) {
          arguments.positional.append(items)
        } else {
          @escape(value)
          arguments.has_more = true
        }
      }
      :labeled(label, id) => arguments.keywords[label] = @evaluate(id)
      :double_starred(id) => @spread_keywords(@evaluate(id), edit arguments)
    }
  }

  arguments
}

fn Walker.evaluate_call(edit self, callee: NodeId, written: [Argument]) -> Value {
  forest = @forest
  was_printing = @body.is_printing
  if prints(called_name(forest, @at)) { @body.is_printing = true }
  value = if forest.nodes[callee].form is :attribute(owner, name) {
    (receiver, arguments) = (@evaluate(owner), @evaluate_arguments(written))
    if adds_to(name) { @note_changed(receiver, owner, value: []) }
    @each_case(receiver, (walker, case) => walker.call_method(case, name, arguments))
  } else {
    @call(@evaluate(callee), @evaluate_arguments(written))
  }

  @body.is_printing = was_printing
  if not role_of(called_name(forest, @at)).keeps_words {
    @inputs.retain(source => source is not :words(_))
  }

  value
}

fn Walker.call(edit self, callee: Value, arguments: Arguments) -> Value fails TooComplex {
  @each_case(callee, (walker, case) => match case.shape {
    :function(function) => walker.call_function(function, arguments)
    :object(id) if walker.objects[id].kind is :class => walker.instantiate(id, arguments)
    :external(name) => walker.call_library(name, arguments)
    :constant(:null) => walker.crash(case.origin, "TypeError")
    else => {
      walker.hand_first_path_over(called_name(walker.forest, walker.at), arguments)
      walker.call_unknown(arguments)
    }
  })
}

fn Walker.call_method(edit self, receiver: Case, name: Str, arguments: Arguments) -> Value {
  if @call_path_method(receiver, name, arguments) is some(value) { return value }
  if @call_parser(receiver, name, arguments) is some(value) { return value }
  if receiver.shape is :unknown | :argument { @note_blind_call(name, arguments) }
  match receiver.shape {
    :constant(:null) => @crash(receiver.origin, "AttributeError")
    :constant(_) | :reading(_, _) | :built(_) => @call_text_method(receiver, name, arguments)
    _ if @is_unknown_default(receiver) and is_tidying(name, arguments) =>
      @call_unknown(arguments).map(tidied => Case { ..tidied, origin: receiver.origin })
    :argument if text_step(name, arguments.positional) is not none => [receiver]
    :argument if splitting_of(name, arguments).as_list is not none => [receiver]
    :unknown | :argument if is_logging(name) => @note_printed(arguments)
    :object(id) if @objects[id].kind is :list => @call_list_method(id, name, arguments)
    :object(id) if @objects[id].kind is :dictionary => @call_dictionary_method(id, name, arguments)
    else => @call(@attribute([receiver], name), arguments)
  }
}

fn Walker.call_unknown(edit self, arguments: Arguments) -> Value {
  @record_library_call(walker => walker.give_to_library(arguments))
  @or_marker(@unfollowed(), arguments.get(1, "default") else arguments.get(2, "fallback"))
}

fn Walker.give_to_library(edit self, arguments: Arguments) {
  if @follows_paths { @hand_paths_over(arguments) }
  for value in arguments.positional { @escape(value) }
  for label, value in arguments.keywords {
    if label is "envvar" | "env_var" { @add_gap(:other_code) }

    // A child process gets the environment in any case, as in `subprocess.run(…, env=os.environ)`.
    if label == "env" and is_only_environment(value) { continue }

    // Libraries take None for "no limit", as in `timeout=None`.
    @escape(value.filter(case => not case.is_no_number))
  }

  @hand_back(arguments)
}

fn Walker.attribute(edit self, owner: Value, name: Str) -> Value {
  @each_case(owner, (walker, case) => match case.shape {
    :external("super()") => walker.super_attribute(name)
    :external(prefix) => walker.certain(:external(external_name(prefix, name)))
    :constant(:null) => walker.crash(case.origin, "AttributeError")
    :object(id) if walker.objects[id].kind is :module => walker.module_attribute(id, name)
    :object(id) => walker.object_attribute(id, name)
    :function(_) => walker.unknown()
    :argument if walker.has_option(name) => walker.option_or_unknown(name)
    _ if name == "parent" and walker.has_own_spelling(case) => walker.change_path([case], :parent)
    else => walker.consume([[case]])
  })
}

fn Walker.subscript(edit self, owner: Value, key: Value) -> Value {
  @each_case(owner, (walker, case) => match case.shape {
    :external(name) if is_environment(name) => read_from(name, walker.look_up(name, key, none))
    :external("globals()") if only_text(key) is some(variable) => walker.read_variable(variable)
    :external("sys.modules") if only_text(key) == "os" => walker.certain(:external("os"))
    :constant(:null) => walker.crash(case.origin, "TypeError")
    :object(id) if walker.objects[id].kind is :dictionary => walker.required_entry(id, key)
    else => walker.item_at(case, key)
  })
}

fn Walker.assign_item(edit self, owner: Value, key: Value, value: Value) {
  _ = @each_case(@refuse_none(owner), (walker, case) => {
    match case.shape {
      :external(name) if is_environment(name) => {
        walker.note_value_used(value)  // A library or a child process may read it from there.
        walker.supply(name, key, value)
      }
      :object(id) if walker.objects[id].kind is :dictionary => walker.put(id, key, value)
      :object(id) if walker.objects[id].kind is :list => {
        walker.lose_track(id)
        walker.escape(value)
      }
      else => _ = walker.consume([key, value])
    }

    []
  })
}

fn Walker.apply(edit self, value: Value, step: Step) -> Value {
  @each_case(value, (walker, case) => walker.apply_case(case, step))
}

fn Walker.apply_case(edit self, case: Case, step: Step) -> Value {
  class = if step.is_tidying() { case.class } else { none }
  value = match case.shape {
    :constant(literal) => match steps.apply(step, literal) {
      :gives(next) => [Case { ..case, when: @path, shape: :constant(next), identity: none, class }]
      :raises => @crash(case.origin, if literal is :text(_) { "ValueError" } else { "TypeError" })
      :unknown if (step, literal) is (:split(cut), :text(text)) => {
        origin = @origin_of_part(case)
        parts = cut.parts_of(text).map(part => @certain(:constant(:text(part)), origin))
        @new_list(Contents { items: parts }).map(list => Case { ..list, origin: case.origin })
      }
      :unknown if (step, literal) is (:parse_json, :text("[]" | "\{}")) => {
        empty = if literal is :text("[]") { @new_list(Contents {}) } else { @new_dictionary([]) }
        empty.map(object => Case { ..object, origin: case.origin })
      }
      :unknown => @certain(:unknown, case.origin)
    }
    _ if step is :length and @of_parts(case, cut => :count_parts(cut)) is some(count) => count
    :reading(lookup, earlier) => {
      @add_use(lookup, earlier + [step])
      of_class(@certain(:reading(lookup, earlier + [step]), case.origin), class)
    }
    :argument => [case]
    :object(id) if step is :length and @objects[id].kind is :list | :dictionary =>
      @count(@contents([case]))

    // What's converted or compared may still only be an exit code.
    else => @consume([[Case { ..case, defaults: Set() }]])
      .map(next => Case { ..next, defaults: case.defaults })
  }

  path = case.spelling else return value
  @respelled(value, if step.is_tidying() { some(path.after(:tidied([step]))) } else { none })
}
