// A setting often gets to its use by way of argparse, as in `default=os.getenv("PORT", "25")`. The
// script is taken to be started with no arguments, so the option's value is then the setting's. Any
// other option may be anything.
part of walk

// The options of all of a program's parsers. `values` is what parsing returns.
type Options {
  values: ObjectId = 0,
  switches: Set<Text> = Set(),                // those that take no value
  types: Map<Text, (Value, NodeId)> = Map(),  // each with the call that gave it
}

// Returns the attribute that holds an option's value.
fn destination_of(arguments: Arguments) -> Text? {
  if arguments.keywords.get("dest") is some(given) { return only_text(given) }
  spelled = arguments.positional.filter_map(value => only_text(value))
  longest = try (spelled.first_where(name => name.starts_with("--")) else spelled.first())
  longest.trim_prefix("-").trim_prefix("-").replace("-", "_")
}

// Returns none unless this is one of a parser's methods.
fn Walker.call_parser(edit self, receiver: Case, method: Str, arguments: Arguments) -> Value? {
  is_a_librarys = match receiver.shape {
    :object(id) => @objects[id].kind is :instance and not @defines(id, method)
    shape => shape is :external(_) | :unknown | :argument
  }

  if not is_a_librarys { return none }
  match method {
    "add_argument" => @add_option(try destination_of(arguments), arguments)
    "set_defaults" => {
      var rest = copy arguments
      for name, default in arguments.keywords { rest.keywords[name] = @set_option(name, default) }
      @call_unknown(rest)
    }
    "parse_args" | "parse_intermixed_args" => @parse_options(arguments)
    "parse_known_args" | "parse_known_intermixed_args" =>
      @new_list(Contents { items: [try @parse_options(arguments), @unknown()] })
    else => none
  }
}

fn Walker.is_from_settings(edit self, default: Value) -> Bool {
  @involves_settings(default) or default.any(has_absences)
}

fn Walker.add_option(edit self, name: Str, arguments: Arguments) -> Value {
  if arguments.keywords.get("type") is some(convert) {
    @process.options.types[name] = (convert, @at)
  }

  action = only_text(arguments.keywords.get("action") else @constant(:text("store")))
  if action is not some("store" | "append") { @process.options.switches.add(name) }
  var rest = copy arguments
  earlier = @within(@slot(@process.options.values, name), @path)
  default = arguments.keywords.get("default") else []
  if @is_from_settings(default) {
    rest.keywords["default"] = @set_option(name, default)

    // It isn't known which parser's option of that name will be parsed.
    if @involves_settings(earlier) {
      _ = @only_where(@both(@maybe(), @coverage(earlier)), walker => {
        walker.store(walker.process.options.values, name, earlier)
        []
      })
    }
  } else {
    _ = @set_option(name, earlier)  // It may be from `set_defaults`, and yet to be converted.
  }

  if arguments.keywords.get("required") is some(flag) and @involves_settings(flag) {
    entry = @path
    _ = @only_where(@truth(flag), walker => {
      walker.add_stop(entry)
      []
    })
  }

  @call_unknown(rest)
}

// Returns the part of the default that's still left to the library, which includes any None.
fn Walker.set_option(edit self, name: Str, default: Value) -> Value {
  if not @is_from_settings(default) {
    @store(@process.options.values, name, @unknown())
    return default
  }

  for lookup in default.flat_map(values_in) {
    if not @process.options.switches.has(name) { @seen.lookups[lookup].is_option = true }
  }

  value = @each_case(default, (walker, case) => walker.convert_option(name, case))
  @store(@process.options.values, name, @or_unknown(value))
  default.filter(
    case => case.shape is :constant(:null) or case.shape is not :constant(_) | :reading(_, _)
  )
}

// An option's type is only applied to a default that's text.
fn Walker.convert_option(edit self, name: Str, default: Case) -> Value {
  (convert, node) = copy @process.options.types.get(name) else return [default]
  if not @is_text(default) and not may_be_none(default) { return [default] }
  outer = replace(edit @at, node)
  value = if convert is [Case { shape: :external(function), .. }]
      and function.strip_prefix("str.") is some(method) {
    @call_method(default, method, Arguments {})
  } else {
    @call(convert, Arguments { positional: [[default]] })
  }

  @at = outer
  made_from(value, @sources_of([default]))
}

// Whether there's an option of this name whose value may be a setting's.
fn Walker.has_option(edit self, name: Str) -> Bool {
  @involves_settings(@within(@slot(@process.options.values, name), @path))
}

// A caller who can't be seen may hand a function the options, as in `args.command(args)`.
fn Walker.option_or_unknown(edit self, name: Str) -> Value {
  @note_risk(@path)
  @or_unknown(@within(@slot(@process.options.values, name), @maybe()))
}

fn Walker.parse_options(edit self, arguments: Arguments) -> Value? {
  if @objects[@process.options.values].slots.is_empty() { return none }
  _ = @call_unknown(arguments)
  @certain(:object(@process.options.values))
}

// Stands for `vars(value)`. Returns none unless that's a namespace, such as a parser returns.
fn Walker.namespace_as_dictionary(edit self, value: Value) -> Value? {
  [Case { shape: :object(id), .. }] = value else return none
  if @objects[id].kind is not :scope { return none }
  @new_dictionary(entries_in(Arguments { keywords: @objects[id].slots }))
}
