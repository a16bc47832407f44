// What's known about Python's built-in functions and standard library.
part of walk

table conversion(function: Str) -> Step? {
  "int"                        => :to_integer
  "float" or "decimal.Decimal" => :to_number
  "distutils.util.strtobool"   => :parse_boolean
  "json.loads"                 => :parse_json
  "len"                        => :length
  else                         => none
}

// Returns what a library's function takes its first argument to be.
fn expected_kind(owner: Str, function: Str) -> Kind? {
  match (owner, function) {
    ("os.path" | "pathlib" | "shutil", _) | ("", "open") | ("sqlite3", "connect") => :path
    ("os", "listdir" | "scandir" | "walk" | "makedirs" | "mkdir" | "chdir" | "remove") => :path
    ("requests" | "httpx", "get" | "post" | "put" | "patch" | "delete" | "head") => :address
    ("urllib.request", "urlopen" | "Request") | ("urllib.parse", "urlparse" | "urljoin") => :address
    else => none
  }
}

// Each of the functions that are tried here returns none unless it follows the call.
fn Walker.call_library(edit self, name: Str, arguments: Arguments) -> Value {
  if @call_with_paths(name, arguments) is some(value) { return value }
  (owner, function) = match name.cut_last('.') {
    (before, some(after)) => (before, after)
    (whole, none) => ("", whole)
  }

  if is_environment(owner) {
    return read_from(owner, @call_environment(owner, function, arguments))
  }

  if owner == "logging" and is_logging(function) { return @note_printed(arguments) }
  @note_expected_kind(owner, function, arguments.get(0) else [])
  followed = @call_to_read(name, arguments)
    else @call_to_convert(name, arguments)
    else @call_on_items(name, arguments)
    else @call_on_objects(name, arguments)
    else @call_on_functions(name, arguments)
    else @call_to_print_or_exit(name, arguments)
  if followed is some(value) { return value }

  @hand_first_path_over(function, arguments)
  @call_with_text(owner, function, arguments)
}

fn Walker.note_expected_kind(edit self, owner: Str, function: Str, first_argument: Value) {
  kind = expected_kind(owner, function) else return
  for case in first_argument {
    if whole_reading(case) is some(lookup) { @seen.lookups[lookup].hint = kind }
  }

  if kind is :path and function is not "listdir" | "scandir" { @refuse_no_path(first_argument) }
}

// Follows the functions that read settings, or may do.
fn Walker.call_to_read(edit self, name: Str, arguments: Arguments) -> Value? {
  match name {
    "os.getenv" => @call_environment(environment, "get", arguments)
    "os.getenvb" => @call_library("os.environb.get", arguments)
    "dotenv.get_key" =>
      @look_up(environment, arguments.get(1, "key_to_get") else @unknown(), @constant(:null))
    "dotenv.dotenv_values" => @copy_environment([])
    "os.path.expandvars" if arguments.positional is [text] => @expand_variables(@refuse_none(text))
    "exec" | "eval" | "runpy.run_path" => {
      is_hidden = name == "runpy.run_path" or (arguments.get(0) else []).any(case => {
        @is_unseen_text(case)
          or (only_text([case]) is some(code)
            and (code.contains("environ") or code.contains("getenv")))
      })

      if is_hidden { @add_gap(:other_code) }
      @call_unknown(arguments)
    }
    else => none
  }
}

// Follows the functions that make one value from another.
fn Walker.call_to_convert(edit self, name: Str, arguments: Arguments) -> Value? {
  match name {
    "bool" if arguments.positional is [value] => @apply_truth(value, :to_boolean)
    "str" if arguments.positional is [value] => @to_text(value)
    "int" if arguments.get(1, "base") is some(base) and only_literal(base) != :integer(10) => none
    "re.compile" => {
      _ = @call_unknown(arguments)
      @certain(:external("re.compile()"))
    }
    else => {
      step = try conversion(name)
      converted = @apply(try arguments.get(0), step)
      if step is not :to_number { return converted }
      of_class(converted, if name == "float" { :float } else { :other })
    }
  }
}

// Follows the functions that make collections, or go through them.
fn Walker.call_on_items(edit self, name: Str, arguments: Arguments) -> Value? {
  match name {
    "sorted" if arguments.keywords.is_empty() => {
      contents = @contents(arguments.get(0) else [])
      for item in contents.items { _ = @refuse_none(item) }
      @new_list(contents)
    }
    "list" | "tuple" | "set" | "frozenset" if arguments.keywords.is_empty() =>
      @new_list(@contents(arguments.get(0) else []))
    "dict" => @new_dictionary(entries_in(arguments))
    "any" if arguments.positional is [items] =>
      @boolean(@any_item(@contents(items), (_, item) => item))
    "all" if arguments.positional is [items] => {
      has_false = @any_item(@contents(items), (walker, item) => walker.apply_truth(item, :negate))
      @boolean(@without(@path, has_false))
    }
    "map" if arguments.positional is [function, items] => @map_items(function, @contents(items))
    "filter" if arguments.positional is [test, items] and only_literal(test) == :null => {
      all = @contents(items)
      @new_list(Contents { ..all, items: all.items.map(item => @within(item, @truth(item))) })
    }
    "sum" if not arguments.has_more =>
      @sum(try arguments.get(0), arguments.get(1, "start") else @constant(:integer(0)))
    "enumerate" if not arguments.has_more =>
      @enumerate(try arguments.get(0), arguments.get(1, "start") else @constant(:integer(0)))
    "zip" if not arguments.has_more => @zip(arguments.positional)
    else => none
  }
}

// Follows the functions that make objects, or get at their classes and attributes.
fn Walker.call_on_objects(edit self, name: Str, arguments: Arguments) -> Value? {
  match name {
    "object" => [Case { when: @path, shape: :unknown, identity: :new_object(@counts.visits) }]
    "types.SimpleNamespace" | "argparse.Namespace" => @new_namespace(arguments)
    "argparse.ArgumentParser" => @certain(:external("argparse.ArgumentParser()"))
    "dataclasses.field" => @field_default(arguments)
    "super" => @certain(:external("super()"))
    "isinstance" if arguments.positional is [value, class] => @is_instance(value, class)
    "typing.cast" if arguments.positional is [_, [case]] and @is_marker(case) => [case]
    "getattr" if arguments.positional is [object, key, ..] =>
      @or_marker(@named_attribute(object, key, arguments.get(2)), arguments.get(2))
    "hasattr" if arguments.positional is [object, key] => @has_attribute(object, key)
    "setattr"
        if arguments.positional is [object, key, value] and only_text(key) is some(attribute) => {
      @assign_attribute(object, attribute, value)
      @unknown()
    }
    "vars" if not arguments.has_more => @namespace_as_dictionary(try arguments.get(0))
    "globals" | "locals" => @certain(:external("globals()"))
    "globals().get" if only_text(arguments.get(0) else []) is some(variable) =>
      @read_variable(variable)
    else => none
  }
}

// Follows the functions that wrap or run the script's own.
fn Walker.call_on_functions(self, name: Str, arguments: Arguments) -> Value? {
  match name {
    "functools.wraps" => @certain(:external("functools.wraps()"))
    "functools.wraps()" | "functools.update_wrapper" => arguments.get(0)
    "asyncio.get_event_loop" | "asyncio.new_event_loop" => @certain(:external("asyncio.loop()"))

    // The walk has already run the coroutine, where it was called.
    "asyncio.run" | "asyncio.loop().run_until_complete" => arguments.get(0)
    else => none
  }
}

fn Walker.call_to_print_or_exit(edit self, name: Str, arguments: Arguments) -> Value? {
  match name {
    "print" => @note_printed(arguments)
    "sys.stderr.write" | "sys.stdout.write" => {
      _ = @refuse_none(arguments.get(0) else [])
      @note_printed(arguments)
    }
    "exit" | "quit" | "sys.exit" | "os._exit" => @exit(arguments.get(0) else @constant(:null))
    "argparse.ArgumentParser().error" | "os.abort" => @exit(@constant(:integer(2)))
    "argparse.ArgumentParser().exit" => @exit(arguments.get(0, "status") else @constant(:null))
    else => none
  }
}

// A library may want a None that isn't a lookup's own, but not for the path that it's to work on.
fn Walker.refuse_no_path(edit self, path: Value) {
  entry = @path
  is_none = @coverage(path.filter(case => case.origin is none and case.shape is :constant(:null)))
  _ = @only_where(is_none, walker => walker.throw("TypeError", entry))
}

fn text_step(method: Str, arguments: [Value]) -> Step? {
  match (method, arguments) {
    ("lower" | "casefold", []) => :lower
    ("upper", []) => :upper
    ("strip", []) => :strip
    ("strip" | "lstrip" | "rstrip", [characters]) =>
      :trim(try only_text(characters), method != "rstrip", method != "lstrip")
    ("lstrip" | "rstrip", []) => :trim(" \t\r\n", method == "lstrip", method == "rstrip")
    ("replace", [from, to]) => :replace(try only_text(from), try only_text(to))
    ("isdigit" | "isdecimal" | "isnumeric", []) => :is_digits
    ("startswith", [start]) => :starts_with(try only_text(start))
    ("endswith", [end]) => :ends_with(try only_text(end))
    else => none
  }
}

fn is_tidying(method: Str, arguments: Arguments) -> Bool {
  text_step(method, arguments.positional) is some(step) and step.is_tidying()
}

fn Walker.call_text_method(edit self, text: Case, method: Str, arguments: Arguments) -> Value {
  splitting = splitting_of(method, arguments)
  if splitting.exact is some(cut) { @note_unpacking(text, cut) }
  if splitting.as_list is some(cut) { return @apply_case(text, :split(cut)) }
  if text_step(method, arguments.positional) is some(step) { return @apply_case(text, step) }
  if method == "format" { return @format_method(text, arguments) }
  if only_text([text]) == "" and @method_of_empty(text, method, splitting) is some(value) {
    return value
  }

  if @text_tests(method, arguments) is some(tests) {
    var is_true = no
    for test in tests { is_true = @either(is_true, @truth(@apply_case(text, test))) }
    return @answer_about(text, is_true)
  }

  @escape_case(text)
  unknown = @call_unknown(arguments)
  if splitting.exact is some(cut) and text.shape is :reading(_, _) {
    return @apply_case(text, :cut(cut))
  }

  if method == "join" { @join_items(arguments.get(0) else []) } else { unknown }
}

// Returns the tests that a call such as `startswith(("a", "b"))` tries in turn.
fn Walker.text_tests(edit self, method: Str, arguments: Arguments) -> List<Step>? {
  if method is not "startswith" | "endswith" { return none }
  [[choices]] = arguments.positional else return none
  items = try @exact_items(choices)
  tests = items.filter_map(item => text_step(method, [item]))
  if tests.size == items.size { tests } else { none }
}
