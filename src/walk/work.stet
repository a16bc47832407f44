// Whether a library's call does work. That mostly goes by the bare name of its function or method,
// since the walk seldom knows what a method belongs to. To add a name, pick the row of `Role` that
// has the right answers, and list the name once in `role_of`.
part of walk

// Each column answers one question about a call:
// - `keeps_words`: Do a setting's words still decide the result? That makes a Bool a switch's.
// - `converts`: Is the result just its arguments in another form, and not an outcome of using them?
// - `gets_value`: If a `try` makes no other calls, is it only there to get a value?
// - `keeps_absences`: As a method of an unknown value, does its result show that value's absences?
// - `is_idle`: If a script makes this call on its way out, has it still given up?
table Role | keeps_words: Bool | converts: Bool | gets_value: Bool | keeps_absences: Bool
    | is_idle: Bool {
  reads_words     | true  | true  | true  | true  | true
  conversion      | false | true  | true  | true  | true
  parsing         | false | false | true  | false | false
  replacement     | false | false | true  | true  | false
  inspection      | false | false | false | true  | false
  idle_inspection | false | false | false | true  | true
  housekeeping    | false | false | false | false | true
  work            | false | false | false | false | false
}

fn role_of(function: Str) -> Role {
  match function {
    "lower" | "upper" | "casefold" | "title" | "capitalize" | "strip" | "lstrip" | "rstrip"
      | "startswith" | "endswith" | "match" | "fullmatch" | "search" | "bool" | "str" | "any"
      | "all" => :reads_words
    "Path" | "expanduser" | "abspath" | "resolve" | "join" | "split" | "splitlines" | "max" | "min"
      | "abs" | "round" | "timedelta" | "ZoneInfo" | "fromisoformat" | "strptime" => :conversion
    "getenv" | "int" | "float" | "Decimal" | "strtobool" | "loads" => :parsing
    "replace" => :replacement
    "copy" | "count" | "decode" | "difference" | "elements" | "empty" | "encode" | "find" | "get"
      | "getvalue" | "group" | "groups" | "index" | "intersection" | "items" | "keys"
      | "most_common" | "partition" | "pop" | "qsize" | "removeprefix" | "removesuffix"
      | "rpartition" | "rsplit" | "swapcase" | "total" | "union" | "values" | "_asdict" =>
        :inspection
    "format" | "isfile" | "is_file" | "isatty" | "isoformat" => :idle_inspection
    "exists" | "basename" | "dedent" | "repr" | "now" | "utcnow" | "today" | "time" | "ctime"
      | "strftime" | "getLogger" | "basicConfig" | "flush" => :housekeeping
    else => if function.starts_with("is") { :inspection } else { :work }
  }
}

// Whether a function is Python's own, and only works out a value from those that it's given. This
// goes by the full name, as in `json.dumps`, and takes the place of `keeps_absences` if that's
// known.
fn only_computes(function: Str) -> Bool {
  match function.cut('.') {
    ("os", some(rest)) => rest is "path.basename" | "path.dirname" | "path.expanduser"
      | "path.expandvars" | "path.join" | "path.split" | "path.splitext" | "fspath"
    ("urllib", some(rest)) => rest.starts_with("parse.")
    ("email", some(rest)) => rest.starts_with("utils.")
    (first, _) => first is "abs" | "all" | "any" | "bool" | "bytes" | "dict" | "dir" | "divmod"
      | "enumerate" | "filter" | "float" | "format" | "frozenset" | "getattr" | "hasattr" | "int"
      | "iter" | "len" | "list" | "map" | "max" | "min" | "next" | "range" | "repr" | "reversed"
      | "round" | "set" | "sorted" | "str" | "sum" | "tuple" | "vars" | "zip" | "ast" | "base64"
      | "collections" | "copy" | "dataclasses" | "functools" | "heapq" | "itertools" | "json"
      | "math" | "operator" | "pprint" | "re" | "shlex" | "statistics" | "string" | "textwrap"
      | "types"
  }
}

// Whether it's work to call a case, or else this method of it.
fn Walker.is_work(self, callee: Case, method: Str?) -> Bool {
  match callee.shape {
    :external(name) => not only_computes(if method is some(own) { "{name}.{own}" } else { name })
    :object(id) => @objects[id].kind is not :list | :dictionary
    :function(_) => true
    :unknown | :argument => has_absences(callee) and not role_of(method else "").keeps_absences
    :constant(_) | :reading(_, _) | :built(_) => false
  }
}

fn is_logging(method: Str) -> Bool {
  method is "debug" | "info" | "warning" | "warn" | "error" | "exception" | "critical"
}

// Whatever is called while the arguments of one of these are worked out is idle too.
fn prints(function: Str) -> Bool {
  is_logging(function)
    or function is "print" | "pprint" | "echo" | "secho" | "log" | "fatal" | "syslog" | "print_help"
      | "print_usage" | "print_exc"
}

// Returns the name of the function or the method that a node calls, or "" if it has none.
fn called_name(forest: Forest, id: NodeId) -> Str {
  :call(callee, _) = forest.nodes[id].form else return ""
  match forest.nodes[callee].form {
    :attribute(owner, "write" | "writelines")
      if forest.nodes[owner].form is :attribute(_, stream) | :variable(stream)
        and stream is "stdout" | "stderr" => "print"
    :attribute(_, name) | :variable(name) => name
    else => ""
  }
}

// Records the current call of a library, while `give_arguments` hands those over. That may run the
// script's own functions, whose work comes after this call's, and adds to what has gone into it.
fn Walker.record_library_call(edit self, give_arguments: fn(edit Walker) fails TooComplex) {
  role = role_of(called_name(@forest, @at))
  @note_risk(@path)

  // After a test of a setting, any call at all may be what a function's True or False reports.
  for edit frame in @job.frames {
    if not frame.deliberation.tested.is_empty() { frame.deliberation.work.add(@path) }
  }

  if not role.is_idle and not @body.is_printing { @endings.work.push(@path) }
  give_arguments(edit self)
  if role.converts { return }
  for source in @inputs {
    if source is :setting(lookup) { @worked_with.add(lookup) }
  }
}
