// What comes of an empty default, as in `os.getenv("A", "")`, where the walk can't follow a value.
part of walk

fn is_empty_default(case: Case) -> Bool {
  case.origin is not none and case.shape == :constant(:text(""))
}

// Returns what a library's function raises if its first argument is empty.
fn error_if_empty(owner: Str, function: Str) -> Text? {
  match (owner, function) {
    ("", "open") | ("os", "listdir" | "scandir" | "makedirs" | "mkdir" | "chdir") =>
      "FileNotFoundError"
    ("", "int") | (_, "strptime" | "fromisoformat" | "ZoneInfo" | "urlopen") => "ValueError"
    ("requests" | "httpx", _) if expected_kind(owner, function) is not none => "ValueError"
    else => none
  }
}

// Returns the position of the text in which a library's function finds nothing if it's empty. Few
// of the patterns that scripts test a value with match the empty text.
fn searched_argument(owner: Str, function: Str) -> Int? {
  match (owner, function) {
    ("re", "match" | "fullmatch" | "search") => 1
    ("re.compile()", "match" | "fullmatch" | "search") => 0
    ("os.path", "exists" | "isfile" | "isdir") => 0
    else => none
  }
}

// Calls a library's function, of which only what it makes of an empty default may be known.
fn Walker.call_with_text(edit self, owner: Str, function: Str, arguments: Arguments) -> Value {
  if error_if_empty(owner, function) is some(exception) {
    _ = @each_case((arguments.get(0) else []).filter(is_empty_default), (walker, case) => {
      walker.crash(case.origin, exception)
    })
  }

  answer = @call_unknown(arguments)
  at = searched_argument(owner, function) else return answer
  nothing: Literal = if owner == "os.path" { :boolean(false) } else { :null }
  empty = (arguments.get(at) else []).filter(is_empty_default)
  @or_else(
    empty.map(case => Case { when: case.when, shape: :constant(nothing), origin: case.origin }),
    answer,
  )
}

// It matters that an empty default stays empty, since a script may go on to stop at that.
fn Walker.method_of_empty(edit self, text: Case, method: Str, splitting: Splitting) -> Value? {
  if splitting.of_empty is some(cut) { return @apply_case(text, :split(cut)) }
  match method {
    "title" | "capitalize" | "removeprefix" | "removesuffix" => [text]
    "encode" | "splitlines" => of_class([text], :other)
    "decode" => of_class([text], none)
    "isalnum" | "isalpha" | "isidentifier" | "islower" | "isspace" | "isupper" =>
      @answer_about(text, no)
    else => none
  }
}

// Raises an exception where a list or an empty default is known to have fewer items than this.
fn Walker.expect_items(edit self, case: Case, count: Int, exception: Str) {
  if is_empty_default(case) and count > 0 { _ = @crash(case.origin, exception) }
  :object(id) = case.shape else return
  if @objects[id].kind is not :list { return }
  _ = @only_where(@without(yes, @objects[id].open), walker => {
    if walker.items_of(id).size < count { walker.crash(case.origin, exception) } else { [] }
  })
}
