// How each value that may be a path was made. That's only kept if the walk follows paths.
part of walk

fn Walker.spelling_of(self, case: Case) -> Spelling {
  own: Spelling = case.spelling else match case.shape {
    :constant(:text(text)) => :written(text)
    :reading(lookup, taken) if taken.all(step => step.is_tidying()) =>
      :changed(:value(@seen.lookups[lookup].name), :tidied(taken))
    :external("os.sep" | "os.path.sep") => :written("/")
    else => :unknown
  }

  // A default that's made from another setting is that one's path.
  lookup = case.origin else return own
  if not own.names().is_empty() { return own }
  :default(@seen.lookups[lookup].name, own.written_out())
}

// Whether a case has been through a path's operations, or is a default that may be a Path.
fn Walker.has_own_spelling(self, case: Case) -> Bool {
  case.spelling is not none
    or (@follows_paths and case.origin is not none and not case.is_split_off and may_be_none(case))
}

// Text can double at each step, so a path with more pieces than this isn't worked out.
const max_pieces = 64

fn Walker.respelled(self, value: Value, spelling: Spelling?) -> Value {
  is_too_long = spelling is some(path) and path.pieces().size > max_pieces
  value.map(case => Case {
    ..case,
    spelling: if is_too_long { some(:unknown) } else { copy spelling },
  })
}

fn Walker.new_path(self, spelling: Spelling) -> Value {
  @respelled(@certain(:built([])), copy spelling)
}

// Notes how `a + b` was made, unless its shape says, or it can't be a path.
fn Walker.spell_sum(self, take sum: Value, a: Case, b: Case) -> Value {
  if not @follows_paths { return sum }
  if sum.any(case => case.shape is not :constant(:text(_)) | :built(_) | :argument) { return sum }
  spelling = @spelling_of(a).plus(@spelling_of(b))
  is_message = spelling.pieces().any(piece => piece is :written(text) and text.has('\n'))
  if a.spelling is none and b.spelling is none and spelling is :written(_) | :unknown { return sum }
  @respelled(sum, if is_message { :unknown } else { spelling })
}

fn Walker.change_path(edit self, path: Value, change: Change) -> Value {
  @each_case(path, (walker, case) => {
    spelling = walker.spelling_of(case).after(change)

    // Expanding text leaves it empty or not, which a script may go on to test.
    is_text = case.shape is :constant(:text(_)) | :reading(_, _)
    if is_text and change is :home_expanded | :variables_expanded {
      return walker.respelled([case], spelling)
    }

    walker.new_path(spelling)
  })
}

// Starts a path in whichever folder the script has changed into.
fn Walker.rooted(edit self, path: Value) -> Value {
  if @process.folder.is_empty() { return path }
  moved = @each_case(copy @process.folder, (walker, folder) => {
    walker.each_case(walker.within(path, walker.path), (inner, case) => {
      inner.respelled([case], inner.spelling_of(case).after(:started_in(inner.spelling_of(folder))))
    })
  })

  @or_else(moved, path)
}

fn Walker.join_paths(edit self, arguments: Arguments) -> Value {
  var whole = arguments.get(0) else @constant(:text(""))
  for names in arguments.positional.last_items(max(arguments.positional.size - 1, 0)) {
    whole = @blur(@each_case(whole, (outer, a) => outer.each_case(names, (walker, b) => {
      walker.new_path(walker.spelling_of(a).join(walker.spelling_of(b)))
    })))
  }

  if not arguments.has_more { return whole }
  @join_paths(Arguments { positional: [whole, @unknown()] })
}

// Stands for `left / right`, which joins paths if either side is known not to be a number.
fn Walker.divide(edit self, left: Value, right: Value) -> Value {
  if @follows_paths and (left + right).any(case => case.spelling is not none or @is_text(case)) {
    return @change_path(@join_paths(Arguments { positional: [left, right] }), :as_object)
  }

  @consume([left, right])
}

fn Walker.is_text(self, case: Case) -> Bool {
  @builtin_of(case) is some(:str) or case.shape is :built(_)
}

// Stands for a call of a library's function. Returns none if that isn't known to make a path.
fn Walker.make_path(edit self, function: Str, arguments: Arguments) -> Value? {
  path = @or_unknown(first_path(arguments))
  match function {
    "os.fspath" => path
    "os.path.join" => @join_paths(arguments)
    "pathlib.Path" | "pathlib.PosixPath" | "pathlib.PurePath" | "pathlib.Path.joinpath" | "Path" =>
      @change_path(@join_paths(arguments), :as_object)
    "os.path.expanduser" | "pathlib.Path.expanduser" => @change_path(path, :home_expanded)
    "os.path.expandvars" if path.all(case => not @spelling_of(case).names().is_empty()) =>
      @change_path(path, :variables_expanded)
    "os.path.normpath" => @change_path(@change_path(path, :as_object), :normalized)
    "os.path.abspath" => @change_path(@change_path(@rooted(path), :absolute), :normalized)
    "os.path.realpath" | "pathlib.Path.resolve" | "pathlib.Path.absolute" =>
      @change_path(@change_path(@rooted(path), :absolute), :as_object)
    "os.path.dirname" => @change_path(path, :parent)
    "pathlib.Path.as_posix" => @change_path(path, :as_object)
    "pathlib.Path.with_suffix" | "pathlib.Path.with_name" | "pathlib.Path.with_stem" =>
      @change_path(path, :reworked)
    else => none
  }
}

// A row that a library fetched with a setting's help isn't a path from that setting. The walk for
// settings still takes it to be made from the setting, since what stands in for it is a default.
fn Walker.forget_work(self, edit items: Value) {
  if not @follows_paths { return }
  for edit item in items {
    item.sources.retain(
      (source, _) => not (source is :setting(lookup) and @worked_with.has(lookup))
    )
  }
}

// Returns the origin for a part that's split from a default. A path that's such a part is the
// default's, and is reported for its setting. The walk for settings gives it no origin, since it
// would take any empty part for an empty default, and ask for the setting if that's refused.
fn Walker.origin_of_part(self, whole: Case) -> LookupId? {
  if @follows_paths { whole.origin } else { none }
}

// Returns the settings that went into a value in any way.
fn Walker.settings_behind(self, case: Case) -> List<Text> {
  lookups = values_in(case) + @sources_of([case]).keys().filter_map(source => {
    if source is :setting(lookup) { some(lookup) } else { none }
  })

  Set.of(lookups.map(lookup => copy @seen.lookups[lookup].name)).keys()
}
