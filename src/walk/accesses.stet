// What the standard library does with the paths that it's given.
part of walk

// Returns the path that a function works on, whatever it calls that.
fn first_path(arguments: Arguments) -> Value {
  labels = ["file", "filename", "path", "name", "top", "src", "source", "database", "pathname"]
  labels.filter_map(label => arguments.get(0, label)).first() else []
}

// Returns none unless the walk follows paths, and knows what this function does with them.
fn Walker.call_with_paths(edit self, function: Str, arguments: Arguments) -> Value? {
  if not @follows_paths { return none }
  @make_path(function, arguments) else @use_paths(function, arguments)
}

// Something unknown is only taken for a Path if few other things have such a method.
fn Walker.call_path_method(edit self, path: Case, method: Str, arguments: Arguments) -> Value? {
  is_telling = method is "read_text" | "read_bytes" | "write_text" | "write_bytes" | "iterdir"
  if not (@has_own_spelling(path) or (is_telling and path.shape is :unknown)) { return none }
  if method == "replace" and arguments.positional.size > 1 { return none }     // It's text's.
  if not @has_own_spelling(path) { @hand_first_path_over(method, arguments) }  // It may not be one.
  own: Value = [path]
  @call_with_paths("pathlib.Path.{method}", Arguments {
    ..arguments,
    positional: [own] + arguments.positional,
  })
}

// Stands for a call of a library's function. Returns none if that isn't known to use a path.
fn Walker.use_paths(edit self, function: Str, arguments: Arguments) -> Value? {
  (path, target) = (first_path(arguments), arguments.get(1, "dst") else [])
  match function {
    "open" | "io.open" | "codecs.open" | "gzip.open" | "bz2.open" | "lzma.open" | "tarfile.open"
      | "zipfile.ZipFile" | "pathlib.Path.open" =>
        @open_file(path, arguments.get(1, "mode") else [])
    "xml.etree.ElementTree.parse" | "logging.config.fileConfig" | "pathlib.Path.read_text"
      | "pathlib.Path.read_bytes" => @access(path, :file)
    "os.listdir" | "os.scandir" | "os.walk" | "pathlib.Path.iterdir" | "pathlib.Path.glob"
      | "pathlib.Path.rglob" | "pathlib.Path.walk" => @access(path, :folder)
    "os.chdir" => @change_into(path, @rooted(path))
    "contextlib.chdir" => @change_into(path, @unknown())  // Its way back isn't followed.
    "glob.glob" | "glob.iglob" =>
      @access(@folder_searched(path, copy arguments.keywords.get("root_dir")), :folder)
    "pathlib.Path.write_text" | "pathlib.Path.write_bytes" | "pathlib.Path.touch" =>
      @access(path, :output)
    "subprocess.run" | "subprocess.call" | "subprocess.check_call" | "subprocess.check_output"
        | "subprocess.Popen" => {
      @access(arguments.keywords.get("cwd") else [], :folder)
      return @call_unknown(arguments)
    }
    "logging.FileHandler" | "logging.handlers.RotatingFileHandler"
      | "logging.handlers.WatchedFileHandler" | "logging.handlers.TimedRotatingFileHandler" =>
        @access(@as_log(path), :output)
    "logging.basicConfig" => @access(@as_log(path), :store)
    "shelve.open" | "dbm.open" => @access(path, :output)
    "sqlite3.connect" if arguments.keywords.has("uri") => @access_unknown(path, :known_use)
    "sqlite3.connect" => @access(path, :store)
    "urllib.request.urlretrieve" => @access(arguments.get(1, "filename") else [], :output)
    "shutil.copy" | "shutil.copy2" | "shutil.copyfile" => {
      @access(path, :file)
      @access(target, if function == "shutil.copyfile" { :output } else { :destination })
    }
    "shutil.move" | "os.rename" | "os.replace" | "pathlib.Path.rename" | "pathlib.Path.replace" => {
      @access(path, :anything)
      @access(target, :destination)
    }
    "shutil.copytree" => {
      @access(path, :folder)
      @make(target, :folders)
    }
    "os.makedirs" => @make(path, :folders)
    "os.mkdir" => @make(path, :folder)
    "pathlib.Path.mkdir" => {
      has_parents = arguments.get(2, "parents").map(given => only_literal(given) == :boolean(true))
      @make(path, if has_parents == true { :folders } else { :folder })
    }
    "configparser.ConfigParser" => return @certain(:external("configparser.ConfigParser()"))
    "configparser.ConfigParser().read" => @access(path, :file, may_fail: false)
    "os.path.exists" | "os.path.lexists" | "os.access" | "pathlib.Path.exists" =>
      return @test_path(path, :anything)
    "os.path.isfile" | "pathlib.Path.is_file" => return @test_path(path, :file)
    "os.path.isdir" | "pathlib.Path.is_dir" => return @test_path(path, :folder)
    else => return none
  }

  // What's in a file or a folder isn't made from its path.
  result = @call_unknown(Arguments {})
  @inputs.clear()
  result
}

// The logging module tidies a path before it opens it.
fn Walker.as_log(edit self, path: Value) -> Value {
  @each_case(
    path,
    (walker, case) => walker.respelled([case], walker.spelling_of(case).after(:normalized)),
  )
}

// A mode that isn't known may be for reading.
fn Walker.open_file(edit self, path: Value, mode: Value) {
  _ = @each_case(@or_unknown(mode), (walker, case) => {
    letters = (only_text([case]) else "r").cut_text(":").0.char_list()  // as in "r:xz"
    writes = letters.any(letter => letter is 'w' | 'a' | 'x') and not letters.has('r')
    walker.access(path, if writes { :output } else { :file })
    []
  })
}

// Each move can double the folders that a script may be in, and the size of their spellings.
const max_moves = 5

// The script is in `next` even where the move fails, since the check finds out whether it does.
fn Walker.change_into(edit self, path: Value, next: Value) {
  @process.moves += 1
  moved = @overwrite(
    copy @process.folder,
    @or_unknown(if @process.moves > max_moves { [] } else { next }),
  )
  @access(path, :folder)
  @process.folder = moved
}

// Even with no wildcard, a pattern's last name is only searched for.
fn Walker.folder_searched(edit self, pattern: Value, root: Value?) -> Value {
  whole = if root is some(folder) {
    @join_paths(Arguments { positional: [folder, pattern] })
  } else {
    pattern
  }

  @each_case(whole, (walker, case) => {
    searched = walker.new_path(walker.spelling_of(case).as_pattern().plus(:unknown))
    made_from(searched, walker.sources_of([case] + pattern))
  })
}

// Returns what a failure raises if the path is missing, and if it's of the other kind, each with
// the names that also catch it.
fn errors_of(want: Want, is_database: Bool) -> (List<Str>, List<Str>) {
  if is_database {
    errors: List<Str> = ["OperationalError", "DatabaseError", "Error"]
    return (errors, errors)
  }

  general: List<Str> = ["OSError", "IOError", "EnvironmentError"]
  other_kind: Str = if want is :folder { "NotADirectoryError" } else { "IsADirectoryError" }
  (general + ["FileNotFoundError"], general + [other_kind])
}

// `may_fail` is false if what uses the path isn't known to raise an error for it.
fn Walker.access(
  edit self,
  path: Value,
  want: Want,
  may_fail: Bool = true,
  route: Route = :known_use,
) {
  if want is :output | :store | :destination { @make(path, :file) }
  _ = @each_case(@rooted(path), (walker, case) => {
    if case.shape is :constant(:null) { return [] }
    spelling = walker.spelling_of(case)
    pieces = spelling.pieces()
    if spelling.names().is_empty() {
      if pieces.any(piece => piece is :unknown | :below(_, _)) {
        walker.access_unknown([case], route)
      }
    } else if pieces.any(piece => piece is :changed(_, :parent | :reworked)) {
      // It couldn't be shown.
      for name in spelling.names() { walker.add_unknown_access(name, route) }
    } else if spelling is :below(folder, _) {
      walker.add_access(folder, :folder, may_fail, route)
    } else {
      walker.add_access(spelling, want, may_fail, route)
    }

    []
  })
}

fn Walker.visit(self) -> Visit {
  Visit { when: @path, program: @process.program, makings: @seen.paths.makings.size }
}

fn Walker.make(edit self, path: Value, product: Product) {
  _ = @each_case(@rooted(path), (walker, case) => {
    spelling: Spelling = match walker.spelling_of(case) {
      :below(folder, _) if product is :folders => folder
      :below(_, _) | :unknown => return []
      whole => whole
    }

    walker.seen.paths.makings.push(Making { spelling, product, visit: walker.visit() })
    []
  })
}

// The script uses a path that it has worked out from this value.
fn Walker.access_unknown(edit self, value: Value, route: Route) {
  _ = @each_case(value, (walker, case) => {
    for name in walker.settings_behind(case) { walker.add_unknown_access(name, route) }
    []
  })
}

fn Walker.add_unknown_access(edit self, name: Str, route: Route) {
  @add_access(:changed(:value(name), :reworked), :anything, may_fail: false, route)
}

fn Walker.add_access(edit self, spelling: Spelling, want: Want, may_fail: Bool, route: Route) {
  (missing, other_kind) = errors_of(want, is_database: called_name(@forest, @at) == "connect")
  for_missing = @handler_for(name => missing.has(name))
  for_other_kind = @handler_for(name => other_kind.has(name))
  shown = paths.tidy(spelling.shown())
  failing = if may_fail { @without(@path, @process.mended.get(shown) else no) } else { no }
  @seen.paths.accesses.push(Access {
    spelling,
    shown,
    name: spelling.names()[0],
    want,
    route,
    visit: @visit(),
    if_missing: if for_missing is none { failing } else { no },
    if_other_kind: if for_other_kind is none { failing } else { no },
    place: @place(@at),
  })

  if may_fail and (for_missing else for_other_kind) is some((catcher, handler)) {
    _ = @only_where(@without(yes, @query(spelling, want)), walker => {
      walker.go_to_handler(catcher, handler)
      []
    })
  }
}

fn Walker.hand_path_over(edit self, value: Value) {
  from_settings = value.filter(case => not @spelling_of(case).names().is_empty())
  @access(from_settings, :anything, may_fail: false, route: :other_library)
}

// A library's function is taken to want a path first if its name suggests that.
fn Walker.hand_first_path_over(edit self, function: Str, arguments: Arguments) {
  if not @follows_paths { return }
  name = function.lower_ascii()
  if name.starts_with("read_") or name.starts_with("load_") or name.contains("file") {
    @hand_path_over(arguments.get(0) else [])
  }
}

// Notes the paths that are given to a library whose use of them isn't known.
fn Walker.hand_paths_over(edit self, arguments: Arguments) {
  for label, value in arguments.keywords {
    if label.lower_ascii().contains("file") or label.lower_ascii().contains("path") {
      @hand_path_over(value)
    }
  }

  if @body.is_printing { return }
  for value in arguments.positional + arguments.keywords.values() { @note_mended(value) }
}
