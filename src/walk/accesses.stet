// What the standard library does with the paths that it's given.
part of walk

// Returns the path that a function works on, whatever it calls that.
fn first_path(arguments: Arguments) -> Value {
  labels = ["file", "filename", "path", "name", "top", "src", "source", "database"]
  labels.filter_map(label => arguments.get(0, label)).first() else []
}

// Stands for a call of a library's function. Returns none if that isn't known to use a path.
fn Walker.use_paths(edit self, function: Str, arguments: Arguments) -> Value? {
  (path, target) = (first_path(arguments), arguments.get(1, "dst") else [])
  match function {
    "open" | "io.open" | "codecs.open" | "gzip.open" | "bz2.open" | "lzma.open" | "tarfile.open"
      | "zipfile.ZipFile" => @open_file(path, arguments.get(1, "mode") else [])
    "xml.etree.ElementTree.parse" | "logging.config.fileConfig" => @access(path, :file)
    "os.listdir" | "os.scandir" | "os.walk" | "os.chdir" => @access(path, :folder)
    "subprocess.run" | "subprocess.call" | "subprocess.check_call" | "subprocess.check_output"
        | "subprocess.Popen" => {
      @access(arguments.keywords.get("cwd") else [], :folder)
      return @call_unknown(arguments)
    }
    "logging.FileHandler" | "logging.handlers.RotatingFileHandler" | "shelve.open" | "dbm.open"
      | "logging.handlers.TimedRotatingFileHandler" | "logging.handlers.WatchedFileHandler" =>
        @access(path, :output)
    "sqlite3.connect" if arguments.keywords.has("uri") => @access_unknown(path)
    "sqlite3.connect" | "logging.basicConfig" => @access(path, :store)
    "urllib.request.urlretrieve" => @access(arguments.get(1, "filename") else [], :output)
    "shutil.copy" | "shutil.copy2" | "shutil.copyfile" => {
      @access(path, :file)
      @access(target, if function == "shutil.copyfile" { :output } else { :destination })
    }
    "shutil.move" | "os.rename" | "os.replace" => {
      @access(path, :anything)
      @access(target, :destination)
    }
    "shutil.copytree" => @access(path, :folder)
    else => return none
  }

  // What's in a file or a folder isn't made from its path.
  @inputs.clear()
  @call_unknown(Arguments {})
}

// A mode that isn't known may be for reading.
fn Walker.open_file(edit self, path: Value, mode: Value) {
  _ = @each_case(@or_unknown(mode), (walker, case) => {
    letters = (only_text([case]) else "r").cut_text(":").0.char_list()  // as in "r:xz"
    writes = letters.any(letter => letter is 'w' | 'a' | 'x') and not letters.has('r')
    walker.access(path, if writes { :output } else { :file })
    []
  })
}

fn Walker.access(edit self, path: Value, want: Want) {
  _ = @each_case(path, (walker, case) => {
    if case.shape is :constant(:null) { return [] }
    spelling = walker.spelling_of(case)
    if spelling is :unknown { walker.access_unknown([case]) }
    walker.add_access(spelling, want)
    []
  })
}

// The script uses a path that it has worked out from this value.
fn Walker.access_unknown(edit self, value: Value) {
  _ = @each_case(value, (walker, case) => {
    for name in walker.settings_behind(case) {
      walker.add_access(:changed(:value(name), :reworked), :anything)
    }

    []
  })
}

fn Walker.add_access(edit self, spelling: Spelling, want: Want) {
  name = spelling.names().first() else return
  @seen.paths.accesses.push(Access {
    spelling,
    shown: spelling.shown(),
    name,
    want,
    when: @path,
    place: @place(@at),
  })
}
