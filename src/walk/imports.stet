// Scripts that import each other. Each program is walked as its own process, with its own modules.
part of walk

// `ran` is where the module's code has been run.
type Loaded { object: ObjectId, ran: Condition = no }

fn reads_settings_itself(library: Str) -> Bool {
  library is "decouple" | "environs" | "environ" | "envparse" | "dynaconf" | "pydantic_settings"
    | "configargparse"
}

// Going up from any folder, even "/", ends at "".
fn folder_above(path: Str) -> Str {
  (folder, name) = path.cut_last('/')
  if name is none or path == "/" { "" } else if folder.is_empty() { "/" } else { folder }
}

fn inside(folder: Str, name: Str) -> Text {
  if folder is "" | "/" or name.is_empty() { folder + name } else { "{folder}/{name}" }
}

// Both a/b.py and a/b/__init__.py are the module a/b.
pub fn module_path(script_name: Str) -> Str {
  if script_name == "__init__.py" {
    ""
  } else {
    script_name.trim_suffix(".py").trim_suffix("/__init__")
  }
}

// A script that another imports only runs when it's imported, unless it tests for "__main__".
fn Walker.run_programs(edit self) {
  forest = @forest
  var imported = Set<Text>(), has_main = Set<Int>()
  for id, node in forest.nodes {
    match node.form {
      :imported(name, _) => imported.extend(steps.parts(name, "."))
      :attribute(owner, name) if forest.nodes[owner].form is :imported(_, _) => imported.add(name)
      :literal(:text("__main__")) if not @dormant.has(id) => has_main.add(node.script)
      else => {}
    }
  }

  var others = List<Int>()
  for script, name in @script_names {
    path = module_path(name)
    is_imported = imported.has(path.cut_last('/').1 else path)
    if has_main.has(script) or not is_imported { @run_program(script) } else { others.push(script) }
  }

  for script in others {
    if not @module_scopes.has(script) { @run_program(script) }
  }
}

fn Walker.run_program(edit self, script: Int) {
  first_object = @objects.size
  var done = Set<NodeId>()
  @start_process(script)
  @run_job(Place { script: @script_names[script], line: 1 }, walker => {
    walker.run_module(script, walker.add_object(Object { kind: :module }), "__main__")
  })

  @run_handed_over()
  @run_exposed(first_object, edit done)
}

fn Walker.start_process(edit self, program: Int?) {
  @path = yes
  @process = Process {
    program,
    options: Options { values: @add_object(Object { kind: :scope }) },
    supplied: @new_environment(),
  }
}

// Whether the running code is in a script that was started, and not in one that was imported.
fn Walker.is_in_program(self) -> Bool {
  var scope = @body.scope
  while @objects[scope].parent is some(parent) { scope = parent }
  @objects[scope].module_path is none
}

fn Walker.report_unparsed(edit self, script: Int, line: Int, kind: GapKind) {
  @seen.gaps.add(Gap { place: Place { script: @script_names[script], line }, kind })
}

fn Walker.run_module(edit self, script: Int, object: ObjectId, name: Str) {
  root = match @forest.scripts[script] {
    :tree(root) => root
    :invalid(line) => return @report_unparsed(script, line, :not_python)
    :too_deep => return @report_unparsed(script, 1, :too_deep)
  }

  @module_scopes[script] = object
  outer_frames = replace(edit @job.frames, [])
  outer_around = replace(edit @around, Surroundings {})
  outer_body = replace(edit @body, Body { scope: object, is_printing: @body.is_printing })
  @store(object, "__name__", @constant(:text(name)))
  _ = @evaluate(root)
  @body = outer_body
  @around = outer_around
  @job.frames = outer_frames
}

fn Walker.import_module(edit self, name: Str, level: Int) -> Value {
  folders = import_roots(@module_paths, @script_names[@forest.nodes[@at].script], name, level)
  @add_risks(@path, unsure: if folders.is_empty() { @path } else { no })
  if folders.is_empty() {
    if level > 0 or reads_settings_itself(name.cut('.').0) { @add_gap(:other_code) }
    return @certain(:external(name))
  }

  var module = List<Case>(), left = @path
  for at, folder in folders {
    is_meant = if at == folders.size - 1 { left } else { @both(left, @maybe()) }
    @merge(edit module, @only_where(is_meant, walker => walker.import_from(folder, name)))
    left = @without(left, is_meant)
  }

  module
}

fn Walker.import_from(edit self, folder: Str, name: Str) -> Value {
  var path = Text(folder)
  if name.is_empty() { return @load(path) }
  var module = List<Case>()
  for part in name.split('.') {
    path = inside(path, part)
    module = @load(path)
  }

  module
}

// Returns the folders among the scripts that a module's name may start from. Scripts often add to
// sys.path, so if there's none around the importing script, it may be any other.
fn import_roots(modules: Map<Text, Int?>, importer: Str, name: Str, level: Int) -> List<Text> {
  relative = name.replace(".", "/")
  var folder = folder_above(importer)
  for _ in 1..level { folder = folder_above(folder) }
  if level > 0 {
    return if modules.has(inside(folder, relative)) { [Text(folder)] } else { [] }
  }

  if name.cut('.').0 is "os" | "sys" | "logging" | "json" | "argparse" | "dataclasses" { return [] }

  loop {
    path = inside(folder, relative)
    if modules.has(path) and path != module_path(importer) { return [Text(folder)] }
    if folder.is_empty() { break }
    folder = folder_above(folder)
  }

  var roots = List<Text>()
  for path, other in modules {
    is_other_script = other is not none and path != module_path(importer)
    if is_other_script and path.strip_suffix("/{relative}") is some(root) {
      roots.push(if root.is_empty() { "/" } else { Text(root) })
    }
  }

  roots
}

// Returns the paths of the modules that any import in the forest may run, whether or not it's
// reached. `importers` names the forest's scripts.
pub fn imported_modules(forest: Forest, importers: [Text], modules: Map<Text, Int?>) -> Set<Text> {
  var found = Set<Text>()
  for (script, name, level) in wanted_modules(forest) {
    for root in import_roots(
      modules,
      importers[script],
      name.trim_suffix("*").trim_suffix("."),
      level,
    ) {
      var path = copy root
      if level > 0 { found.add(path) }
      for part in name.split('.') {
        if part != "*" {
          path = inside(path, part)
          found.add(path)
        } else if modules[path] is not none {
          // A package's `__all__` may name any of its scripts.
          found.extend(modules.keys().filter(other => folder_above(other) == path))
        }
      }
    }
  }

  found
}

// Returns the names by which the scripts may get at a folder, in an import or for `sys.path`.
pub fn folder_names(forest: Forest) -> Set<Text> {
  var names = Set<Text>()
  for (_, module, _) in wanted_modules(forest) { names.extend(steps.parts(module, ".")) }
  for node in forest.nodes {
    if node.form is :literal(:text(text)) { names.extend(steps.parts(text, "/")) }
  }

  names
}

// Returns each importer, with a module's name and its level. What's taken from a module may be one.
fn wanted_modules(forest: Forest) -> Set<(Int, Text, Int)> {
  var all = Set.of(forest.imports.map(one => (one.script, copy one.module_name, one.level)))
  for id, node in forest.nodes {
    (source, taken): (NodeId, Str) = match node.form {
      :attribute(owner, name) => (owner, name)
      :import_all(owner) => (owner, "*")
      else => (id, "")
    }

    :imported(module, level) = forest.nodes[source].form else continue
    all.add((node.script, "{module}.{taken}".trim_chars("."), level))
  }

  all
}

// Returns each module's script. A folder is a module too, and may have none.
pub fn module_paths(script_names: [Text]) -> Map<Text, Int?> {
  var paths = Map<Text, Int?>()
  for script, name in script_names {
    paths[module_path(name)] = script
    var folder = name[..]
    while not folder.is_empty() {
      folder = folder_above(folder)
      _ = paths.get_or_insert(folder, none)
    }
  }

  paths
}

// Runs a module for the settings that reach here, unless it has already been run for them.
fn Walker.load(edit self, path: Str) -> Value fails TooComplex {
  if not @process.modules.has(path) {
    object = @add_object(Object { kind: :module, module_path: Text(path) })
    @process.modules[path] = Loaded { object }
  }

  Loaded { object, ran } = @process.modules[path]
  (entry, new) = (@path, @without(@project(@path), ran))
  if new != no and @module_paths[path] is some(script) {
    @process.modules[path] = Loaded { object, ran: @either(ran, new) }
    @imported_scripts.add(script)
    outer_base = replace(edit @base, new)
    @path = new
    @run_module(script, object, path)
    @path = @without(entry, @without(new, @path))
    @base = outer_base
  }

  @certain(:object(object))
}

fn Walker.module_attribute(edit self, id: ObjectId, name: Str) -> Value {
  if not @objects[id].slots.has(name) and (copy @objects[id].module_path) is some(package) {
    if @module_paths.has(inside(package, name)) { return @load(inside(package, name)) }
  }

  if not @defines(id, name) { @note_risk(@path) }
  @defined_attribute(id, name)
}

// Stands for `from module import *`.
fn Walker.import_all(edit self, module: Value) -> Value {
  @each_case(module, (walker, case) => {
    match case.shape {
      :object(id) => for name, value in copy walker.objects[id].slots {
        is_public = not name.starts_with("_")
        if is_public or (not name.starts_with("__") and walker.objects[id].slots.has("__all__")) {
          walker.write_variable(name, walker.or_else(value, walker.slot(walker.body.scope, name)))
        }
      }
      :external("os") => for name in ["environ", "getenv"] {
        walker.write_variable(name, walker.certain(:external("os.{name}")))
      }
      else => {}
    }

    walker.unknown()
  })
}

// What a lone script imports may be a neighbor that wasn't named, and not a library.
fn Walker.report_left_out(edit self) {
  forest = @forest
  for wanted in forest.imports {
    if not @is_alone[wanted.script] or @has_all_of(wanted) { continue }
    place = Place { script: @script_names[wanted.script], line: wanted.line }
    if not @seen.gaps.has(Gap { place, kind: :other_code }) {
      @seen.gaps.add(Gap { place, kind: :left_out })
    }
  }
}

// In `from package import name`, the name may be a script of its own.
fn Walker.has_all_of(self, wanted: Import) -> Bool {
  module = wanted.module_name
  if wanted.names.is_empty() { return @has_module(wanted, module) }
  source = @path_of(wanted, module).map(path => @module_paths[path]) else none
  wanted.names.all(name => {
    @has_module(wanted, if module.is_empty() { name } else { "{module}.{name}" })
      or (source is some(script) and script != wanted.script and @provides(script, name))
  })
}

fn Walker.path_of(self, wanted: Import, module: Str) -> Text? {
  roots = import_roots(@module_paths, @script_names[wanted.script], module, wanted.level)
  inside(try roots.first(), module.replace(".", "/"))
}

// A folder that wasn't searched may have an __init__.py that wasn't named.
fn Walker.has_module(self, wanted: Import, module: Str) -> Bool {
  path = @path_of(wanted, module) else return false
  if @module_paths[path] is not none { return true }
  for script, name in @script_names {
    if not @is_alone[script] and name.starts_with("{path}/") { return true }
  }

  false
}

// Only a package's script leaves room for a name to be some other script.
fn Walker.provides(self, script: Int, name: Str) -> Bool {
  not @script_names[script].ends_with("__init__.py")
    or (@module_scopes.get(script) is some(scope) and @objects[scope].slots.has(name))
}
