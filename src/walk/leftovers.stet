// A safety net. The walk can be wrong about what's unreachable or unused, so what it left over is
// assumed to be used.
part of walk

// Evaluates each lookup with a literal name that the walk never reached.
fn Walker.run_unreached(edit self) {
  forest = @forest
  written = assignment_targets(forest)
  for id, node in forest.nodes {
    if @is_reached[id] or written.has(id) { continue }
    (reader, key) = match node.form {
      :call(callee, [:plain(key) | :labeled(_, key), ..]) => (callee, key)
      :subscript(owner, key) | :comparison(key, :member, owner) => (owner, key)
      else => continue
    }

    if forest.nodes[key].form is not :literal(:text(_)) { continue }
    @scope = @module_scopes[node.script]
    @path = yes
    if @peek(reader) is some(shape) and @reads_settings(shape) { @escape(@evaluate(id)) }
  }
}

fn Walker.reads_settings(self, shape: Shape) -> Bool {
  match shape {
    :external(name) =>
      name is "os.getenv" or is_environment(name) or is_environment(name.cut_last('.').0)
    :function(function) => @helpers.has(function.node)
    else => false
  }
}

// Returns what a name such as `config.get` stands for in its module, without running anything.
fn Walker.peek(edit self, id: NodeId) -> Shape? fails TooComplex {
  forest = @forest
  value = match forest.nodes[id].form {
    :variable(name) if not @objects[@scope].slots.has(name) => return :external(name)
    :variable(name) => @slot(@scope, name)
    :attribute(owner, name) => match try @peek(owner) {
      :external(prefix) => return :external("{prefix}.{name}")
      :object(object) => @member(object, name)
      else => return none
    }
    else => return none
  }

  value.first()?.shape
}

// A variable that nothing names must be for a script that wasn't given, which may not cope.
fn Walker.escape_unused_variables(edit self) {
  named = names_in_use(@forest)
  @path = yes
  for script, scope in copy @module_scopes {
    if @imported_scripts.has(script) { continue }
    for name, value in copy @objects[scope].slots {
      if named.has(name) { continue }
      for case in value {
        if case.origin is some(lookup) and case.shape is :constant(:null) {
          Lookup { name: setting, place, .. } = copy @seen.lookups[lookup]
          if @seen.variables_of(setting).size > 1 { continue }  // Its value is tested somewhere.
          when = @project(case.when)
          @seen.faults.push(Fault { name: setting, when, place, reason: :passed_on })
        }
      }
    }
  }
}
