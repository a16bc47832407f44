// A safety net. The walk can be wrong about what's unreachable or unused, so what it left over is
// assumed to be used.
part of walk

// The names that the scripts use, as each script's variables and as attributes of anything.
type Mentions { variables: Set<(Int, Text)> = Set(), attributes: Set<Text> = Set() }

fn assignment_targets(forest: Forest) -> Set<NodeId> {
  var all = Set<NodeId>()
  for node in forest.nodes {
    if node.form is :assignment(targets, _) { all.extend(targets) }
  }

  all
}

// Returns what's read from, if this node could be a lookup with a literal name.
fn literal_lookup(forest: Forest, id: NodeId) -> NodeId? {
  (reader, key) = match forest.nodes[id].form {
    :call(callee, [:plain(key) | :labeled(_, key), ..]) => (callee, key)
    :subscript(owner, key) | :comparison(key, :member, owner) => (owner, key)
    else => return none
  }

  if forest.nodes[key].form is :literal(:text(_)) | :bytes(_) { reader } else { none }
}

fn mentions(forest: Forest, ignored: Set<NodeId>) -> Mentions {
  var found = Mentions {}
  for id, node in forest.nodes {
    if ignored.has(id) { continue }
    match node.form {
      :variable(name) => found.variables.add((node.script, name))
      :attribute(_, name) => found.attributes.add(name)
      else => {}
    }
  }

  found
}

// Python itself calls functions such as __getattr__. A function `may_be_attribute` if it's a
// method, or if its module's attributes may be read in a way that the walk doesn't see.
fn Mentions.may_call(self, forest: Forest, function: NodeId, may_be_attribute: Bool) -> Bool {
  title = function_at(forest, function).title
  title.is_empty()
    or title.starts_with("__")
    or @variables.has((forest.nodes[function].script, title))
    or (may_be_attribute and @attributes.has(title))
}

// Any function may be called in a way that the walk can't see, so those that weren't are run last.
// Those with few parameters, and those that nothing names, are the likeliest to call the others.
fn Walker.run_uncalled(edit self) {
  forest = @forest

  // A call with a literal name needs no caution, since `run_unreached` will see to it.
  var ignored = assignment_targets(forest)
  for id in 0..forest.nodes.size {
    if literal_lookup(forest, id) is some(reader) and forest.nodes[reader].form is :variable(_) {
      ignored.add(reader)
    }
  }

  named = mentions(forest, ignored)
  var done = Set<NodeId>()
  while not @functions.uncalled.is_empty() {
    order = @functions.uncalled.keys().sorted_by(id => {
      may_be_attribute = @functions.uncalled[id][0].function.is_method()
      (function_at(forest, id).parameters.size, named.may_call(forest, id, may_be_attribute), id)
    })

    for id in order {
      for next in @functions.uncalled.swap_remove(id) else [] {
        is_named = named.may_call(forest, id, may_be_attribute: next.function.is_method())
        @run_definition(next, is_unused: not is_named)
        @run_handed_over()
      }
    }

    if @functions.uncalled.is_empty() { @run_exposed(first_object: 0, edit done) }
  }
}

// Evaluates each lookup with a literal name that the walk never reached.
fn Walker.run_unreached(edit self) {
  forest = @forest
  written = assignment_targets(forest)
  for id, node in forest.nodes {
    if @is_reached[id] or written.has(id) or @dormant.has(id) { continue }
    reader = literal_lookup(forest, id) else continue
    @body.scope = @module_scopes.get(node.script) else continue  // That script is already a gap.
    @at = id
    @path = yes
    if @peek(reader) is some(shape) and @reads_settings(shape) {
      @run_job(@place(id), walker => walker.escape(walker.evaluate(id)))
    }
  }
}

fn Walker.reads_settings(self, shape: Shape) -> Bool {
  match shape {
    :external(name) => reads_environment(name)
    :function(function) => @functions.helpers.has(function.node)
    else => false
  }
}

// Returns what a name such as `config.get` stands for in its module, without running anything.
fn Walker.peek(edit self, id: NodeId) -> Shape? fails TooComplex {
  forest = @forest
  value = match forest.nodes[id].form {
    :variable(name) if not @objects[@body.scope].slots.has(name) => return :external(name)
    :variable(name) => @slot(@body.scope, name)
    :attribute(owner, name) => match try @peek(owner) {
      :external(prefix) => return :external(external_name(prefix, name))
      :object(object) => @member(object, name)
      else => return none
    }
    else => return none
  }

  value.first()?.shape
}

// A variable that nothing names must be for a script that wasn't given, which may not cope.
fn Walker.escape_unused_variables(edit self) {
  named = mentions(@forest, ignored: assignment_targets(@forest))
  @path = yes
  for script, scope in copy @module_scopes {
    if @imported_scripts.has(script) { continue }
    for name, value in copy @objects[scope].slots {
      if named.variables.has((script, name)) or named.attributes.has(name) { continue }
      for case in value {
        if case.origin is some(lookup) and case.shape is :constant(:null) {
          Lookup { name: setting, place, .. } = copy @seen.lookups[lookup]
          if @seen.variables_of(setting).size > 1 { continue }  // Its value is tested somewhere.
          when = @project(case.when)
          @seen.faults.push(Fault { name: setting, when, place, reason: :passed_on })
        }
      }
    }
  }
}
