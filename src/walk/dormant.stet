// The code in a skipped script that only starting it would run. The script is among the others
// because it's imported, and the safety net mustn't bring this part back.
part of walk

// Returns the nodes of each `if __name__ == "__main__"` block, and of the top-level functions that
// nothing else leads to.
fn dormant_nodes(forest: Forest, is_skipped: [Bool]) -> Set<NodeId> {
  var blocks = Set<NodeId>(), functions = List<NodeId>()
  for script, parsed in forest.scripts {
    :tree(root) = parsed else continue
    :block(statements) = forest.nodes[root].form else panic("a script is a block")
    if not is_skipped[script] { continue }
    for statement in statements {
      match forest.nodes[statement].form {
        :branch(test, body, _)
          if start_of_main_test(forest, test) is some(start) => for id in start..=body {
            blocks.add(id)
          }
        :assignment(_, value) if forest.nodes[value].form is :function(_) => functions.push(value)
        else => {}
      }
    }
  }

  if functions.is_empty() or finds_functions_blindly(forest) { return blocks }
  loop {
    var dormant = copy blocks
    for function in functions {
      for id in function_at(forest, function).start..=function { dormant.add(id) }
    }

    named = mentions(forest, ignored: dormant.union(assignment_targets(forest)))
    unnamed =
      functions.filter(function => not named.may_call(forest, function, may_be_attribute: true))
    if unnamed.size == functions.size { return dormant }
    functions = unnamed
  }
}

// Returns the first node of `__name__ == "__main__"`, if that's what this is.
fn start_of_main_test(forest: Forest, test: NodeId) -> NodeId? {
  :comparison(left, :equal, right) = forest.nodes[test].form else return none
  :variable("__name__") = forest.nodes[left].form else return none
  if forest.nodes[right].form is :literal(:text("__main__")) { left } else { none }
}

// Whether a script may get at another's function without naming it as an attribute.
fn finds_functions_blindly(forest: Forest) -> Bool {
  forest.nodes.any(node => match node.form {
    :variable(name) => name is "getattr" | "globals" | "locals" | "vars" | "eval" | "exec"
    :attribute(_, name) => name is "__dict__" | "__getattribute__" | "modules" | "import_module"
    :import_all(_) => true
    else => false
  })
}

// A library that's given a module may call any of its functions.
fn Walker.may_wake_dormant(self) -> Bool {
  not @dormant.is_empty() and @functions.exposed.any(((id, _)) => @objects[id].kind is :module)
}
