// Python source, as a tree with far fewer kinds of node than Python's own. syntax.py builds it with
// Python's ast module, in a sandbox, and never runs the source.

// A position in `Forest.nodes`.
pub type NodeId = Int

// The variable that syntax.py adds for a `match` or a comprehension.
pub const temporary = "<temporary>"

// A decimal is kept as Python prints it, so that literals can be compared and used as keys.
pub type Literal = null | boolean(Bool) | integer(Int) | decimal(Text) | text(Text)

// `!=`, `is not` and `not in` are negations of these.
pub type Relation = equal | same | member | less | at_most | greater | at_least

// `&` and `|`.
pub type Bitwise = both | either

pub type Argument = plain(NodeId) | labeled(Text, NodeId) | starred(NodeId) | double_starred(NodeId)

pub type ParameterKind = positional | keyword_only | extra_positional | extra_keywords
pub data Parameter { label: Text, kind: ParameterKind, fallback: NodeId? }

// `start` is the body's first node, and `texts` lists the text literals in the body.
pub data Function {
  title: Text,
  parameters: List<Parameter>,
  start: NodeId,
  body: NodeId,
  is_generator: Bool,
  texts: List<Text>,
}

pub data Class { title: Text, bases: List<NodeId>, fields: List<Text>, body: NodeId }

// A bare `except` has no exceptions. `gives_value` is true if it assigns or returns a value, and
// `gives_fallback` if that isn't None or False, and takes the place of one of the body's.
pub data Handler { exceptions: List<Text>, body: NodeId, gives_value: Bool, gives_fallback: Bool }

// `only_assigns` is true if the body does nothing but assign and return values. `calls` names the
// functions and methods that it calls.
pub data Attempt {
  body: NodeId,
  only_assigns: Bool,
  calls: List<Text>,
  handlers: List<Handler>,
  otherwise: NodeId,
  finally: NodeId,
}

// `changes` lists the variables that the body assigns. A `while` has no target or items.
pub data Loop {
  target: NodeId?,
  items: NodeId?,
  body: NodeId,
  otherwise: NodeId,
  changes: List<Text>,
}

// Statements are nodes too. `branch` stands for `if`, `match`, `assert` and `a if b else c`.
pub type Form =
  | literal(Literal)
  | bytes(Text)
  | variable(Text)
  | attribute(NodeId, Text)
  | subscript(NodeId, NodeId)
  | call(NodeId, List<Argument>)
  | comparison(NodeId, Relation, NodeId)
  | both(NodeId, NodeId)
  | either(NodeId, NodeId)
  | negation(NodeId)
  | plus(NodeId, NodeId)
  | divided(NodeId, NodeId)
  | bitwise(NodeId, Bitwise, NodeId)
  | formatted(List<NodeId>)
  | sequence(List<Argument>)
  | dictionary(List<(NodeId?, NodeId)>)
  | function(Function)
  | type_definition(Class)
  | decorated(decorator: NodeId, definition: NodeId)
  | imported(module_name: Text, level: Int)
  | other(List<NodeId>)  // any other operation, with its operands
  | block(List<NodeId>)
  | then(effect: NodeId, value: NodeId)
  | scoped(NodeId)  // a comprehension, whose variables are its own
  | assignment(targets: List<NodeId>, value: NodeId)
  | import_all(NodeId)
  | outer_names(names: List<Text>, is_global: Bool)
  | branch(condition: NodeId, yes: NodeId, no: NodeId)
  | repeat(Loop)
  | attempt(Attempt)  // a `try`, or a `with suppress(…)`
  | leave_function(NodeId)
  | yielded(NodeId)
  | leave_loop
  | next_turn
  | throw(exception: Text)

// `script` is a position in the list of sources.
pub data Node { script: Int, line: Int, form: Form }

pub type Parsed = tree(NodeId) | invalid(line: Int) | too_deep

// An import from outside Python's standard library. `names` are those in `from module import a, b`,
// and `level` counts the dots before the module's name.
pub data Import { script: Int, line: Int, module_name: Text, level: Int, names: List<Text> }

// The trees of several scripts. A node comes after all of its children.
pub data Forest { nodes: List<Node>, scripts: List<Parsed>, imports: List<Import> }

pub port Parser {
  parse(sources: [List<u8>]) readonly -> Forest
}
