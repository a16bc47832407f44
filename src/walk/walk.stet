// Follows scripts the way Python would run them, but for all settings at once.
//
// `path` is the condition under which the current line is reached, and a value lists what it may be
// under each condition. So `os.getenv("A")` is A's text where A is set, and None where it isn't.
// Whatever else the scripts depend on, such as files and the time, is an opaque variable.
//
// After a fault, the walk carries on as though nothing had happened. Otherwise each setting would
// seem to be needed only when all those before it are set.
//
// With `--run-in` there's a second walk, which `follows_paths`. All that's kept of it is what it
// finds about paths, so it can differ from the walk for settings without changing any other answer.
part values, lookups, operations, library, branches, stops, text, functions
part lists, dictionaries, classes, exceptions, imports, leftovers, blur, defaults, markers
part builtins, sources, switches, callbacks, empty, endings, unpacking, exit_codes
part spellings, accesses, queries, options, dormant, gathering
part unfollowed, absences, changes, guesses, work

import ../logic { Condition, Logic, TooComplex, Variable, no, yes }
import ../needs { Cause }
import ../paths { Access, Change, Making, Product, Query, Route, Spelling, Visit, Want }
import ../sheet { Default, Fallback, Gap, GapKind, Kind, Place, Reason }
import ../steps { Cut, Order, Step }
import ../syntax {
  Argument, Attempt, Bitwise, Class, Forest, Form, Function, Handler, Import, Literal, Loop, NodeId,
  Parameter, Relation,
}
import ../trace { Fault, Lookup, LookupId, Stop, Trace, Use, may_be_same_program }

// A helper is followed once for each call, which can take exponential time.
const max_visits = 5_000_000

// The fields are in order of how long they last. Those that start afresh together, or are put back
// together, share a record.
type Walker {
  // These are given, and never change.
  forest: read Forest,
  script_names: [Text],
  is_alone: [Bool],  // of each script, whether it was only named as a file
  dormant: Set<NodeId>,
  follows_paths: Bool,  // whether this is the walk for paths, and not the one for settings
  module_paths: Map<Text, Int?>,
  unpacked: Map<NodeId, Int>,
  markers: Set<Identity>,  // those that an earlier walk found

  // These build up over the whole walk.
  seen: Trace,
  is_reached: List<Bool>,
  objects: List<Object> = [],
  environments: Set<ObjectId> = Set(),  // what scripts have put in their environments, or in copies
  module_scopes: Map<Int, ObjectId> = Map(),  // each script's latest
  imported_scripts: Set<Int> = Set(),
  functions: Functions = Functions {},
  evidence: Evidence = Evidence {},
  endings: Endings = Endings {},
  purposes: Purposes = Purposes {},
  guesses: Map<Variable, Absences> = Map(),
  rescues: Map<Variable, Set<Text>> = Map(),  // the absent settings that also lead to each handler
  worked_with: Set<LookupId> = Set(),  // what a library was given, and may not just have converted
  asked: Asked? = none,
  counts: Counts = Counts {},

  // Each of these lasts for a part of the walk, as its type describes.
  process: Process = Process {},
  job: Job = Job {},
  around: Surroundings = Surroundings {},
  body: Body = Body {},

  // These move with the current line.
  path: Condition = yes,
  base: Condition = yes,  // the path before the tests that would be to blame for a stop here
  first_chance: Variable = 0,  // as in a Stop
  before_cases: Condition = yes,  // the path before it was split by the cases of a value

  // These last while one node is evaluated.
  at: NodeId = 0,
  inputs: Set<Source> = Set(),  // what has gone into its operation
  operation: Operation = Operation {},
}

// These only go up, so comparing two readings shows what has happened between them.
type Counts {
  visits: Int = 0,
  sightings: Int = 0,       // of values that involve settings
  foregone_tests: Int = 0,  // those that could only go one way, and left code out
}

// What lasts for one program, with the scripts that it imports and the functions that it hands to
// libraries. The code that no program reaches shares one more.
type Process {
  program: Int? = none,  // the script that was started, as in a Lookup
  modules: Map<Text, Loaded> = Map(),
  supplied: ObjectId = 0,              // what it has put in its own environment
  suppliers: Map<Text, Text> = Map(),  // the program that set each of those, unless a module did
  options: Options = Options {},
  blind_calls: Set<Text> = Set(),        // the methods that have been called on something unknown
  changed: Map<Text, Absences> = Map(),  // those of what has been changed in place, as it's written
  mended: Map<Text, Condition> = Map(),  // where a library may have made each path, as it's shown
  folder: Value = [],                    // what it has changed into, with no case where it hasn't
  moves: Int = 0,                        // how many times it has done that
}

// What lasts for one piece of the walk that may turn out to be too complex, such as a program's own
// code or a function that nothing called.
type Job {
  visits_before: Int = 0,
  work_before: Int = 0,            // as a position in `Endings.work`
  is_unused_helper: Bool = false,  // whether it's a function that nothing names
  frames: List<Frame> = [],
  turns: List<Turn> = [],
  written: List<(ObjectId, Text)> = [],  // the slots that have been stored to
  halted: Map<Text, Condition> = Map(),  // where the script has ended since each setting was read
  repeated: Set<(NodeId, Condition)> = Set(),  // what has had a second turn
  identities_found: Set<Identity> = Set(),  // by a test for what may be a marker
}

// The `try` statements and loops around the running code. A function that the script calls is
// inside its caller's, but a module, or a function that a library calls, starts with its own.
type Surroundings {
  catchers: List<Catcher> = [],
  objects_before_loop: Int = 0,  // how many there were when code that may repeat began
}

// What lasts for one run of a module's code, or one call of a function.
type Body {
  scope: ObjectId = 0,
  nesting: Nesting = :outside,
  is_printing: Bool = false,  // whether a message is being made or written
}

pub fn walk(
  forest: Forest,
  script_names: [Text],
  is_alone: [Bool],
  is_skipped: [Bool],
  follows_paths: Bool,
) -> Trace {
  dormant = dormant_nodes(forest, is_skipped)
  (seen, markers) =
    walk_with(forest, script_names, is_alone, dormant, follows_paths, markers: Set())
  if markers.is_empty() { return seen }
  walk_with(forest, script_names, is_alone, dormant, follows_paths, markers).0
}

// Also returns any more markers that it finds.
fn walk_with(
  forest: Forest,
  script_names: [Text],
  is_alone: [Bool],
  dormant: Set<NodeId>,
  follows_paths: Bool,
  take markers: Set<Identity>,
) -> (Trace, Set<Identity>) {
  var walker = Walker {
    forest,
    script_names,
    is_alone,
    dormant,
    follows_paths,
    module_paths: module_paths(script_names),
    unpacked: unpacked_nodes(forest),
    is_reached: List.filled(forest.nodes.size, false),
    markers,
    seen: Trace.new(),
  }

  walker.run_programs()
  walker.start_process(program: none)
  walker.run_uncalled()
  walker.run_unreached()
  walker.escape_unused_variables()
  if walker.may_wake_dormant() {
    return walk_with(forest, script_names, is_alone, dormant: Set(), follows_paths, walker.markers)
  }

  if follows_paths { walker.find_dead_ends() } else { walker.judge_endings() }
  walker.judge_guesses()
  walker.drop_exit_codes()
  walker.report_left_out()
  found = walker.find_markers()
  (walker.seen, found)
}

// Walks one program, or one function that nothing called. If that's too complex, it's a gap, and
// the rest of the scripts are still walked.
fn Walker.run_job(edit self, place: Place, job: fn(edit Walker) fails TooComplex) {
  @seen.logic.start_job()
  @job = Job { visits_before: @counts.visits, work_before: @endings.work.size }
  @around = Surroundings {}
  @body = Body { scope: @body.scope }
  @base = yes
  {
    if @seen.logic.is_full() { fail TooComplex {} }
    job(edit self)
    @path = yes
    @settle(0)
  } catch _ {
    @seen.gaps.add(Gap { place, kind: :too_complex })
    @seen.logic.start_job()
  }
}

fn Walker.place(self, id: NodeId) -> Place {
  Place { script: @script_names[@forest.nodes[id].script], line: @forest.nodes[id].line }
}

fn Walker.add_gap(edit self, kind: GapKind) { @seen.gaps.add(Gap { place: @place(@at), kind }) }

fn Walker.evaluate(edit self, id: NodeId) -> Value fails TooComplex {
  if @path == no { return [] }
  @counts.visits += 1
  if @counts.visits > @job.visits_before + max_visits { fail TooComplex {} }

  @is_reached[id] = true
  (parent, mark) = (replace(edit @at, id), @job.written.size)
  value = @evaluate_operation(id)
  if @rejoins_after(id, parent) { @settle(mark) }
  @at = parent
  @give_to_parent(value)
}

// Evaluates a node as an operation of its own, and marks its value with what went into that.
fn Walker.evaluate_operation(edit self, id: NodeId) -> Value {
  outer_inputs = replace(edit @inputs, Set())
  outer_operation = replace(edit @operation, Operation {})
  var value = @evaluate_form(id)
  inputs = replace(edit @inputs, outer_inputs)
  operation = replace(edit @operation, outer_operation)
  if is_operation(@forest.nodes[id].form) {
    value = made_from(value, inputs)
    if not operation.is_followed { value = @mark_result(value, id, operation) }
  }

  @recall_changes(edit value, id)
  value
}

// Whether paths that have stored different things may meet once this node is done. Each statement
// at the top of a script counts, so that a default is shown at its own line.
fn Walker.rejoins_after(self, id: NodeId, parent: NodeId) -> Bool {
  @forest.nodes[id].form is :branch(_, _, _) | :repeat(_) | :attempt(_) | :call(_, _)
    or @forest.scripts[@forest.nodes[id].script] == :tree(parent)
}

// Returns a child's value as the current node gets it, and notes what that node does with it.
fn Walker.give_to_parent(edit self, value: Value) -> Value {
  forest = @forest
  form = forest.nodes[@at].form
  if not leaves_unused(form) {
    for case in value { @note_used(case) }
  }

  if joins_text(form) {
    for case in value { @keep_if_empty(case) }
    @note_other_purpose(value)
  }

  blurred = @blur(value)
  if is_operation(form) { @add_operand(blurred) }
  if @involves_settings(blurred) { @counts.sightings += 1 }
  blurred
}

fn Walker.evaluate_form(edit self, id: NodeId) -> Value {
  forest = @forest
  match forest.nodes[id].form {
    :literal(literal) => @evaluate_literal(literal)
    :bytes(text) => of_class(@constant(:text(text)), :other)
    :variable(name) => @read_variable(name)
    :attribute(owner, name) => @attribute(@evaluate(owner), name)
    :subscript(owner, key) => @subscript(@evaluate(owner), @evaluate(key))
    :call(callee, arguments) => @evaluate_call(callee, arguments)
    :comparison(left, relation, right) => @compare(@evaluate(left), relation, @evaluate(right))
    :both(left, right) => @short_circuit(left, right, keeps_true: false)
    :either(left, right) => @note_defaults(@short_circuit(left, right, keeps_true: true))
    :negation(operand) => @apply_truth(@evaluate(operand), :negate)
    :branch(condition, then, otherwise) => @note_defaults(@run_branch(condition, then, otherwise))
    :plus(left, right) => @plus(@evaluate(left), @evaluate(right))
    :divided(left, right) => @divide(@evaluate(left), @evaluate(right))
    :bitwise(left, operator, right) => @combine(@evaluate(left), operator, @evaluate(right))
    :formatted(parts) => @format(parts.map(part => @evaluate(part)))
    :function(_) => @define_function(id)
    :type_definition(definition) => @define_class(definition)
    :decorated(decorator, definition) => @decorate(decorator, definition)
    :outer_names(names, is_global) => @declare_outer(names, is_global)
    :leave_function(value) => @run_return(@evaluate(value))
    :yielded(value) => @run_yield(@evaluate(value))
    :sequence(items) => @evaluate_sequence(items)
    :dictionary(entries) =>
      @new_dictionary(entries.map(((key, value)) => (key.map(k => @evaluate(k)), @evaluate(value))))
    :repeat(repeat) => @run_loop(repeat)
    :leave_loop => @end_turn(leaves_loop: true)
    :next_turn => @end_turn(leaves_loop: false)
    :scoped(body) => @evaluate_in(@add_object(Object { kind: :scope, parent: @body.scope }), body)
    :attempt(_) => @run_attempt(id)
    :throw(exception) => @run_raise(exception)
    :imported(name, level) => @import_module(name, level)
    :import_all(source) => @import_all(@evaluate(source))
    :other(operands) => @consume(operands.map(operand => @evaluate(operand)))
    :block(statements) => @run_block(statements)
    :then(effect, value) => {
      _ = @evaluate(effect)
      @evaluate(value)
    }
    :assignment(targets, source) => {
      value = @name_value(@evaluate(source))
      for target in targets { @assign(target, value) }
      value
    }
  }
}

fn Walker.evaluate_in(edit self, scope: ObjectId, id: NodeId) -> Value {
  outer = replace(edit @body.scope, scope)
  value = @evaluate(id)
  @body.scope = outer
  value
}

fn Walker.evaluate_literal(edit self, literal: Literal) -> Value {
  value = @constant(literal)
  if literal is :boolean(_) { @note_answers(value) }
  value
}

fn Walker.run_block(edit self, statements: [NodeId]) -> Value {
  (outer_base, outer_chance) = (@base, @first_chance)
  for statement in statements {
    entry = @path
    _ = @evaluate(statement)

    // After `if token: return token`, it's that test that leads to the next statement.
    if @path != entry and @body.nesting is :outside { @base = entry }
  }

  @base = outer_base
  @first_chance = outer_chance
  @unknown()
}

fn Walker.assign(edit self, target: NodeId, value: Value) fails TooComplex {
  forest = @forest
  match forest.nodes[target].form {
    :variable(name) => @write_variable(name, value)
    :sequence(targets) => @unpack(targets, value)
    :subscript(owner, key) => {
      container = @evaluate(owner)
      @assign_item(container, @evaluate(key), value)
      @note_changed(container, target, value)
      @note_changed(container, owner, value: [])
    }
    :attribute(owner, name) => {
      object = @evaluate(owner)
      @assign_attribute(object, name, value)
      @note_changed(object, target, value)
    }
    else => @escape(value)
  }
}
