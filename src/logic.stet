// Conditions over true-or-false variables, as reduced, ordered binary decision diagrams. Two
// conditions that mean the same have the same id, so `==` compares their meanings.

part proofs/worlds

pub type Condition = distinct Int

// An earlier variable is nearer the root. That keeps the diagrams small, since a script's earlier
// tests decide which of its later ones matter.
pub type Variable = Int

// Variables that all have the given values.
pub type Cube = List<(Variable, Bool)>

pub const no = Condition(0)
pub const yes = Condition(1)

// Some conditions take exponential room. These limits stop them before memory runs out.
pub data TooComplex {}

const max_decisions = 20_000_000
const max_work = 5_000_000
const max_cubes = 10_000

type Decision { variable: Variable, low: Condition, high: Condition }

pub type Logic {
  decisions: List<Decision>,
  ids: Map<Decision, Condition> = Map(),
  chosen: Map<(Condition, Condition, Condition), Condition> = Map(),
  projections: Map<Condition, Condition> = Map(),
  opaque_depths: List<Int> = [0, 0],  // of each decision
  is_opaque: List<Bool> = [],
}
  // A condition never changes its meaning.
  claim every method {
    every world: World {
      if @fits(world) { (old self).fits(world) }
    }
  }
  // A decision only leads to earlier ones, so there's a world for any values of the variables.
  claim @decisions.size >= 2 and @opaque_depths.size == @decisions.size
  claim is_founded(@decisions)
  // What's remembered is right.
  claim every decision, id in @ids { @decisions.get(Int(id)) == decision }
  claim every world: World {
    if follows(@decisions, world) {
      every key, choice in @chosen {
        world.has(choice) == world.has(if world.has(key.0) { key.1 } else { key.2 })
      }
    }
  }
  claim every world: World {
    if follows(@decisions, world) {
      every condition, projection in @projections {
        if world.has(condition) { world.has(projection) }
      }
    }
  }

// One way that things may be: the variables that are true, and the conditions that then hold.
pub spec data World { variables: SpecSet<Variable>, conditions: SpecSet<Condition> }

pub spec fn World.has(self, condition: Condition) -> Bool { @conditions.has(condition) }

pub spec fn World.is_in(self, cube: [(Variable, Bool)]) -> Bool {
  every pair in cube { @variables.has(pair.0) == pair.1 }
}

pub spec fn World.is_in_any(self, cubes: [Cube]) -> Bool {
  any cube in cubes { @is_in(cube) }
}

spec fn World.branch(self, decision: Decision) -> Condition {
  if @variables.has(decision.variable) { decision.high } else { decision.low }
}

spec fn follows(decisions: [Decision], world: World) -> Bool {
  world.has(yes) and not world.has(no) and every id, decision in decisions {
    world.has(Condition(id)) == world.has(world.branch(decision))
  }
}

spec fn is_founded(decisions: [Decision]) -> Bool {
  every id, decision in decisions {
    if id < 2 {
      Int(decision.low) == id and Int(decision.high) == id
    } else {
      0 <= Int(decision.low) < id and 0 <= Int(decision.high) < id
    }
  }
}

// Whether each condition so far holds in this world just when its diagram says so.
pub spec fn Logic.fits(self, world: World) -> Bool { follows(@decisions, world) }

pub fn Logic.new() -> Logic {
  Logic {
    decisions: [no, yes].map(leaf => Decision { variable: Int.max_value(), low: leaf, high: leaf }),
  }
}

// An opaque variable stands for something that only the running script knows.
pub fn Logic.add_variable(edit self, is_opaque: Bool) -> Variable {
  @is_opaque.push(is_opaque)
  @is_opaque.size - 1
}

// Returns the most opaque variables that it can take to decide a condition.
pub fn Logic.opaque_depth(self, condition: Condition) -> Int { @opaque_depths[Int(condition)] }

pub fn Logic.next_variable(self) -> Variable { @is_opaque.size }

pub fn Logic.work(self) -> Int { @chosen.size }

// Allows another job nearly the full amount of work, whatever the last one did.
pub fn Logic.start_job(edit self) {
  if @work() > max_work / 10 { @chosen.clear() }
}

pub fn Logic.is_full(self) -> Bool { @decisions.size > max_decisions }

fn Logic.top(self, condition: Condition) -> Variable { @decisions[Int(condition)].variable }

// Returns the condition for when `variable` is false, and for when it's true. No earlier variable
// may be in it.
fn Logic.halves(self, condition: Condition, variable: Variable) -> (Condition, Condition) {
  claim every world: World {
    if @fits(world) {
      world.has(condition)
        == world.has(if world.variables.has(variable) { result.1 } else { result.0 })
    }
  }

  decision = @decisions[Int(condition)]
  if decision.variable == variable { (decision.low, decision.high) } else { (condition, condition) }
}

fn Logic.decide(edit self, variable: Variable, low: Condition, high: Condition) -> Condition {
  claim if succeeds {
    every world: World {
      if @fits(world) {
        world.has(result) == world.has(if world.variables.has(variable) { high } else { low })
      }
    }
  }

  if low == high { return low }
  decision = Decision { variable, low, high }
  if @ids.get(decision) is some(id) { return id }
  id = Condition(@decisions.size)
  below = max(@opaque_depth(low), @opaque_depth(high))
  @decisions.push(decision)
  @opaque_depths.push(if @is_opaque[variable] { below + 1 } else { below })
  @ids[decision] = id
  id
}

pub fn Logic.holds(edit self, variable: Variable) -> Condition { @decide(variable, no, yes) }

fn Logic.choose(edit self, test: Condition, then: Condition, otherwise: Condition) -> Condition {
  claim if succeeds {
    every world: World {
      if @fits(world) {
        world.has(result) == world.has(if world.has(test) { then } else { otherwise })
      }
    }
  }

  if test == yes or then == otherwise { return then }
  if test == no { return otherwise }
  if otherwise == no and (then == yes or then == test) { return test }
  if @chosen.get((test, then, otherwise)) is some(known) { return known }
  if @work() >= max_work { fail TooComplex {} }

  variable = min(@top(test), min(@top(then), @top(otherwise)))
  (test_low, test_high) = @halves(test, variable)
  (then_low, then_high) = @halves(then, variable)
  (otherwise_low, otherwise_high) = @halves(otherwise, variable)
  low = @choose(test_low, then_low, otherwise_low)
  high = @choose(test_high, then_high, otherwise_high)
  choice = @decide(variable, low, high)
  @chosen[(test, then, otherwise)] = choice
  choice
}

pub fn Logic.both(edit self, a: Condition, b: Condition) -> Condition {
  claim if succeeds {
    every world: World {
      if @fits(world) { world.has(result) == (world.has(a) and world.has(b)) }
    }
  }

  @choose(a, b, no)
}

pub fn Logic.either(edit self, a: Condition, b: Condition) -> Condition {
  claim if succeeds {
    every world: World {
      if @fits(world) { world.has(result) == (world.has(a) or world.has(b)) }
    }
  }

  @choose(a, yes, b)
}

pub fn Logic.without(edit self, a: Condition, b: Condition) -> Condition {
  claim if succeeds {
    every world: World {
      if @fits(world) { world.has(result) == (world.has(a) and not world.has(b)) }
    }
  }

  @choose(b, no, a)
}

pub fn Logic.opposite(edit self, a: Condition) -> Condition {
  claim if succeeds {
    every world: World {
      if @fits(world) { world.has(result) == not world.has(a) }
    }
  }

  @choose(a, no, yes)
}

pub fn Logic.of_cube(edit self, cube: Cube) -> Condition {
  claim if succeeds {
    every world: World {
      if @fits(world) { world.has(result) == world.is_in(cube) }
    }
  }

  var all = yes
  for (variable, value) in cube {
    holds = @holds(variable)
    all = if value { @both(all, holds) } else { @without(all, holds) }
  }

  all
}

// Returns where `condition` holds for some values of the opaque variables.
pub fn Logic.project(edit self, condition: Condition) -> Condition {
  claim if succeeds {
    every world: World {
      if @fits(world) { (not world.has(condition) or world.has(result)) }
    }
  }

  if condition == no or condition == yes { return condition }
  if @projections.get(condition) is some(known) { return known }
  Decision { variable, low, high } = @decisions[Int(condition)]
  (a, b) = (@project(low), @project(high))
  projection = if @is_opaque[variable] { @either(a, b) } else { @decide(variable, a, b) }
  @projections[condition] = projection
  projection
}

// Returns where `condition` holds for some values of these variables.
pub fn Logic.forget(edit self, condition: Condition, variables: [Variable]) -> Condition {
  claim if succeeds {
    every world: World {
      if @fits(world) and world.has(condition) { world.has(result) }
    }
  }

  var done = Map<Condition, Condition>()
  @forget_with(condition, variables, edit done)
}

// Each of these conditions is paired with one that holds wherever it does.
spec fn widens(logic: Logic, pairs: Map<Condition, Condition>) -> Bool {
  every world: World {
    if logic.fits(world) {
      every narrow, wide in pairs {
        if world.has(narrow) { world.has(wide) }
      }
    }
  }
}

fn Logic.forget_with(
  edit self,
  condition: Condition,
  variables: [Variable],
  edit done: Map<Condition, Condition>,
) -> Condition {
  proved require widens(self, done)
  claim if succeeds { widens(self, done) }
  claim if succeeds {
    every world: World {
      if @fits(world) and world.has(condition) { world.has(result) }
    }
  }

  Decision { variable, low, high } = @decisions[Int(condition)]
  if variables.all(forgotten => forgotten < variable) { return condition }
  if done.get(condition) is some(known) { return known }
  (a, b) = (@forget_with(low, variables, edit done), @forget_with(high, variables, edit done))
  rest = if variables.has(variable) { @either(a, b) } else { @decide(variable, a, b) }
  done[condition] = rest
  rest
}

// Returns what's left of `condition` once these variables are all false.
pub fn Logic.assume_false(edit self, condition: Condition, variables: [Variable]) -> Condition {
  claim if succeeds {
    every world: World {
      if @fits(world)
          and world.has(condition)
          and variables.all(variable => not world.variables.has(variable)) {
        world.has(result)
      }
    }
  }

  all_false = @of_cube(variables.map(variable => (variable, false)))
  @forget(@both(condition, all_false), variables)
}

// Whether `condition` holds, and `unless` doesn't, for some values of the variables for which
// `given` has none.
pub fn Logic.may_hold(
  self,
  condition: Condition,
  unless: Condition,
  given: fn(Variable) -> Bool?,
) -> Bool {
  claim every world: World {
    if @fits(world) and agrees(world, given) and world.has(condition) and not world.has(unless) {
      result
    }
  }

  var ruled_out = Set<(Condition, Condition)>()
  @may_hold_with(condition, unless, given, edit ruled_out)
}

pub spec fn agrees(world: World, given: fn(Variable) -> Bool?) -> Bool {
  every variable: Variable {
    if given(variable) is some(value) { world.variables.has(variable) == value }
  }
}

spec fn are_ruled_out(
  logic: Logic,
  pairs: Set<(Condition, Condition)>,
  given: fn(Variable) -> Bool?,
) -> Bool {
  every world: World {
    if logic.fits(world) and agrees(world, given) {
      every pair in pairs { not world.has(pair.0) or world.has(pair.1) }
    }
  }
}

fn Logic.may_hold_with(
  self,
  condition: Condition,
  unless: Condition,
  given: fn(Variable) -> Bool?,
  edit ruled_out: Set<(Condition, Condition)>,
) -> Bool {
  proved require are_ruled_out(self, ruled_out, given)
  claim are_ruled_out(self, ruled_out, given)
  claim every world: World {
    if @fits(world) and agrees(world, given) and world.has(condition) and not world.has(unless) {
      result
    }
  }

  if condition == yes and unless == no { return true }
  if condition == no or unless == yes or ruled_out.has((condition, unless)) { return false }
  variable = min(@top(condition), @top(unless))
  (low, high) = @halves(condition, variable)
  (unless_low, unless_high) = @halves(unless, variable)
  value = given(variable)
  if value != true and @may_hold_with(low, unless_low, given, edit ruled_out) { return true }
  if value != false and @may_hold_with(high, unless_high, given, edit ruled_out) { return true }
  ruled_out.add((condition, unless))
  false
}

// Returns the variables that `condition` depends on, in order.
pub fn Logic.support(self, condition: Condition) -> List<Variable> {
  var seen = Set.of([no, yes]), pending: List<Condition> = [condition], variables = Set<Variable>()
  while pending.pop() is some(next) {
    if seen.has(next) { continue }
    seen.add(next)
    Decision { variable, low, high } = @decisions[Int(next)]
    variables.add(variable)
    pending.extend([low, high])
  }

  variables.keys().sorted()
}

// Returns cubes that together include all of `lower` and stay within `upper`, which has to include
// `lower`. None of them can be dropped or shortened. This is Minato and Morreale's algorithm.
pub fn Logic.cover(edit self, lower: Condition, upper: Condition) -> List<Cube> {
  claim if succeeds {
    every world: World {
      if @fits(world) and world.is_in_any(result) { world.has(upper) }
    }
  }

  claim if succeeds {
    every world: World {
      if @fits(world) and world.has(lower) { world.is_in_any(result) }
    }
  }

  @cover_and_union(lower, upper).0
}

fn Logic.cover_and_union(edit self, lower: Condition, upper: Condition) -> (List<Cube>, Condition) {
  claim if succeeds {
    every world: World {
      if @fits(world) and world.is_in_any(result.0) { world.has(upper) }
    }
  }

  claim if succeeds {
    every world: World {
      if @fits(world) and (world.has(lower) or world.has(result.1)) { world.is_in_any(result.0) }
    }
  }

  if lower == no { return ([], no) }
  if upper == yes { return ([[]], yes) }

  variable = min(@top(lower), @top(upper))
  (lower_low, lower_high) = @halves(lower, variable)
  (upper_low, upper_high) = @halves(upper, variable)
  (if_false, low) = @cover_and_union(@without(lower_low, upper_high), upper_low)
  (if_true, high) = @cover_and_union(@without(lower_high, upper_low), upper_high)
  left = @either(@without(lower_low, low), @without(lower_high, high))
  (regardless, rest) = @cover_and_union(left, @both(upper_low, upper_high))

  cubes = regardless
    + if_true.map(cube => [(variable, true)] + cube)
    + if_false.map(cube => [(variable, false)] + cube)
  if cubes.size > max_cubes { fail TooComplex {} }
  (cubes, @either(@decide(variable, low, high), rest))
}
