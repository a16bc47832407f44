// What a walk through the scripts saw, before any conclusions are drawn from it.
import ./logic { Condition, Logic, Variable, World }
import ./paths { Paths }
import ./sheet { Default, Gap, Kind, Outcomes, Place, Reason }
import ./steps { Step, Test }

// A position in `Trace.lookups`.
pub type LookupId = Int

// One visit to a lookup. `is_used` is true if its value goes anywhere but into tests and logs, or
// if it `is_option` and its value is so much as printed.
// `is_option` is true if it's the default of an option that takes a value, and so is no mere
// switch. `has_default` is true if it was passed one that isn't None or empty.
// `has_unknown_default` is true if only the running script knows its default. Once the script has
// tested that, `doubt` is the opaque variable that says whether it's None.
// `keeps_empty` is true if an empty default may be more than a step on the way to another.
// `hint` is the type that a library expects of it.
// `program` is the script that was started, or none in code that no program was seen to reach.
pub data Lookup {
  name: Text,
  place: Place,
  program: Int?,
  is_used: Bool = false,
  is_option: Bool = false,
  has_default: Bool = false,
  has_unknown_default: Bool = false,
  doubt: Variable? = none,
  keeps_empty: Bool = false,
  hint: Kind? = none,
}

// A function that no program was seen to call may belong to any of them.
pub fn may_be_same_program(a: Int?, b: Int?) -> Bool { a is none or b is none or a == b }

// These steps are applied to a setting's text, under this condition.
pub data Use { steps: List<Step>, when: Condition, place: Place, lookup_place: Place }

// Something that goes wrong under this condition, if the setting is absent.
pub data Fault { name: Text, when: Condition, place: Place, reason: Reason }

// The script stops on `path`. The cause is what `path` adds to `base`.
// The opaque variables before `first_chance` came before the last test of a setting, so they only
// decide whether that test is reached.
pub data Stop { path: Condition, base: Condition, first_chance: Variable, place: Place }

pub type Trace {
  pub logic: Logic,
  pub readonly tests: Map<Variable, Test> = Map(),
  variables: Map<Text, List<Variable>> = Map(),  // those of each setting's tests
  pub lookups: List<Lookup> = [],
  pub uses: Map<Text, Set<Use>> = Map(),
  pub defaults: List<(LookupId, Default)> = [],
  pub faults: List<Fault> = [],
  pub stops: Set<Stop> = Set(),  // those with an error
  pub readonly assumptions: List<Variable> = [],
  pub kept: Map<Variable, List<Text>> = Map(),  // the assumptions that these weren't replaced
  pub gaps: Set<Gap> = Set(),
  pub paths: Paths = Paths {},  // whose conditions are those of `logic`
}
  claim every name, own in @variables {
    every variable in own { @tests.get(variable) is some(test) and test.name == name }
  }

pub fn Trace.new() -> Trace { Trace { logic: Logic.new() } }

// One run of the scripts: how each test of a setting comes out, and which conditions then hold.
pub spec data Run { outcomes: Outcomes, world: World }

// Whether this run goes with the variables and the conditions so far. Opaque variables are free.
pub spec fn Trace.allows(self, run: Run) -> Bool {
  @logic.fits(run.world) and every variable, test in @tests {
    run.world.variables.has(variable) == run.outcomes.passes(test)
  }
}

// Nothing that was known earlier has changed its meaning.
pub spec fn Trace.extends(self, earlier: Trace) -> Bool {
  every run: Run {
    if @allows(run) { earlier.allows(run) }
  }
}

// Returns the condition that a setting is set, and true after these steps.
pub fn Trace.passes(edit self, name: Str, steps: List<Step>) -> Condition {
  claim @extends(old self)

  test = Test { name, steps }
  if @variables_of(name).first_where(known => @tests[known] == test) is some(known) {
    return @logic.holds(known)
  }

  variable = @logic.add_variable(is_opaque: false)
  if @tests.has(variable) { panic("a new variable has no test yet") }
  @tests[variable] = test
  @variables.get_or_insert(name, []).push(variable)
  @logic.holds(variable)
}

pub fn Trace.is_set(edit self, name: Str) -> Condition { @passes(name, [:exists]) }

pub fn Trace.variables_of(self, name: Str) -> List<Variable> { @variables.get(name) else [] }

// Returns the condition that a setting's tests so far come out as they do for this value.
pub fn Trace.has_value(edit self, name: Str, value: Str?) -> Condition {
  @logic.of_cube(@variables_of(name).map(known => (known, @tests[known].passes(value) == true)))
}

pub fn Trace.word_tests_of(self, name: Str) -> List<Variable> {
  @variables_of(name).filter(known => steps.reads_words(@tests[known].steps))
}

// Returns the condition that a setting has some word in it, whichever that is.
pub fn Trace.is_filled(edit self, name: Str) -> Condition {
  @logic.forget(@has_value(name, "word"), @word_tests_of(name))
}

// Returns what's left of `condition` if the setting is absent.
pub fn Trace.if_absent(edit self, condition: Condition, name: Str) -> Condition {
  claim if succeeds {
    every run: Run {
      if @allows(run) and run.outcomes.lacks(name) and run.world.has(condition) {
        run.world.has(result)
      }
    }
  }

  @logic.assume_false(condition, @variables_of(name))
}

// An assumption is about something that only the running script knows, but it isn't opaque. So
// conditions keep it until the walk is over. The walk makes two kinds: a guess at how a test comes
// out, and that some settings were `kept` by something that might have replaced them.
pub fn Trace.add_assumption(edit self) -> Condition {
  variable = @logic.add_variable(is_opaque: false)
  @assumptions.push(variable)
  @logic.holds(variable)
}

// Returns where `condition` holds for some outcome of the assumptions.
pub fn Trace.without_assumptions(edit self, condition: Condition) -> Condition {
  claim if succeeds {
    every run: Run {
      if @allows(run) and run.world.has(condition) { run.world.has(result) }
    }
  }

  @logic.forget(condition, @assumptions)
}

pub fn Trace.tested_in(self, condition: Condition) -> List<Variable> {
  @logic.support(condition).filter(variable => @tests.has(variable))
}

pub fn Trace.names_in(self, condition: Condition) -> Set<Text> {
  Set.of(@tested_in(condition).map(variable => @tests[variable].name))
}
