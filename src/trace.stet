// What a walk through the scripts saw, before any conclusions are drawn from it.
import ./logic { Condition, Logic, Variable }
import ./sheet { Default, Gap, Kind, Place, Reason }
import ./steps { Step, Test }

// A position in `Trace.lookups`.
pub type LookupId = Int

// One visit to a lookup. `is_used` is true if its value goes anywhere but into tests and logs.
// `has_default` is true if it was passed one that isn't None or empty.
// `has_unknown_default` is true if only the running script knows its default. Once the script has
// tested that, `doubt` is the opaque variable that says whether it's None.
// `keeps_empty` is true if an empty default may be more than a step on the way to another.
// `hint` is the type that a library expects of it.
pub data Lookup {
  name: Text,
  place: Place,
  is_used: Bool = false,
  has_default: Bool = false,
  has_unknown_default: Bool = false,
  doubt: Variable? = none,
  keeps_empty: Bool = false,
  hint: Kind? = none,
}

// These steps are applied to a setting's text, under this condition.
pub data Use { steps: List<Step>, when: Condition, place: Place, lookup_place: Place }

// Something that goes wrong under this condition, if the setting is absent.
pub data Fault { name: Text, when: Condition, place: Place, reason: Reason }

// The script stops with an error on `path`. The cause is what `path` adds to `base`.
// The opaque variables before `first_chance` came before the last test of a setting, so they only
// decide whether that test is reached.
pub data Stop { path: Condition, base: Condition, first_chance: Variable, place: Place }

pub data Trace {
  logic: Logic,
  tests: Map<Variable, Test> = Map(),
  variables: Map<Text, List<Variable>> = Map(),  // those of each setting's tests
  lookups: List<Lookup> = [],
  uses: Map<Text, Set<Use>> = Map(),
  defaults: List<(LookupId, Default)> = [],
  faults: List<Fault> = [],
  stops: Set<Stop> = Set(),
  gaps: Set<Gap> = Set(),
}

// Returns the condition that a setting is set, and true after these steps.
pub fn Trace.passes(edit self, name: Str, steps: List<Step>) -> Condition {
  test = Test { name, steps }
  if @variables_of(name).first_where(known => @tests[known] == test) is some(known) {
    return @logic.holds(known)
  }

  variable = @logic.add_variable(is_opaque: false)
  @tests[variable] = test
  @variables.get_or_insert(name, []).push(variable)
  @logic.holds(variable)
}

pub fn Trace.is_set(edit self, name: Str) -> Condition { @passes(name, [:exists]) }

pub fn Trace.variables_of(self, name: Str) -> List<Variable> { @variables.get(name) else [] }

// Returns the condition that a setting's tests so far come out as they do for this value.
pub fn Trace.has_value(edit self, name: Str, value: Str?) -> Condition {
  @logic.of_cube(@variables_of(name).map(known => (known, @tests[known].passes(value) == true)))
}

pub fn Trace.word_tests_of(self, name: Str) -> List<Variable> {
  @variables_of(name).filter(known => steps.reads_words(@tests[known].steps))
}

// Returns the condition that a setting has some word in it, whichever that is.
pub fn Trace.is_filled(edit self, name: Str) -> Condition {
  @logic.forget(@has_value(name, "word"), @word_tests_of(name))
}

// Returns what's left of `condition` if the setting is absent.
pub fn Trace.if_absent(edit self, condition: Condition, name: Str) -> Condition {
  @logic.assume_false(condition, @variables_of(name))
}

pub fn Trace.tested_in(self, condition: Condition) -> List<Variable> {
  @logic.support(condition).filter(variable => @tests.has(variable))
}

pub fn Trace.names_in(self, condition: Condition) -> Set<Text> {
  Set.of(@tested_in(condition).map(variable => @tests[variable].name))
}
