// What was learned from the scripts. Nothing here comes from a settings file.
import ./paths { Paths }
import ./steps { Step, Test }
import ./syntax { Literal }

pub data Place { script: Text, line: Int }

pub Place is Ordered

pub Place is Shown {
  fn text(self) -> Text { "{@script}:{@line}" }
}

pub data Fact { test: Test, holds: Bool }

// The tests that some choice of settings passes.
pub spec data Outcomes { passed: SpecSet<Test> }

pub spec fn Outcomes.passes(self, test: Test) -> Bool { @passed.has(test) }

// A setting that's absent passes no test.
pub spec fn Outcomes.lacks(self, name: Str) -> Bool {
  every test: Test {
    if @passes(test) { test.name != name }
  }
}

pub spec fn Outcomes.bear_out(self, facts: [Fact]) -> Bool {
  every fact in facts { @passes(fact.test) == fact.holds }
}

pub spec fn Outcomes.meet_any(self, needs: [Need]) -> Bool {
  any need in needs { @bear_out(need.when) }
}

pub spec fn Outcomes.are_rejected(self, rejections: [Rejection]) -> Bool {
  any rejection in rejections { @bear_out(rejection.when) }
}

pub table Reason | words: Str {
  no_fallback    | "has nothing to fall back on"
  bad_operand    | "crashes"
  passed_on      | "passes on None"
  stops          | "stops with an error"
  ends_early     | "ends the script early"
}

// The scripts can't cope without a setting when all of these facts about other settings are so.
pub data Need { when: List<Fact>, place: Place, reason: Reason }

pub type Fallback = literal(Literal) | setting(Text) | computed
pub data Default { fallback: Fallback, place: Place }

pub type Parts = texts | numbers | whole_numbers

pub type Kind =
  | text
  | whole_number
  | number
  | switch    // a word for yes or no
  | presence  // all that matters is whether it's filled in
  | choice(List<Literal>)
  | list(separator: Text, parts: Parts)
  | json
  | path
  | address

// These steps end by comparing the text that's read at `place` with the words.
pub data Comparison { steps: List<Step>, words: List<Literal>, place: Place }

// When all of these facts are so, the steps are applied to the setting's text, and may raise.
pub data Conversion { steps: List<Step>, when: List<Fact>, place: Place }

pub data Setting {
  name: Text,
  kind: Kind = :text,
  places: List<Place> = [],
  needs: List<Need> = [],
  defaults: List<Default> = [],
  comparisons: List<Comparison> = [],
  conversions: List<Conversion> = [],
}

pub type Requirement = required | conditional | optional

pub fn Setting.requirement(self) -> Requirement {
  claim (result is :optional) == @needs.is_empty()
  claim (result is :required) == any need in @needs { need.when.is_empty() }

  if @needs.is_empty() { return :optional }
  if @needs.any(need => need.when.is_empty()) { :required } else { :conditional }
}

// Defaults that are only spelled differently, such as "25" and 25, or "no" and False, agree.
fn agree(a: Fallback, b: Fallback) -> Bool {
  (:literal(x), :literal(y)) = (a, b) else return a == b
  (first, second) = (steps.text_of(x), steps.text_of(y))
  if x == y or (x, y) is (:text(_), :text(_)) { return x == y }
  (first.to_float() is some(number) and second.to_float() == number)
    or (steps.meaning(first) is some(is_on) and steps.meaning(second) == is_on)
}

pub fn Setting.has_conflict(self) -> Bool {
  // Two different texts always conflict.
  claim every a in @defaults {
    every b in @defaults {
      if (a.fallback, b.fallback) is (:literal(:text(x)), :literal(:text(y))) and x != y { result }
    }
  }

  @defaults.any(a => @defaults.any(b => not agree(a.fallback, b.fallback)))
}

pub table GapKind | words: Str {
  not_python      | "isn't valid Python 3, so the script was skipped"
  too_deep        | "is in a script that's nested too deeply, so that was skipped"
  too_complex     | "has too many paths to follow them all"
  computed_name   | "reads a setting whose name is only known when the script runs"
  all_settings    | "uses the whole environment"
  other_code      | "uses code that may read settings, and that isn't among the scripts"
  left_out        | "imports code that isn't among the scripts, so name the script's folder instead"
  link            | "is a link that wasn't followed, so name it too"
}

// A place where the scripts may read settings that the sheet lacks.
pub data Gap { place: Place, kind: GapKind }

// A link has no lines, so only its name is shown.
pub fn link_gap(name: Str) -> Gap { Gap { place: Place { script: name, line: 0 }, kind: :link } }

// A script refuses to go on when all of these facts are so, because of the named settings.
pub data Rejection { names: List<Text>, when: List<Fact>, place: Place }

// `paths` is empty unless they were asked for.
pub data Sheet {
  settings: List<Setting>,
  rejections: List<Rejection>,
  gaps: List<Gap>,
  paths: Paths = Paths {},
}
