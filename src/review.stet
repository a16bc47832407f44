// Checks a filled-in file against the sheet.
part survey, proofs/secrecy

import file_details
import io
import ./filled { Computer, Filled, Sight }
import ./logic { Condition, Variable, World, no }
import ./paths { Access, Paths, Query, Visit, is_within }
import ./sheet { Comparison, Fact, Outcomes, Place, Setting, Sheet }
import ./steps { Test }
import ./trace { may_be_same_program }

// What's wrong with one setting. Each number is a position in one of the Setting's lists.
pub type Flaw =
  | missing(need: Int)
  | wrong_type(conversion: Int)
  | misread(comparison: Int)
  | always_on
  | other_choice
  | blank
  | has_variable

// A finding holds only numbers, so it can't hold any of the file's text. Apart from a line, each is
// a position in the sheet.
pub type Finding =
  | flawed(setting: Int, line: Int?, Flaw)
  | lacking(access: Int, line: Int?, Lack)
  | rejected(rejection: Int)
  | malformed(line: Int)
  | replaced(line: Int)
  | stray(line: Int, meant: Int?)

// Any other finding is a warning.
pub fn Finding.is_problem(self) -> Bool {
  match self {
    :flawed(_, _, :other_choice | :blank | :has_variable) | :replaced(_) | :stray(_, _) => false
    :flawed(_, _, _) | :rejected(_) | :malformed(_) => true
    :lacking(_, _, lack) => lack is :needed | :insisted_on(_)
  }
}

fn may_hold(facts: [Fact], file: Filled) -> Bool {
  facts.all(fact => file.passes(fact.test) != some(not fact.holds))
}

fn surely_holds(facts: [Fact], file: Filled) -> Bool {
  facts.all(fact => file.passes(fact.test) == some(fact.holds))
}

// The file gives the setting no value, and doesn't rule out some case in which it's needed.
spec fn lacks(file: Filled, setting: Setting) -> Bool {
  (file.line_of(setting.name) is none or file.is_left_blank(setting.name))
    and any need in setting.needs {
      every fact in need.when { file.passes(fact.test) != some(not fact.holds) }
    }
}

fn flaw_of(setting: Setting, file: Filled) -> Flaw? {
  claim (result is some(:missing(_))) == lacks(file, setting)

  is_set = file.line_of(setting.name) is not none
  if not is_set or file.is_left_blank(setting.name) {
    if setting.needs.find_where(need => may_hold(need.when, file)) is some(need) {
      return :missing(need)
    }
  }

  if is_set { flaw_in_value(setting, file) } else { none }
}

fn flaw_in_value(setting: Setting, file: Filled) -> Flaw? {
  claim result is not some(:missing(_))

  name = setting.name
  if file.has_variable(name) { return :has_variable }
  failed = setting.conversions.find_where(conversion => {
    file.raises(name, conversion.steps) and may_hold(conversion.when, file)
  })

  if failed is some(conversion) { return :wrong_type(conversion) }

  if file.passes(Test { name, steps: [] }) == false {
    has_default = setting.defaults.any(default => default.fallback != :literal(:text("")))
    return if has_default and file.is_left_blank(name) { :blank } else { none }
  }

  match setting.kind {
    :switch => :misread(try setting.comparisons.find_where(test => is_misread(setting, test, file)))
    :presence if file.meaning(name) == false => :always_on
    :choice(_) if not setting.comparisons.any(test => matches(setting, test, file)) => :other_choice
    else => none
  }
}

fn matches(setting: Setting, comparison: Comparison, file: Filled) -> Bool {
  file.passes(Test { name: setting.name, steps: comparison.steps }) == true
}

// A script that looks for "true" takes "True" to mean no. One that looks for "no" takes "off" to
// mean yes.
fn is_misread(setting: Setting, comparison: Comparison, file: Filled) -> Bool {
  if setting.comparisons.any(
    other => other.place == comparison.place and matches(setting, other, file)
  ) {
    return false
  }

  meant = file.meaning(setting.name) else return true
  comparison.words.any(word => steps.meaning(steps.text_of(word)) == meant)
}

spec fn reports_missing(found: [Finding], at: Int) -> Bool {
  any finding in found {
    finding is :flawed(setting, _, :missing(_)) and setting == at
  }
}

// All that's learned from a file. The first two lists follow the sheet's settings, and the third
// its rejections.
type Answers {
  lines: List<Int?>,
  flaws: List<Flaw?>,
  is_rejected: List<Bool>,
  of_lines: List<Finding>,
}

fn answers_of(known: Sheet, file: Filled) -> Answers {
  Answers {
    lines: known.settings.map(setting => file.line_of(setting.name)),
    flaws: known.settings.map(setting => flaw_of(setting, file)),
    is_rejected: known.rejections.map(rejection => surely_holds(rejection.when, file)),
    of_lines: line_findings(known, file),
  }
}

fn strays(known: Sheet, file: Filled) -> List<(Int, Int?)> {
  file.strays(known.settings.map(setting => setting.name))
}

fn line_findings(known: Sheet, file: Filled) -> List<Finding> {
  file.malformed_lines.map(line => Finding.malformed(line))
    + file.replaced_lines.map(line => Finding.replaced(line))
    + strays(known, file).map(((line, meant)) => Finding.stray(line, meant))
}

spec fn has_problem(found: [Finding]) -> Bool {
  any finding in found { finding.is_problem() }
}

fn flaws(answers: Answers) -> List<Finding> {
  claim every at, flaw in answers.flaws {
    if flaw is some(:missing(_)) { reports_missing(result, at) }
  }

  var found = List<Finding>()
  for at, answer in answers.flaws {
    if answer is some(flaw) { found.push(:flawed(at, answers.lines[at], flaw)) }
  }

  found
}

// Leaves out what's already explained by a problem with one of its settings.
fn rejections(known: Sheet, is_rejected: [Bool], earlier: [Finding]) -> List<Finding> {
  claim every at in 0..known.rejections.size {
    if is_rejected.get(at) == true { has_problem(earlier) or has_problem(result) }
  }

  var explained = Set<Text>(), found = List<Finding>()
  for finding in earlier {
    if finding is :flawed(at, _, _) and finding.is_problem() {
      explained.add(known.settings[at].name)
    }
  }

  for at, rejection in known.rejections {
    invariant explained.is_empty() or has_problem(earlier) or has_problem(found)
    invariant every done in 0..at {
      if is_rejected.get(done) == true { has_problem(earlier) or has_problem(found) }
    }

    if is_rejected[at] and not rejection.names.any(name => explained.has(name)) {
      found.push(:rejected(at))
      explained.extend(rejection.names)
    }
  }

  found
}

fn findings_from(known: Sheet, answers: Answers, found: Survey) -> List<Finding> {
  of_settings = flaws(answers)
  of_file = of_settings + rejections(known, answers.is_rejected, of_settings) + answers.of_lines
  in_order(known, of_file + path_findings(known.paths, found))
}

pub fn findings(known: Sheet, file: Filled, found: Survey = Survey {}) -> List<Finding> {
  // Each setting that's needed and left out is reported.
  claim every at, setting in known.settings {
    if lacks(file, setting) { reports_missing(result, at) }
  }

  // A file that a script is sure to refuse has a problem.
  claim every rejection in known.rejections {
    if surely_holds(rejection.when, file) { has_problem(result) }
  }

  claim tells_all(known.paths, found, result)

  findings_from(known, answers_of(known, file), found)
}

pub type Verdict = good | has_problems | unsure

pub fn verdict(known: Sheet, found: [Finding]) -> Verdict {
  claim (result is :has_problems) == has_problem(found)

  if found.any(finding => finding.is_problem()) { return :has_problems }
  if known.gaps.is_empty() { :good } else { :unsure }
}

// Nobody is told that their file is good if the scripts would miss a setting, or may read others.
pub proof fn good_means_complete(known: Sheet, file: Filled, looked: Survey) {
  claim if findings(known, file, looked) returns found {
    if verdict(known, found) is :good {
      known.gaps.is_empty() and every setting in known.settings { not lacks(file, setting) }
    }
  }
}

// This carries what src/infer proves of a run over to any file that may give that run's outcomes.
pub proof fn what_is_missed_is_reported(
  known: Sheet,
  file: Filled,
  looked: Survey,
  outcomes: Outcomes,
) {
  require every test: Test {
    if file.passes(test) is some(passes) { outcomes.passes(test) == passes }
  }

  claim every name: Text {
    if file.line_of(name) is none { outcomes.lacks(name) }
  }

  claim if findings(known, file, looked) returns found {
    every at, setting in known.settings {
      if file.line_of(setting.name) is none and outcomes.meet_any(setting.needs) {
        reports_missing(found, at) and verdict(known, found) is :has_problems
      }
    }
  }
}
