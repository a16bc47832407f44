// The report of a check. It's written from the sheet and the findings, and never sees the file.
import ./describe
import ./paths { Access, Paths, Want }
import ./review { Finding, Flaw, Lack }
import ./sheet { Setting, Sheet }
import ./steps { Step }

fn conversion_words(taken: [Step]) -> Text {
  at = taken.find_last_where(step => step is :one_part(_, _, _))
    else return "has to {expectation(taken)}"
  "has a part that has to {expectation(taken[at..])}"
}

fn expectation(taken: [Step]) -> Text {
  is_list = taken.has(:each_part)
  match taken.first_where(step => step.is_conversion()) {
    some(:to_integer) => if is_list { "be a list of whole numbers" } else { "be a whole number" }
    some(:to_number) => if is_list { "be a list of numbers" } else { "be a number" }
    some(:parse_json) => "be JSON"
    some(:unpack(_, count)) => "have {count.with_noun("part", "parts")}"
    else => "be yes or no"
  }
}

fn flaw_words(setting: Setting, flaw: Flaw) -> Text {
  match flaw {
    :missing(at) => {
      // The condition itself would give away the other settings' values.
      need = setting.needs[at]
      others = Set.of(need.when.map(fact => fact.test.name)).keys().join(" and ")
      given = if others.is_empty() { "" } else { ", given what you chose for {others}" }
      "needs a value{given}. Without it, {need.place} {need.reason.words}."
    }
    :wrong_type(at) => {
      conversion = setting.conversions[at]
      "{conversion_words(conversion.steps)}, for {conversion.place}."
    }
    :misread(at) =>
      "isn't spelled in a way that {setting.comparisons[at].place} understands. See the template."
    :always_on => "is turned on by any value at all. To turn it off, remove the line."
    :other_choice => "isn't one of the choices that the scripts look for. See the template."
    :blank => "is blank, which may replace its default. To keep the default, remove the line."
    :has_variable => "uses another variable, so its value wasn't checked."
  }
}

fn line_words(line: Int?) -> Text {
  if line is some(number) { "line {number}: " } else { "" }
}

fn lack_words(paths: Paths, access: Access, line: Int?, lack: Lack) -> Text {
  if lack is :not_looked_for {
    return "{line_words(line)}{access.shown} wasn't looked for, since {access.place} works out its path."
  }

  var shown = copy access.shown, want = access.want
  if lack is :insisted_on(at) {
    query = paths.queries[at]
    is_folder = query.want is :folder or want is :folder or query.shown != shown
    want = if is_folder { Want.folder } else { Want.file }
    shown = query.shown
  }

  words = "{shown} should be {want.words}, for {access.place}."
  if access.spelling.values().is_empty() {
    "{words} The default is in use."
  } else {
    line_words(line) + words
  }
}

fn finding_words(known: Sheet, finding: Finding) -> Text {
  match finding {
    :flawed(at, line, flaw) => {
      setting = known.settings[at]
      "{line_words(line)}{setting.name} {flaw_words(setting, flaw)}"
    }
    :lacking(at, line, lack) => lack_words(known.paths, known.paths.accesses[at], line, lack)
    :rejected(at) => {
      rejection = known.rejections[at]
      names = rejection.names.join(" and ")
      "{rejection.place} stops with an error, given what you chose for {names}."
    }
    :malformed(line) => "line {line} isn't of the form NAME=value, or its quotes don't match."
    :replaced(line) => "line {line} is replaced by a later line with the same name."
    :stray(line, none) => "line {line} sets a name that the scripts don't read."
    :stray(line, some(meant)) => "line {line} sets a name that the scripts don't read. Did you mean {known.settings[meant].name}?"
  }
}

fn problem_line(known: Sheet, finding: Finding) -> Text {
  "Problem: {finding_words(known, finding)}"
}

fn warning_line(known: Sheet, finding: Finding) -> Text {
  "Warning: {finding_words(known, finding)}"
}

pub fn render(known: Sheet, found: [Finding]) -> Text {
  describe.as_lines(report_lines(known, found))
}

fn report_lines(known: Sheet, found: [Finding]) -> List<Text> {
  // No problem, no warning and no gap is left out.
  claim every finding in found {
    if finding.is_problem() { result.has(problem_line(known, finding)) }
  }

  claim every finding in found {
    if not finding.is_problem() { result.has(warning_line(known, finding)) }
  }

  claim every line in describe.gap_lines(known.gaps) { result.has(line) }

  problems = found.filter(finding => finding.is_problem())
  warnings = found.filter(finding => not finding.is_problem())
  var lines = problems.map(finding => problem_line(known, finding))
    + warnings.map(finding => warning_line(known, finding))
    + describe.gap_lines(known.gaps)
  checked = known.settings.size.with_noun("setting", "settings")
  lines.push(match review.verdict(known, found) {
    :good => "Checked {checked}, and found no problems."
    :unsure => "Checked {checked}. Look at the places above before you rely on this file."
    :has_problems =>
      "Checked {checked}, and found {problems.size.with_noun("problem", "problems")}."
  })

  lines
}
