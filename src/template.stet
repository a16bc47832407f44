// The annotated template, which is a settings file to fill in.
import ./describe
import ./sheet { Requirement, Setting, Sheet }

const introduction: List<Text> = [
  "# Write each value after its = sign. Put it in 'single quotes' if it has a space, a # or a $.",
  "# A setting that starts with # is left out. To set it, remove the #.",
  "# Keep your filled-in copy private, since it may hold passwords.",
]

table heading(requirement: Requirement) -> Str {
  :required    => "Required"
  :conditional => "Required in some cases"
  :optional    => "Optional"
}

// A setting that may be left out is commented out, since a blank value would replace its default.
fn entry(setting: Setting) -> List<Text> {
  var lines: List<Text> = [""]
  lines.append(describe.setting_lines(setting).map(line => "# {line}"))
  lines.push(
    if setting.requirement() is :required { "{setting.name}=" } else { "#{setting.name}=" }
  )
  lines
}

pub fn render(found: Sheet) -> Text {
  var lines = introduction + describe.gap_lines(found.gaps).map(line => "# {line}")
  for requirement in Requirement.all {
    settings = found.settings.filter(setting => setting.requirement() == requirement)
    if settings.is_empty() { continue }
    lines.extend(["", "# ======== {heading(requirement)} ========"])
    for setting in settings { lines.append(entry(setting)) }
  }

  describe.as_lines(lines)
}
