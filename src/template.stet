// The annotated template, which is a settings file to fill in.
import ./describe
import ./sheet { Requirement, Setting, Sheet }

const introduction: List<Text> = [
  "# Write each value after its = sign. Put it in 'single quotes' if it has a space, a # or a $.",
  "# A setting that starts with # is left out. To set it, remove the #.",
  "# Keep your filled-in copy private, since it may hold passwords.",
]

table heading(requirement: Requirement) -> Str {
  :required    => "Required"
  :conditional => "Required in some cases"
  :optional    => "Optional"
}

// A setting that may be left out is commented out, since a blank value would replace its default.
fn entry(setting: Setting) -> List<Text> {
  claim every line in describe.prefixed("# ", describe.setting_lines(setting)) { result.has(line) }

  // It ends with the line to fill in, which is left active just if the setting is always required.
  claim result.last() is some(line)
    and line
      == if setting.requirement() is :required { "{setting.name}=" } else { "#{setting.name}=" }

  var lines: List<Text> = [""]
  lines.append(describe.prefixed("# ", describe.setting_lines(setting)))
  lines.push(
    if setting.requirement() is :required { "{setting.name}=" } else { "#{setting.name}=" }
  )
  lines
}

fn section(all: [Setting], requirement: Requirement) -> List<Text> {
  claim every setting in all {
    if setting.requirement() == requirement {
      every line in entry(setting) { result.has(line) }
    }
  }

  settings = all.filter(setting => setting.requirement() == requirement)
  if settings.is_empty() { return [] }
  var lines: List<Text> = ["", "# ======== {heading(requirement)} ========"]
  for at, setting in settings {
    invariant every done in settings[..at] {
      every line in entry(done) { lines.has(line) }
    }

    lines.append(entry(setting))
  }

  lines
}

fn template_lines(found: Sheet) -> List<Text> {
  // No setting is left out.
  claim every setting in found.settings {
    every line in entry(setting) { result.has(line) }
  }

  introduction
    + describe.prefixed("# ", describe.gap_lines(found.gaps))
    + section(found.settings, :required)
    + section(found.settings, :conditional)
    + section(found.settings, :optional)
}

pub fn render(found: Sheet) -> Text { describe.as_lines(template_lines(found)) }
