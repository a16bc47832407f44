// Helpers that the tests of several modules share.
import ./describe
import ./infer { Script }
import ./sheet { Sheet }

pub fn sheet_of_all(scripts: [(Str, Str)]) -> Sheet {
  infer.infer(scripts.map(((name, source)) => Script { name, source: copy source.bytes }))
}

pub fn sheet_of(source: Str) -> Sheet { sheet_of_all([("a.py", source)]) }

// Says in one line what each setting's requirement is, and where the gaps are.
pub fn summary(found: Sheet) -> Text {
  settings = found.settings.map(setting => {
    if setting.requirement() is not :conditional {
      return "{setting.name} {setting.requirement().name}"
    }

    situations = setting.needs.map(need => describe.situation_words(need.when))
    "{setting.name} when {situations.sorted().join(", or ").replace("\"", "'")}"
  })

  (settings + found.gaps.map(gap => "{gap.kind.name} at {gap.place}")).join("; ")
}

pub fn needs(source: Str) -> Text { summary(sheet_of(source)) }

// Lists the first setting's defaults, each with its line.
pub fn defaults(source: Str) -> Text {
  all = sheet_of(source).settings[0].defaults.map(default => describe.default_words(default))
  all.join("; ").replace("a.py:", "").replace("\"", "'")
}
