// Helpers that the tests of several modules share.
import ./infer { Script }
import ./sheet { Sheet }

pub fn sheet_of_all(scripts: [(Str, Str)]) -> Sheet {
  infer.infer(scripts.map(((name, source)) => Script { name, source: copy source.bytes }))
}

pub fn sheet_of(source: Str) -> Sheet { sheet_of_all([("a.py", source)]) }

// Says in one line what each setting's requirement is, and where the gaps are.
pub fn summary(found: Sheet) -> Text {
  settings = found.settings.map(setting => "{setting.name} {setting.requirement().name}")
  (settings + found.gaps.map(gap => "{gap.kind.name} at {gap.place}")).join("; ")
}

pub fn needs(source: Str) -> Text { summary(sheet_of(source)) }
