// Draws conclusions about each setting from a walk through the scripts.
import ./kinds
import ./needs
import ./sheet { Default, Setting, Sheet }
import ./syntax { Parser }
import ./trace { Trace }
import ./walk/walk

// A script is alone if it was named as a file, and wasn't also found in a folder.
pub data Script { name: Text, source: List<u8>, is_alone: Bool = false }

pub fn infer(scripts: [Script]) -> Sheet {
  forest = Parser.parse(scripts.map(script => script.source))
  var seen =
    walk.walk(forest, scripts.map(script => script.name), scripts.map(script => script.is_alone))
  causes = needs.causes(edit seen)
  faults = needs.faults_by_name(edit seen, causes)
  var settings = List<Setting>()
  for name, lookups in seen.lookups.group_by(lookup => lookup.name) {
    uses = seen.uses.get(name)?.keys() else []
    own_needs = needs.of_setting(edit seen, faults, name)
    settings.push(Setting {
      name,
      kind: kinds.kind_of(seen, name, uses, is_optional: own_needs.is_empty()),
      places: Set.of(lookups.map(lookup => lookup.place)).keys().sorted(),
      needs: own_needs,
      defaults: defaults_of(seen, name),
      comparisons: kinds.comparisons(uses),
      conversions: needs.conversions(edit seen, uses),
    })
  }

  settings.sort_by(setting => setting.name[..])
  Sheet {
    settings,
    rejections: needs.rejections(edit seen, causes),
    gaps: seen.gaps.keys().sorted_by(gap => gap.place),
  }
}

fn defaults_of(seen: Trace, name: Str) -> List<Default> {
  own = seen.defaults.filter(((lookup, _)) => seen.lookups[lookup].name == name)
  var defaults = List<Default>()
  for (lookup, default) in own {
    // The "" in `os.getenv("A", "") or "x"` is only a step on the way.
    is_replaced = default.fallback == :literal(:text(""))
      and not seen.lookups[lookup].keeps_empty
      and own.any(((id, other)) => id == lookup and other.fallback != default.fallback)
    if not is_replaced { defaults.push_unique(default) }
  }

  defaults.sorted_by(default => default.place)
}
