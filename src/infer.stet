// Draws conclusions about each setting from a walk through the scripts.
import ./logic { Cube, no }
import ./sheet { Fact, Need, Setting, Sheet }
import ./syntax { Parser }
import ./trace { Trace }
import ./walk/walk

pub data Script { name: Text, source: List<u8> }

pub fn infer(scripts: [Script]) -> Sheet {
  forest = Parser.parse(scripts.map(script => script.source))
  var seen = walk.walk(forest, scripts.map(script => script.name))
  var settings = List<Setting>()
  for name, lookups in seen.lookups.group_by(lookup => lookup.name) {
    places = Set.of(lookups.map(lookup => lookup.place)).keys().sorted()
    settings.push(Setting { name, places, needs: needs_of(edit seen, name) })
  }

  settings.sort_by(setting => setting.name[..])
  Sheet { settings, gaps: seen.gaps.keys().sorted_by(gap => gap.place) }
}

fn facts(seen: Trace, cube: Cube) -> List<Fact> {
  cube.map(((variable, holds)) => Fact { test: seen.tests[variable], holds })
}

fn needs_of(edit seen: Trace, name: Str) -> List<Need> {
  var needs = List<Need>(), covered = no
  for fault in seen.faults.filter(fault => fault.name == name) {
    when = seen.if_absent(fault.when, name)
    for cube in seen.logic.cover(seen.logic.without(when, covered), when) {
      needs.push(Need { when: facts(seen, cube), place: fault.place, reason: fault.reason })
    }

    covered = seen.logic.either(covered, when)
  }

  needs
}
