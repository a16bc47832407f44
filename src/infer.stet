// Draws conclusions about each setting from a walk through the scripts.
import ./kinds
import ./needs { Cause, Faults }
import ./paths { Paths }
import ./sheet { Default, Setting, Sheet }
import ./syntax { Parser }
import ./trace { Fault, Lookup, LookupId, Run, Trace }
import ./walk/walk

// A script is alone if it was named as a file, and wasn't also found in a folder. One that's
// skipped is imported, but never started.
pub data Script { name: Text, source: List<u8>, is_alone: Bool = false, is_skipped: Bool = false }

// `links` are those that may lead to more scripts.
pub fn infer(scripts: [Script], links: [Text] = [], follows_paths: Bool = false) -> Sheet {
  claim if succeeds {
    every link in links { result.gaps.has(sheet.link_gap(link)) }
  }

  forest = Parser.parse(scripts.map(script => script.source))
  (names, is_alone) = (scripts.map(script => script.name), scripts.map(script => script.is_alone))
  is_skipped = scripts.map(script => script.is_skipped)
  var seen = walk.walk(forest, names, is_alone, is_skipped, follows_paths: false), found = Paths {}
  for link in links { seen.gaps.add(sheet.link_gap(link)) }

  // Paths have a walk of their own, so that following them changes no other answer.
  if follows_paths {
    again = walk.walk(forest, names, is_alone, is_skipped, follows_paths: true)
    seen.gaps.add_all(again.gaps.filter(gap => gap.kind is :too_complex))
    found = Paths { ..again.paths, logic: again.logic, tests: again.tests }
  }

  Sheet { ..draw_up(edit seen, needs.causes(edit seen)), paths: found }
}

// The setting is absent, and a lookup of it fails or a script stops for want of it.
spec fn is_missed(name: Str, faults: [Fault], causes: [Cause], run: Run) -> Bool {
  run.outcomes.lacks(name)
    and (needs.goes_wrong(faults, name, run.world) or needs.is_blamed(causes, name, run.world))
}

fn draw_up(edit seen: Trace, causes: [Cause]) -> Sheet {
  // Every setting that's looked up is on the sheet.
  claim if succeeds {
    every lookup in seen.lookups {
      any setting in result.settings { setting.name == lookup.name }
    }
  }

  // Wherever one is missed, the sheet says that it's needed.
  claim if succeeds {
    every run: Run {
      every setting in result.settings {
        if seen.allows(run)
            and needs.is_possible(run.outcomes)
            and is_missed(setting.name, seen.faults, causes, run) {
          run.outcomes.meet_any(setting.needs)
        }
      }
    }
  }

  // Wherever the settings alone stop a script, the sheet rejects them.
  claim if succeeds {
    every run: Run {
      if seen.allows(run)
          and needs.is_possible(run.outcomes)
          and needs.is_refused(causes, run.world) {
        run.outcomes.are_rejected(result.rejections)
      }
    }
  }

  // No default and no gap is dropped.
  claim if succeeds {
    every setting in result.settings {
      has_defaults(seen.lookups, seen.defaults, setting.name, setting.defaults)
    }
  }

  claim if succeeds {
    every gap in seen.gaps { result.gaps.has(gap) }
  }

  // Whatever is said of `seen` above is said of what the walk saw.
  claim if succeeds {
    seen.extends(old seen)
      and seen.lookups == old seen.lookups
      and seen.faults == old seen.faults
      and seen.defaults == old seen.defaults
      and identical(seen.gaps, old seen.gaps)
  }

  faults = needs.faults_by_name(edit seen, causes)
  settings = settings_of(edit seen, faults).sorted_by(setting => setting.name[..])
  Sheet {
    settings,
    rejections: needs.rejections(edit seen, causes),
    gaps: seen.gaps.keys().sorted_by(gap => gap.place),
  }
}

spec fn has_needs(setting: Setting, faults: Faults, seen: Trace) -> Bool {
  every run: Run {
    if seen.allows(run)
        and needs.is_possible(run.outcomes)
        and needs.has_fault(faults, setting.name, run.world) {
      run.outcomes.meet_any(setting.needs)
    }
  }
}

fn settings_of(edit seen: Trace, faults: Faults) -> List<Setting> {
  claim if succeeds { seen.extends(old seen) }
  claim if succeeds {
    every lookup in seen.lookups {
      any setting in result { setting.name == lookup.name }
    }
  }

  claim if succeeds {
    every setting in result {
      has_needs(setting, faults, seen)
        and has_defaults(seen.lookups, seen.defaults, setting.name, setting.defaults)
    }
  }

  var settings = List<Setting>()
  groups = seen.lookups.group_by(lookup => lookup.name).entry_list()
  for at, group in groups {
    invariant settings.size == at
      and every done in 0..at { settings[done].name == groups[done].key }

    settings.push(setting_of(edit seen, faults, group.key, group.value))
  }

  settings
}

fn setting_of(edit seen: Trace, faults: Faults, name: Str, lookups: [Lookup]) -> Setting {
  claim if succeeds { seen.extends(old seen) }
  claim if succeeds { result.name == name and has_needs(result, faults, seen) }
  claim if succeeds {
    has_defaults(seen.lookups, seen.defaults, name, result.defaults)
  }

  uses = seen.uses.get(name)?.keys() else []
  own_needs = needs.of_setting(edit seen, faults, name)
  Setting {
    name,
    kind: kinds.kind_of(seen, name, uses, is_optional: own_needs.is_empty()),
    places: Set.of(lookups.map(lookup => lookup.place)).keys().sorted(),
    needs: own_needs,
    defaults: defaults_of(seen, name),
    comparisons: kinds.comparisons(uses),
    conversions: needs.conversions(edit seen, uses),
  }
}

// Each default that was found for the setting is shown. The only exception is an empty one that the
// walk didn't see in use, and then another default of the same lookup is shown in its place.
spec fn has_defaults(
  lookups: [Lookup],
  found: [(LookupId, Default)],
  name: Str,
  shown: [Default],
) -> Bool {
  every entry in found {
    if lookups.get(entry.0) is some(lookup) and lookup.name == name and not shown.has(entry.1) {
      entry.1.fallback is :literal(:text(""))
        and not lookup.keeps_empty
        and any other in found { other.0 == entry.0 and shown.has(other.1) }
    }
  }
}

fn defaults_of(seen: Trace, name: Str) -> List<Default> {
  claim has_defaults(seen.lookups, seen.defaults, name, result)

  own = seen.defaults.filter(((lookup, _)) => seen.lookups[lookup].name == name)
  var defaults = List<Default>()
  for at, (lookup, default) in own {
    invariant every done in own[..at] { is_step(seen, own, done.0, done.1) or defaults.has(done.1) }

    if not is_step(seen, own, lookup, default) { defaults.push_unique(default) }
  }

  defaults.sorted_by(default => default.place)
}

// The "" in `os.getenv("A", "") or "x"` is only a step on the way.
fn is_step(seen: Trace, own: [(LookupId, Default)], lookup: LookupId, default: Default) -> Bool {
  default.fallback == :literal(:text(""))
    and not seen.lookups[lookup].keeps_empty
    and own.any(((id, other)) => id == lookup and other.fallback != default.fallback)
}
