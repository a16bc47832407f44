// How each value that may be a path was made. That's only kept if the walk follows paths.
part of walk

fn Walker.spelling_of(self, case: Case) -> Spelling {
  own: Spelling = match case.shape {
    :constant(:text(text)) => :written(text)
    :reading(lookup, taken) if taken.all(step => step.is_tidying()) => {
      var path = Spelling.value(@seen.lookups[lookup].name)
      for step in taken { path = :changed(path, :tidied(step)) }
      path
    }
    else => :unknown
  }

  // A default that's made from another setting is that one's path.
  lookup = case.origin else return own
  if not own.names().is_empty() { return own }
  :default(@seen.lookups[lookup].name, if own is :written(text) { some(text) } else { none })
}

// Returns the settings that went into a value in any way.
fn Walker.settings_behind(self, case: Case) -> List<Text> {
  lookups = values_in(case) + @sources_of([case]).keys().filter_map(source => {
    if source is :setting(lookup) { some(lookup) } else { none }
  })

  Set.of(lookups.map(lookup => copy @seen.lookups[lookup].name)).keys()
}
