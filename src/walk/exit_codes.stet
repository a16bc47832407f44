// The 1 in `run(host) if host else 1` looks like a default, but isn't one if it only serves as the
// exit code. That's known once all is walked, so until then each value carries its own defaults.
part of walk

// A position in `Trace.defaults`.
type DefaultId = Int

// What has been done with the values that have these defaults.
type Purposes { exit_code: Set<DefaultId> = Set(), other: Set<DefaultId> = Set() }

fn Walker.note_exit_code(edit self, code: Value) {
  for case in code { @purposes.exit_code.add_all(case.defaults) }
}

fn Walker.note_other_purpose(edit self, value: Value) {
  for case in value { @purposes.other.add_all(case.defaults) }
}

fn Walker.drop_exit_codes(edit self) {
  codes = @purposes.exit_code.difference(@purposes.other)
  var kept = List<(LookupId, Default)>()
  for id, entry in @seen.defaults {
    if not codes.has(id) { kept.push(entry) }
  }

  @seen.defaults = kept
}
