// Keeps conditions small. Exactly how a value depends on opaque variables can take exponential
// room, and hardly matters. So a tangled value is replaced by one with the same possibilities for
// each choice of settings, which can only make the walk more cautious.
part of walk

const max_extra_depth = 4
const max_plain_cases = 8
const max_spelled_cases = 32

fn Walker.is_tangled(self, value: Value) -> Bool {
  limit = @seen.logic.opaque_depth(@path) + value.size + max_extra_depth
  value.size > max_plain_cases or value.any(case => @seen.logic.opaque_depth(case.when) > limit)
}

fn Walker.involves_settings(edit self, value: Value) -> Bool {
  everywhere = @project(@path)
  value.any(case => {
    case.origin is not none
      or case.shape is :reading(_, _) | :built([_, ..])
      or (case.spelling is some(path) and not path.names().is_empty())
      or @project(case.when) != everywhere
  })
}

// A value that has nothing to do with settings is always blurred, so that old opaque variables
// don't pile up in the path.
fn Walker.blur(edit self, value: Value) -> Value {
  inside = @within(value, @path)
  if inside is [only] and only.when == @path { return inside }
  matters = @involves_settings(inside) or inside.any(case => @rests_on_guess(case.when))
  if matters and not @is_tangled(inside) { return inside }
  everywhere = @project(@path)

  // Which case came from which source is blurred too, or one might seem to be another's default.
  var possible = List<Case>(), sources = Set<Source>()
  for case in inside { add_sources(edit sources, case) }
  for case in inside {
    when = @project(case.when)
    is_noise = inside.size > max_plain_cases and when == everywhere and @is_plain(case)
    spelling =
      case.spelling.map(path => if inside.size > max_spelled_cases { :unknown } else { path })
    @merge(edit possible, [
      Case { ..case, when, spelling, shape: if is_noise { :unknown } else { case.shape } },
    ])
  }

  // Each case takes some of what's left, or all of it where nothing else is possible.
  var later = List.filled(possible.size + 1, @project(@without(@path, @coverage(inside))))
  for at, case in reverse possible { later[at] = @either(later[at + 1], case.when) }
  var left = @path
  for at in 0..possible.size {
    is_chosen = @either(@maybe(), @without(yes, later[at + 1]))
    when = @both(@both(left, possible[at].when), is_chosen)
    possible[at].when = when
    left = @without(left, when)
  }

  made_from(possible, sources)
}

fn Walker.is_plain(self, case: Case) -> Bool {
  case.origin is none and match case.shape {
    :constant(_) | :external(_) => true
    :built(ingredients) => ingredients.is_empty()
    else => false
  }
}

// Once a value's defaults have been noted, it no longer matters which part came from which source.
// And a variable that's used over and over, as in `if a: reply = post(a)`, would keep an unknown
// default for each setting, so many of those become one case again.
fn Walker.blur_sources(edit self, take value: Value) -> Value {
  if value.count(is_split_unknown) > max_extra_depth {
    var sources = Set<Source>(), when = no
    for case in value.filter(is_split_unknown) {
      add_sources(edit sources, case)
      when = @either(when, case.when)
    }

    value.retain(case => not is_split_unknown(case))
    @merge(edit value, made_from([Case { when, shape: :unknown }], sources))
  }

  for edit case in value {
    _ = case.sources.swap_remove(:earlier_turn)
    for _, edit part in case.sources { part = yes }
  }

  value
}

fn is_split_unknown(case: Case) -> Bool { case.is_split_off and case.shape is :unknown }

// Tidies what has been stored since `mark`, now that the branches that stored it have rejoined.
fn Walker.settle(edit self, mark: Int) {
  for place in Set.of(@job.written.split_off(mark)) {
    (object, name) = place
    if @environments.has(object) { @note_own_default(object, name) }
    inside = @within(@slot(object, name), @path)
    if name != syntax.temporary and (is_mixed(inside) or @is_tangled(inside)) {
      noted = @note_defaults(inside)
      stored =
        @overwrite(@slot(object, name), if @is_tangled(noted) { @blur(noted) } else { noted })
      @objects[object].slots[name] = stored
    }

    @job.written.push(place)
  }
}

// A long list stops keeping track of plain items that opaque tests decide on. One that a loop adds
// to may hold any number of unknown items anyway.
fn Walker.is_clutter(edit self, list: ObjectId, item: Value) -> Bool {
  if @rests_on_guess(@path) { return false }
  is_unknown = item.all(case => case.shape is :unknown | :argument)
  if list < @around.objects_before_loop and is_unknown and not @involves_settings(item) {
    return true
  }

  @objects[list].items.size >= max_plain_cases
    and @seen.logic.opaque_depth(@path) > @objects[list].depth
    and item.all(case => @is_plain(case) or case.shape is :unknown)
    and not @involves_settings(item)
}

// Returns this path, for a stop, with only a few opaque variables beyond those of `base`.
fn Walker.blurred_path(edit self, base: Condition) -> Condition {
  limit = @seen.logic.opaque_depth(base) + max_plain_cases
  if @seen.logic.opaque_depth(@path) <= limit { return @path }
  stopped = replace(edit @path, base)
  blurred = @truth(@blur(@boolean(stopped)))
  @path = stopped
  blurred
}
