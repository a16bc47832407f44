// Which of Python's built-in classes a value belongs to, as far as `isinstance` needs to know.
part of walk

// `other` is known to be none of the rest.
type Builtin = str | bool | int | float | other

fn of_class(take value: Value, class: Builtin?) -> Value {
  for edit case in value {
    if case.shape is :constant(_) | :reading(_, _) { case.class = class }
  }

  value
}

// Returns what a lookup in `owner` gives, since `os.environb` holds bytes.
fn read_from(owner: Str, take value: Value) -> Value {
  for edit case in value {
    if owner == "os.environb" and case.origin is none { case.class = :other }
  }

  value
}

// Returns none if only the running script knows.
fn Walker.builtin_of(self, case: Case) -> Builtin? {
  case.class else match case.shape {
    :constant(:text(_)) => :str
    :constant(:boolean(_)) => :bool
    :constant(:integer(_)) => :int
    :constant(:decimal(_)) => :float
    :constant(:null) => :other
    :reading(_, taken) if taken.all(step => step.is_tidying()) => :str
    :object(id) if @objects[id].kind is :list | :dictionary => :other
    _ if @is_marker(case) => :other
    else => none
  }
}

// Returns each class that `isinstance` is asked about, with none for one that isn't a Builtin.
fn Walker.builtins_in(edit self, classes: Value) -> List<Builtin?> {
  var found = List<Builtin?>(), pending: List<Value> = [classes], opened = Set<ObjectId>()
  while pending.pop() is some(next) {
    match next {
      [Case { shape: :external(name), .. }] if name != "other" =>
        found.push(Builtin.from_name(name))
      [Case { shape: :object(id), .. }]
          if not opened.has(id) and @exact_items(next[0]) is some(items) => {
        opened.add(id)
        pending.append(items)
      }
      else => found.push(none)
    }
  }

  found
}

// Whether a case is an instance of any of these classes, if that can be told.
fn Walker.is_any_of(self, case: Case, sought: [Builtin?]) -> Bool? {
  own = try @builtin_of(case)
  if sought.has(own) or (own is :bool and sought.has(Builtin.int)) { return true }
  if sought.has(none) { none } else { false }
}
