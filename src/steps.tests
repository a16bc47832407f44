fn on(text: Str, steps: [Step]) -> Outcome { run(steps, :text(text)) }

test "int accepts what Python's does" {
  expect on(each("587", " 587 ", "+587", "5_87", "0587"), [:to_integer]) == :gives(:integer(587))
  expect on("9".repeat(30), [:to_integer]) == :unknown
}

test "int refuses what Python's does" {
  expect on(each("", " ", "5.0", "1e3", "_5", "5_", "5__8", "+-5", "-+5", "-", "0x10", "5 8"), [
    :to_integer,
  ]) == :raises
}

test "float accepts what Python's does" {
  expect on(each("1", ".5", "5.", "-1e3", "1_0.5", "inf", "-Infinity", "nan"), [:to_number])
    is :gives(_)
}

test "float refuses what Python's does" {
  expect on(each("", ".", "1,5", "1_.5", "e3", "5s"), [:to_number]) == :raises
}

test "None can be compared and tested, but not converted" {
  expect apply(:one_of([:text("a")]), :null) == :gives(:boolean(false))
  expect apply(:negate, :null) == :gives(:boolean(true))
  expect apply(each(Step.lower, :to_integer, :to_number, :ordered(:less, :integer(1))), :null)
    == :raises
}

test "steps run in order" {
  is_yes = Test { name: "A", steps: [:strip, :lower, :one_of([:text("yes")])] }
  expect is_yes.passes(" YES ") == true and is_yes.passes("no") == false
  expect is_yes.passes(none) == false
  expect on("2.9", [:to_number, :to_integer, :one_of([:decimal("2.0")])]) == :gives(:boolean(true))
  expect Test { name: "A", steps: [:to_integer] }.passes("x") is none
}

test "each part of a list is converted" {
  expect on("7, 3,1,", [:split(Cut { separator: "," }), :each_part, :to_integer]) == :unknown
  expect on("7,three", [:split(Cut { separator: "," }), :each_part, :to_integer]) == :raises
}

test "JSON and strtobool" {
  expect on(`{"a": 1, "a": 2}`, [:parse_json]) == :unknown and on("\{a}", [:parse_json]) == :raises
  expect on("Yes", [:parse_boolean]) == :gives(:integer(1))
  expect on("enabled", [:parse_boolean]) == :raises
}

test "no text makes a step panic" (steps: List<Step>, text: Text) { _ = on(text, steps) }

test "characters are trimmed from either end" {
  expect on("/é/a/é/", [:trim("/é", true, false)]) == :gives(:text("a/é/"))
  expect on("/a//", [:trim("/", false, true)]) == :gives(:text("/a"))
  expect on("1,000", [:replace(",", ""), :to_integer]) == :gives(:integer(1000))
}

test "text that keeps growing isn't worked out" {
  expect run(List.filled(24, Step.replace("a", "aa")), :text("a")) is :unknown

  longer = Step.replace("a".repeat(44), "a".repeat(140))
  expect run(List.filled(56, longer), :text("a".repeat(44))) is :unknown
}
