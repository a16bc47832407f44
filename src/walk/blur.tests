import ../helpers { needs }

fn numbered(count: Int, line: fn(Int) -> Text) -> Text {
  List.filled_by(count, line).join("\n") + "\n"
}

test "helpers that each call the next twice don't take exponential time" {
  helpers = numbered(40, n => "def f{n}(): f{n + 1}(); f{n + 1}()")
  expect needs(helpers + "f0()\nos.environ['A']") == "A required"
}

test "None isn't lost among many other values" {
  changes = numbered(60, n => "if test{n}(): a = {n}")
  expect needs("a = os.getenv('A')\n" + changes + "send(a)") == "A required"
  expect needs("a = os.getenv('A')\n" + changes + "if a: send(a)") == "A optional"
}

test "a missing setting isn't lost among many other errors" {
  others = numbered(60, n => "if p{n}() and q{n}(): errors.append('{n}')")
  own = "if os.getenv('SMS') and not os.getenv('T'): errors.append('T')\n"
  expect needs("errors = []\n" + others + own + others + "if errors: exit(1)")
    == "SMS optional; T when SMS is filled in"
}
