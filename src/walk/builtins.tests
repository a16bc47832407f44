import ../describe
import ../helpers { needs, sheet_of, summary }

test "a switch whose helper tests its default with isinstance is optional" {
  source = """
    def flag(name, default=False):
      value = os.getenv(name, default)
      if isinstance(value, bool):
        return value
      return value.lower() in ("1", "true")
    if flag("SMS_ENABLED"):
      send(os.environ["SMS_TOKEN"])
    """
  expect describe.listing(sheet_of(source)) == """
    SMS_ENABLED
      Type: yes or no; for yes, write "1" or "true".
      Optional.
      Default: False at a.py:6.
      Read at a.py:6.

    SMS_TOKEN
      Type: text.
      Required when SMS_ENABLED is "1" or "true". Without it, a.py:7 has nothing to fall back on.
      Read at a.py:7.

    Found 2 settings.

    """
}

test "a number whose helper tests its default with isinstance is optional" {
  body = each(
    "if isinstance(v, (int, float)): return v\n  return int(v.strip())",
    "if isinstance(v, str): return int(v.strip())\n  return v",
  )
  expect needs("def number(v):\n  {body}\nsend(number(os.getenv('TRIES', 3)))") == "TRIES optional"
}

// A value, and the built-in classes that Python takes it to be an instance of.
fn value_and_classes() -> (Str, Str) {
  each(
    ("''", "str"),
    ("'3'", "str"),
    ("True", "bool int"),
    ("False", "bool int"),
    ("0", "int"),
    ("-3", "int"),
    ("2.0", "float"),
    ("None", ""),
    ("[]", ""),
    ("(1, 2)", ""),
    ("\{}", ""),
    ("b'3'", ""),
    ("b'3'.strip()", ""),
    ("''.encode()", ""),
    ("str(3)", "str"),
    ("int('3')", "int"),
    ("float(3)", "float"),
    ("int(float(3))", "int"),
    ("decimal.Decimal('2.5')", ""),
    ("...", ""),
  )
}

test "isinstance comes out as it does in Python, for a setting's text and for its default" {
  set_time_limit(120s)
  (default, classes) = value_and_classes()
  sought =
    each("str", "bool", "int", "float", "(int, float)", "(bool, str)", "(str, (float,))", "()")
  found = sheet_of(
    "t = os.getenv('T')\nif isinstance(os.getenv('A', {default}), {sought}): send(t)\nprint(t)"
  )
  (if_set, if_absent) = (sought.contains("str"), classes.words().any(name => sought.contains(name)))
  expect summary(found)
    == "A optional; T " + match (if_set, if_absent) {
      (true, true) => "required"
      (true, false) => "when A is set"
      (false, true) => "when A isn't set"
      (false, false) => "optional"
    }
}

test "a setting's text is still text when it's tidied" {
  expect needs("t = os.getenv('T')\nif not isinstance(os.getenv('A', '').strip(), str): send(t)")
    == "A optional; T optional"
}

test "an isinstance test that can't be worked out may go either way" {
  condition = each(
    "isinstance(json.loads(os.getenv('A', '3')), str)",
    "isinstance(parse(os.getenv('A', '3')), str)",
    "isinstance(os.getenv('A', 3), (bool, lib.Number))",
  )
  expect needs("t = os.getenv('T')\nif {each("", "not")} {condition}: send(t)")
    == "A optional; T required"
}
