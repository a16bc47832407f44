import ../describe
import ../helpers { needs, sheet_of }

test "a switch whose helper tests its default with isinstance is optional" {
  source = """
    def flag(name, default=False):
      value = os.getenv(name, default)
      if isinstance(value, bool):
        return value
      return value.lower() in ("1", "true")
    if flag("SMS_ENABLED"):
      send(os.environ["SMS_TOKEN"])
    """
  expect describe.listing(sheet_of(source)) == """
    SMS_ENABLED
      Type: yes or no; for yes, write "1" or "true".
      Optional.
      Default: False at a.py:6.
      Read at a.py:6.

    SMS_TOKEN
      Type: text.
      Required when SMS_ENABLED is "1" or "true". Without it, a.py:7 has nothing to fall back on.
      Read at a.py:7.

    Found 2 settings.

    """
}

test "so is a number" {
  body = each(
    "if isinstance(v, (int, float)): return v\n  return int(v.strip())",
    "if isinstance(v, str): return int(v.strip())\n  return v",
  )
  expect needs("def number(v):\n  {body}\nsend(number(os.getenv('TRIES', 3)))") == "TRIES optional"
}
