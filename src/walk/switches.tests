import ../describe
import ../helpers { defaults, needs, sheet_of }

test "a switch's defaults are shown, though its helper spells out True and False" {
  source = """
    def flag(name, default):
      value = os.getenv(name)
      if value is None: return default
      if value.lower() in ("1", "true"): return True
      if value.lower() in ("0", "false"): return False
      raise ValueError(name)
    if flag("DRY_RUN", True): print("no mail")
    if flag("DRY_RUN", False): print("no texts")
    """
  expect describe.listing(sheet_of(source)) == """
    DRY_RUN
      Type: yes or no; for yes, write "1" or "true"; for no, write "0" or "false".
      Optional.
      Default: True at a.py:7.
      Default: False at a.py:8.
      These defaults conflict, so it's best to set a value.
      Read at a.py:7, a.py:8.

    Found 1 setting.

    """
}

// The end of a function that turns the words in `v` into a Bool.
fn decision() -> Text {
  each(
    "return v.lower() in ('1', 'yes')",
    "return bool(int(v))",
    "if v == 'yes': return True\n  return False",
    "if v in YES: return True\n  if v in NO: return False\n  raise E(f'bad \{v}')",
    "if v in YES: return True\n  if v in NO: return False\n  return d",
    "return False if v.strip().lower() in NO else True",
    "on = False\n  if v in YES: on = True\n  return on",
    "match v:\n    case 'yes' | '1': return True\n    case _: return False",
    "for word in YES:\n    if v == word: return True\n  return False",
    "if int(v) > 0: return True\n  return False",
    "if v[0].lower() in 'ty': return True\n  return False",
    "if v.lower().startswith(('t', 'y')): return True\n  return False",
    "if re.match('y|t', v): return True\n  return False",
    "return any(v == word for word in YES)",
    "return WORDS[v]",
    "return WORDS.get(v, d)",
    "return is_yes(v)",
    "return not is_yes(v)",
    "if is_yes(v): return True\n  return False",
  )
}

// Calls flag(n, d) on line 1.
fn with_flag(body: Str, default: Str) -> Text {
  """
    def main(): send(flag('A', {default}))
    YES, NO, WORDS = ('1', 'yes'), ('0', 'no'), \{'yes': True, 'no': False}
    def is_yes(text):
      if text in YES: return True
      return False
    def flag(n, d):
      {body}
    main()

    """
}

test "a switch has its default however its words are turned into a Bool" {
  set_time_limit(120s)
  start = each(
    "v = os.getenv(n)\n  if v is None: return d",
    "v = os.getenv(n, '').strip()\n  if not v: return d",
    "try: v = os.environ[n]\n  except KeyError: return d",
  )
  (default, words) = each(
    ("True", "True"),
    ("False", "False"),
    ("0", "0"),
    ("is_late()", "a value that the script works out"),
    ("flag('B', True)", "the value of B"),
  )
  source = with_flag("{start}\n  {decision()}", default)
  expect defaults(source) == "{words} at 1" and needs(source).starts_with("A optional")
}

test "a switch's default may also stand in for words that it doesn't know" {
  body = "v = os.getenv(n, '').lower()\n  " + each(
    "if v in YES: return True\n  if v in NO: return False\n  return d",
    "if v in YES: d = True\n  elif v in NO: d = False\n  return d",
    "return WORDS.get(v, d)",
  )
  default = each("True", "False")
  expect defaults(with_flag(body, default)) == "{default} at 1"
}

test "None and markers aren't a switch's default" {
  set_time_limit(120s)
  body = "v = os.getenv(n)\n  if v is None: return d\n  {decision()}"
  expect defaults(with_flag(body, each("None", "...", "object()"))) == ""
}

test "what's worked out from a switch gives it no more defaults" {
  set_time_limit(120s)
  use = each(
    "return on or ready()",
    "return not on",
    "if on: return False\n  return True",
    "if not on: return False\n  send()\n  return True",
    "sent = False\n  if on: sent = True\n  return sent",
  )
  source = with_flag("v = os.getenv(n)\n  if v is None: return d\n  {decision()}", "True")
    + "def job():\n  on = flag('A', True)\n  {use}\njob()"
  expect sheet_of(source).settings[0].defaults.size == 2
}

test "a Bool that reports work, or is only picked by a test, isn't a default" {
  body = each(
    "if not v: return False\n  post(v)\n  return True",
    "if v is None: return False\n  if len(v.strip()) == 0: return False\n  return True",
    "if v != 'yes': return False\n  post()\n  return True",
    "if v == 'yes': return False\n  post()\n  return True",
    "if v == 'yes': return False\n  return not post()",
    "if not v: return False\n  if not v.startswith('http'): return False\n  post(v)\n  return True",
    "if not v: return False\n  if post(v).status == 200: return True\n  return False",
    "if not v: return False\n  try: post(v)\n  except OSError: return False\n  return True",
    "if v == 'test': return False\n  return True",
    "if v: return True\n  return False",
    "return v == 'yes' or ready()",
    "return not v and ready()",
  )
  expect defaults("def job():\n  v = os.getenv('A')\n  {body}\nprint(job())") == ""
}
