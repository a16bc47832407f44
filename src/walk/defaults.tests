import ../describe
import ../helpers { defaults, needs, sheet_of }

test "a default is found however it's written" {
  source = each(
    "a = os.getenv('A', 25)",
    "a = int(os.getenv('A') or 25)",
    "a = int(os.getenv('A', '').strip() or 25)",
    "a = int(os.environ['A']) if 'A' in os.environ else 25",
    "os.environ.setdefault('A', 25)",
  )
  expect defaults(source + "\nsend(a + 1 if a else 0)") == "25 at 1"
}

test "a default may come from a statement" {
  source = each(
    "a = os.getenv('A')\nif a is None: a = 25",
    "a = 25\nif os.getenv('A'): a = int(os.environ['A'])",
    "a = 0\ntry: a = int(os.environ['A'])\nexcept KeyError: a = 25",
  )
  expect defaults(source) == "25 at 2"
}

test "a helper's default is placed at its call" {
  source = """
    def flag(name, default=False):
      value = os.getenv(name)
      if value is None: return default
      return value.lower() not in ('0', 'no')
    flag('A', True)
    flag('A')
    """
  expect defaults(source) == "True at 5; False at 6"
  expect sheet_of(source).settings[0].has_conflict()
}

test "every conflicting default is kept" {
  expect defaults("os.getenv('A', 'x')\na = os.getenv('A')\nf(a or 'y')\nf(a or 'z')\nf(a or g())")
    == "'x' at 1; 'y' at 3; 'z' at 4; a value that the script works out at 5"
}

test "defaults that mean the same don't conflict" {
  (a, b, has_conflict) = each(
    ("'25'", "25", false),
    ("'no'", "False", false),
    ("30", "30.0", false),
    ("'25'", "587", true),
    ("'01'", "'1'", true),
    ("''", "'x'", true),
  )
  expect sheet_of("os.getenv('A', {a})\nos.getenv('A', {b})").settings[0].has_conflict()
    == has_conflict
}

test "a default may be another setting" {
  source = each("f(os.getenv('A') or os.getenv('B') or 'x')", "os.getenv('A', os.getenv('B', 'x'))")
  expect defaults(source) == "the value of B at 1"
  expect sheet_of(source).settings[1].defaults.size == 1
}

test "None, and what's worked out from a setting, aren't defaults" {
  source = each(
    "f(os.getenv('A', None))",
    "on = os.getenv('A') == '1' or ready()",
    "if os.getenv('A') or ready(): pass",
    "a = os.getenv('A')\nif a: f(a)\nelse: g()",
    "a = os.getenv('A')\nif a: b = a\nelse: g()",
  )
  expect defaults(source) == ""
}

test "a helper that returns None for an absent setting hasn't coped" {
  expect needs("def get(n):\n  if n in os.environ: return os.environ[n]\nsend(get('A'))")
    == "A required"
}

test "a helper's None doesn't cope where the setting is already known to be absent" {
  helper = "def get(n):\n  try: return os.environ[n]\n  except KeyError: return None\n"
  expect needs(helper + "if 'A' not in os.environ: send(get('A'))") == "A required"
}

test "a setting that's tried first isn't the default of one that's tried later" {
  source = """
    def folder():
      for path in [os.getenv('B'), os.getenv('A'), '/tmp']:
        if path and works(path) and fits(path) and is_free(path): return path
    if ready(): x = folder()
    """
  expect not defaults(source).contains("value of B")
}

test "a helper whose last line raises doesn't give a setting a default" {
  source = """
    def env(name, default=None):
      if name in os.environ: return os.environ[name]
      if default is not None: return default
      raise KeyError(name)
    send(env('A'))
    """
  expect defaults(source) == ""
}

// Each of these ends the script if the setting is absent.
fn helper_with_no_fallback() -> Text {
  body = each(
    "return os.environ[n]",
    "return os.getenv(n).strip()",
    "v = os.getenv(n)\n  if v: return v\n  raise E",
    "v = os.getenv(n)\n  if not v: raise E\n  return v",
    "v = os.getenv(n)\n  if v is not None: return v\n  sys.exit(n)",
    "if n not in os.environ: raise E\n  else: return os.environ[n]",
    "if n in os.environ: return os.environ[n]\n  if late(): raise E\n  else: raise F",
    "if n in os.environ: return os.environ[n]\n  return die()",
    "try: return os.environ[n]\n  except KeyError: raise E",
    "if v := os.getenv(n): return read(v) if v.startswith('@') else v\n  raise E",
  )
  "def die(): raise E\ndef need(n):\n  {body}\n"
}

test "a setting that nothing stands in for has no default, whatever is done with it" {
  helper = helper_with_no_fallback()
  value = each("need('A')", "int(need('A'))", "need('A').lower()", "not need('A')")
  use = each("send({value})", "def f(): return {value}\nsend(f())", "if f(): a = {value}")
  expect defaults(helper + use) == ""
}

test "stopping without a setting doesn't hide a default that it does have" {
  source = each(
    "def f():\n  if 'A' in os.environ: return os.environ['A']\n  if ok(): return g()\n  raise E\nf()",
    "f(os.environ['A'] or g())",
    "if not os.getenv('A'): raise E\nf(os.getenv('A') or g())",
  )
  expect defaults(source).starts_with("a value that the script works out")
}

test "a handler's default is shown, though a try that also does work leaves its setting required" {
  source = """
    try:
      host = os.environ["SMTP_HOST"]
      connect(host)
    except KeyError:
      host = "localhost"
    send(host)
    """
  expect describe.listing(sheet_of(source)) == """
    SMTP_HOST
      Type: text.
      Required. Without it, a.py:2 has nothing to fall back on.
      Default: "localhost" at a.py:1.
      Read at a.py:2.

    Found 1 setting.

    """
}

// A `try` on line 2 that assigns A to `a` and then works with it, up to its handler's body.
fn attempt_that_works() -> Text {
  (read, exception) = each(
    ("a = os.environ['A']", "KeyError"),
    ("a = os.environ['A'].strip()", "(OSError, LookupError)"),
    ("a = int(os.getenv('A'))", "TypeError"),
    ("v = os.getenv('A')\n  if not v: raise ValueError\n  a = v", "ValueError"),
  )
  use = each("connect(a)", "print(a)", "if ready(): connect(a)")
  other_handler = each("", "except TimeoutError: a = 99\n")
  "try:\n  {read}\n  {use}\n{other_handler}except {each(exception, "Exception")}:\n  "
}

test "what a variable holds once its failed lookup is caught is a default, and no excuse" {
  set_time_limit(120s)
  (before, handler) = each(
    ("", "a = 25"),
    ("a = 0", "if ready(): a = 25\n  else: raise"),
    ("a = 25", "print('no A')"),
  )
  source = "{before}\n{attempt_that_works()}{handler}\nsend(a)"
  expect defaults(source) == "25 at 2" and needs(source) == "A required"
}

test "a handler that stops, or leaves None or a marker, gives no default" {
  set_time_limit(120s)
  handler = each("a = None", "a = sys.exit(1)", "a = M\nif a is M: raise E", "b = 25")
  expect defaults("from lib import M\n{attempt_that_works()}{handler}\nsend(a)") == ""
}

test "a handler may fall back on another setting, or on a helper's default" {
  expect defaults("\n{attempt_that_works()}a = os.environ['B']") == "the value of B at 2"
  helper = "def get(n, d):\n  try:\n    v = os.environ[n]\n    check(v)\n    return v\n"
  source = helper + "  except KeyError: return d\nsend(get('A', 25))"
  expect defaults(source) == "25 at 7" and needs(source) == "A required"
}

test "nothing that comes after a stop is a default" {
  stop = each("raise E", "sys.exit(1)", "assert v", "v.strip()")
  value = each("25", "'x'", "[]", "lib.USUAL", "find()", "os.environ['B']")
  code = each(
    "def get(n, d):\n  v = os.getenv(n)\n  if v is not None: return int(v)\n  STOP\n  return d\n"
      + "send(get('A', {value}))",
    "v = os.getenv('A')\nif v is None:\n  STOP\n  v = {value}\nsend(v)",
  )
  expect defaults(code.replace("STOP", stop)) == ""
}

test "of settings that are tried in turn, it's the last that has the written-out default" {
  (first, last) = each(("A", "B"), ("B", "A"))
  made = each("V", "int(V)", "Path(V)")
  (one, two) = (made.replace("V", "one"), made.replace("V", "two"))
  body = each(
    "if one: return {one}\n  if two: return {two}\n  return 25",
    "if not one and not two: return 25\n  if not one: return {two}\n  return {one}",
    "return {one} if one else {two} if two else 25",
  )
  found = sheet_of("def f(one, two):\n  {body}\nsend(f(os.getenv('{first}'), os.getenv('{last}')))")
  for setting in found.settings {
    expect setting.defaults.size == 1
    expect (setting.defaults[0].fallback == :literal(:integer(25))) == (setting.name == last)
  }
}

test "a default that's found at the top of a script is placed at its own line" {
  made = each("int", "Path") + "(os.environ['A'])"
  code = each(
    "c = \{}\nif 'A' in os.environ: c['a'] = {made}\na = c.get('a', 25)",
    "class C: a = 25\nc = C()\nif 'A' in os.environ: c.a = {made}\na = c.a",
  )
  expect defaults("{code}\nsend(a)") == "25 at {code.lines().size}"
}

test "an empty default is shown beside what a function returns when it skips its work" {
  (skipped, outcome) = each(
    ("False", "r.status_code == 200"),
    ("False", "r.ok"),
    ("0", "len(r.text)"),
    ("'skipped'", "r.reason"),
  )
  source = """
    def notify(text):
      url = os.getenv("HOOK", "")
      if not url: return {skipped}
      r = {each("requests.post(url, json=text)", "Client(url.strip()).send(text)")}
      return {outcome}
    print(notify("hi"))
    """
  expect defaults(source) == "'' at 2; {skipped} at 6" and needs(source) == "HOOK optional"
}

test "an empty default that's used in one place is shown, though it's replaced in another" {
  (read, use) = each(
    ("os.getenv('A', '')", "f(a)"),
    ("os.getenv('A', '')", "f(a.strip())"),
    ("os.getenv('A', '')", "f(a.split())"),
    ("os.getenv('A', '')", "f('/' + a)"),
    ("os.getenv('A', '')", "f(f'\{a}/api')"),
    ("os.getenv('A')", "f(a or '')"),
    ("os.getenv('A')", "f(a.split() if a else [])"),
  )
  expect defaults("a = {read}; {use}\ng(a or 'x')") == "'' at 1; 'x' at 2"
  expect defaults("a = {read}; g(a or 'x')\n{use}").contains("'' at ")
}

test "an empty default that's only a step on the way to another isn't shown" {
  made = each(
    "v",
    "int(v)",
    "Path(v).expanduser()",
    "max(1, int(v))",
    "timedelta(days=int(v))",
    "[x.strip() for x in v.split(',')]",
  )
  expect defaults("v = os.getenv('A', '').strip()\nsend({made} if v else 25)") == "25 at 2"
}

test "a default that's sometimes another setting is still shown where it isn't" {
  other = "(os.environ['B'] if late() else 'x')"
  source = each("f(os.getenv('A', {other}))", "f(os.getenv('A') or {other})")
  expect defaults(source) == "the value of B at 1; 'x' at 1"
}

// Leaves A in `a` as a number, or else a None that the script writes.
fn number_or_own_none() -> Text {
  code = each(
    "a = NUMBER(v) if v else None",
    "a = None if v is None else NUMBER(v.strip())",
    "a = None\nif v: a = NUMBER(v)",
    "try: a = NUMBER(os.environ['A'])\nexcept KeyError: a = None",
    "try: a = NUMBER(v)\nexcept (TypeError, ValueError): a = None",
    "def number(text): return NUMBER(text) if text else None\na = number(v)",
    "def limit():\n  if not v: return None\n  return NUMBER(v)\na = limit()",
    "def get(n): return os.getenv(n, '')\nv = get('A')\na = NUMBER(v) if v else None",
  )
  "v = os.getenv('A')\nprint(v)\n" + code.replace("NUMBER", each("int", "float")) + "\n"
}

fn handing_over_by_keyword() -> Text {
  each(
    "requests.get('/', timeout=a)",
    "connect().get('/', timeout=a)",
    "get_page(**\{'timeout': a})",
    "def fetch(url, wait): lib.get(url, timeout=wait)\nfetch('a', a)",
  )
}

test "a script's own None for a number copes with being a library's keyword" {
  expect needs(number_or_own_none() + handing_over_by_keyword()) == "A optional"
}

test "a script's own None for a number copes with no use but being a library's keyword" {
  use = each(
    "time.sleep(a)",
    "a + 1",
    "lib.get(timeout=a * 2)",
    "lib.get(timeout=(a, 5))",
    "lib.get(path=f'/\{a}')",
    "def wait(seconds): time.sleep(seconds)\nwait(seconds=a)",
    "if a is None: raise E",
  )
  expect needs(number_or_own_none() + "lib.get(timeout=a)\n" + use) == "A required"
}

test "a None that isn't the script's own for a number doesn't cope with being a library's keyword" {
  code = each(
    "a = v",
    "a = v and int(v)",
    "a = int(v) if v else v",
    "a = v.strip() if v else None",
    "a = json.loads(v) if v else None",
    "a = int(v) if v else ...",
    "a = int(v) if v else None\nif late(): a = v",
    "def get(n):\n  t = os.getenv(n)\n  return int(t) if t else None\na = get('A')",
    "def get(n):\n  if n in os.environ: return int(os.environ[n])\na = get('A')",
    "def get(n, d): return int(os.environ[n]) if n in os.environ else d\na = get('A', None)",
    "def number(t): return int(t) if t else None\ndef get(n): return number(os.getenv(n))\n"
      + "a = get('A')",
  )
  expect needs("v = os.getenv('A')\nprint(v)\n{code}\n{handing_over_by_keyword()}") == "A required"
}
