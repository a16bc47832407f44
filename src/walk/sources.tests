import ../describe
import ../helpers { defaults, needs, sheet_of, sheet_of_all }

test "a default is shown, with its conflict, though the helper makes a Path of the value" {
  source = """
    from pathlib import Path
    def path(name, default):
      value = os.getenv(name)
      return Path(value) if value else default
    open(path("FOSTER_SHEET", "fosters.csv"))
    open(os.getenv("FOSTER_SHEET", "old.csv"))
    """
  expect describe.listing(sheet_of(source)) == """
    FOSTER_SHEET
      Type: the path of a file or a folder.
      Optional.
      Default: "fosters.csv" at a.py:5.
      Default: "old.csv" at a.py:6.
      These defaults conflict, so it's best to set a value.
      Read at a.py:5, a.py:6.

    Found 1 setting.

    """
}

test "a default is shown, though a helper in another script makes a number or a list of the value" {
  conf = """
    def count(name, default):
      value = os.getenv(name)
      if value is None: return default
      return max(1, int(value))
    def items(name, default):
      value = os.getenv(name)
      if value is None: return default
      return [x.strip() for x in value.split(",")]
    """
  found = sheet_of_all([
    ("conf.py", conf),
    (
      "digest.py",
      "from conf import count, items\nsend(count('DAYS', 7))\nsend(items('ADMINS', []))",
    ),
    ("remind.py", "import conf\nsend(conf.count('DAYS', 3))"),
  ])
  expect found.settings.map(setting => setting.defaults.map(describe.default_words).join("; "))
    == ["\"\" at digest.py:3", "7 at digest.py:2; 3 at remind.py:2"]
}

test "with no helper, the default is at the line of its `if`" {
  data = """
    if "DATA" in os.environ:
      data = os.path.expanduser(os.environ["DATA"])
    else:
      data = "/srv/data"
    """
  expect defaults(data) == "'/srv/data' at 1"
  expect defaults("name = os.getenv('ZONE')\nzone = ZoneInfo(name) if name else ZoneInfo('UTC')")
    == "a value that the script works out at 2"
}

test "a marker, an early False and a value that's only picked aren't defaults" {
  source = """
    MISSING = object()
    def path(name, default=MISSING):
      if name in os.environ: return Path(os.environ[name])
      if default is MISSING: raise RuntimeError(name)
      return default
    def notify():
      hook = os.getenv("HOOK")
      if not hook: return False
      post(hook)
      return True
    open(path("ARCHIVE"))
    open(path("LOG", "run.log"))
    open("test.csv" if os.getenv("MODE") == "test" else "real.csv")
    print(notify())
    """
  expect needs(source) == "ARCHIVE required; HOOK optional; LOG optional; MODE optional"
  expect sheet_of(source).settings.map(setting => setting.defaults.size) == [0, 0, 1, 0]
}

// Something that's made from the text V.
fn conversion_of_text() -> Text {
  each(
    "Path(V)",
    "Path(V).expanduser().parent",
    "max(1, int(V))",
    "timedelta(days=int(V))",
    "type(25)(V)",
    "int(V) * 60",
    "int(V) + 1",
    "f\"\{V}/api\"",
    "'%s/api' % quote(V)",
    "V.title()",
    "V[:3]",
    "V.split(':')[0]",
    "json.loads(V)['k']",
    "bool(parse(V))",
    "getattr(logging, V.upper())",
    "\{'a': 1, 'b': 2}[V]",
    "[V]",
    "\{'k': [V]}",
    "[x.strip() for x in V.split(',') if x]",
    "\{k: x for k, x in (p.split('=') for p in shlex.split(V))}",
    "' '.join([V, 'x'])",
    "list(map(Path, V.split(':')))",
    "sorted(V.split(), key=lambda x: 0)",
    "time(*map(int, V.split(':')))",
    "Box(V)",
    "Box(Path(V)).item",
    "parts(V)",
  )
}

// Reads A into `a`, which is CONVERTED if A is set, and DEFAULT if it isn't. `text` is A's.
type Reading { code: Text, text: Text }

fn reading_with_default() -> Reading {
  helper = "def get(n, d):\n  BODY\na = get('A', DEFAULT)"
  (code, text) = each(
    ("v = os.getenv('A')\na = CONVERTED if v else DEFAULT", "v"),
    ("a = DEFAULT\nv = os.getenv('A')\nif v: a = CONVERTED", "v"),
    ("if 'A' in os.environ: a = CONVERTED\nelse: a = DEFAULT", "os.environ['A']"),
    ("try:\n  a = CONVERTED\n  use(a)\nexcept KeyError: a = DEFAULT", "os.environ['A']"),
    (helper.replace("BODY", "v = os.getenv(n)\n  if v is None: return d\n  return CONVERTED"), "v"),
    (helper.replace("BODY", "try: return CONVERTED\n  except KeyError: return d"), "os.environ[n]"),
  )
  Reading { code, text }
}

fn Reading.script(self, conversion: Str, default: Str) -> Text {
  "class Box:\n  def __init__(self, item): self.item = item\ndef parts(v): yield v\n"
    + @code.replace("DEFAULT", default).replace("CONVERTED", conversion.replace("V", @text))
}

test "a default has the words and the place that it has with int, whatever the conversion" {
  set_time_limit(300s)
  default = each("25", "[]", "find()", "lib.USUAL", "os.getenv('B', 'x')")
  reading = reading_with_default()
  expected = defaults(reading.script("int(V)", default))
  expect not expected.is_empty() and not expected.has(';')
  expect defaults(reading.script(conversion_of_text(), default)) == expected
}

test "None and markers aren't defaults of a converted value" {
  set_time_limit(120s)
  definition = each("M = None", "M = object()", "class M: pass", "from lib import M", "M = make()")
  code = reading_with_default().script(each("Path(V)", "[V]"), "M")
  source = "{definition}\n{code}\nif a is M: raise E\nsend(a)"
  expect defaults(source) == "" and needs(source) == "A required"
}

test "a converted value's default doesn't excuse a setting that the script stops without" {
  set_time_limit(120s)
  (default, stop) = each(
    ("find()", "if a is None: raise E"),
    ("''", "if not a: sys.exit(1)"),
    ("'changeme'", "if a == 'changeme': raise E"),
    ("25", "send(os.environ['A'])"),
  )
  code = reading_with_default().script("Path(V)", default)
  expect needs("{code}\n{stop}\nsend(a)") == "A required"
}

test "what's worked out from a default isn't another default" {
  set_time_limit(120s)
  use = each(
    "b = f(a)",
    "b = f'\{a}!'",
    "b = a[0]",
    "b, c = a",
    "for x in a: b = f(x)",
    "b = [f'\{x}!' for x in a]",
    "b = f(a) if ready() else g()",
  )
  code = reading_with_default().script(each("f(V)", "[*V]"), "['x', 'y']")
  expect defaults("{code}\nif late():\n  {use}") == defaults(code)
}

test "work that's only done when a setting is set gives it no default" {
  code = each(
    "if v: reply = post(v)",
    "for row in rows():\n  if v: reply = post(v, row)",
    "while late():\n  if v: reply = int(v)",
    "post(v) if v else print('skipped')",
    "send([f(x) for x in [v] if x], \{k: x for k, x in [('k', v)] if x})",
    "command = ['run']\nif v: command.append(v)",
    "match f():\n  case 1: pass\nif v:\n  match f(v):\n    case 1: pass",
    "def pair():\n  if not v: return None, None\n  return f(v), 1\nprint(pair())",
    "def f():\n  if not v: return\n  return post(v)\nf()",
    "ok = v is not None or ready()",
  )
  source = "v = os.getenv('A')\n{code}"
  expect defaults(source) == "" and needs(source) == "A optional"
}

test "what's chosen ahead of a setting isn't its default" {
  expect defaults("v = os.getenv('A')\nif given(): a = f()\nelif v: a = Path(v)\nelse: a = 25")
    == "25 at 3"
}

test "a default may come out of a loop" {
  ask = "def ask():\n  while True:\n    reply = input()\n    if reply: return reply\n"
  code = each("send(v or ask())", "send(Path(v) if v else ask())")
  expect defaults("{ask}v = os.getenv('A')\n{code}") == "a value that the script works out at 6"
}

test "a handler's value is the default of each setting that it stands in for" {
  use = each("", "\n  use(a)")
  source = "try:\n  a = Login(os.environ['A'], os.environ['B']){use}\nexcept KeyError: a = 25"
  expect sheet_of(source).settings.map(setting => setting.defaults.size) == [1, 1]
}

test "a handler may catch a library's refusal of None" {
  source = "try: a = Path(os.getenv('A'))\nexcept TypeError: a = 25"
  expect defaults(source) == "25 at 1" and needs(source) == "A required"
}

test "what's picked for a required setting's other words isn't its default" {
  read = each("v = os.environ['A']", "v = os.getenv('A')\nif v is None: raise E")
  expect defaults("{read}\na = run(v) if v == 'live' else 'skipped'") == ""
  expect defaults("{read}\na = run(v) if v else 'skipped'").starts_with("'skipped'")
}

test "a setting is required if a file is opened with the None that's left in its place" {
  code = reading_with_default().script("Path(V)", each("None", "..."))
  use = each("open(a)", "os.path.join(a, 'x')", "a.read_text()")
  expect needs("{code}\n{use}") == "A required"
}

test "the None that's left in a setting's place may be tested, or be one that a library wants" {
  use = each("if a: open(a)", "requests.get('/', auth=a)")
  expect needs("v = os.getenv('A')\na = Login(v) if v else None\n{use}") == "A optional"
}

// Defines `job`, which returns the outcome of work with A and B, or else SKIPPED.
fn job_with_outcome() -> Text {
  body = each(
    "if not a or not b: return SKIPPED\n  return run(a, b)",
    "if not a: return SKIPPED\n  if not b: return SKIPPED\n  return run(a, b)",
    "return run(a, b) if a and b else SKIPPED",
    "code = SKIPPED\n  if a and b: code = 0 + run(a, b)\n  return code",
    "try: return run(os.environ['A'], os.environ['B'])\n  except KeyError: return SKIPPED",
  )
  "def job():\n  a, b = os.getenv('A'), os.getenv('B')\n  {body}\n"
}

fn default_counts(source: Str) -> List<Int> {
  sheet_of(source).settings.map(setting => setting.defaults.size)
}

test "a result that only serves as the exit code is never a default" {
  set_time_limit(120s)
  job = job_with_outcome().replace("SKIPPED", each("0", "1", "'not set'", "os.EX_CONFIG", "fail()"))
  exit = each(
    "sys.exit(job())",
    "raise SystemExit(job())",
    "sys.exit(int(job()))",
    "sys.exit(job() or 0)",
    "sys.exit(asyncio.run(job()))",
    "code = job()\nclean_up()\nexit(code)",
    "code = job()\nif code != 0: exit(code)",
    "code = job()\nif code > 0: exit(code)",
    "def main(): return job()\nsys.exit(main())",
    "def leave(code): sys.exit(code)\nleave(job())",
  )
  expect default_counts(job + exit) == [0, 0]
}

test "a result that serves for more than the exit code is still a default" {
  job = job_with_outcome().replace("SKIPPED", "25")
  use = each("save(code)", "print(code)", "print(f'\{code} sent')", "save([code])", "save(job())")
  expect not default_counts("{job}code = job()\n{use}\nsys.exit(code)").has(0)
}

test "a setting keeps its own default beside an exit code, or if it's the exit code itself" {
  (code, expected) = each(
    ("def main():\n  if not v: return 1\n  return run(v)\nf(v or 1)\nexit(main())", "1 at 5"),
    ("if v: p, code = Path(v), run(v)\nelse: p, code = 'x', 1\nopen(p)\nexit(code)", "'x' at 2"),
    ("exit(int(v or 3))", "3 at 2"),
    ("exit(int(v) if v else 3)", "3 at 2"),
  )
  expect defaults("v = os.getenv('A')\n{code}") == expected
}
