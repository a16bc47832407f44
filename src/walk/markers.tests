import ../describe
import ../helpers { needs, sheet_of, sheet_of_all, summary }

fn listing(source: Str) -> Text { describe.listing(sheet_of(source)) }

test "a setting that's left with the marker for no default is required" {
  source = """
    MISSING = object()
    def env(name, default=MISSING):
      value = os.environ.get(name, default)
      if value is MISSING:
        raise RuntimeError(name)
      return value
    send(env("SMTP_PASSWORD"), int(env("SMTP_PORT", "587")))
    """
  expect listing(source) == """
    SMTP_PASSWORD
      Type: text.
      Required. Without it, a.py:5 stops with an error.
      Read at a.py:7.

    SMTP_PORT
      Type: a whole number.
      Optional.
      Default: "587" at a.py:7.
      Read at a.py:7.

    Found 2 settings.

    """
}

test "a helper in another script may test for its marker after a failed lookup" {
  conf = """
    def env(name, default=...):
      try:
        return os.environ[name]
      except KeyError:
        if default is ...:
          raise SystemExit(f"Please set \{name}")
        return default
    """
  job = "from conf import env\nif env('SMS', 'no') == 'yes':\n  send(env('SMS_TOKEN'))"
  found = sheet_of_all([("jobs/conf.py", conf), ("jobs/job.py", job)])
  expect summary(found) == "SMS optional; SMS_TOKEN when SMS is 'yes'"
  expect found.settings[1].needs[0].place.text() == "jobs/conf.py:6"
}

test "a real default, even None, isn't taken for an imported marker" {
  source = """
    from dataclasses import MISSING
    def env(name, default=MISSING):
      if name in os.environ:
        return os.environ[name]
      if default is not MISSING:
        return default
      raise KeyError(name)
    send(env("HOST"), int(env("TRIES", 3)))
    copy_to = env("COPY_TO", None)
    if copy_to:
      send(copy_to)
    """
  expect listing(source) == """
    COPY_TO
      Type: text.
      Optional.
      Read at a.py:9.

    HOST
      Type: text.
      Required. Without it, a.py:7 stops with an error.
      Read at a.py:8.

    TRIES
      Type: a whole number.
      Optional.
      Default: 3 at a.py:8.
      Read at a.py:8.

    Found 3 settings.

    """
}

// Defines M. Each way takes three lines, so that the places in what follows are the same.
fn marker() -> Text {
  each(
    "\n\nM = object()",
    "\n\nM = ...",
    "\n\nM = NotImplemented",
    "\n\nclass M: pass",
    "\nclass Unset: pass\nM = Unset()",
    "class Unset:\n  def __init__(self, label): self.label = label\nM = Unset('M')",
    "\nclass Unset(Enum): token = auto()\nM = Unset.token",
    "\n\ndef M(): pass",
    "\n\nfrom dataclasses import MISSING as M",
    "\nimport inspect\nM = inspect.Parameter.empty",
    "\nfrom sentinels import create\nM = create('M')",
  )
}

// The body of env(n, d=M), which stops the script if it's left with M.
fn helper() -> Text {
  each(
    "v = os.environ.get(n, d)\n  if v is M: raise E\n  return v",
    "v = os.getenv(n, d)\n  if M is not v: return v\n  raise E",
    "v = os.getenv(n, d)\n  logging.debug(f'\{v}')\n  if v == M: sys.exit(n)\n  return v",
    "v = os.getenv(n, d)\n  if v in (M, ''): die(n)\n  return v",
    "v = os.getenv(n) or d\n  assert v is not M\n  return v",
    "v = os.getenv(n, M)\n  if v is M: v = d\n  if v is M: raise E\n  return v",
    "try: return os.environ[n]\n  except KeyError:\n    if d is M: raise\n    return d",
    "if n in os.environ: return os.environ[n]\n  if d != M: return d\n  raise E",
    "if d is M and n not in os.environ: raise E\n  return os.environ.get(n, d)",
    "if d is M: return os.environ[n]\n  return os.getenv(n, d)",
  )
}

fn with_helper(definition: Str, body: Str, calls: Str) -> Text {
  "{definition}\ndef die(n): raise E\ndef env(n, d=M):\n  {body}\n{calls}"
}

const many_calls = """
  def number(n, d=M): return int(env(n, d))
  send(env('TEXT'), number('COUNT'), number('PORT', 25), env('HOST', 'mail'))
  if env('SMS', 'no') == 'yes': send(env('TOKEN'), float(env('DELAY')))
  if env('MODE').lower() == 'tls': open(env('KEY'))
  if not env('SIGN'): send(env('NAME') or 'x', bool(env('LOUD')))
  try: late = env('LATE')
  except E: late = 5
  """

test "every marker gets the answers that None gets" {
  set_time_limit(120s)
  (definition, body) = (marker(), helper())
  calls = each(many_calls, "send(int(env('TRIES', 3)))")
  expect listing(with_helper(definition, body, calls))
    == listing(with_helper("\n\nM = None", body, calls))
}

test "a call that gives a real default is judged on that default" {
  set_time_limit(120s)
  calls = """
    send(env('A', None), env('B', os.getcwd()), env('C', logging.INFO))
    if copy_to := env('D', None): send(copy_to)
    """
  found = sheet_of(with_helper(marker(), helper(), calls))
  expect summary(found) == "A required; B optional; C optional; D optional"
  expect found.settings.map(setting => setting.defaults.size) == [0, 1, 1, 0]
}

test "a marker isn't a default, even where the script copes" {
  (code, defaults) = each(
    ("a = os.getenv('A', M)\nif a is not M: send(a)", 0),
    ("a = os.getenv('A', M)\nif a is M: a = 'x'\nsend(a)", 1),
    ("def f(n, d=M):\n  v = os.getenv(n, d)\n  return None if v is M else v\nsend(f('A', 1))", 1),
  )
  found = sheet_of("{marker()}\n{code}")
  expect summary(found) == "A optional" and found.settings[0].defaults.size == defaults
}

test "a marker is followed through a table, and through a library's lookup" {
  code = each(
    "for n, d in \{'A': M}.items():\n  if os.getenv(n, d) is M: raise E",
    "bad = [n for n in ['A'] if os.getenv(n, M) is M]\nif bad: exit(1)",
    "a = os.getenv('A') or getattr(local, 'A', M)\nif a is M: raise E\nsend(a)",
  )
  expect needs("{marker()}\n{code}") == "A required"
}

test "a marker may be known by its class, or be text that's tested with `is`" {
  (definition, is_marker) = each(
    ("class Unset: pass\nM = Unset()", "isinstance(v, Unset)"),
    ("class Unset(Enum): token = 0\nM = Unset.token", "v is M"),
    ("\nM = '<unset>'", "v is M"),
  )
  body = "v = os.getenv(n, d)\n  if TEST: raise E\n  return v"
  expect listing(with_helper(definition, body.replace("TEST", is_marker), many_calls))
    == listing(with_helper("\nM = None", body.replace("TEST", "v is M"), many_calls))
}

test "a marker that gets past its test doesn't cope" {
  definition = each("M = object()", "M = ...", "class M: pass")
  code = each("if a is M: print('no A')\nsend(a)", "if a is M: pass\nif a: send(a)")
  found = sheet_of("{definition}\na = os.getenv('A', M)\n{code}")
  expect summary(found) == "A required" and found.settings[0].defaults.is_empty()
}

test "a marker that's only refused for other settings doesn't cope" {
  body = "v = os.getenv(n, d)\n  if n == 'A' and v is M: raise E\n  return v"
  calls = "send(env('A'), env('B'))"
  expect listing(with_helper(marker(), body, calls))
    == listing(with_helper("\n\nM = None", body, calls))
}

test "a real default isn't taken for a marker because it's tested for" {
  definition = each("from usual import D", "D = find()", "class D:\n  def send(): pass")
  (code, expected) = each(
    ("send(a)", "A optional"),
    ("if a is D: print('the usual')\nsend(a)", "A optional"),
    ("a.send()\nif a is not D: a.close()", "A optional"),
    ("if a == D: os.environ['B']", "A optional; B required"),
    ("if os.getenv('B') and a == D: raise E\nsend(a)", "A when B is filled in; B optional"),
  )
  found = sheet_of("{definition}\na = os.getenv('A', D)\n{code}")
  expect summary(found) == expected and found.settings[0].defaults.size == 1
}

test "a real default isn't taken for a marker because something else stops without the setting" {
  need = "def need(n, d=...):\n  if n in os.environ: return os.environ[n]\n  if d is ...: raise E\n"
  (code, expected) = each(
    ("need('A')\na = os.getenv('A', lib.SMS)", "A required; T required"),
    ("try: a = need('A')\nexcept E: a = lib.SMS", "A optional; T required"),
  )
  found = sheet_of("{need}t = os.getenv('T')\n{code}\nif a == lib.SMS: send(t)")
  expect summary(found) == expected and found.settings[0].defaults.size == 1
}

test "a parameter that a setting is compared with isn't a marker" {
  helper = "def is_on(n, word=lib.YES): return os.getenv(n) == word\n"
  expect needs(helper + "t = os.getenv('T')\nif is_on('A'): send(t)") == "A optional; T required"
}

test "an imported value that a helper tests for, and then returns anyway, is a real default" {
  body = each(
    "v = os.getenv(n, d)\n  if v is M: print('no', n)\n  return v",
    "if n in os.environ: return Path(os.environ[n])\n  if d is M: print('no', n)\n  return d",
    "if n in os.environ: return os.environ[n]\n  if d is M: print('no', n)\n  return d",
  )
  found = sheet_of(with_helper("from lib import M", body, "send(env('A'))"))
  expect summary(found) == "A optional" and found.settings[0].defaults.size == 1
}
