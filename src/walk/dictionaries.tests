import ../helpers { defaults, needs, sheet_of_all, summary }

test "each entry of a dictionary is followed by itself" {
  build = each(
    "c = \{'A': os.getenv('A'), 'B': os.getenv('B')}",
    "c = dict(A=os.getenv('A'))\nc['B'] = os.getenv('B')",
    "c = \{**\{n: os.getenv(n) for n in ['A', 'B']}}",
    "def keep(**c): return c\nc = keep(A=os.getenv('A'), B=os.getenv('B'))",
  )
  expect needs(build + "\nsend(c['A'], c.get('B') or 'x')") == "A required; B optional"
  expect needs(build + "\nsend(**c)") == "A required; B required"
  expect needs(build + "\nif [k for k, v in c.items() if not v]: raise E")
    == "A required; B required"
}

test "a setting may choose from a table" {
  senders = "def sms(): os.environ['T']\ndef mail(): pass\nt = \{'sms': sms, 'mail': mail}\n"
  expect needs(senders + "t[os.getenv('M', 'mail')]()") == "M optional; T when M is 'sms'"
  expect needs(senders + "t[os.getenv('M')]()") == "M required; T when M is 'sms'"
}

test "a script may fill in its own environment" {
  expect needs("os.environ.setdefault('A', 'x')\nos.environ['A']") == "A optional"
  expect needs("if 'A' not in os.environ: os.environ['A'] = 'x'\nos.environ['A']") == "A optional"
  expect needs("os.environ['A'] = 'x'\nos.environ['A']") == ""
  expect needs("e = dict(os.environ)\ne['A'] = 'x'\nos.environ['A']") == "A required"
  expect needs("os.environ['A']\nos.environ.setdefault('A', 'x')") == "A required"
}

test "what a script puts in its own environment doesn't help another script" {
  found = sheet_of_all([("a.py", "os.environ.setdefault('A', 'x')"), ("b.py", "os.environ['A']")])
  expect summary(found) == "A required"
}

test "a value that a test or a demo makes up doesn't hide a setting" {
  (script, other) = each(
    ("os.environ['A']", "os.environ['A'] = 'fake'\nimport a"),
    ("os.environ['A']", "os.environ.setdefault('A', 'fake')\nimport a"),
    ("@app.route('/')\ndef page(id): os.environ['A']", "def test(): os.environ['A'] = 'fake'"),
  )
  expect summary(sheet_of_all([("a.py", script), ("test_a.py", other)])) == "A required"
}

test "a value that's set by a function that a library may never call doesn't hide a setting" {
  expect needs("def f(): os.environ['A'] = 'x'\natexit.register(f)\nos.environ['A']")
    == "A required"
  expect needs("a = os.getenv('A')\ndef f():\n  global a\n  a = 'x'\non_signal(f)\nsend(a)")
    == "A required"
}

test "a table of defaults may be merged with the environment" {
  source = "D = \{'A': 'x'}\nc = " + each("\{**D, **os.environ}", "dict(D, **os.environ)")
  expect defaults(source + "\nsend(c['A'])") == "'x' at 2"
  expect needs(source + "\nsend(c['A'], c['B'])") == "A optional; B required"
}

test "what a script fills in for an absent setting is a default" {
  source = each(
    "if 'A' not in os.environ:\n  os.environ['A'] = 'x'\nsend(os.environ['A'])",
    "if not os.getenv('A'): os.environ.update(A='x')",
    "if 'A' not in (e := os.environ.copy()): e['A'] = 'x'\nsend(e['A'])",
    "try: os.environ['A']\nexcept KeyError: os.environ['A'] = 'x'",
  )
  expect defaults(source) == "'x' at 1"
  expect defaults("if not os.getenv('A'): os.environ['A'] = f()")
    == "a value that the script works out at 1"
  expect defaults("if not os.getenv('A'): os.environ['A'] = os.getenv('B', 'x')")
    == "the value of B at 1"
}

test "what a script puts in its environment regardless of the setting isn't a default" {
  change = each(
    "os.environ['A'] = 'x'",
    "if late(): os.environ['A'] = 'x'",
    "if os.getenv('A') == 'old': os.environ['A'] = 'x'",
    "try: os.environ['A'] = open('a.txt').read()\nexcept OSError: pass",
  )
  expect defaults("print(os.getenv('A'))\n{change}\nprint(os.getenv('A'))") == ""
}
