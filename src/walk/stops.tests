import ../describe
import ../helpers { needs, sheet_of, summary }

test "a setting is required if the script stops without it" {
  source = each(
    "if not os.getenv('A'): raise RuntimeError('set A')",
    "if os.getenv('A') is None: sys.exit('set A')",
    "if 'A' not in os.environ:\n  alert()\n  raise SystemExit(1)",
    "assert os.getenv('A', '')",
    "if os.getenv('A', 'changeme') == 'changeme': exit(1)",
    "p = argparse.ArgumentParser()\nif not os.getenv('A'): p.error('set A')",
    "if os.getenv('A'): sys.exit()\nsys.exit(1)",
    "if ready():\n  if not os.getenv('A'): sys.exit(os.EX_CONFIG)",
    "a = os.getenv('A')\nif a: send(a)\nelif not sys.stdin.isatty(): raise E",
    "sys.exit(0 if os.getenv('A') else 1)",
  )
  expect needs(source) == "A required"
}

test "a clean exit copes, and what follows it is conditional" {
  expect needs("if not os.getenv('SMS'): sys.exit(0)\nos.environ['T']")
    == "SMS optional; T when SMS is filled in"
}

test "each setting in a test is blamed only for its own part" {
  read = "a = os.getenv('A')\nb = os.getenv('B')\n"
  expect needs(read + "if not a or not b: exit(1)") == "A required; B required"
  expect needs(read + "if not a and not b: exit(1)")
    == "A when B isn't filled in; B when A isn't filled in"
  expect needs(read + "if a and not b: exit(1)") == "A optional; B when A is filled in"
}

test "a switch isn't blamed for what goes wrong while it's off" {
  source = each(
    "if not os.getenv('DRY'):\n  if not send(): raise E",
    "if os.getenv('DRY'): exit()\nif not send(): raise E",
    "if os.getenv('DRY'): exit()\nsys.exit(send())",
  )
  expect needs(source) == "DRY optional"
  expect needs("t = os.getenv('T')\nif not os.getenv('DRY') and not t: raise E\nif t: send(t)")
    == "DRY optional; T when DRY isn't filled in"
}

test "stopping at a bad value doesn't make a setting required" {
  expect needs("if int(os.getenv('PORT', '25')) > 65535: raise E") == "PORT optional"
}

test "a switch that's on by default isn't blamed for what it needs" {
  expect needs("if os.getenv('SMS', '1') == '1' and not os.getenv('T'): raise E")
    == "SMS optional; T when SMS is '1', or SMS isn't set"
}

test "an unknown test on the way doesn't excuse a setting that's then checked" {
  source = each(
    "if late(): exit()\n  if not os.getenv('T'): raise E",
    "if late(): exit()\n  if os.getenv('T'): exit()\n  raise E",
  )
  expect needs("if os.getenv('SMS'):\n  " + source) == "SMS optional; T when SMS is filled in"
}

test "a setting that has some other value doesn't excuse one that's absent" {
  expect needs("m = os.environ['M']\nsend(m)\nif m != 'a' and not os.getenv('T'): raise E")
    == "M required; T when M isn't 'a'"
}

test "a check counts even if an earlier test has settled it" {
  expect needs("if 'A' in os.environ: exit()\nif late():\n  if not os.getenv('A'): raise E")
    == "A required"
}

test "a setting with a value isn't also taken to be blank" {
  source = """
    if os.getenv('M') == '1':
      if 'A' in os.environ and os.getenv('M'): exit()
      def check():
        if not os.getenv('A'): raise E
      check()
    """
  expect needs(source) == "A when M is '1'; M optional"
}

test "an empty default is still empty after it's tidied" {
  tidy = each("rstrip('/')", "replace(' ', '')", "lstrip()", "encode()")
  expect needs("if not os.getenv('A', '').{tidy}: exit(1)") == "A required"
}

test "a fallback that may be None doesn't excuse a setting that the script stops without" {
  source = """
    saved = json.load(open("saved.json"))
    token = os.getenv("TOKEN", saved.get("token"))
    if token is None:
      raise SystemExit("no token")
    send(token)
    """
  expect describe.listing(sheet_of(source)) == """
    TOKEN
      Type: text.
      Required. Without it, a.py:4 stops with an error.
      Default: a value that the script works out at a.py:2.
      Read at a.py:2.

    Found 1 setting.

    """
}

// Reads A into `a`, with a fallback that only the running script knows.
fn read_with_unknown_fallback() -> Text {
  fallback = each("saved().get('a')", "local.A", "(saved() if ready() else 'x')")
  each(
    "a = os.getenv('A', {fallback})",
    "a = os.environ.get('A', default={fallback})",
    "def get(n, d): return os.getenv(n, d)\na = get('A', {fallback})",
    "a = os.getenv('A') or {fallback}",
    "a = os.environ['A'] if 'A' in os.environ else {fallback}",
  ) + "\n"
}

test "a setting is required if the script stops when its fallback is None" {
  stop = each(
    "if a is None: raise E",
    "if not a: sys.exit(1)",
    "assert a",
    "if a == None: raise E",
    "if not isinstance(a, str): raise E",
    "if a not in ('x', 'y'): raise E",
    "if not a.strip(): raise E",
    "if not all([a, 1]): raise E",
    "def check(v):\n  if v: return v\n  raise E\ncheck(a)",
  )
  found = sheet_of(read_with_unknown_fallback() + stop + each("\nsend(a)", ""))
  expect summary(found) == "A required"
  expect found.settings[0].defaults.any(default => default.fallback is :computed)
}

test "many settings that are checked together are required if their fallbacks may be None" {
  names = List.filled_by(12, n => "'A{n}'").join(", ")
  source = "c = \{n: os.getenv(n, saved(n)) for n in [{names}]}\n"
    + "if [n for n in c if not c[n]]: exit(1)\nsend(c)"
  expect sheet_of(source).settings.all(setting => setting.requirement() is :required)
}

test "a stop at a fallback of None counts where the setting is already known to be absent" {
  expect needs("if 'A' not in os.environ:\n  if os.getenv('A', saved()) is None: raise E")
    == "A required"
}

test "a setting is required if the script stops when its fallback is a marker" {
  definition = each("M = object()", "class M: pass", "from lib import M", "M = create()")
  expect needs(definition + "\na = os.getenv('A', saved.get('a', M))\nif a is M: raise E\nsend(a)")
    == "A required"
}

test "a worked-out fallback copes if its being None isn't why the script stops" {
  (code, expected) = each(
    ("send(a)", "A optional"),
    ("if not exists(a): raise E", "A optional"),
    ("if int(a) > 65535: raise E\nsend(a)", "A optional"),
    ("if a == 'old': raise E\nsend(a)", "A optional"),
    ("if a:\n  if not send(a): raise E", "A optional"),
    ("if a is None: a = 'x'\nif a is None: raise E\nsend(a)", "A optional"),
    (
      "t = os.getenv('T')\nif a and not t: raise E\nif t: send(a, t)",
      "A optional; T when A is filled in, or A isn't set",
    ),
  )
  expect needs("a = os.getenv('A', saved())\n" + code) == expected
}

test "a default that backs up a worked-out one is shown too" {
  code = each("send(a or 'x')", "if a is None: a = 'x'\nsend(a)")
  found = sheet_of(read_with_unknown_fallback() + code)
  expect summary(found) == "A optional"
  expect found.settings[0].defaults.last()?.fallback == :literal(:text("x"))
}

test "a helper's check counts even if an earlier test has settled it" {
  helper = "def need(n):\n  if n in os.environ: return os.environ[n]\n  raise E\n"
  expect needs(helper + "if 'A' not in os.environ:\n  if late(): need('A')") == "A required"
}

test "an empty default doesn't excuse a setting if the script fails on it" {
  use = each(
    "host, port = a.split(':')",
    "user, password = a.split(':', 1)",
    "a.split(',')[1]",
    "int(a, 10)",
    "open(a)",
    "if not a.startswith(('http:', 'https:')): exit(1)\nsend(a)",
    "if not re.match('.+@.+', a): exit(1)\nsend(a)",
  )
  expect needs("a = os.getenv('A', '')\n" + use) == "A required"
}

test "a stop is blamed on each absent setting, though they also pick its code" {
  source = each(
    "m = [n for n in ['A', 'B'] if not os.getenv(n)]\nif m: sys.exit(len(m))",
    "m = [n for n in ['A', 'B'] if not os.getenv(n)]\nif m: sys.exit(m[0])",
    "m = [n for n in ['A', 'B'] if not os.getenv(n)]\nif m: sys.exit(min(len(m), 125))",
    "n = sum(not os.getenv(n) for n in ['A', 'B'])\nif n: sys.exit(n)",
    "n = 0\nif not os.getenv('A'): n = 1\nif not os.getenv('B'): n = 2\nif n: sys.exit(n)",
  )
  expect needs(source) == "A required; B required"
}

test "a script that never ends well still needs the setting that ends it early" {
  source = "def main():\n  if not os.getenv('A'): return 2\n  serve()\n  return 1\nsys.exit(main())"
  expect needs(source) == "A required"
}

test "an exit code counts however it gets out" {
  source = each(
    "async def main(): return 0 if os.getenv('A') else 1\nsys.exit(asyncio.run(main()))",
    "p = argparse.ArgumentParser()\nif not os.getenv('A'): p.exit(1, 'set A')",
  )
  expect needs(source) == "A required"
}
