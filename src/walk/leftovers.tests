import ../helpers { needs, sheet_of, sheet_of_all, summary }

test "a lookup that seems unreachable is still found" {
  source = each(
    "DEBUG = False\nif DEBUG: os.environ['A']",
    "def f(to=None): send(to or os.getenv('A'))\nf('x')",
    "exit()\nos.environ.get('A')",
  )
  expect needs(source) == "A required"
  expect needs("def need(n): return os.environ[n]\nif False: need('A')") == "A required"
  expect needs("def need(n): return os.environ[n]\nif False: need(f())")
    == "computed_name at a.py:1"
  expect needs("if False: os.getenv('A', 'x'), 'B' in os.environ") == "A optional; B optional"
}

test "None that's left for an unseen script isn't assumed to be safe" {
  expect needs("TOKEN = os.getenv('A')\nHOST = os.getenv('B', 'x')") == "A required; B optional"
}

test "variables in a path are lookups" {
  expect needs("open(os.path.expandvars('$A/$\{B}/x$'))") == "A required; B required"
}

test "a library that's told to read a setting is a gap" {
  source =
    each("@click.option('-a', envvar='A')\ndef f(): pass", "class S(pydantic.BaseSettings): a: int")
  expect needs(source) == "other_code at a.py:1"
}

test "an unreached lookup is blamed at its own line" {
  expect sheet_of("def f(): pass\nif False: os.getenv('A')").settings[0].needs[0].place.line == 2
}

test "an unused helper isn't a gap just because another script uses its own copy" {
  helper = "def need(n): return os.environ[n]\n"
  expect summary(sheet_of_all([("a.py", helper), ("b.py", helper + "need('A')")])) == "A required"
}

test "code or text that's only known when the script runs may read settings" {
  expect needs("exec(open('settings.cfg').read())") == "other_code at a.py:1"
  expect needs("os.path.expandvars(open('config.yml').read())") == "computed_name at a.py:1"
}

test "the environment may be read under other names" {
  expect needs(each("posix.environ[b'A']", "send(dotenv.get_key('.env', 'A'))")) == "A required"
}
