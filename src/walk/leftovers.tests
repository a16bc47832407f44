import ../helpers { needs }

test "a lookup that seems unreachable is still found" {
  source = each(
    "DEBUG = False\nif DEBUG: os.environ['A']",
    "def f(to=None): send(to or os.getenv('A'))\nf('x')",
    "exit()\nos.environ.get('A')",
  )
  expect needs(source) == "A required"
  expect needs("def need(n): return os.environ[n]\nif False: need('A')")
    == "A required; computed_name at a.py:1"
  expect needs("if False: os.getenv('A', 'x'), 'B' in os.environ") == "A optional; B optional"
}

test "None that's left for an unseen script isn't assumed to be safe" {
  expect needs("TOKEN = os.getenv('A')\nHOST = os.getenv('B', 'x')") == "A required; B optional"
}

test "variables in a path are lookups" {
  expect needs("open(os.path.expandvars('$A/$\{B}/x$'))") == "A required; B required"
}

test "a library that's told to read a setting is a gap" {
  source =
    each("@click.option('-a', envvar='A')\ndef f(): pass", "class S(pydantic.BaseSettings): a: int")
  expect needs(source) == "other_code at a.py:1"
}
