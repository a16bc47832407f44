import ../helpers { defaults, needs, sheet_of_all, summary }

test "a try that supplies a fallback copes" {
  source = each(
    "try: a = os.environ['A']\nexcept KeyError: a = 'x'\nsend(a)",
    "try: a = int(os.getenv('A'))\nexcept (TypeError, ValueError): a = 5",
    "a = 5\ntry: a = int(os.getenv('A', ''))\nexcept: pass",
    "def need(n):\n  if n not in os.environ: raise E\ntry: a = need('A')\nexcept E: a = 5",
    "def get(n):\n  try: return os.environ[n]\n  except LookupError: return 'x'\nsend(get('A'))",
    "try: a = os.environ['A']\nexcept KeyError: pass\nelse: send(a)",
  )
  expect needs(source) == "A optional"
}

test "a try that supplies no fallback doesn't cope" {
  source = each(
    "try: a = int(os.getenv('A'))\nexcept ValueError: a = 5",
    "try: a = os.environ['A']\nexcept KeyError: sys.exit('set A')",
    "try: a = os.environ['A']\nexcept KeyError: raise",
    "try: a = os.environ['A']\nexcept KeyError: print('set A')\nsend(a)",
    "try: send(os.environ['A'])\nexcept Exception: log.exception('failed')",
    "def main(): os.environ['A']\ntry: code = main()\nexcept Exception: code = 0",
    "def load(): return os.environ['A']\ntry: a = load()\nexcept KeyError: print('set A')",
  )
  expect needs(source) == "A required"
}

test "settings that share a try are each required" {
  source = "try:\n  a = os.environ['A']\n  b = os.environ['B']\nexcept KeyError: exit(1)"
  expect needs(source) == "A required; B required"
}

test "a handler runs when a library may have failed" {
  source = """
    try:
      if not os.getenv('DRY'): send()
    except OSError:
      alert(os.environ['ADMIN'])
      raise
    """
  expect needs(source) == "ADMIN when DRY isn't filled in; DRY optional"
}

test "a variable or an object that's only made if a setting is set" {
  expect needs("if os.getenv('A'): client = connect()\nclient.send()") == "A required"
  expect needs("client = None\nif os.getenv('A'): client = connect()\nclient.send()")
    == "A required"
  expect needs("client = None\nif os.getenv('A'): client = connect()\nif client: client.send()")
    == "A optional"
}

test "a finally runs after a return" {
  expect needs("def f(a):\n  try: return\n  finally: send(a)\nf(os.getenv('A'))") == "A required"
}

test "catching every error of some work, and dropping it, isn't coping" {
  source = each(
    "try: reply = post(os.environ['A'])\nexcept Exception: log.exception('failed')",
    "def f():\n  try: return post(os.environ['A'])\n  except Exception: return False\nf()",
  )
  expect needs(source) == "A required"
}

test "an attribute that's only made if a setting is set" {
  config = "try: A = os.environ['A']\nexcept KeyError: print('set A')"
  main = each("import config\nsend(config.A)", "from config import A", "from config import *\nA")
  expect summary(sheet_of_all([("config.py", config), ("a.py", main)])) == "A required"
  expect needs("class C: pass\nif os.getenv('A'): C.client = connect()\nC.client.send()")
    == "A required"
}

test "a setting that's replaced isn't needed if the script stops whenever that fails" {
  handler = each("exit('no file')", "raise", "log.error('no file'); raise E")
  source = "a = os.getenv('A')\ntry: a = open('a.txt').read()\nexcept OSError: {handler}\n"
  expect needs(source + each("send(a)", "if not a: exit(1)")) == "A optional"
}

test "what a try makes of a setting is no default for it" {
  expect defaults("a = os.getenv('A')\ntry: a = Path(a).resolve()\nexcept Exception: pass") == ""
}
