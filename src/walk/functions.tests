import ../helpers { needs, sheet_of, sheet_of_all, summary }

const helper = """
  def env(name, default=None, *, required=False):
    value = os.getenv('APP_' + name.upper(), default)
    if required and not value:
      raise RuntimeError(name)
    return value

  """

test "each call of a helper is a lookup of its own" {
  expect needs(helper + "send(env('a', 'x'), env('b'))\nenv('c')\nenv(required=True, name='d')")
    == "APP_A optional; APP_B required; APP_C optional; APP_D required"
}

test "a lookup's place is where its name is written, however many helpers deep" {
  found =
    sheet_of(helper + "def number(name): return int(env(name))\ndef main():\n  number('a')\nmain()")
  expect found.settings[0].places.map(place => place.line) == [8]
}

test "a function is only needed when it's called" {
  source = """
    TOKEN = os.getenv('T')
    def is_on(name): return os.getenv(name, '').lower() == 'yes'
    def text():
      if not is_on('SMS'): return
      post(TOKEN)
    text()
    """
  expect needs(source) == "SMS optional; T when SMS is 'yes'"
}

test "a helper may stop the script in several ways" {
  source = each(
    "def need(n):\n  v = os.getenv(n)\n  if v: return v\n  raise E\nneed('A')\nneed('B')",
    "def die(): exit(1)\nif not os.getenv('A'): die()\nif not os.getenv('B'): die()",
    "def main():\n  if not os.getenv('A'): return 1\n  os.environ['B']\nsys.exit(main())",
  )
  expect needs(source) == "A required; B required"
}

test "an error in the other way of doing a job isn't blamed on a setting" {
  source = """
    def mail():
      if not send(): raise E
    url = os.getenv('URL')
    post(url) if url else mail()
    """
  expect needs(source) == "URL optional"
}

test "functions are followed wherever they're called from" {
  source = each(
    "def job(): os.environ['A']",
    "def job(a=os.getenv('A')): send(a)",
    "def job(): yield os.getenv('A')\njob()",
    "def job(): return os.getenv('A')\nschedule(job)",
    "def get(n): return os.environ[n]\n@app.route('/')\ndef page(): get('A')",
    "def load():\n  global a\n  a = os.getenv('A')\nload()\nsend(a)",
    "def reader(n): return lambda: os.environ[n]\nreader('A')()",
    "def needs(n):\n  os.environ[n]\n  return lambda f: f\n@needs('A')\ndef job(): pass",
    "def job(n):\n  if n: job(n - 1)\n  os.environ['A']\njob(3)",
  )
  expect needs(source) == "A required"
  expect needs("def job(): os.environ['T']\nif os.getenv('SMS'): schedule(job)")
    == "SMS optional; T when SMS is filled in"
}

test "a helper that nothing uses isn't a gap, but one that's called unseen is" {
  expect needs(helper) == ""
  expect needs(helper + "schedule(env)") == "computed_name at a.py:2"
  expect needs("def f(n):\n  if not os.getenv(n): f('B')\nf('A')")
    == "A optional; computed_name at a.py:2"
}

test "an argument that only looks like part of the name isn't its place" {
  found = sheet_of("def send(how):\n  os.environ['SMS_TOKEN']\nsend('sms')")
  expect found.settings[0].places.map(place => place.line) == [2]
}

test "a function that ends by raising doesn't return None" {
  source = """
    def folder():
      path = os.getenv('A')
      if path: return path
      if works('/tmp'): return '/tmp'
      raise E
    send(folder())
    """
  expect needs(source) == "A optional"
}

test "a function that a library has is needed whenever that may call it" {
  now = "\nif os.getenv('NOW'): job()"
  expect needs("@scheduler.daily(hour=9)\ndef job(): os.environ['A']" + now)
    == "A required; NOW optional"
  expect needs("def job(): send(a)\nschedule(job)\na = os.getenv('A')") == "A required"
}

test "a function that's never seen to be called is needed wherever it's defined" {
  found = sheet_of_all([
    ("a.py", "import jobs"),
    ("b.py", "if os.getenv('B'): import jobs"),
    ("jobs.py", "def job(): os.environ['A']"),
  ])
  expect summary(found) == "A required; B optional"
}

test "a script's own decorator doesn't call what it wraps" {
  logged = each(
    "def logged(f):\n  @functools.wraps(f)\n  def w(*a): return f(*a)\n  return w\n",
    "class logged:\n  def __init__(s, f): s.f = f\n  def __call__(s, *a): return s.f(*a)\n",
  )
  source = "@logged\ndef need(n): return os.environ[n]\nif os.getenv('SMS'): need('T')"
  expect needs(logged + source) == "SMS optional; T when SMS is filled in"
}
