import ../describe
import ../helpers { defaults, needs, sheet_of, sheet_of_all }

test "a default is shown, with its conflict, though the helper makes a Path of the value" {
  source = """
    from pathlib import Path
    def path(name, default):
      value = os.getenv(name)
      return Path(value) if value else default
    open(path("FOSTER_SHEET", "fosters.csv"))
    open(os.getenv("FOSTER_SHEET", "old.csv"))
    """
  expect describe.listing(sheet_of(source)) == """
    FOSTER_SHEET
      Type: the path of a file or a folder.
      Optional.
      Default: "fosters.csv" at a.py:5.
      Default: "old.csv" at a.py:6.
      These defaults conflict, so it's best to set a value.
      Read at a.py:5, a.py:6.

    Found 1 setting.

    """
}

test "so is one whose helper, in another script, makes a number or a list" {
  conf = """
    def count(name, default):
      value = os.getenv(name)
      if value is None: return default
      return max(1, int(value))
    def items(name, default):
      value = os.getenv(name)
      if value is None: return default
      return [x.strip() for x in value.split(",")]
    """
  found = sheet_of_all([
    ("conf.py", conf),
    (
      "digest.py",
      "from conf import count, items\nsend(count('DAYS', 7))\nsend(items('ADMINS', []))",
    ),
    ("remind.py", "import conf\nsend(conf.count('DAYS', 3))"),
  ])
  expect found.settings.map(setting => setting.defaults.map(describe.default_words).join("; "))
    == ["\"\" at digest.py:3", "7 at digest.py:2; 3 at remind.py:2"]
}

test "with no helper, the default is at the line of its `if`" {
  data = """
    if "DATA" in os.environ:
      data = os.path.expanduser(os.environ["DATA"])
    else:
      data = "/srv/data"
    """
  expect defaults(data) == "'/srv/data' at 1"
  expect defaults("name = os.getenv('ZONE')\nzone = ZoneInfo(name) if name else ZoneInfo('UTC')")
    == "a value that the script works out at 2"
}

test "a marker, an early False and a value that's only picked aren't defaults" {
  source = """
    MISSING = object()
    def path(name, default=MISSING):
      if name in os.environ: return Path(os.environ[name])
      if default is MISSING: raise RuntimeError(name)
      return default
    def notify():
      hook = os.getenv("HOOK")
      if not hook: return False
      post(hook)
      return True
    open(path("ARCHIVE"))
    open(path("LOG", "run.log"))
    open("test.csv" if os.getenv("MODE") == "test" else "real.csv")
    print(notify())
    """
  expect needs(source) == "ARCHIVE required; HOOK optional; LOG optional; MODE optional"
  expect sheet_of(source).settings.map(setting => setting.defaults.size) == [0, 0, 1, 0]
}
