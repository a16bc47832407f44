import ../helpers { needs, sheet_of_all, summary }

const config = "SMS = os.getenv('SMS')\nTOKEN = os.getenv('T')"
const conditional = "SMS optional; T when SMS is filled in"

test "settings are followed from one script into another" {
  (place, main) = each(
    ("s/config.py", "import config\nif config.SMS: send(config.TOKEN)"),
    ("s/config.py", "from config import *\nif SMS: send(TOKEN)"),
    ("s/config.py", "from .config import SMS, TOKEN as t\nif SMS: send(t)"),
    ("s/config.py", "from s import config as c\nif c.SMS: send(c.TOKEN)"),
    ("s/app/config.py", "import app.config\nif app.config.SMS: send(app.config.TOKEN)"),
    ("s/app/__init__.py", "from app import SMS, TOKEN\nif SMS: send(TOKEN)"),
    ("/lib/config.py", "import config\nif config.SMS: send(config.TOKEN)"),
  )
  expect summary(sheet_of_all([(place, config), ("s/main.py", main)])) == conditional
}

test "a module's settings are needed when it's imported, or if it's also a program" {
  main = "if os.getenv('SMS'): import texts"
  expect summary(sheet_of_all([("texts.py", "os.environ['T']"), ("a.py", main)])) == conditional
  program = "os.environ['T']\nif __name__ == '__main__': os.environ['U']"
  expect summary(sheet_of_all([("texts.py", program), ("a.py", main)]))
    == "SMS optional; T required; U required"
}

test "scripts may import each other in a circle" {
  found =
    sheet_of_all([("a.py", "import b\nos.environ['A']"), ("b.py", "import a\nos.environ['B']")])
  expect summary(found) == "A required; B required"
}

test "code that isn't there is a gap" {
  expect needs(each("from .config import X", "from decouple import config"))
    == "other_code at a.py:1"
  expect needs("import requests") == ""
}

test "scripts may be in any folder, even the topmost" {
  (own, other) = (each("", "/", "/s/", "../"), each("", "/", "/s/", "../"))
  main = "import config\nif config.SMS: send(config.TOKEN)"
  expect summary(sheet_of_all([(other + "config.py", config), (own + "a.py", main)])) == conditional
}

test "a module may be imported by a call" {
  main = "importlib.import_module('config').need('A')"
  found = sheet_of_all([("config.py", "def need(n): return os.environ[n]"), ("a.py", main)])
  expect summary(found) == "A required"
}

test "an old copy of a module in another folder doesn't stand in for the one that's used" {
  found = sheet_of_all([
    ("backup/config.py", "T = os.getenv('T', 'x')"),
    ("jobs/a.py", "sys.path.append('../lib')\nimport config\nsend(config.T)"),
    ("lib/config.py", "T = os.getenv('T')"),
  ])
  expect summary(found) == "T required"
}
