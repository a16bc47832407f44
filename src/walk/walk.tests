import ../helpers { needs, sheet_of }

test "each way of reading the environment is found" {
  source = each(
    "import os\nos.environ['A']",
    "import os as system\nint(system.getenv(key='A'))",
    "from os import environ as e\ne.pop('A')",
    "from os import getenv\nread = getenv\nname = 'a'.upper()\nread(name).strip()",
    "settings = os.environ.copy()\nsettings['A']",
    "__import__('os').environ['A']",
    "importlib.import_module('os').environ['A']",
  )
  expect needs(source) == "A required"
}

test "a default copes, unless it can't be converted" {
  expect needs("send(int(os.getenv('A', '25')), os.environ.get('B', default=''))")
    == "A optional; B optional"
  expect needs("int(os.getenv('A', ''))") == "A required"
}

test "None may be printed or logged, but not passed on" {
  expect needs("a = os.getenv('A')\nprint(a)\nlogging.info('%s', a)\nget_log().debug(a)")
    == "A optional"
  expect needs(each("login(os.getenv('A'))", "os.getenv('A') * 2", "os.getenv('A')[0]"))
    == "A required"
}

test "one lookup that can't cope makes a setting required" {
  setting = sheet_of("os.getenv('A', 'x')\nos.environ['A']\nos.getenv('A', 'x')").settings[0]
  expect setting.places.map(place => place.line) == [1, 2, 3]
  expect setting.needs.map(need => (need.place.line, need.reason)) == [(2, Reason.no_fallback)]
}

test "what can't be followed is a gap" {
  expect needs("os.getenv(input())") == "computed_name at a.py:1"
  expect needs(each("render(os.environ)", "os.environ.items()")) == "all_settings at a.py:1"
  expect needs("\nprint 'hi'") == "not_python at a.py:2"
  expect needs("subprocess.run(['ls'], env=os.environ)") == ""
}
