#!/usr/bin/env python3
"""A `try` that fails leaves a setting as it was, wherever that's kept and however it's tested."""
import itertools
import sys

sys.dont_write_bytecode = True
from comparison import compare_needs

# Each is how the setting gets into a place, how that's assigned, and how it's read.
PLACES = [
    ("a = os.getenv('NAME')", "a = <NEW>", "a"),
    ("a = os.getenv('NAME', '').strip()", "b, a = 1, <NEW>", "a"),
    ("a = os.getenv('NAME', '')\ndef load():\n  global a\n  a = <NEW>", "load()", "a"),
    ("c = {'a': os.getenv('NAME')}", "c['a'] = <NEW>", "c['a']"),
    ("import json\nc = {'a': os.getenv('NAME', '')}", "c.update(json.loads(<NEW>))", "c['a']"),
    ("class C: pass\nc = C()\nc.a = os.getenv('NAME')", "c.a = <NEW>", "c.a"),
    ("class C: a = os.getenv('NAME')\nc = C()", "c.a = <NEW>", "c.a"),
    ("import json\nc = {'a': os.getenv('NAME')}", "c = json.loads(<NEW>)", "c['a']"),
    ("class C: a = os.getenv('NAME', '')\nc = C()", "c = post(<NEW>)", "c.a"),
    ("pass", "os.environ['NAME'] = <NEW>", "os.getenv('NAME')"),
]
TRIES = [
    "try: <BODY>\nexcept FileNotFoundError: pass",
    "try:\n  rows()\n  <BODY>\n  print('loaded')\nexcept Exception: print('no file')",
    "try: <BODY>\nexcept ValueError: sys.exit(1)\nexcept OSError: pass\nfinally: print('done')",
    "try:\n  try: <BODY>\n  finally: print('done')\nexcept OSError: pass",
    "for path in 'a', 'b':\n  try: <BODY>\n  except OSError: continue\n  break",
    "import contextlib\nwith contextlib.suppress(OSError): <BODY>",
]
NEEDS = ["if not <READ>: sys.exit('no token')", "send(<READ> or None)\nassert <READ>", "int(<READ>)",
         "def ready():\n  if not <READ>: return False\n  return True\nassert ready()",
         "errors = []\nif not rows(): errors.append('rows')\nif not <READ>: errors.append('a')\nassert not errors"]
COPES = ["if <READ>: send(<READ>)", "print(<READ> or 'none')", "if post(<READ> or 'none'): sys.exit(1)"]


def programs(uses):
    return [f"{start}\n{attempt.replace('<BODY>', body)}\n{use}"
            .replace("<NEW>", "open('token.txt').read()").replace("<READ>", read)
            for (start, body, read), attempt, use in itertools.product(PLACES, TRIES, uses)]


def importing(line, module=None):
    main = f"a = os.getenv('NAME')\ntry: {line}\nexcept (ImportError, AttributeError): pass\nif not a: sys.exit(1)"
    return {"main.py": main} | ({"NAME_local.py": module} if module else {})


IMPORTS = ["from NAME_local import a", "from NAME_local import b, a", "import NAME_local; a = NAME_local.a"]

compare_needs("replacing",
              programs(NEEDS) + [importing(line, module) for line in IMPORTS for module in (None, "b = 1")],
              programs(COPES) + [importing(line, "a = b = 'x'") for line in IMPORTS] + [
                  "a = os.getenv('NAME')\ntry: a = open('token.txt').read()\nexcept OSError: a = 'x'\nassert a",
                  "a = os.getenv('NAME')\ntry:\n  a = a or 'x'\n  open('token.txt')\nexcept OSError: pass\nassert a",
              ])
