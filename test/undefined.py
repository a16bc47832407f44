#!/usr/bin/env python3
"""What's only defined when a setting is set can't be used without it, wherever it's kept."""
import itertools
import sys

sys.dont_write_bytecode = True
from comparison import compare_needs

DEFINITIONS = ["if 'NAME' in os.environ: SLOT = os.environ['NAME']", "if os.getenv('NAME'): SLOT = rows()",
               "try: SLOT = os.environ['NAME']\nexcept KeyError: print('not set')", "SLOT = os.getenv('NAME')"]

# Each is config.py, the slot that it defines, and how main.py gets at that.
PLACES = [
    ("DEFINE", "token", "import config", "config.token"),
    ("DEFINE", "token", "import config", "getattr(config, 'token')"),
    ("DEFINE", "token", "from config import token", "token"),
    ("DEFINE", "token", "from config import *", "token"),
    ("__all__ = ['_token']\nDEFINE", "_token", "from config import *", "_token"),
    ("def load():\n  global token\n  DEFINE\nload()", "token", "import config", "config.token"),
    ("class C:\n  DEFINE", "token", "from config import C", "C.token"),
    ("class B:\n  DEFINE\nclass C(B): pass", "token", "from config import C", "C().token"),
    ("class C:\n  def __init__(self):\n    DEFINE", "self.token", "from config import C", "C().token"),
    ("table = {}\nDEFINE", "table['token']", "from config import table", "table['token']"),
]


def program(definition, config, slot, main):
    indent = config.split("DEFINE")[0].split("\n")[-1]
    defined = definition.replace("SLOT", slot).replace("\n", "\n" + indent)
    return {"config.py": config.replace("DEFINE", defined), "main.py": main}


failing = [program(definition, config, slot, f"{start}\nsend({use})")
           for definition, (config, slot, start, use) in itertools.product(DEFINITIONS, PLACES)]

coping = []
for definition, (config, slot, start, use) in itertools.product(DEFINITIONS[:-1], PLACES):
    owner, _, name = use.rpartition(".")
    if name == "token" and owner:
        guarded = [f"if hasattr({owner}, 'token'): send({use})", f"send(getattr({owner}, 'token', 'x'))",
                   f"if os.getenv('NAME'): send({use})", f"try: a = {use}\nexcept AttributeError: a = 'x'\nsend(a)"]
        coping += [program(definition, config, slot, f"{start}\n{main}") for main in guarded]

compare_needs("undefined", failing, coping)
