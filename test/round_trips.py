#!/usr/bin/env python3
"""An object may reach its user by a way that can't be followed. Its settings still have to be asked
for, or else the check has to say that there may be more."""
import itertools
import sys

sys.dont_write_bytecode = True
from comparison import compare_needs

# Each is config.py, how main.py gets `thing` from it, and a call that needs the setting.
THINGS = [
    ("class C:\n  def get(self, name): return os.environ[name]", "config.C()", "get('NAME')"),
    ("class C:\n  def need(self, name): return os.environ[name.upper()]", "config.C()", "need('NAME'.lower())"),
    ("class B:\n  def send(self): os.environ['NAME']\nclass C(B): pass", "config.C()", "send()"),
    ("class C:\n  def __init__(self): self.token = os.getenv('NAME')\n  def send(self): send(self.token)",
     "config.C()", "send()"),
    ("class C:\n  @classmethod\n  def get(cls, name): return os.environ[name]", "config.C", "get('NAME')"),
    ("def need(name): return os.environ[name]", "config", "need('NAME')"),
    ("def run(): os.environ['NAME']", "config", "run()"),
]

TRIPS = [
    "register(lambda back: back.CALL, thing); serve()",
    "import threading\ndef work(back): back.CALL\nthreading.Thread(target=work, args=(thing,)).start()",
    "import functools\ndef work(back): back.CALL\nfunctools.partial(work, thing)()",
    "def things(): yield thing\nfor back in things(): back.CALL",
    "import contextlib\n@contextlib.contextmanager\ndef opened(): yield thing\nwith opened() as back: back.CALL",
    "next(iter({'k': thing}.values())).CALL",
    "for _, back in enumerate([thing]): back.CALL",
]

ALSO = ["", "if os.getenv('OTHER'): thing.CALL"]


def program(source, thing, call, *lines):
    main = "\n".join(["import config", f"thing = {thing}", *lines])
    return {"config.py": source, "main.py": main.replace("CALL", call)}


failing = [program(*thing, also, trip) for thing, trip, also in itertools.product(THINGS, TRIPS, ALSO)]
for source, thing, call in THINGS:
    for load in ["importlib.import_module('config')", "__import__('config')"]:
        failing.append({"config.py": source, "main.py": f"import importlib\nconfig = {load}\n{thing}.{call}"})

# An object that's only passed on, or another's method of the same name, asks for nothing.
coping = []
for thing in THINGS:
    coping.append(program(*thing, ALSO[1], "for row in rows():\n  if not row: row.CALL"))
    if "self.token" not in thing[0]:  # That None would be passed on with its object.
        coping.append(program(*thing, ALSO[1], "send(thing)", "dict(enumerate(rows())).get('email')"))

compare_needs("round_trips", failing, coping, may_be_gap=True)
