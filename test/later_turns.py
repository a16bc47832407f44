#!/usr/bin/env python3
"""Code that runs many times may only use a setting once its earlier runs have left something behind."""
import itertools
import sys

sys.dont_write_bytecode = True
from comparison import compare_needs

# How the state starts, a test that's false at first, and a change that comes to make it true.
STATES = [
    ("n = 0", "n > 2", "n += 1"), ("n = False", "n", "n = True"), ("n = None", "n is not None", "n = row"),
    ("n = set()", "row in n", "n.add(row)"), ("n = []", "len(n) > 2", "n.append(row)"),
    ("n = []", "n", "n.append(1)"), ("n = {}", "row in n", "n[row] = 1"),
    ("n = {'sent': 0}", "n['sent'] > 2", "n['sent'] += 1"), ("n = {}", "n.get('late')", "n['late'] = True"),
    ("class n: sent = 0", "n.sent == 3", "n.sent += 1"),
    ("class C:\n  def __init__(self): self.is_first = True\nn = C()", "not n.is_first", "n.is_first = False"),
]

# Each runs TEST and CHANGE many times.
REPEATS = [
    "for row in rows():\n  TEST\n  CHANGE",
    "for row in rows():\n  CHANGE\n  TEST",
    "for row in rows():\n  if not (CONDITION):\n    CHANGE\n    continue\n  TEST",
    "left = rows()\nwhile left:\n  row = left.pop()\n  TEST\n  CHANGE",
    "def job(row):\n  global n\n  TEST\n  CHANGE\nfor item in rows(): job(item)",
    "def job(row):\n  global n\n  TEST\n  CHANGE\n[job(item) for item in rows()]",
    "def job(row):\n  global n\n  TEST\n  CHANGE\nlist(map(job, rows()))",
    "def job(row):\n  global n\n  TEST\n  CHANGE\nregister(job, 'a'); serve()",
    "@route('/')\ndef job(row='a'):\n  global n\n  CHANGE\n  TEST\nserve()",
    "@route('/')\ndef look(row='a'):\n  TEST\n@route('/')\ndef job(row='a'):\n  global n\n  CHANGE\nserve()",
]


def program(state, repeat, use):
    start, test, change = state
    body = repeat.replace("TEST", f"if {test}: {use}").replace("CHANGE", change).replace("CONDITION", test)
    return f"value = os.getenv('NAME')\n{start}\n{body}"


cases = list(itertools.product(STATES, REPEATS))
compare_needs("later_turns", [program(*case, "send(value)") for case in cases],
              [program(*case, use) for case in cases for use in ["send(value or 'x')", "value and send(value)"]])
