#!/usr/bin/env python3
"""However a script gathers what's missing, the check has to refuse just the files that stop it.

Each script reads two settings, and is run in Python with each of them absent, empty and filled in.
"""
import itertools
import sys

sys.dont_write_bytecode = True
from comparison import compare_refusals

# Each defines `get`, for the names in NAMES.
READS = ["get = os.getenv", "def get(name): return os.environ.get(name, '').strip()"]

# Each leaves something true in `bad` if the script isn't to go on.
LOOP = "for n in NAMES:\n  if not get(n): "
GATHERINGS = [
    "bad = [n for n in NAMES if not get(n)]\nbad.sort()",
    "bad = [n for n in NAMES if not get(n)]\nbad.sort(key=len, reverse=True)",
    "bad = [n for n in NAMES if not get(n)]\nbad.reverse()",
    "found = [n for n in NAMES if get(n)]\nfound.sort()\nbad = not found",
    f"bad = []\n{LOOP}bad.insert(0, n)",
    f"bad = set()\n{LOOP}bad |= {{n}}",
    "bad = set() | {n for n in NAMES if not get(n)}",
    "bad = ', '.join(n for n in NAMES if not get(n))",
    "bad = ''.join([f'{n} is missing. ' for n in NAMES if not get(n)])",
    "bad = not ' '.join(filter(None, map(get, NAMES)))",
    "bad = sum(1 for n in NAMES if not get(n))",
    "bad = sum(not get(n) for n in NAMES) > 1",
    "bad = sum([0 if get(n) else 1 for n in NAMES], 0) != 0",
    "bad = sum(map(bool, map(get, NAMES))) < len(NAMES)",
    "bad = len(NAMES)\nfor n in NAMES:\n  if get(n): bad -= 1",
    "bad = len([n for n in NAMES if not get(n)])",
    "bad = 0\nfor n, bit in zip(NAMES, [1, 2]):\n  if not get(n): bad |= bit",
    "ok = True\nfor n in NAMES: ok &= bool(get(n))\nbad = not ok",
    "ok = False\nfor n in NAMES: ok |= bool(get(n))\nbad = not ok",
    "ok = 1\nfor n in NAMES: ok = ok & (n in os.environ)\nbad = not ok",
    "ok = send('hello')\nfor n in NAMES: ok &= bool(get(n))\nbad = not ok",
    "bad = False\nfor n in NAMES: bad |= not get(n)",
    "bad = [n for n, v in zip(NAMES, map(get, NAMES)) if not v]",
    "bad = [n for n, v, needed in zip(NAMES, map(get, NAMES), [False, True]) if needed and not v]",
    "bad = [v for v, _ in zip(map(get, NAMES), ['only the first']) if not v]",
    "c = {n: get(n) for n in NAMES}\nbad = [n for n, v in zip(c, c.values()) if not v]",
    "bad = not dict(zip(['a', 'b'], map(get, NAMES)))['b']",
    "bad = [at for at, v in enumerate(map(get, NAMES), 1) if at > 1 and not v]",
]
ENDINGS = ["if bad: sys.exit(1)", "if bad: sys.exit(bad)", "if bad: print('not set:', bad)",
           "print(bad)\nif not send('x'): sys.exit(1)"]

compare_refusals("gathering",
                 ["\n".join(["NAMES = ['NAME', 'OTHER']", *parts])
                  for parts in itertools.product(READS, GATHERINGS, ENDINGS)],
                 [{"NAME": first, "OTHER": second} for first, second in itertools.product([None, "", "x"], repeat=2)])
