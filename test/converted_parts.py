#!/usr/bin/env python3
"""Takes a part of a value and converts it. The check has to refuse just the values for which that fails."""
import itertools
import sys

sys.dont_write_bytecode = True
from comparison import compare_refusals

# Each leaves a part of `v` in `a`. All of the values have two parts or more.
PARTS = [
    "a, b = v.split(':')", "b, a = v.strip().split(':')", "b, a = v.split(':', 1)", "a, b = v.rsplit(':', maxsplit=1)",
    "b, a = v.rsplit(sep=':', maxsplit=1)", "a, *b = v.split(':')", "*b, a = v.split(':')", "b, a, *c = v.split(':')",
    "a = v.split(':')[0]", "a = v.split(':')[1]", "a = v.split(':')[-1]", "a = v.split(':', 1)[-1]",
    "p = v.split(':')\na = p[-2]", "p = v.split(':')\na = p[2] if len(p) > 2 else '1'",
    "p = v.split(':')\na = '1'\nif len(p) == 2: b, a = p", "a, _, b = v.partition(':')", "a = v.rpartition(':')[2]",
    "b, found, a = v.partition('.')\nif not found: a = '1'", "a = v.replace(':', ' x ').split()[0]",
    "a = v.split(':')[1].split('.')[0]", "def halves(text): return text.split(':', 1)\nb, a = halves(v)",
]
USES = ["int(a)", "float(a)", "import json; json.loads(a)", "int(a.lower().rstrip('am'))", "send(a)",
        "if a.isdigit(): int(a)", "print(int(a) if a else 0)", "if int(a) > 23: sys.exit(1)"]
VALUES = ["9:30", "9:30am", "x:5", "9:", ":9", " 9 : 3 ", "9.5:1.5", "9:10:x", "x:10:11", "25:1"]

compare_refusals("converted_parts",
                 [f"v = os.environ['NAME']\n{part}\n{use}" for part, use in itertools.product(PARTS, USES)],
                 [{"NAME": value} for value in VALUES])
