#!/usr/bin/env python3
"""Splits and unpacks many values in Python. The check has to refuse just those for which that fails."""
import itertools
import re
import sys

sys.dont_write_bytecode = True
import tool
from comparison import compare

SPLITS = ["split(':')", "split('::')", "split(SEPARATOR)", "split(sep=':')", "split(':', 0)", "split(':', 1)",
          "split(':', 2)", "split(':', -1)", "split(':', maxsplit=1)", "split(maxsplit=1, sep=':')", "rsplit(':')",
          "rsplit('::', 1)", "strip(':').split(':')", "replace('/', ':').rsplit(':', 2)", "split('é')"]

# Each has the split on its last line, and the number of parts that it wants.
UNPACKINGS = [
    ("a, = v.SPLIT", 1), ("a, b = v.SPLIT", 2), ("[a, b, c] = v.SPLIT", 3), ("both = a, b = v.SPLIT", 2),
    ("a, b = (v or 'x').SPLIT if v else (0, 0)", 2), ("if '/' not in v:\n  a, b = v.SPLIT", 2),
    ("def pair(name):\n  a, b = os.environ[name].SPLIT", 2), ("a, *b = v.SPLIT", None), ("a = v.SPLIT", None),
    ("p = v.SPLIT\nif len(p) == 2: a, b = p", None),
]
TEXTS = ["", "a", ":", "a:b", "a:b:", ":a:b", "a:b:c", "a:b:c:d", "a::b", "a:::b", "a::b::c", "a/b", "a b", "aéb"]

CASES = list(itertools.product(SPLITS, UNPACKINGS))


def source(split, unpacking):
    return f"v = os.environ['NAME']\n{unpacking.replace('SPLIT', split)}" + "\npair('NAME')" * ("def" in unpacking)


def in_python(program, file):
    error = program.exception(file)
    if error is None:
        return None
    assert isinstance(error, ValueError), f"{error!r}: {program.source}"
    _, (unpacking, count) = CASES[program.number]
    line = 3 + unpacking.count("\n")
    return f"has to have {count} part{'s' * (count != 1)}, for {program.folder}/main.py:{line}."


def by_tool(settings):
    return dict(re.findall(r"^Problem: line \d+: (S\d+_)NAME (.*)", tool.check(settings, "parts").stdout, re.MULTILINE))


compare("parts", [source(split, unpacking) for split, (unpacking, _) in CASES], [{"NAME": text} for text in TEXTS],
        in_python, by_tool, first_line="import os; SEPARATOR = ':'")
