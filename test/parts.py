#!/usr/bin/env python3
"""Splits and unpacks many values in Python. The check has to refuse just those for which that fails."""
import itertools
import pathlib
import re
import sys
import types

sys.dont_write_bytecode = True
import tool

SPLITS = ["split(':')", "split('::')", "split(SEPARATOR)", "split(sep=':')", "split(':', 0)", "split(':', 1)",
          "split(':', 2)", "split(':', -1)", "split(':', maxsplit=1)", "split(maxsplit=1, sep=':')", "rsplit(':')",
          "rsplit('::', 1)", "strip(':').split(':')", "replace('/', ':').rsplit(':', 2)", "split('é')"]

# Each has the split on its last line, and the number of parts that it wants.
UNPACKINGS = [
    ("a, = v.SPLIT", 1), ("a, b = v.SPLIT", 2), ("[a, b, c] = v.SPLIT", 3), ("both = a, b = v.SPLIT", 2),
    ("a, b = (v or 'x').SPLIT if v else (0, 0)", 2), ("if '/' not in v:\n  a, b = v.SPLIT", 2),
    ("def pair(name):\n  a, b = os.environ[name].SPLIT", 2), ("a, *b = v.SPLIT", None), ("a = v.SPLIT", None),
    ("p = v.SPLIT\nif len(p) == 2: a, b = p", None),
]
TEXTS = ["", "a", ":", "a:b", "a:b:", ":a:b", "a:b:c", "a:b:c:d", "a::b", "a:::b", "a::b::c", "a/b", "a b", "aéb"]

scripts = {}
pathlib.Path("scripts").mkdir()
for number, (split, (unpacking, count)) in enumerate(itertools.product(SPLITS, UNPACKINGS)):
    name, code = f"S{number}", unpacking.replace("SPLIT", split)
    source = f"SEPARATOR = ':'\nv = os.environ['{name}']\n{code}\n" + f"pair('{name}')\n" * ("def" in code)
    pathlib.Path(f"scripts/{name}.py").write_text(source, "utf-8")
    line = 3 + unpacking.count("\n")
    scripts[name] = source, f"{count} part{'s' * (count != 1)}, for scripts/{name}.py:{line}."


def crashes(source, settings):
    try:
        exec(source, {"os": types.SimpleNamespace(environ=settings)})
    except ValueError:
        return True
    return False


wrong = []
for text in TEXTS:
    run = tool.check(dict.fromkeys(scripts, text), "scripts")
    problems = dict(re.findall(r"^Problem: line \d+: (\w+) (.*)", run.stdout, re.MULTILINE))
    for name, (source, words) in scripts.items():
        if problems.get(name) != (f"has to have {words}" if crashes(source, {name: text}) else None):
            wrong.append(f"{text!r} gets {problems.get(name)}: {source!r}")

if wrong:
    sys.exit("\n".join([*wrong, f"parts: {len(wrong)} of {len(TEXTS) * len(scripts)} values were misjudged"]))
