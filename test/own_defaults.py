#!/usr/bin/env python3
"""Scripts write to their own environment. What they then use is a default just if it gives way to my value."""
import itertools
import pathlib
import re
import sys
import types

sys.dont_write_bytecode = True
import tool

TESTS = ["<KEY> not in os.environ", "not os.getenv(<KEY>)", "os.environ.get(<KEY>) is None",
         "not os.getenv(<KEY>, '').strip()", "os.getenv(<KEY>) in (None, '')",
         "True", "<KEY> in os.environ", "not os.getenv('OTHER')", "not os.getenv(<KEY>) or not os.getenv('OTHER')"]
WRITES = ["os.environ[<KEY>] = <VALUE>", "os.environ[<KEY>] = str(<VALUE>)", "os.environ.update({<KEY>: <VALUE>})"]

# The line with a # is where a default is to be shown.
LAYOUTS = [
    "key, value = NAME, '25'\nif <TEST>: <WRITE>  #",
    "for key, value in {NAME: '25', 'SPARE': '1'}.items():\n  if <TEST>: <WRITE>  #",
    "TABLE = [(NAME, '25')]\nfor key, value in TABLE:\n  if not (<TEST>): continue\n  <WRITE>",
    "def fill(key, value):\n  if <TEST>:\n    <WRITE>\nfill(NAME, '25')  #",
    "def fill(key, value):\n  if not (<TEST>): return\n  <WRITE>\nfill(NAME, '25')  #",
    "os.environ.update({key: value for key, value in [(NAME, '25')] if <TEST>})  #",
]


def used(source, name, settings):
    names = {"os": types.SimpleNamespace(environ=settings, getenv=settings.get)}
    exec(source, names)
    return settings.get(name)


scripts = {}
pathlib.Path("scripts").mkdir()
for number, (layout, test, write) in enumerate(itertools.product(LAYOUTS, TESTS, WRITES)):
    source = layout.replace("<TEST>", test).replace("<WRITE>", write).replace("NAME", f"'S{number}'")
    scripts[f"S{number}"] = source = source.replace("<KEY>", "key").replace("<VALUE>", "value")
    pathlib.Path(f"scripts/S{number}.py").write_text(f"{source}\nport = os.getenv('S{number}')\nprint(port)\n")

entries = tool.entries("scripts")
wrong = []
for name, source in scripts.items():
    is_default = any(used(source, name, {**other}) == "25" and used(source, name, {**other, name: "7"}) == "7"
                     for other in ({}, {"OTHER": "1"}))
    shown = re.findall(r"Default: (?!\"\")(.*) at .*:(\d+)\.", entries.get(name, ""))
    marked = [str(line) for line, text in enumerate(source.split("\n"), 1) if "#" in text]
    if [value for value, _ in shown] != ['"25"'] * is_default or (shown and marked and shown[0][1] not in marked):
        wrong.append(f"shown {shown}: {source!r}")

if wrong:
    sys.exit("\n".join([*wrong, f"own_defaults: {len(wrong)} of {len(scripts)} scripts were misjudged"]))
