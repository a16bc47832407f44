#!/usr/bin/env python3
"""Puts a lookup in place of each expression of a script that has every kind of Python syntax.

Wherever it's written, the setting has to be found.
"""
import ast
import pathlib
import re
import sys

sys.dont_write_bytecode = True
import tool

SAMPLE = """\
import a
from a import b
@a(b)
class C(a, b, metaclass=a):
    d: a = b
    e: a
@a
def f(p: a = b, /, q: a = b, *r: a, s: a = b, **t: a) -> a:
    global g
    def h():
        nonlocal p
        yield a
        yield from a
    return a
async def i():
    async with a as j: await a
    async for j in a: pass
k = l[a], a.m = lambda n=a, *, o=a: b, (u := a)
k[a] += -a * b + a % b
del k[a], a.m
k = [a, *b], {a, b}, {a: b, **a}, a[b:a:b], a(b, *a, v=b, **a), not a, a and b or a, a < b <= a
k = [a for w[a] in b if a], {a for w in b}, {a: b for w in a for x in b}, (a for w in b)
k = a if b else a, f"{a} {b!r} {a:{b}}", "%s %d" % (a, b), "{} {:9}".format(a, b)
a if b else a
for w in a:
    if b: break
    elif a: continue
    else: a
else: a
while a: b
else: a
with a as w, b as w[a]: a
try: a
except a: b
except (a, b) as y: a
else: a
finally: a
try: a
except* a: b
match a:
    case 1 | None if a: b
    case [z, *_] if a: b
    case {"k": _} | C(d=2) as z: a
assert a, b
if a: raise a(b) from a
if a: raise SystemExit(a) from b
"""


def is_value(node):
    return isinstance(node, ast.Name) and isinstance(node.ctx, ast.Load) and node.id in "ab"


def main():
    nodes = list(ast.walk(ast.parse(SAMPLE)))
    missing = {*ast.stmt.__subclasses__(), *ast.expr.__subclasses__()} - {type(node) for node in nodes}
    assert {kind.__name__ for kind in missing} <= {"TypeAlias", "TemplateStr", "Interpolation"}, missing

    pathlib.Path("scripts").mkdir()
    changed = {}
    for number, node in enumerate(filter(is_value, nodes)):
        lines, name = SAMPLE.splitlines(), f"S{number}"
        line = lines[node.lineno - 1]
        changed[name] = f"{line[:node.col_offset]}os.environ['{name}']{line[node.end_col_offset:]}"
        lines[node.lineno - 1] = changed[name]
        pathlib.Path(f"scripts/{name}.py").write_text("\n".join(["import os", *lines]))

    listing = tool.run("list", "scripts")
    found = set(re.findall(r"^S\d+$", listing.stdout, re.MULTILINE))
    if found != set(changed):
        sys.exit("\n".join(f"not found: {line}" for name, line in changed.items() if name not in found))


main()
