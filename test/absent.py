#!/usr/bin/env python3
"""Does many things with an absent setting in Python, and compares the outcome with `list`.

Whatever raises has to make the setting required, however the None got there. What's listed as
coping has to leave it optional, or calling everything required would pass.
"""
import itertools
import re
import sys

sys.dont_write_bytecode = True
import tool
from comparison import compare

# Each puts the setting in `a`.
READS = [
    "a = os.getenv('NAME')",
    "a = os.environ.get('NAME') or None",
    "def get(name):\n  if name in os.environ: return os.environ[name]\na = get('NAME')",
    "class Config: value = os.getenv('NAME')\na = Config().value",
    "a, b = [os.getenv(n) for n in ('NAME', 'NAME')]",
]

RAISES = [
    "a + 'x'", "'x' + a", "a * 2", "-a", "a < 'x'", "'x' >= a", "a()", "a[0]", "a[1:]", "a.strip()",
    "a.size", "a += 'x'", "a['k'] = 1", "a.size = 1", "del a[0]", "del a.size", "x, y = a",
    "[*a]", "{**a}", "print(*a)", "print(**a)", "for x in a: pass", "[x for x in a]", "'x' in a",
    "a in 'xyz'", "with a: pass", "assert a", "len(a)", "int(a)", "float(a)", "list(a)",
    "dict(a)", "any(a)", "list(map(str, a))", "list(map(int, [a]))", "sorted([a, 'x'])",
    "max(a, 'x')", "','.join([a])", "'x'.startswith(a)", "'x'.replace(a, 'y')", "'x'.split(',', a)",
    "print('%d' % a)", "print('%s %.1f' % ('x', a))", "print('%(n)d' % {'n': a})",
    "print(f'{a:>9}')", "print('{:>9}'.format(a))", "print('{0[0]}'.format(a))",
    "sys.stdout.write(a)", "sys.stderr.write(a)", "os.environ['X'] = a", "os.getenv(a)",
    "os.environ.update(X=a)", "{'x': 1}[a]", "[1][a]",
    "getattr(os, a)", "getattr(a, 'size')", "setattr(a, 'size', 1)", "json.loads(a)", "open(a)",
    "os.path.expandvars(a)", "[].extend(a)", "{}.update(a)", "del os.environ['NAME']; print(a)",
    "try: a.strip()\nexcept KeyError: pass", "try: print(1)\nfinally: a.strip()",
    "match a:\n  case 'x': pass\n  case _: raise ValueError",
]

COPES = [
    "print(a)", "print(f'{a}', f'{a!r}', '%s' % a, '%r %d' % (a, 1), '{} {!r}'.format(a, a))",
    "sys.stdout.write(f'{a}')", "print(a == 'x', a is None, a in ('x', 'y'), not a, bool(a))",
    "if a: a.strip()", "(a or 'x').strip()", "a and a.strip()", "print([a], {'k': a})",
    "print({'x': 1}.get(a))", "try: b = int(a)\nexcept TypeError: b = 1",
    "if a is None: sys.exit(0)\na.strip()", "print(sorted(x for x in [a, 'x'] if x))",
]

CASES = list(itertools.product(READS, RAISES + COPES))


def in_python(program, file):
    error = program.exception(file)
    raises = bool(error.code) if isinstance(error, SystemExit) else error is not None
    assert raises == (CASES[program.number][1] in RAISES), f"in the wrong list: {program.source}"
    return "Required" if raises else "Optional"


def by_tool(settings):
    listing = tool.run("list", "absent").stdout
    return dict(re.findall(r"^(S\d+_)NAME\n  Type: .*\n  (Optional|Required)\.", listing, re.MULTILINE))


compare("absent", [f"{read}\n{use}" for read, use in CASES], [{}], in_python, by_tool, first_line="import json, os, sys")
