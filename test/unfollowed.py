#!/usr/bin/env python3
"""Takes an absent setting through operations that the tool doesn't follow, and then tests the result.

It has to be asked for if that test stops the script, and not if the script only prints, or only stops
because its work failed.
"""
import itertools
import sys

sys.dont_write_bytecode = True
from comparison import compare_needs

START = """\
import atexit, collections, copy, dataclasses, functools, io, itertools, json, operator, re, shlex, textwrap
import types, urllib.parse
a = os.getenv('NAME', '')
"""

# Each of these leaves something true in `bad` just if the setting is absent.
LISTS = ["m = [n for n in ['NAME'] if not os.getenv(n)]", "m = [] if a else ['NAME']",
         "m = []\nif 'NAME' not in os.environ: m.append('NAME')"]
OF_LISTS = [
    "m[:3]", "m * 2", "list(reversed(m))", "sorted(m, key=str.lower)", "next(iter(m), None)", "max(m, default='')",
    "set(m) - {'x'}", "m.count('NAME')", "json.dumps(m) != '[]'", "collections.Counter(m).most_common()",
    "list(itertools.chain(m, []))", "dict.fromkeys(m)", "copy.deepcopy(m)", "min(len(m), 1)", "len(m) - 1 >= 0",
    "textwrap.fill(' '.join(m))", "', '.join(m).upper()", "len(', '.join(m)) > 0", "any(map(str.strip, m))",
    "[n for n in m[:] if n.isupper()]", "functools.reduce(lambda x, y: x + y, m, '')", "', '.join(m[:3])",
    "len(list(reversed(m))) > 0", "{n: 1 for n in m[:]}", "[m[i] for i in range(len(m))]", "f'{m[:3]}' != '[]'",
]
OTHERS = [
    "bad = not urllib.parse.urlparse(a).path",
    "bad = not os.path.expanduser(a)", "bad = not shlex.split(a)", "bad = not re.sub(' ', '', a)", "bad = not a[:9]",
    "bad = a.count('7') == 0", "bad = not a.zfill(0).swapcase()", "bad = not min(map(len, [a, 'x']))",
    "bad = not functools.reduce(operator.and_, [bool(a), True])", "bad = [bool(a)].count(False)",
    "bad = not next((v for v in [a] if v), None)", "bad = list(filter(lambda v: not v, [a]))",
    "x, *y = sorted([a], key=len)\nbad = not x", "bad = not sorted([x for x in a.split(',') if x], key=len)",
    "bad = not types.SimpleNamespace(a=a, b=rows()).a",
    "bad = not collections.namedtuple('C', 'a')(a).a", "bad = [n for n in ['a'] if not globals()[n]]",
    "class C:\n  def __init__(self): self.a, self.b = a, rows()\nbad = [k for k, v in vars(C()).items() if not v]",
    "@dataclasses.dataclass\nclass C: a: str\nc = C(a)\nbad = [f for f in dataclasses.fields(C) if not getattr(c, f.name)]",
    "class C:\n  @property\n  def b(self): return a\n  @b.setter\n  def b(self, v): pass\nbad = not C().b",
    "def missing():\n  if not a: yield 'NAME'\nbad = list(missing())", "def values(): yield a\nbad = not all(values())",
    "bad = ''\nif not a: bad += 'NAME, '\nbad = bad[:-2]", "bad = ['NAME']\nif a: bad.remove('NAME')",
    "c = {'a': a, 'b': 1}\nc.pop('b')\nbad = not c['a']", "bad = collections.deque()\nif not a: bad.append('NAME')",
    "bad = collections.defaultdict(list)\nif not a: bad['env'].append('NAME')",
    "c = collections.Counter()\nif not a: c['missing'] += 1\nbad = c['missing']",
    "out = io.StringIO()\nif not a: out.write('NAME')\nbad = out.getvalue()",
    "class C:\n  def __init__(self): self.a = a\nbad = not all(C().__dict__.values())",
    "bad = {True: 0, False: 1}[bool(a)]", "bad = not {1: a}[1]",
    "bad = 0\nif 'OTHER' in os.environ: bad |= 1\nif not a: bad |= 2\nbad &= 2",
    "c = collections.UserDict()\nc['a'] = a\nbad = not c['a']",
]
STOPS = ["if bad: sys.exit(1)", "def ok():\n  if bad: return False\n  return True\nassert ok()",
         "errors = []\nif not rows(): errors.append('no rows')\nif bad: errors.append('bad')\nif errors: raise ValueError",
         "atexit.register(expect_post)\nif bad:\n  print('not set')\n  sys.exit()\npost(a)"]
GOES_ON = ["if bad: print('not set', bad)", "print(bad)\nif post(bad): sys.exit('failed')",
           "if bad:\n  post('another way')\n  sys.exit()\npost(a)"]

# README.md has a limit for a fallback like this one, if it's gathered with the failures of work.
FALLBACK = ("import argparse\np = argparse.ArgumentParser()\np.add_argument('--a')\nargs = p.parse_args()\n"
            "args.a = args.a or a\nbad = not args.a")

# A library calls these functions, and hands the setting back.
CHECK = "def job(b, token):\n  if not token: raise ValueError\n"
HANDED_BACK = ["import threading\nthreading.Thread(target=job, args=(1, a)).start()", "functools.partial(job, 1, a)()",
               "functools.partial(job, token=a)(1)", "register(job, 1, a); serve()"]

# These only stop if the work fails, or at something that isn't from the setting.
WORK = [
    "if post(json.dumps({'tag': a})): sys.exit(1)", "if not [r for r in rows() if r != a]: sys.exit(1)",
    "if not rows()[0] + a[:9]: sys.exit(1)", "if not sorted(rows(), reverse=bool(a)): sys.exit(1)",
    "if not set(rows()) - {x for x in a.split(',') if x}: sys.exit(1)",
    "failed = []\nfor to in re.split(',', a):\n  try: post(to)\n  except OSError: failed.append(to)\nif failed: sys.exit(1)",
    "failed = {}\nfor to in re.split(',', a):\n  if post(to): failed[to] = 1\nif failed: sys.exit(1)",
    "n = 0\nfor to in shlex.split(a):\n  if post(to): n += 1\nif n: sys.exit(1)",
    "failed = []\nif a and post(a): failed.append('cc')\nif failed[:3]: sys.exit(1)",
    "todo = list(rows())\nif a: todo.pop()\nif not todo: sys.exit(1)",
    "if post(a): sys.exit(json.dumps({'tag': a}))", "if functools.partial(post, a)(): sys.exit(1)",
    "def job(tag): return not post(tag)\nif not all(itertools.starmap(job, [(a,)])): sys.exit(1)",
    "class C:\n  a = a\n  def job(self): return not post(self.a)\nif not getattr(C(), 'job'[:])(): sys.exit(1)",
    "if os.path.exists(os.path.join(a, 'lock')): sys.exit(1)",
    "if not f'{a}/{os.getenv(\"OTHER\", \"x\")}'.count('/'): sys.exit(1)",
    "if int(os.getenv('NAME', '0')) * 2 > 99: sys.exit(1)",
    "if max(int(d) for d in (os.getenv('NAME') or '1,3').split(',')) > 30: sys.exit(1)",
    "if not types.SimpleNamespace(a=a, b='x').b: sys.exit(1)", f"{CHECK}register(job, a, 'x'); serve()",
    "for row in map(dict, [{'to': 'x'}][:]):\n  row['footer'] = a\n  if not row['to']: sys.exit(1)",
]

ways = [f"{start}\nbad = {result}" for start, result in zip(itertools.cycle(LISTS), OF_LISTS)] + OTHERS
compare_needs("unfollowed",
              [f"{START}{way}\n{ending}" for way, ending in itertools.product(ways, STOPS)]
              + [START + CHECK + call for call in HANDED_BACK]
              + [f"{START}{FALLBACK}\n{ending}" for ending in STOPS if "errors" not in ending]
              + [f"{START}sys.exit(min(1, not a))"]
              + [f"{START}bad = not json.loads(os.getenv('NAME', '[]'))\n{ending}" for ending in STOPS[:-1]],
              [f"{START}{way}\n{ending}" for way, ending in itertools.product([*ways, FALLBACK], GOES_ON)]
              + [START + work for work in WORK])
