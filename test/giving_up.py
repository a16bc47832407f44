#!/usr/bin/env python3
"""A script that ends with 0 hasn't coped unless it has done its work.

So these programs count as failing unless a message has been posted by the time they end.
"""
import itertools
import sys
import textwrap

sys.dont_write_bytecode = True
from comparison import compare_needs

# Each reads the setting into `a`, and runs <OTHERWISE> in place of <WORK> if it's absent.
GUARDS = [
    "a = os.getenv('NAME')\nif not a:\n  <OTHERWISE>\n<WORK>",
    "a = os.getenv('NAME', '').strip()\nif a == '':\n  <OTHERWISE>\nelse:\n  <WORK>",
    "a = os.getenv('NAME')\nif a is not None:\n  <WORK>\n  sys.exit()\n<OTHERWISE>",
    "if 'NAME' not in os.environ:\n  <OTHERWISE>\na = os.environ['NAME']\n<WORK>",
    "try: a = os.environ['NAME']\nexcept KeyError:\n  <OTHERWISE>\n<WORK>",
    "missing = [n for n in ['NAME'] if not os.getenv(n)]\nrows()\nif missing:\n  <OTHERWISE>\na = os.getenv('NAME')\n<WORK>",
    "a = os.getenv('NAME') or send('saved')\nif not a:\n  <OTHERWISE>\n<WORK>",
    "a = os.getenv('NAME')\nprint(a or 'not set')\nif not a:\n  <OTHERWISE>\n<WORK>",
    "a = os.getenv('NAME')\nif a != '7':\n  <OTHERWISE>\n<WORK>",
    "a = os.getenv('NAME')\nb = repr(a) if a else None\nif b is None:\n  <OTHERWISE>\na = b\n<WORK>",
]
ENDINGS = ["sys.exit()", "sys.exit(0)", "sys.exit(None)", "raise SystemExit", "raise SystemExit(0)", "return",
           "return 0", "return 1", "leave()"]
MESSAGES = ["pass", "print('missing', file=sys.stderr)", "sys.stderr.write(repr('missing')); sys.stderr.flush()",
            "import logging; logging.getLogger('job').error('missing')", "say('missing')",
            "text = ', '.join(['missing']).title(); print(text)", "import warnings; warnings.warn('missing')"]
WORK = ["post(a)", "post(f'Bearer {a}')", "post({'token': a})", "post(len(a) * 2)", "register(post, a); serve()",
        "os.environ['PASSED'] = a; post('x')"]
OTHER_WORK = ["post('x')", "reply = post('x')", "for row in rows(): post(row)", "if rows(): post('x')",
              "post('x')\nif os.getenv('OTHER'): print('sent')", "try: post('x')\nexcept OSError: pass"]

START = """\
import atexit, time
atexit.register(expect_post)
def leave(): sys.exit()
def say(text):
  now = time.strftime('%H:%M')
  print(now, text)
"""


def program(guard, otherwise, work="post(a)", function="main", before="pass"):
    lines = [before]
    for line in guard.split("\n"):
        block = {"<OTHERWISE>": otherwise, "<WORK>": work}.get(line.strip())
        lines.append(textwrap.indent(block, line[:line.index("<")]) if block else line)
    return START + f"def {function}():\n" + textwrap.indent("\n".join(lines), "  ") + f"\n{function}()"


failing = [program(guard, ending) for guard, ending in itertools.product(GUARDS, ENDINGS)]
failing += [program(guard, f"{message}\nreturn") for guard, message in itertools.product(GUARDS, MESSAGES)]
failing += [program(guard, "sys.exit()", work, "job") for guard, work in itertools.product(GUARDS, WORK)]

coping = [program(guard, f"{work}\n{ending}")
          for guard, work, ending in itertools.product(GUARDS, OTHER_WORK, ["return", "sys.exit()"])]

# These have done their work before they get to an extra, or to a switch.
coping += [program(guard, "return", function="job", before="post('x')") for guard in GUARDS]
coping += [program(guard, "sys.exit()", "post('y')", before="post('x')") for guard in GUARDS[:-1]]

compare_needs("giving_up", failing, coping)
