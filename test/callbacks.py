#!/usr/bin/env python3
"""However a function comes to be called, its settings are needed, whatever else also calls it."""
import itertools
import sys

sys.dont_write_bytecode = True
from comparison import compare_needs

# What's defined before the job, its body, and what's defined after it has been handed over.
USES = [
    ("", "os.environ['NAME']", ""),
    ("value = os.getenv('NAME')", "send(value)", ""),
    ("", "send(value)", "value = os.getenv('NAME')"),
    ("value = 'x'", "send(value)", "value = os.getenv('NAME')"),
    ("config = {}", "send(config.get('k', 'x'))", "config['k'] = os.getenv('NAME')"),
    ("", "send(need('NAME'))", "def need(name): return os.environ[name]"),
]

# Each defines `job`, and has it run by the time that `serve` returns.
JOBS = [
    "@register\ndef job(): BODY", "@route('/')\ndef job(): BODY", "def job(): BODY\nregister(job)",
    "job = register(lambda: BODY)", "import atexit\n@atexit.register\ndef job(): BODY",
    "def logged(f): return lambda: f()\n@register\n@logged\ndef job(): BODY",
    "def make():\n  @route('/')\n  def job(): BODY\n  return job\njob = make()",
    "class Jobs:\n  def run(self): BODY\njob = Jobs().run\nregister(job)",
    "class Jobs:\n  @staticmethod\n  @register\n  def run(): BODY\njob = Jobs.run",
]

WRAPPERS = [
    "def logged(f): return lambda: f()",
    "def logged(f):\n  @functools.wraps(f)\n  def inner(*a, **k): return f(*a, **k)\n  return inner",
    "def logged(f): return functools.wraps(f)(lambda: f())",
    "def logged(f): return functools.update_wrapper(lambda: f(), f)",
    "class logged:\n  def __init__(self, f): self.f = f\n  def __call__(self): return self.f()",
]

ALSO = ["", "if os.getenv('OTHER'): job()"]

failing, coping = [], []
for (before, body, after), job, also in itertools.product(USES, JOBS, ALSO):
    failing.append("\n".join([before, job.replace("BODY", body), after, also, "serve()"]))
    failing.append({"jobs.py": failing[-1], "main.py": "import jobs", "other.py": "if os.getenv('OTHER'): import jobs"})

for other in ["a.py", "z.py"]:
    failing.append({"jobs.py": "def job(): os.environ['NAME']", "main.py": "import jobs\nvars(jobs)['j' + 'ob']()",
                    other: "if os.getenv('OTHER'): import jobs"})

# A decorator that only wraps a function doesn't call it, and nothing is registered on a path that's not taken.
for wrapper in ["cache", "lru_cache(maxsize=1)", "wraps(print)"]:
    coping.append(f"import functools\n@functools.{wrapper}\ndef job(): os.environ['NAME']\nif os.getenv('OTHER'): job()")
for wrapper, (before, body, after) in itertools.product(WRAPPERS, USES):
    start = f"import functools\n{wrapper}\n{before}\n@logged\ndef job(): {body}\n{after}\n"
    failing.append(start + "job()")
    coping.append(start + "if os.getenv('OTHER'): job()")
for (before, body, after), job in itertools.product(USES, JOBS):
    indented = job.replace("BODY", body).replace("\n", "\n  ")
    coping.append("\n".join([before, f"if os.getenv('OTHER'):\n  {indented}", after, "serve()"]))

compare_needs("callbacks", failing, coping)
