#!/usr/bin/env python3
"""Code that doesn't run can't fill in a setting, so adding it to a program mustn't excuse one."""
import itertools
import sys

sys.dont_write_bytecode = True
from comparison import compare_needs

# Each reads the setting when `job` is called, or `value` holds it.
USES = [
    "def job(): os.environ['NAME']",
    "def job(): os.getenv('NAME').strip()",
    "def need(name): return os.environ[name]\ndef job(): need('NAME')",
    "value = os.getenv('NAME')\ndef job(): send(value)",
    "class Box: item = os.getenv('NAME')\ndef job(): send(Box.item)",
]

STARTS = ["job()", "if __name__ == '__main__': job()", "register(job); serve()",
          "@route('/')\ndef page(a=1, b=2): job()\nserve()"]

FILLS = ["os.environ['NAME'] = 'fake'", "os.environ.setdefault('NAME', 'fake')"]
PATCHES = ["global value; value = 'fake'", "Box.item = 'fake'"]

IN_SCRIPT = ["def fake(): FILL", "def fake(): FILL\non_signal(fake)", "@route('/')\ndef fake():\n  if not rows(): FILL",
             "class Fake:\n  def start(self): FILL"]

BESIDE = ["FILL\nimport main", "FILL\nfrom main import job\njob()", "def test(): FILL",
          "import main\ndef test():\n  FILL\n  main.job()", "def set_up(): FILL\nset_up()\nimport main"]

failing = []
for use, start in itertools.product(USES, STARTS):
    for bystander, fill in itertools.product(IN_SCRIPT, FILLS + PATCHES):
        if "global" not in fill or "if not" not in bystander:
            failing.append(f"{use}\n{bystander.replace('FILL', fill)}\n{start}")
    for bystander, fill in itertools.product(BESIDE, FILLS):
        failing.append({"main.py": f"{use}\n{start}", "check_it.py": bystander.replace("FILL", fill)})

# Code that does run still fills it in.
coping = []
for use, fill in itertools.product(USES, FILLS):
    coping += [f"{fill}\n{use}\njob()", f"def set_up(): {fill}\nset_up()\n{use}\njob()",
               {"main.py": f"import config\n{use}\njob()", "config.py": fill}]

compare_needs("bystanders", failing, coping)
