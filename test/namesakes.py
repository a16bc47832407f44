#!/usr/bin/env python3
"""A script with the same name as a module that's imported mustn't excuse that module's settings."""
import itertools
import sys

sys.dont_write_bytecode = True
from comparison import compare_needs

# The module, its namesake, and what main.py does with it.
MODULES = [
    ("token = os.getenv('NAME')", "token = os.getenv('NAME', 'x')", "send(module.token)"),
    ("token = os.getenv('NAME')", "token = 'x'", "send(module.token)"),
    ("def use(value): send(value)", "def use(value): pass", "module.use(os.getenv('NAME'))"),
    ("def get(name): return os.environ[name]", "def get(name): return 'x'", "module.get('NAME')"),
]

failing, coping = [], []
for (real, namesake, use), folder in itertools.product(MODULES, ["a_backup", "z_backup", "lib/old"]):
    main = f"sys.path.append('lib')\nimport NAMEm as module\n{use}"
    failing.append({"main.py": main, "lib/NAMEm.py": real, f"{folder}/NAMEm.py": namesake})

    # Python looks beside the script first.
    coping.append({"main.py": main, "NAMEm.py": MODULES[0][1] + "\ndef use(value): pass\nget = str",
                   f"{folder}/NAMEm.py": "def use(value): send(value)"})

compare_needs("namesakes", failing, coping)
